// Using a word that has several forms.
import ./keyboard { escape, pasted }
import ./user { User, monday }
import ./week { Week }

test "the box hints at the dictionary form, and any form is a success, once a day" {
  var user = User.who_has([("go", "gehen|ging", 2)])
  user.press("Ich [go]")
  expect user.hints() == ["ge___ (5 letters)"] and not user.screen().contains("ging")
  user.press("ging heim.\r")
  expect user.screen().contains("Ich ging[go] heim.")
  expect user.app.diary.words[0].progress.good_days.size == 3
  user.press(" [go]gehen\r")
  expect user.screen().contains("gehen[go]")
  expect user.app.diary.words[0].progress.good_days.size == 3
}

test "a form that nobody has taught is a miss" {
  var user = User.who_has([("go", "gehen|ging", 2)])
  user.press("Ich [go]{each("geht", "gingen", "gin")}\r")
  expect user.app.diary.words[0].progress.missed_days.has(monday) and user.hints() == ["gehen"]
}

test "any form is right by the rules for an answer, and the longest goes in the gap" {
  (typed, shown) = each(
    ("GING, ja", "GING[go], ja"),
    ("ging weg.", "ging weg[go]."),
    ("ging wegen", "ging[go] wegen"),
    ("geh", "geh[go]"),
    ("'s geht", "'s geht[go]"),
  )
  var user = User.who_has([("go", "gehen|ging|ging weg|Geh!|'s geht", 4)])
  user.press("[go]{typed}\r")
  expect user.screen().contains(shown)
}

test "any form that she types makes the word unaided, unless another form has had a hint" {
  var user = User.who_has([("appointment", "der Termin|Termin", 0), ("go", "gehen|ging", 2)])
  user.press("[go]{escape}")
  user.press(" Ich ging zu einem Termin.")
  user.go_to(:week)
  expect user.screen().count("der Termin") == 1 and not user.screen().contains("gehen")
}

test "several forms on one page are one unaided word and one success" {
  var user = User.who_has([("go", "gehen|ging", 0)])
  user.press("ging gehen ging ")
  expect Week.new(user.app.diary, monday).unaided.map(word => word.dictionary_form) == ["gehen"]
  expect user.app.diary.words[0].progress.good_days == [monday]
}

test "a form that's pasted, or only part of what she typed, isn't unaided" {
  var user = User.who_has([("go", "gehen|ging", 0)])
  user.press(each(pasted("ging"), "gingen", "gin") + " ")
  expect user.app.diary.words[0].progress.unaided_days.is_empty()
}

test "a form counts for other words when it's shown, and not before" {
  var user = User.who_has([("go", "gehen|ging", 2), ("walk", "laufen|ging zu Fuß", 2)])
  user.press("[go]")
  expect user.app.diary.words[1].progress.hinted_days.is_empty()
  user.press("ging\r laufen ")
  expect user.app.diary.words[1].progress.looked_up_days.has(monday)
  expect user.app.diary.words[1].progress.unaided_days.is_empty()
}

test "a smaller hint stops short of spelling a form, of its own word or of another meaning" {
  var user = User.who_has([("egg", "Eier|Ei", 2), ("a", "Eidotter", 2), ("a", "Gelege|Ei", 2)])
  user.press("[egg]")
  expect user.hints() == ["E___ (4 letters)"]
  user.press(" [a]")
  expect user.hints() == ["E_______ (8 letters)", "Ge____ (6 letters)"]
}

test "meanings go together if any form of one is spelled inside any form of the other" {
  (forms, hint) = each(("ging weg", "ging weg"), ("verlassen|ging weg", "verlassen"))
  var user = User.who_has([("leave", "gehen|ging", 4), ("leave", forms, 0)])
  user.press("[leave]")
  expect user.hints() == ["gehen", hint]
}

test "each answer in an older diary is a dictionary form, even one with = in it" {
  var user =
    User.who_opens(`{"pages":{},"words":[{"borrowed":"sum","answer":"a = b","progress":{}}]}`)
  expect user.app.diary.words[0].forms() == ["a = b"]
  user.press("[sum]a = b\r")
  expect user.screen().contains("a = b[sum]")
}
