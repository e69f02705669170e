// Trying a form that nobody has taught her.
import unicode
import ./app { Tab }
import ./fragments { Fragments, text_of }
import ./keyboard { backspace, ctrl_f, ctrl_r, down, escape, home, pasted, wrong }
import ./page { Gap }
import ./user { User, monday }

// "dog" has "Hund", with two days of success.
fn who_tried(tried: Str) -> User {
  var user = User.who_has([("dog", "Hund", 2)])
  user.press("Zwei [dog]{tried}{ctrl_f}")
  user
}

fn User.tries(self) -> List<Text> {
  @app.diary.page(monday).filter_map(piece => if piece is :gap(gap) { gap.tried } else { none })
}

test "Ctrl-F keeps a try unchecked, closes the box and leaves the gap open" {
  tried = each("Hunde", "Hund", "Hunde bellen.")
  var user = who_tried(tried)
  expect user.hints().is_empty() and user.screen().contains("Zwei [dog] ")
  expect user.app.diary.page(monday)[1]
    == :gap(Gap { borrowed: "dog", tried: page.Phrase.of(tried) })
  progress = user.app.diary.words[0].progress
  expect progress.good_days.size == 2 and progress.missed_days.is_empty()
}

test "the box names the key, which does nothing until she has typed" {
  var user = User.who_has([("dog", "Hund", 2)])
  user.press("[dog]" + each("", "H{backspace}", wrong("Katze")))
  (screen, diary) = (user.screen(), copy user.app.diary)
  expect screen.contains("Ctrl-F")
  user.press(ctrl_f)
  expect user.screen() == screen and user.app.diary == diary
}

test "a try is shown only on Gaps, even after a restart" {
  var user = who_tried("Hunde")
  if each(true, false) { user.restart() }
  for tab in Tab.all {
    user.go_to(tab)
    expect user.screen().contains("Hunde") == (tab is :gaps)
  }
}

test "a try isn't a hint at another word, and doesn't make it unaided" {
  var user = User.who_has([("dog", "Hund", 2), ("pack", "Meute", 2)])
  before = copy user.app.diary.words[1]
  user.press("[dog]Meute {ctrl_f} und ")
  user.next_day()
  user.go_to(:gaps)
  expect user.screen().contains("Your try: Meute") and user.app.diary.words[1] == before
}

test "a try stays with its gap through edits to the page" {
  var user = who_tried("Hunde")
  user.press(
    each(
      " bellen{home}Die {pasted("[cat]\n")}",
      "{backspace}]",
      "{backspace}",
      "{backspace.repeat(3)}OG]",
      "{backspace}]Hu{escape}",
    )
  )
  user.restart()
  expect user.tries() == ["Hunde"]
}

test "a try goes with its gap or its borrowed word, and a second try replaces it" {
  (keys, tries) = each(
    ("{backspace.repeat(5)}[dog]", 0),
    ("{backspace.repeat(4)}cat]", 0),
    ("{backspace}]Hunds{ctrl_f}", 1),
  )
  var user = who_tried("Hunde")
  user.press(keys)
  expect user.tries() == List.filled(tries, "Hunds")
}

fn User.missed_today(self) -> List<Bool> {
  @app.diary.words.map(word => word.progress.missed_days.has(@app.today))
}

test "a try that's right once her friend has taught the form is no miss and no success" {
  var user = who_tried(each("Hunde", "Hund", "hunde bellen."))
  user.restart()
  user.enter_on_gaps("Hunde = Hund")
  expect not user.screen().contains("miss")
  user.go_to(:write)
  expect user.screen().contains("Zwei Hunde[dog]") and user.tries().is_empty()
  progress = user.app.diary.words[0].progress
  expect progress.good_days.size == 2 and progress.missed_days.is_empty()
  expect progress.unaided_days.is_empty()
}

test "a try that's still wrong is a miss on the day when the gap is filled" {
  var user = who_tried(each("Hunds", "Hunde-Haus", "die Hunde"))
  if each(true, false) { user.next_day() }
  user.enter_on_gaps(each("Hunde = Hund", "Hund"))
  expect user.screen().contains("Your try was a miss.")
  expect user.app.diary.words[0].progress.missed_days.keys() == [user.app.today]
  user.go_to(:write)
  user.press("[dog]")
  expect user.hints() == ["Hund"]
}

test "a wrong try counts against the word that fills the gap and its group, unless it's new" {
  (entered, missed) = each(
    ("Köter", "Köter"),
    ("Kötern = Köter", "Köter"),
    ("Köter = Töle", "Töle"),
    ("Hund", "Hund|Hundchen"),
    ("Hunde", ""),
    ("Tölen = Töle", ""),
  )
  var user = User.who_has([("dog", "Hund", 2), ("dog", "Hundchen", 2), ("dog", "Köter", 2)])
  user.press("[dog]Katze{ctrl_f}")
  user.enter_on_gaps(entered)
  words = user.app.diary.words.filter(word => word.progress.missed_days.has(monday))
  expect words.map(word => word.dictionary_form).join("|") == missed
}

test "a try at another meaning is no miss, and nor is a form that she has added since" {
  var user = User.who_has([("dog", "Hund", 2), ("dog", "Köter", 2)])
  user.press("[dog]{each("Köter", "Hunde")}{ctrl_f}")
  user.go_to(:words)
  user.press("\r{ctrl_f}Hunde\r")
  user.enter_on_gaps("Hund")
  expect user.missed_today() == [false, false]
}

test "a wrong try is a miss for two words that its answer joins" {
  var user = User.who_has([("go", "ging", 4), ("go", "gehen", 4)])
  user.press("[go]gang{ctrl_f}")
  user.enter_on_gaps("ging = gehen")
  expect user.missed_today() == [true] and user.app.diary.words[0].progress.good_days.size == 2
}

test "a try is judged once, even if its gap is opened and filled again" {
  var user = who_tried("Hunds")
  user.enter_on_gaps("Hunde = Hund")
  user.next_day()
  user.go_to(:words)
  user.press("\r{ctrl_r}y")
  user.enter_on_gaps("Hund")
  expect user.app.diary.open_gaps().is_empty() and user.missed_today() == [false]
}

test "a try is dropped unjudged when she fills its gap from the box" {
  var user = User.who_has([("dog", "Hund", 2)])
  user.press("Ein [dog]{each("Hunds", "Hund")}{ctrl_f}{backspace}]Hund\r")
  expect user.screen().contains("Ein Hund[dog]") and user.tries().is_empty()
  expect user.missed_today() == [false] and user.app.diary.words[0].progress.good_days.size == 3
}

test "her answer counts as it would with no try in the gap" {
  days = each(0..=4)
  answer = each("Hund ja\r", "{wrong("Katze")}Hund\r")
  var user = User.who_has([("dog", "Hund", days)]), other = User.who_has([("dog", "Hund", days)])
  user.press("[dog]{each("Hunds", "Hund")}{ctrl_f}{backspace}]{answer}")
  other.press("[dog]{answer}")
  expect user.app.diary == other.app.diary and user.screen() == other.screen()
}

test "the rest of her sentence goes on the page, and is there once the gap is filled" {
  var user = User.who_has([("dog", "Hund", 2)])
  user.press("Ein [dog]Hunde bellen laut im Park.{ctrl_f}")
  expect user.rows().has("Ein [dog] bellen laut im Park.")
  expect user.tries() == ["Hunde bellen laut im Park."]
  user.enter_on_gaps("Hunde = Hund")
  user.go_to(:write)
  expect user.rows().has("Ein Hunde[dog] bellen laut im Park.") and user.missed_today() == [false]
}

test "the rest follows as many words as the hint has, and starts with their optional punctuation" {
  (answer, tried, rest) = each(
    ("der Hund", "den Hunden, die bellen.", ", die bellen."),
    ("der Hund", "Hunden.", "."),
    ("Hund", "Hunds", ""),
    ("Hund", "Hunds im [garden】", " im [garden]"),
    ("Hund", "Hunds' Haus", " Haus"),
    ("Ça va ?", "Ça vas ? Oui", " ? Oui"),
    ("?!", "?? ja", " ja"),
    ("犬", "いぬが好きです。", "。"),
  )
  var user = User.who_has([("dog", answer, 2)])
  user.press("Mit [dog]{tried}{ctrl_f}")
  expect page.as_written(user.app.diary.page(monday)) == "Mit [dog]{rest}"
  expect user.tries() == [tried]
}

test "a wrong answer that's then kept as a try is a second miss" {
  var user = User.who_has([("dog", "Hund", 4)])
  user.press("Ein [dog]Hunt bellt.\r")
  expect user.hints() == ["Hu__ (4 letters)"]
  user.press(ctrl_f)
  expect user.rows().has("Ein [dog] bellt.")
  user.enter_on_gaps("Hund")
  expect user.screen().contains("Your try was a miss.")
  user.go_to(:write)
  expect user.rows().has("Ein Hund[dog] bellt.")
  expect user.app.diary.words[0].progress.good_days.is_empty()
}

type Spacing = single | double | wide

table spaces(spacing: Spacing) -> Str {
  :single => " "
  :double => "  "
  :wide   => "\u{3000}"
}

test "what follows a try's first words ends up as if she'd typed it after Ctrl-F" (
  spacing: Spacing,
  fragments: Fragments,
) {
  chosen = each(0, 1, 2)
  first_words = ["Garten", "l'a", "„e\u{301}"].first_items(chosen + 1).join(spaces(spacing))
  rest = each("", "?!") + spaces(spacing) + text_of(fragments)
  words = [
    ("a", "eins", 4),
    ("a", "zwei drei", 2),
    ("a", "vier  fünf sechs", 0),
    ("b", "Garten", 2),
  ]
  var user = User.who_has(words), on_page = User.who_has(words)
  user.press("[a]{down.repeat(chosen)}{first_words}{rest}{ctrl_f}")
  on_page.press("[a]{down.repeat(chosen)}{first_words}{ctrl_f}")
  expect on_page.written() == "[a]"
  on_page.press(rest)
  expect user.written() == on_page.written() and user.app.diary.words == on_page.app.diary.words
  expect user.screen() == on_page.screen()
  expect user.app.diary.open_gaps().first() is some(place)
    and user.app.diary.gap_at(place)?.tried == unicode.trim(first_words + rest)
}
