import ../keyboard { ctrl_f, ctrl_r, ctrl_x, down, escape, left, page_down, up }
import ../page
import ../user { User, monday }

fn at_dictionary() -> User {
  var user = User.who_knows("house", "Haus")
  user.learn("garden", "Gatren")
  user.next_day()
  user.go_to(:words)
  user
}

fn User.hinted_today(self) -> List<Bool> {
  @app.diary.words.map(word => word.progress.hinted_days.has(@app.today))
}

test "answers are covered, and looking one up is a hint for just that word" {
  var user = at_dictionary()
  expect user.screen().contains("garden") and not user.screen().contains("Gatren")
  expect user.hinted_today() == [false, false]
  user.press("\r")
  expect user.screen().contains("Gatren")
  user.press(down)
  expect not user.screen().contains("Gatren") and not user.screen().contains("Haus")
  expect user.hinted_today() == [false, true]
}

test "typing finds a word, and doesn't uncover it" {
  var user = at_dictionary()
  user.press("\rHOU")
  expect not user.screen().contains("garden") and not user.screen().contains("Haus")
  user.press("\r")
  expect user.screen().contains("Haus")
  user.press("x\r{ctrl_x}")
  expect not user.screen().contains("house") and not user.screen().contains("Remove")
}

test "a wrong pair is removed only after y, and its gap can be filled again" {
  var user = at_dictionary()
  user.press("\r{ctrl_x}{escape}")
  expect user.app.diary.words.size == 2
  user.press("{ctrl_x}y")
  user.enter_on_gaps("Garten")
  expect user.app.diary.words.map(word => word.dictionary_form) == ["Haus", "Garten"]
  expect page.as_written(user.app.diary.page(monday)) == " [house]  [garden] "
}

test "the question about removing a pair can't be moved to one that's covered" {
  var user = at_dictionary()
  user.press("\r{ctrl_x}")
  user.press(each(down, "hou"))
  expect not user.screen().contains("Haus")
  user.press("y")
  expect user.app.diary.words.map(word => word.dictionary_form) == ["Haus"]
}

test "a word has one row, and uncovering it shows and records all its forms" {
  var user = User.who_has([("dog", "Hund|Hunde", 2), ("pack", "Rudel|viele Hunde", 2)])
  user.go_to(:words)
  expect user.screen().count("dog") == 1 and not user.screen().contains("Hund")
  user.press("\r")
  expect user.screen().count("dog") == 1 and user.screen().contains("Hund · Hunde")
  expect user.hinted_today() == [true, true]
}

test "all of a word's forms are shown, even if they don't fit in its row" {
  forms = List.filled_by(40, number => "Form{number}x")
  var user = User.who_has([("a", forms.join("|"), 0)])
  user.go_to(:words)
  user.press("\r")
  screen = user.screen()
  expect forms.all(form => screen.contains(form))
}

test "Ctrl-F adds a form to a word that's uncovered, and the form takes its history" {
  var user = User.who_has([("dog", "Hund", 4), ("pack", "Hunde", 2)])
  user.go_to(:words)
  user.press(ctrl_f)
  expect not user.screen().contains("Add a form")
  user.press("do\r{ctrl_f} Hunde \r{ctrl_f}HUNDE\r")
  expect user.forms() == ["Hund|Hunde", "Hunde"] and user.hinted_today() == [true, true]
  expect user.screen().contains("Hund · Hunde") and user.screen().contains("length only")
  expect not user.screen().contains("pack")
}

test "Esc cancels a new form, and a blank or one with = adds nothing" {
  var user = User.who_has([("dog", "Hund", 4)])
  user.go_to(:words)
  user.press("\r{ctrl_f} \ra=b\r")
  expect user.screen().contains("can't contain =")
  user.press(escape)
  user.press("{ctrl_f}Hunde")
  user.press(escape)
  expect user.forms() == ["Hund"] and not user.screen().contains("Add a form")
}

test "a new form can't be moved to a word that's covered" {
  var user = at_dictionary()
  user.press("\r{ctrl_f}{down}Garten\r")
  expect user.forms() == ["Haus", "Gatren|Garten"] and not user.screen().contains("Haus")
}

test "adding another meaning as a form joins the two, in an older diary" {
  gaps = `[{"gap":{"borrowed":"wait","answer":"warten"}},{"gap":{"borrowed":"wait","answer":"gewartet"}}]`
  warten = `{"borrowed":"wait","answer":"warten","progress":{"good_days":`
    + `["2026-12-01","2026-12-02","2026-12-03","2026-12-04"]}}`
  gewartet = `{"borrowed":"wait","answer":"gewartet","progress":{"good_days":`
    + `["2026-12-05","2026-12-30"],"unaided_days":["2026-12-30"]}}`
  (words, moves) = each(("{warten},{gewartet}", ""), ("{gewartet},{warten}", down))
  var user = User.who_opens(`{"pages":{"2026-12-01":` + gaps + `},"words":[` + words + "]}")
  user.go_to(:words)
  user.press("{moves}\r{ctrl_f}gewartet\r")
  expect user.screen().count("wait") == 1 and user.screen().contains("warten · gewartet")
  expect user.app.diary.open_gaps().is_empty()
  user.go_to(:week)
  user.press(left)
  expect user.screen()
    .lines()
    .any(line => line.contains("warten") and line.contains("· · ● · · · ·"))
  expect not user.screen().contains("gewartet")
  user.go_to(:write)
  user.press("[wait]")
  expect user.hints() == ["wa____ (6 letters)"]
}

test "the forms that a joined word brings are recorded, since they're shown" {
  var user = User.who_has([("go", "gehen", 2), ("go", "ging|gingen", 2), ("went", "gingen", 2)])
  user.go_to(:words)
  user.press("\r{ctrl_f}ging\r")
  expect user.screen().contains("gingen") and user.hinted_today() == [true, true]
}

fn User.open_gap_positions(self) -> List<Size> { @app.diary.open_gaps().map(place => place.index) }

test "removing a form opens only its gaps, and removing the word opens the rest" {
  var user = User.who_has([("dog", "Hund|Hunde|Hunds", 4)])
  user.press("[dog]Hund\r[dog]Hunde\r[dog]hunds\r")
  user.go_to(:words)
  user.press("\r{ctrl_r}{down}")
  expect user.screen().contains("Remove the form Hunds?")
  user.press(escape)
  expect user.forms() == ["Hund|Hunde|Hunds"]
  history = copy user.app.diary.words[0].progress
  user.press("{ctrl_r}{down}y")
  expect user.forms() == ["Hund|Hunde"] and user.open_gap_positions() == [2]
  expect user.app.diary.words[0].progress == history
  user.next_day()
  user.press("[dog]")
  expect user.hints() == ["____ (4 letters)"]
  user.press("Hunds\r")
  expect user.app.diary.words[0].progress.missed_days.has(user.app.today)
  user.go_to(:words)
  user.press("\r{ctrl_x}y")
  expect user.forms().is_empty() and user.open_gap_positions() == [0, 1, 2, 0]
}

test "the dictionary form can't be removed by itself" {
  var user = User.who_has([("dog", "Hund|Hunde", 4)])
  user.go_to(:words)
  user.press("\r{ctrl_r}{each("", up, down)}y{ctrl_r}")
  expect user.forms() == ["Hund"] and not user.screen().contains("Remove")
}

test "removing a form opens its gaps without their punctuation, unless a form that's left fits" {
  var user = User.who_has([("go", "gehen|Geh!|Gehen!", 0), ("walk", "Geh!", 0)])
  user.press("[go]geh\r[go]gehen\r[go]gehen!\r[walk]geh\r")
  user.go_to(:words)
  user.press("\r{ctrl_r}y{ctrl_r}y")
  expect user.open_gap_positions() == [0, 2]
}

test "the question about removing a word can be answered, however many forms it has" {
  var user = User.who_has([("a", List.filled_by(200, number => "Form{number}").join("|"), 0)])
  user.go_to(:words)
  user.press("\r{ctrl_x}")
  expect user.screen().contains("Remove a → Form0") and user.screen().contains("keep")
}

test "a long answer with no other form is shown in full, and only after Enter" {
  answer = each(
    "die Geschwindigkeitsbegrenzung",
    "Ich freue mich darauf, von Ihnen zu hören, und verbleibe bis dahin mit freundlichen Grüßen",
  )
  var user = User.who_has([("speed limit", answer, 2)])
  user.go_to(:words)
  expect not user.screen().words().any(word => answer.words().has(word))
  user.press("\r")
  expect user.rows().join(" ").contains(answer)
}

test "all of an uncovered word can be read, whatever its length and its number of forms" (
  length: u8,
  columns: u8,
) {
  // Each piece ends in a letter of its own, which can be found wherever the rows break.
  letters = List.filled_by(1 + length, n => Char.of(u32(0x4e00 + n)) else panic("it's a letter"))
  forms = letters.map(letter => "{"ab".repeat(Int(letter) % 4)}{letter}").join(each(" ", "", "|"))
  var user = User.who_has([("a", forms[..], 2)] + List.filled(each(0, 40), ("b", "anders", 2)))
  user.session.resize((40 + columns % 60, 24))
  user.go_to(:words)
  user.press("\r")

  // Only a word that's too long for the whole window needs another key.
  var read = user.rows().join("")
  expect letters.size > 40 or not read.contains("PgDn")
  for _ in 0..10 {
    if user.screen().contains("PgDn") { user.press(page_down) }
    read.add(user.rows().join(""))
  }

  expect letters.all(letter => read.contains("{letter}")) and not read.contains("anders")
}
