import ./keyboard { backspace, escape, left, pasted }
import ./spelling
import ./user { User }

fn User.is_unaided_today(self) -> Bool { @app.diary.words[0].progress.unaided_days.has(@app.today) }

// Whether these keys, on the day after she learned it, are an unaided use of "Garten".
fn counts(keys: Str) -> Bool {
  var user = User.who_knows("garden", "Garten")
  user.next_day()
  user.press(keys)
  user.app.leave_screen()
  user.is_unaided_today()
}

test "a word that's typed in full is unaided" {
  expect counts("Im Garten") and counts("GARTEN!") and counts("{pasted("Im ")}garten{pasted(".")}")
  expect counts("Gartem{backspace}n ") and counts("Gartn ist{left.repeat(5)}e")
}

test "a word with anything pasted in it isn't" {
  expect not counts(pasted("Garten") + " ") and not counts("Gar{pasted("t")}en ")
  expect not counts("{pasted("Gartenx")}{backspace} ")
}

test "nor is a part of another word" {
  expect not counts("Gartenhaus Kindergarten Garten-Party Garten's")
  expect not counts("{pasted("Kinder")}garten Garten{pasted("haus")}")
}

test "nor is an answer to a hint, a word that's copied from one, or one in brackets" {
  expect not counts("[garden]Garten\r ") and not counts("[garden] Garten ")
  expect not counts("[Garten] ") and not counts("[Garten{escape}")
}

test "a hint afterward doesn't take it away" { expect counts("Garten[garden]") }

test "a word isn't unaided on the day her friend gives it to her" {
  var user = User.who_knows("garden", "Garten")
  user.press("Garten ")
  expect not user.is_unaided_today()
}

test "it counts as soon as the word is finished, and shrinks the help" {
  var user = User.who_knows("the garden", "der Garten")
  for _ in 0..2 {
    user.next_day()
    user.press("Der Garten")
    expect not user.is_unaided_today()
    user.press(each(" ", ".", "\r"))
    expect user.is_unaided_today()
  }

  expect user.app.diary.words[0].progress.help() is :opening
}

type Letters = ab | a | b | space

table text_of(letters: Letters) -> Str {
  :ab    => "ab"
  :a     => "a"
  :b     => "b"
  :space => " "
}

test "it agrees with a model that writes pasted letters as X" (steps: List<(Letters, Bool)>) {
  var user = User.who_knows("off", "ab"), model = ""
  user.next_day()
  for (letters, is_pasted) in steps.first_items(12) {
    text = text_of(letters)
    user.press(if is_pasted { pasted(text) } else { text })
    model.add(if is_pasted and text != " " { "X" } else { text })
  }

  user.app.leave_screen()
  expect user.is_unaided_today() == model.words().has("ab")
}

test "pasting one end of a longer word doesn't make the rest of it count" {
  word = each("Garten's", "Garten’s", "Garten-Party", "Bio-Garten", "Gartens", "Garten\u{301}")
    .char_list()
  cut = each(1..word.size)
  (start, rest) = (text_from(word[..cut]), text_from(word[cut..]))
  expect not counts(start + pasted(rest)) and not counts(pasted(start) + rest)
}

test "a pasted article or quotation mark isn't part of the word" {
  expect counts("{pasted("l'")}Garten") and counts("{pasted("l")}'Garten")
  expect counts("'Garten'{pasted(" ist")}") and counts("Garten{pasted("' ist")}")
}

fn text_from(chars: [Char]) -> Text { chars.map(char => "{char}").join("") }

test "a symbol ends a word on the page but not in the box, and an apostrophe ends neither" {
  (typed, is_unaided) = each(("Hund#x", true), ("Hund€x", true), ("Hund’s", false))
  var on_page = User.who_has([("dog", "Hund", 2)]), in_box = User.who_has([("dog", "Hund", 2)])
  on_page.press("{typed} ")
  in_box.press("[dog]{typed}\r")
  expect on_page.is_unaided_today() == is_unaided
  expect in_box.app.diary.words[0].progress.missed_days.has(in_box.app.today)
}

// Whether "Garten" is unaided at once, even before she leaves the screen.
fn counts_at_once(keys: Str) -> Bool {
  var user = User.who_has([("garden", "Garten", 2)])
  user.press(keys)
  user.is_unaided_today()
}

// Whether the word ends at this mark: in the box, as she types the mark, in text that's searched,
// if the word comes after the mark, and if a paste starts at the mark or just after it.
table Mark    | text: Str  | box: Bool | typed: Bool | search: Bool | after: Bool | paste: Bool {
  apostrophe  | "'"        | false     | false       | false        | true        | false
  curly       | "’"        | false     | false       | false        | true        | false
  hyphen      | "-"        | false     | false       | false        | false       | false
  typeset     | "\u{2010}" | false     | true        | false        | false       | true
  no_break    | "\u{2011}" | false     | true        | false        | false       | true
  number_sign | "#"        | false     | true        | true         | true        | true
  euro        | "€"        | false     | true        | true         | true        | true
  stop        | "."        | true      | true        | true         | true        | true
  space       | " "        | true      | true        | true         | true        | true
}

test "each kind of mark ends a word for just the rules that this table says" {
  mark = each(Mark.all)
  var user = User.who_has([("garden", "Garten", 2)])
  user.press("[garden]Garten{mark.text}x\r")
  expect user.app.diary.open_gaps().is_empty() == mark.box
  expect counts_at_once("Garten{mark.text}") == mark.typed
  expect spelling.has_phrase(spelling.key("Garten{mark.text}x"), "garten") == mark.search
  expect counts("x{mark.text}Garten") == mark.after
  expect counts("Garten{pasted("{mark.text}x")}") == mark.paste
  expect counts("Garten{mark.text}{pasted("x")}") == mark.paste
}
