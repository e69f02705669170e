import ./fragments { Fragments, text_of }
import ./keyboard { backspace, escape, home, pasted }
import ./page { Gap, Phrase }
import ./teaching { Lesson }
import ./user { User, monday }

fn pieces_after(keys: Str) -> List<page.Piece> {
  var user = User.new()
  user.press(keys)
  user.app.diary.page(monday)
}

test "a word in brackets becomes a gap" {
  keys = each("im [garden].", "im [garden\r.", "im 【garden】.", pasted("im [garden]."))
  expect pieces_after(keys) == [:prose("im "), :gap(Gap { borrowed: "garden" }), :prose(".")]
}

test "an open bracket is drawn in the page, before the cursor" {
  var user = User.new()
  user.press("im [gar")
  expect user.screen().contains("im [gar") and user.screen().contains("Type ] to end")
}

test "Backspace goes back into a gap, and out past its opening bracket" {
  expect pieces_after("[gardem]{backspace}{backspace}n]") == page.parse("[garden]")
  expect pieces_after("a[b]{backspace.repeat(3)}c") == [:prose("ac")]
}

test "Esc and empty brackets leave plain text" {
  expect pieces_after("[sic{escape}") == [:prose("[sic")]
  expect pieces_after("[ ]") == [:prose("[ ]")]
}

// Every punctuation mark and symbol up to the last of the full-width forms.
fn marks() -> List<Char> {
  List
    .filled_by(0xffef, code => Char.of(u32(code)))
    .filter_map(char => char)
    .filter(char => unicode.is_punctuation_or_symbol(char))
}

// The diary after she brackets a word that has this answer, and then types a line.
fn diary_after(answer: Phrase, line: Str) -> Diary {
  var diary = Diary.new()
  diary.write(monday, page.parse("[a]"))
  _ = diary.fill(diary.open_gaps()[0], Lesson { answer }, monday)
  diary.write(monday, [])
  var desk = Desk.open(edit diary, monday, monday)
  for char in "[a]{line}".chars {
    _ = desk.handle(:key(:char(char), :plain), 80, edit diary, monday)
  }

  _ = desk.handle(:key(:enter, :plain), 80, edit diary, monday)
  diary
}

test "going on from a hint with any punctuation keeps what she types, and isn't a miss" {
  for mark in marks() {
    diary = diary_after("b", "{mark}und")
    expect page.as_written(diary.page(monday)).contains("und")
    expect diary.words[0].progress.missed_days.is_empty()
  }
}

test "an answer can be typed whatever punctuation it starts with" {
  for mark in marks() {
    expect diary_after("{mark}b", "{mark}b").words[0].progress.good_days == [monday]
  }
}

test "words that are pasted into an open bracket keep the space between them" {
  keys = each("[the{pasted(" garden")}]", "[{pasted("the ")}garden]")
  expect pieces_after(keys) == page.parse("[the garden]")
}

test "a bracket holds the same text, whichever part of it is pasted" {
  text = " in  the garden "
  start = each(0..text.size)
  end = each(start..=text.size)
  keys = "[{text[..start]}{pasted(text[start..end])}{text[end..]}]"
  expect pieces_after(keys) == page.parse("[{text}]")
}

test "a line break that's pasted into a bracket is a space" {
  keys = "[the{pasted(each("\r", "\n", "\r\n", "\t", "\u{2028}"))}garden]"
  expect pieces_after(keys) == page.parse("[the garden]")
}

test "Esc keeps a Japanese bracket as she typed it" {
  var user = User.new()
  user.press("【重要{escape}")
  user.press("】")
  expect user.app.diary.page(monday) == [:prose("【重要】")]
}

test "brackets that make no gap stay as she typed them" {
  opening = each("[", "［", "【")
  closing = each("]", "］", "】")
  inside = each("", " ")
  expect pieces_after(opening + inside + closing) == [:prose(opening + inside + closing)]
  expect pieces_after("{opening}{inside}a{escape}") == [:prose("{opening}{inside}a")]

  // This is what's drawn, and what a crash would leave.
  var user = User.new()
  user.press("{opening}{inside}ab{backspace}")
  expect user.screen().contains("{opening}{inside}a")
  expect user.app.diary.page(monday) == [:prose("{opening}{inside}a")]
}

// The marks that are part of a word's spelling wherever they stand.
fn is_spelling(mark: Char) -> Bool {
  unicode.category(mark).label.starts_with("S") or "'’-\u{2010}\u{2011}#%&@§‰".char_list().has(mark)
}

test "any punctuation is optional at an answer's ends, and no other mark is" {
  tuesday = Date { ..monday, day: 5 }
  for mark in marks() {
    for answer in ["{mark}b", "b{mark}", "{mark} b {mark}{mark}", "b{mark}c"] {
      bare = answer.replace("{mark}", "").trim()
      is_right = bare == "b" and not is_spelling(mark)
      var diary = diary_after(Phrase.of(answer) else panic("it has a letter"), bare)
      expect diary.words[0].progress.missed_days.is_empty() == is_right
      diary.record_typed(["a {bare} a"], tuesday)
      expect diary.words[0].progress.unaided_days.has(tuesday) == is_right
    }
  }
}

test "an answer can start with whatever follows its optional punctuation" {
  bare = each("'s ist", "-chen", "€5")
  answer = Phrase.of("({bare})") else panic("it has a letter")
  expect diary_after(answer, bare).words[0].progress.good_days == [monday]
}

test "after a right answer, any punctuation goes on with her sentence" {
  for mark in marks() {
    diary = diary_after("b", "b{mark}und")
    expect diary.words[0].progress.missed_days.is_empty() == not is_spelling(mark)
    expect page.as_written(diary.page(monday))
      == if is_spelling(mark) { "[a]b{mark}und" } else { "[a]{mark}und" }
  }
}

// Her diary after these keys, typed in front of "Ende" on the day after she learned two words.
fn diary_after_keys(keys: Str) -> Diary {
  var user = User.who_knows("dog", "Hund")
  user.learn("garden", "Garten")
  user.next_day()
  user.press("{pasted(" Ende")}{home}{keys}")
  user.app.diary
}

test "what follows a right answer ends up as if she'd pressed Enter before it" (
  fragments: Fragments,
) {
  rest = each(" ", ",", "[") + text_of(fragments)
  next = each("", "haus ")
  expect diary_after_keys("[dog]Hund{rest}\r{next}") == diary_after_keys("[dog]Hund\r{rest}{next}")
}

test "a bracket after a right answer makes a gap with no hint" {
  diary = diary_after_keys("[dog]Hund im {each("[garden]", "【garden】")}\r")
  expect diary.open_gaps().map(place => diary.gap_at(place)?.borrowed else "") == ["garden"]
  expect diary.words[1].progress.hinted_days.keys() == [monday]
}
