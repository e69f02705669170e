// Which text the box takes for a right answer, and what becomes of the rest of it.
import time { Date }
import unicode
import ./desk { Desk }
import ./diary { Diary }
import ./fragments { Fragments, text_of }
import ./keyboard { ctrl_f, ctrl_x, home, pasted }
import ./teaching { Lesson }
import ./user { User, monday }

// "dog" has "Hund", with two days of success, and it's the next day.
fn who_knows_hund() -> User {
  var user = User.who_knows("dog", "Hund")
  user.practice("dog", "Hund", days: 2)
  user.next_day()
  user
}

// Every punctuation mark and symbol up to the last of the full-width forms.
fn marks() -> List<Char> {
  List
    .filled_by(0xffef, code => Char.of(u32(code)))
    .filter_map(char => char)
    .filter(char => unicode.is_punctuation_or_symbol(char))
}

// The marks that are part of a word's spelling wherever they stand.
fn is_spelling(mark: Char) -> Bool {
  unicode.category(mark).label.starts_with("S") or "'’-\u{2010}\u{2011}#%&@§‰".char_list().has(mark)
}

// The diary after she brackets a word that has this answer, and then types a line.
fn diary_after(answer: Phrase, line: Str) -> Diary {
  var diary = Diary.new()
  diary.write(monday, page.parse("[a]"))
  _ = diary.fill(diary.open_gaps()[0], Lesson { answer }, monday)
  diary.write(monday, [])
  var desk = Desk.open(edit diary, monday, monday)
  for char in "[a]{line}".chars {
    _ = desk.handle(:key(:char(char), :plain), 80, edit diary, monday)
  }

  _ = desk.handle(:key(:enter, :plain), 80, edit diary, monday)
  diary
}

// Her diary after these keys, typed in front of "Ende" on the day after she learned two words.
fn diary_after_keys(keys: Str) -> Diary {
  var user = User.who_knows("dog", "Hund")
  user.learn("garden", "Garten")
  user.next_day()
  user.press("{pasted(" Ende")}{home}{keys}")
  user.app.diary
}

// The answer that goes in the gap, or none for a miss.
fn taken_from(typed: Str, forms: Str) -> Text? {
  var user = User.who_has([("a", forms, 2)])
  user.press("[a]{typed}\r")
  [:gap(gap), ..] = user.app.diary.page(user.app.today) else panic("the gap comes first")
  expect user.app.diary.words[0].progress.missed_days.is_empty() == (gap.answer is not none)
  expect page.as_written(user.app.diary.page(user.app.today))
    == "[a]{typed[(gap.answer?.size else 0)..]}"
  gap.answer
}

// Spelling and punctuation.

test "an answer is right whatever its capitals and spacing, but needs every letter and accent" {
  (attempt, is_right) = each(
    ("DIE  tür ", true),
    ("die Tu\u{308}r", true),
    ("die Tur", false),
    ("die Tü", false),
    ("Tür", false),
    ("die Türen", false),
    ("die Tür zu", true),
  )
  var user = User.who_knows("the door", "die Tür")
  user.press("[the door]{attempt}\r")
  progress = user.app.diary.words[0].progress
  expect progress.good_days.has(user.app.today) == is_right
  expect progress.missed_days.is_empty() == is_right
  expect user.app.diary.open_gaps().is_empty() == is_right
}

test "an answer that was pasted from a dictionary with a soft hyphen in it can be got right" {
  var user = User.new()
  user.learn("garden", pasted("Gar\u{ad}ten"))
  user.practice("garden", "Garten", days: 1)
  expect user.screen().contains("Garten[garden]")
  user.next_day()
  user.press("Garten [garden]")
  expect user.app.diary.words[0].progress.unaided_days.has(user.app.today)
  expect user.screen().contains("Hint: Ga____ (6 letters)")
}

test "an answer is right without its question mark, and removing the pair opens either gap" {
  var user = User.who_knows("how are you", "Wie geht's?")
  user.next_day()
  user.press("[how are you]Wie geht's\r [how are you]Wie geht's?\r")
  expect user.screen().contains("Wie geht's[how are you] Wie geht's?[how are you]")
  expect user.app.diary.words[0].progress.missed_days.is_empty()
  user.press(" [how are you]Wie gehts\r")
  expect user.app.diary.words[0].progress.missed_days.has(user.app.today)
  user.go_to(:words)
  user.press("\r{ctrl_x}y")
  expect user.app.diary.open_gaps().size == 4
}

test "any punctuation is optional at an answer's ends, and no other mark is" {
  tuesday = Date { ..monday, day: 5 }
  for mark in marks() {
    for answer in ["{mark}b", "b{mark}", "{mark} b {mark}{mark}", "b{mark}c"] {
      bare = answer.replace("{mark}", "").trim()
      is_right = bare == "b" and not is_spelling(mark)
      var diary = diary_after(Phrase.of(answer) else panic("it has a letter"), bare)
      expect diary.words[0].progress.missed_days.is_empty() == is_right
      diary.record_typed(["a {bare} a"], tuesday)
      expect diary.words[0].progress.unaided_days.has(tuesday) == is_right
    }
  }
}

test "an answer with no letters has to be all that she types" {
  (answer, typed, is_right) = each(
    ("€", "€", true),
    ("€", "€.", false),
    ("€", "€ ja", false),
    ("?!", "?!", true),
    ("?!", "?", false),
  )
  var user = User.who_knows("a", answer)
  user.press("[a]{typed}\r")
  expect user.app.diary.open_gaps().is_empty() == is_right
}

// Which marks start an answer.

test "an answer that starts with dots can be typed" {
  var user = User.who_knows("right?", "...oder?")
  user.press("[right?]...oder?\r")
  expect user.app.diary.open_gaps().is_empty()
}

test "going on from a hint with any punctuation keeps what she types, and isn't a miss" {
  for mark in marks() {
    diary = diary_after("b", "{mark}und")
    expect page.as_written(diary.page(monday)).contains("und")
    expect diary.words[0].progress.missed_days.is_empty()
  }
}

test "an answer can be typed whatever punctuation it starts with" {
  for mark in marks() {
    expect diary_after("{mark}b", "{mark}b").words[0].progress.good_days == [monday]
  }
}

test "an answer can start with whatever follows its optional punctuation" {
  bare = each("'s ist", "-chen", "€5")
  answer = Phrase.of("({bare})") else panic("it has a letter")
  expect diary_after(answer, bare).words[0].progress.good_days == [monday]
}

// Where an answer ends, and what follows it.

test "she can finish her sentence before she presses Enter" {
  var user = who_knows_hund()
  user.press("Der [dog]Hund war laut.\r")
  expect user.screen().contains("Der Hund[dog] war laut.")
  expect user.app.diary.words[0].progress.good_days.size == 3
  user.press("!")
  expect page.as_written(user.app.diary.page(user.app.today)) == "Der [dog] war laut.!"
}

test "a longer word, or a sentence that starts with another, is a miss" {
  var user = who_knows_hund()
  user.press("[dog]{each("Hunde", "Hundert", "Hund-Haus", "Katze Hund", "Hund's", "Hund€")}\r")
  expect user.app.diary.words[0].progress.missed_days.has(user.app.today)
}

test "the longest right answer goes in the gap, as she typed it" {
  (answers, typed, in_gap) = each(
    ("Hund", "hund.", "hund"),
    ("Hund", "Hund  ", "Hund"),
    ("Hund|Hund und Katze", "Hund und Katze, ja", "Hund und Katze"),
    ("Hund und Katze|Hund", "Hund und Katzen", "Hund"),
    ("Wie geht's?", "Wie geht's? Gut.", "Wie geht's?"),
    ("Wie geht's?", "Wie geht's?!", "Wie geht's?"),
    ("Wie geht's?", "Wie geht's, Anna?", "Wie geht's"),
    ("Ça va ?", "Ça va ? Oui", "Ça va ?"),
    ("Ça va ?", "Ça va? Oui", "Ça va?"),
    ("Ça va ?", "Ça va bien", "Ça va"),
    ("¿qué?", "¿qué pasa?", "¿qué"),
    ("z.B.", "z.B. so", "z.B."),
  )
  var user = User.new()
  for answer in answers.split('|') { user.learn("a", answer) }
  user.next_day()
  user.press("[a]{typed}\r")
  expect user.app.diary.page(user.app.today) == [
    :gap(page.Gap { borrowed: "a", answer: page.Phrase.of(in_gap) }),
    :prose(typed[in_gap.size..]),
  ]
}

test "after a right answer, any punctuation goes on with her sentence" {
  for mark in marks() {
    diary = diary_after("b", "b{mark}und")
    expect diary.words[0].progress.missed_days.is_empty() == not is_spelling(mark)
    expect page.as_written(diary.page(monday))
      == if is_spelling(mark) { "[a]b{mark}und" } else { "[a]{mark}und" }
  }
}

test "what follows a right answer ends up as if she'd pressed Enter before it" (
  fragments: Fragments,
) {
  rest = each(" ", ",", "[") + text_of(fragments)
  next = each("", "haus ")
  expect diary_after_keys("[dog]Hund{rest}\r{next}") == diary_after_keys("[dog]Hund\r{rest}{next}")
}

test "a bracket after a right answer makes a gap with no hint" {
  diary = diary_after_keys("[dog]Hund im {each("[garden]", "【garden】")}\r")
  expect diary.open_gaps().map(place => diary.gap_at(place)?.borrowed else "") == ["garden"]
  expect diary.words[1].progress.hinted_days.keys() == [monday]
}

// Scripts without spaces.

test "in a script without spaces, her sentence can go straight on from a right answer" {
  var user = User.who_has([("dog", "犬", 2), ("dvd", "DVD", 2)])
  user.press("私は[dog]犬が好きです。\r\r[dvd]DVDを見た。\r")
  expect user.rows().has("私は犬[dog]が好きです。") and user.rows().has("DVD[dvd]を見た。")
  for word in user.app.diary.words {
    expect word.progress.good_days.size == 3 and word.progress.missed_days.is_empty()
  }
}

// Some of these end in an accent, or in a letter that Unicode gives to no one script.
const unspaced: List<Text> = [
  "犬",
  "いぬ",
  "コーヒー",
  "ｺｰﾋｰ",
  "ﾊﾞｯｸﾞ",
  "かき\u{3099}",
  "人々",
  "Tシャツ",
  "ไม่",
  "ໝາ",
  "ឆ្កែ",
  "ခွေး",
]

const spaced: List<Text> = ["Hund", "cafe\u{301}", "개", "собака", "कुत्ता", "ビタミンC", "第1"]

test "a right answer needs no space after it, just where either side's script has none" {
  answer = each(unspaced + spaced)
  next = each("が", "小", "ガ", "ดี", "ab", "2", "가", "-", "🙂")
  is_right = unspaced.has(answer) or next is "が" | "小" | "ガ" | "ดี"
  expect taken_from(answer + next, answer) == if is_right { answer } else { none }

  // A try is judged by the same rule.
  var user = User.who_has([("a", answer[..], 2)])
  user.press("[a]{answer}{next}{ctrl_f}\t{answer}\r")
  expect user.app.diary.words[0].progress.missed_days.is_empty() == is_right
}

test "the longest answer still wins there, and none ends inside a letter" {
  (forms, typed, taken) = each(
    ("犬", "犬小屋", "犬"),
    ("犬|犬小屋", "犬小屋です", "犬小屋"),
    ("はい。", "はい。そうです", "はい。"),
    ("はい。", "はいそうです", "はい"),
    ("C#", "C#を", "C#"),
    ("犬", "猫と犬", ""),
    ("€", "€を", ""),
    ("か", "か\u{3099}", ""),
    ("น", "น้ำ", ""),
    ("ท", "ทำ", ""),
    ("ຂ", "ຂຳ", ""),
    ("က", "ကာ", ""),
  )
  expect (taken_from(typed, forms) else "") == taken
}
