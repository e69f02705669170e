import ./keyboard { backspace, ctrl_f, ctrl_g, ctrl_x, down, escape, pasted, up, wrong }
import ./page
import ./user { User }

test "the offer is the whole answer, then its opening letters, then its length" {
  var user = User.who_knows("garden", "Garten")
  for hint in ["Garten", "Garten", "Ga____ (6", "Ga____ (6", "______ (6", "______ (6"] {
    user.next_day()
    user.press("im [Garden]")
    expect user.screen().contains("Hint: {hint}")
    expect user.screen().contains("Garten") == (hint == "Garten")
    user.press("Gartem{backspace}n\r.")
    expect user.screen().contains("im Garten[Garden].")
  }

  expect page.as_written(user.app.diary.page(user.app.today)) == "im [Garden]."
}

test "many successes on one day don't shrink the help" {
  var user = User.who_knows("garden", "Garten")
  user.press("[garden]Garten\r ".repeat(5) + "[garden]")
  expect user.screen().contains("Hint: Garten")
}

test "help returns after a wrong answer, or when she asks, and is still there the next day" {
  var user = User.who_knows("garden", "Garten")
  user.practice("garden", "Garten", days: 4)
  user.next_day()
  user.press("[garden]" + each(wrong("Garden"), ctrl_g))
  expect user.screen().contains("Hint: Ga____")
  user.press("Garten\r")
  user.next_day()
  user.press("[garden]")
  expect user.screen().contains("Hint: Ga____")
  user.press("Gatter\r")
  expect user.screen().contains("Hint: Garten") and user.screen().contains("It isn't \"Gatter\"")
}

test "an answer can't be pasted" {
  var user = User.who_knows("garden", "Garten")
  user.press("[garden]{pasted("Garten")}")
  expect user.screen().contains("Type it yourself")
  user.press("\r")
  expect user.app.diary.words[0].progress.good_days.is_empty()
}

test "Esc, or just writing on, leaves the gap open and isn't a miss" {
  var user = User.who_knows("garden", "Garten")
  user.next_day()
  user.press("[garden]Ga{escape}")
  user.press(" [garden] und [garden]?")
  expect page.as_written(user.app.diary.page(user.app.today)) == "[garden]Ga [garden] und [garden]?"
  expect user.app.diary.open_gaps().size == 3
  expect user.app.diary.words[0].progress.missed_days.is_empty()
}

test "any meaning is a right answer, and a miss counts against the chosen one" {
  var user = User.new()
  user.press("[bank] [bank]")
  user.go_to(:gaps)
  user.press("Ufer\rSparkasse\r")
  user.next_day()
  user.press("[bank]")
  expect user.screen().contains("Ufer") and user.screen().contains("Sparkasse")
  user.press("{each(down, up)}{wrong("Kasse")}Ufer\r")
  words = user.app.diary.words
  expect words.map(word => word.progress.missed_days.size) == [0, 1]
  expect words.map(word => word.progress.good_days.size) == [1, 0]
}

test "an answer is right whatever its capitals and spacing, but needs every letter and accent" {
  (attempt, is_right) = each(
    ("DIE  tür ", true),
    ("die Tu\u{308}r", true),
    ("die Tur", false),
    ("die Tü", false),
    ("Tür", false),
    ("die Türen", false),
    ("die Tür zu", true),
  )
  var user = User.who_knows("the door", "die Tür")
  user.press("[the door]{attempt}\r")
  progress = user.app.diary.words[0].progress
  expect progress.good_days.has(user.app.today) == is_right
  expect progress.missed_days.is_empty() == is_right
  expect user.app.diary.open_gaps().is_empty() == is_right
}

test "an answer that she has just looked up fills the gap, but isn't a success" {
  var user = User.who_knows("garden", "Garten")
  user.practice("garden", "Garten", days: 3)
  user.next_day()
  user.go_to(:words)
  user.press("\r")
  user.go_to(:write)
  user.press("[garden]Garten\r [garden]")
  expect user.screen().contains("Garten[garden]") and user.screen().contains("Hint: Ga____")
}

test "closing a quotation after a gap goes on with her sentence" {
  var user = User.who_knows("garden", "Garten")
  user.practice("garden", "Garten", days: 4)
  user.next_day()
  user.press("Sie sagte \"im [garden]\" und ging.\r")
  expect page.as_written(user.app.diary.page(user.app.today))
    == "Sie sagte \"im [garden]\" und ging.\n"
  expect user.app.diary.words[0].progress.help() is :length
}

test "an answer that starts with dots can be typed" {
  var user = User.who_knows("right?", "...oder?")
  user.press("[right?]...oder?\r")
  expect user.app.diary.open_gaps().is_empty()
}

test "an answer that was pasted from a dictionary with a soft hyphen in it can be got right" {
  var user = User.new()
  user.learn("garden", pasted("Gar\u{ad}ten"))
  user.practice("garden", "Garten", days: 1)
  expect user.screen().contains("Garten[garden]")
  user.next_day()
  user.press("Garten [garden]")
  expect user.app.diary.words[0].progress.unaided_days.has(user.app.today)
  expect user.screen().contains("Hint: Ga____ (6 letters)")
}

test "an answer is right without its question mark, and removing the pair opens either gap" {
  var user = User.who_knows("how are you", "Wie geht's?")
  user.next_day()
  user.press("[how are you]Wie geht's\r [how are you]Wie geht's?\r")
  expect user.screen().contains("Wie geht's[how are you] Wie geht's?[how are you]")
  expect user.app.diary.words[0].progress.missed_days.is_empty()
  user.press(" [how are you]Wie gehts\r")
  expect user.app.diary.words[0].progress.missed_days.has(user.app.today)
  user.go_to(:words)
  user.press("\r{ctrl_x}y")
  expect user.app.diary.open_gaps().size == 4
}

// "dog" has "Hund", with two days of success, and it's the next day.
fn who_knows_hund() -> User {
  var user = User.who_knows("dog", "Hund")
  user.practice("dog", "Hund", days: 2)
  user.next_day()
  user
}

test "she can finish her sentence before she presses Enter" {
  var user = who_knows_hund()
  user.press("Der [dog]Hund war laut.\r")
  expect user.screen().contains("Der Hund[dog] war laut.")
  expect user.app.diary.words[0].progress.good_days.size == 3
  user.press("!")
  expect page.as_written(user.app.diary.page(user.app.today)) == "Der [dog] war laut.!"
}

test "a longer word, or a sentence that starts with another, is a miss" {
  var user = who_knows_hund()
  user.press("[dog]{each("Hunde", "Hundert", "Hund-Haus", "Katze Hund", "Hund's", "Hund€")}\r")
  expect user.app.diary.words[0].progress.missed_days.has(user.app.today)
}

test "the longest right answer goes in the gap, as she typed it" {
  (answers, typed, in_gap) = each(
    ("Hund", "hund.", "hund"),
    ("Hund", "Hund  ", "Hund"),
    ("Hund|Hund und Katze", "Hund und Katze, ja", "Hund und Katze"),
    ("Hund und Katze|Hund", "Hund und Katzen", "Hund"),
    ("Wie geht's?", "Wie geht's? Gut.", "Wie geht's?"),
    ("Wie geht's?", "Wie geht's?!", "Wie geht's?"),
    ("Wie geht's?", "Wie geht's, Anna?", "Wie geht's"),
    ("Ça va ?", "Ça va ? Oui", "Ça va ?"),
    ("Ça va ?", "Ça va? Oui", "Ça va?"),
    ("Ça va ?", "Ça va bien", "Ça va"),
    ("¿qué?", "¿qué pasa?", "¿qué"),
    ("z.B.", "z.B. so", "z.B."),
  )
  var user = User.new()
  for answer in answers.split('|') { user.learn("a", answer) }
  user.next_day()
  user.press("[a]{typed}\r")
  expect user.app.diary.page(user.app.today) == [
    :gap(page.Gap { borrowed: "a", answer: page.Phrase.of(in_gap) }),
    :prose(typed[in_gap.size..]),
  ]
}

test "an answer with no letters has to be all that she types" {
  (answer, typed, is_right) = each(
    ("€", "€", true),
    ("€", "€.", false),
    ("€", "€ ja", false),
    ("?!", "?!", true),
    ("?!", "?", false),
  )
  var user = User.who_knows("a", answer)
  user.press("[a]{typed}\r")
  expect user.app.diary.open_gaps().is_empty() == is_right
}

test "in a script without spaces, her sentence can go straight on from a right answer" {
  var user = User.who_has([("dog", "犬", 2), ("dvd", "DVD", 2)])
  user.press("私は[dog]犬が好きです。\r\r[dvd]DVDを見た。\r")
  expect user.rows().has("私は犬[dog]が好きです。") and user.rows().has("DVD[dvd]を見た。")
  for word in user.app.diary.words {
    expect word.progress.good_days.size == 3 and word.progress.missed_days.is_empty()
  }
}

// The answer that goes in the gap, or none for a miss.
fn taken_from(typed: Str, forms: Str) -> Text? {
  var user = User.who_has([("a", forms, 2)])
  user.press("[a]{typed}\r")
  [:gap(gap), ..] = user.app.diary.page(user.app.today) else panic("the gap comes first")
  expect user.app.diary.words[0].progress.missed_days.is_empty() == (gap.answer is not none)
  expect page.as_written(user.app.diary.page(user.app.today))
    == "[a]{typed[(gap.answer?.size else 0)..]}"
  gap.answer
}

// Some of these end in an accent, or in a letter that Unicode gives to no one script.
const unspaced: List<Text> = [
  "犬",
  "いぬ",
  "コーヒー",
  "ｺｰﾋｰ",
  "ﾊﾞｯｸﾞ",
  "かき\u{3099}",
  "人々",
  "Tシャツ",
  "ไม่",
  "ໝາ",
  "ឆ្កែ",
  "ခွေး",
]

const spaced: List<Text> = ["Hund", "cafe\u{301}", "개", "собака", "कुत्ता", "ビタミンC", "第1"]

test "a right answer needs no space after it, just where either side's script has none" {
  answer = each(unspaced + spaced)
  next = each("が", "小", "ガ", "ดี", "ab", "2", "가", "-", "🙂")
  is_right = unspaced.has(answer) or next is "が" | "小" | "ガ" | "ดี"
  expect taken_from(answer + next, answer) == if is_right { answer } else { none }

  // A try is judged by the same rule.
  var user = User.who_has([("a", answer[..], 2)])
  user.press("[a]{answer}{next}{ctrl_f}\t{answer}\r")
  expect user.app.diary.words[0].progress.missed_days.is_empty() == is_right
}

test "the longest answer still wins there, and none ends inside a letter" {
  (forms, typed, taken) = each(
    ("犬", "犬小屋", "犬"),
    ("犬|犬小屋", "犬小屋です", "犬小屋"),
    ("はい。", "はい。そうです", "はい。"),
    ("はい。", "はいそうです", "はい"),
    ("C#", "C#を", "C#"),
    ("犬", "猫と犬", ""),
    ("€", "€を", ""),
    ("か", "か\u{3099}", ""),
    ("น", "น้ำ", ""),
    ("ท", "ทำ", ""),
    ("ຂ", "ຂຳ", ""),
    ("က", "ကာ", ""),
  )
  expect (taken_from(typed, forms) else "") == taken
}

test "a miss goes back two steps if one would show no more" {
  (forms, before, after, days) = each(
    ("狗", "_ (1 letter)", "狗", 0),
    ("an|a", "__ (2 letters)", "an", 0),
    ("Hund", "____ (4 letters)", "Hu__ (4 letters)", 2),
  )
  var user = User.who_has([("dog", forms, 4)])
  user.press("[dog]")
  expect user.hints() == [before]
  user.press(each("猫\r", ctrl_g))
  expect user.hints() == [after] and user.app.diary.words[0].progress.good_days.size == days
}
