import ./meanings { meanings_of }
import ./user { monday }

fn diary_of(text: Str) -> Diary {
  var diary = Diary.new()
  diary.write(monday, page.parse(text))
  diary
}

fn Diary.fill_first(edit self, answer: Phrase) {
  _ = @fill(@open_gaps()[0], Lesson { answer }, monday)
}

fn Diary.pairs(self) -> List<Text> { @words.map(word => "{word.borrowed}={word.dictionary_form}") }

test "a filled gap keeps its borrowed word, and the pair joins the dictionary" {
  var diary = diary_of("im [garden] und [house]")
  diary.fill_first("Garten")
  expect diary.page(monday)[1] == :gap(Gap { borrowed: "garden", answer: "Garten" })
  expect page.as_written(diary.page(monday)) == "im [garden] und [house]"
  expect diary.pairs() == ["garden=Garten"] and diary.open_gaps().size == 1
}

test "a pair is kept once, and a word can have several meanings" {
  var diary = diary_of("[bank] [Bank] [bank]")
  diary.fill_first("Ufer")
  diary.fill_first("ufer")
  diary.fill_first("Bank")
  expect diary.pairs() == ["bank=Ufer", "bank=Bank"]
}

test "open gaps are listed in the order of their pages" {
  var diary = diary_of("[b][c]")
  diary.write(Date { ..monday, day: 1 }, page.parse("[a]"))
  expect diary.open_gaps().map(place => diary.gap_at(place)?.borrowed else "") == ["a", "b", "c"]
}

test "a hint counts for every word that it gives away, and no other" {
  var diary = diary_of("[garden] [yard] [the garden] [nursery]")
  for answer in ["Garten", "garten", "der Garten", "Kindergarten"] { diary.fill_first(answer) }
  expect diary.words.all(word => word.progress.hinted_days.has(monday))

  tuesday = Date { ..monday, day: 5 }
  diary.record_shown("Garten", :length, tuesday)
  expect diary.words.map(word => word.progress.hinted_days.has(tuesday))
    == [true, true, true, false]
}

test "any pair is offered again, and is recognized when it's typed" (
  borrowed: Phrase,
  answer: Phrase,
) {
  var diary = Diary.new()
  diary.write(monday, [:gap(Gap { borrowed })])
  diary.fill_first(answer)
  diary.record_typed([answer], Date { ..monday, day: 5 })
  expect meanings_of(diary.words, borrowed) == [0]
    and diary.words[0].progress.unaided_days.size == 1
}

fn saved_word(answer: Str, days: [Int]) -> Text {
  dates = json.encode(days.map(day => "2027-01-0{day}"))
  `{"pages":{},"words":[{"borrowed":"garden","answer":"`
    + answer
    + `","progress":{"good_days":`
    + dates
    + `}}]}`
}

test "a saved word that breaks a rule is refused" {
  expect json.decode_saved<Diary>(saved_word("Garten", [1, 2, 3, 4])) succeeds
  broken =
    each(saved_word(" ", []), saved_word("Garten", [1, 1]), saved_word("Garten", [1, 2, 3, 4, 5]))
  expect json.decode_saved<Diary>(broken) fails _
}

// Soft hyphens, places to break or not to break, marks of direction and a byte-order mark.
const unseen =
  "\u{ad}\u{200b}\u{2060}\u{61c}\u{200e}\u{200f}\u{202a}\u{202b}\u{202c}\u{2067}\u{2069}\u{feff}"

test "a pair that was pasted acts like the one that she can see and type" {
  plain = "die E-Mail"
  at = each(0..=plain.size)
  hyphen = each("-", "\u{2010}", "\u{2011}")
  pasted = "{plain[..at]}{each(unseen.char_list())}{plain[at..]}".replace("-", hyphen)
  var diary = diary_of("[{pasted}]")
  diary.fill_first(pasted)
  diary.record_typed([plain], Date { ..monday, day: 5 })
  expect meanings_of(diary.words, plain) == [0] and diary.words[0].has_exact_pair(plain, plain)
  expect diary.words[0].progress.unaided_days.size == 1
  expect help.hint(pasted, :opening) == "d__ E{hyphen}M___ (3 + 5 letters)"
}

test "an answer with nothing to see in it isn't found in other text" {
  var diary = diary_of("[garden]")
  diary.fill_first(unseen)
  diary.record_typed(["im Garten"], Date { ..monday, day: 5 })
  expect diary.words[0].progress.unaided_days.is_empty()
}

test "a hint counts for the same words, whatever punctuation is at their ends" {
  forms: List<Phrase> = ["Garten", "Garten!", "„Garten“", "der Garten.", "¿der Garten ?"]
  var diary = diary_of("[garden]")
  diary.fill_first(each(forms))
  tuesday = Date { ..monday, day: 5 }
  diary.record_shown(each(forms), :length, tuesday)
  expect diary.words[0].progress.hinted_days.has(tuesday)
}

test "removing one of two pairs that differ in punctuation leaves the other's gaps filled" {
  var diary = diary_of("[dog] [dog]")
  diary.fill_first("Hund")
  diary.fill_first("Hund.")
  removed = each(0, 1)
  diary.forget(removed)
  expect diary.open_gaps().map(place => place.index) == [2 * removed]
}

test "borrowed words that differ in punctuation are different words" {
  var diary = diary_of("[right] [right?]")
  diary.fill_first("rechts")
  diary.fill_first("oder?")
  expect meanings_of(diary.words, "right") == [0] and meanings_of(diary.words, "right?") == [1]
}

fn january(day: Int) -> Date { monday.plus_days(day - monday.day) else panic("it's a date") }

test "a success after looking the answer up counts only while the hint is the whole answer" {
  var diary = diary_of("[garden]")
  diary.fill_first("Garten")
  for day in 5..=8 {
    diary.record_shown("Garten", :whole, january(day))
    diary.record_success(0, january(day))
  }

  expect diary.words[0].progress.good_days == [january(5), january(6)]
}

test "a word that's typed out is a success only on a day without a hint" {
  var diary = diary_of("[garden]")
  diary.fill_first("Garten")
  diary.record_shown("Garten", :length, january(5))
  for day in 5..=6 { diary.record_typed(["Garten"], january(day)) }
  expect diary.words[0].progress.good_days == [january(6)]
}
