import random

test "the hint is the whole answer, then its opening letters, then its length" {
  expect hint("Garten", :whole) == "Garten"
  expect hint("Garten", :opening) == "Ga____ (6 letters)"
  expect hint("Garten", :length) == "______ (6 letters)"
}

test "each word of a phrase is hinted at" {
  expect hint("der  Garten", :opening) == "d__ Ga____ (3 + 6 letters)"
}

test "a short word isn't given away" {
  expect hint("y", :opening) == "_ (1 letter)" and hint("猫", :opening) == "_ (1 letter)"
  expect hint("Ei", :opening) == "E_ (2 letters)"
}

test "an accent isn't a letter of its own" {
  expect hint("e\u{301}te\u{301}", :opening) == "e\u{301}__ (3 letters)"
}

test "a smaller hint never spells out the answer" (rest: Text) {
  answer = "x{rest.replace("_", "")}"
  masked = hint(answer, each(Help.opening, Help.length))
  expect masked.has('_') and not masked.starts_with(hint(answer, :whole))
}

test "a word of any length shows its first third, however many characters make a letter" {
  letter = each("a", "ß", "e\u{301}", "猫", "कि", "🇺🇦", "👩‍👩‍👧")
  (length, shown) = each((2, 1), (3, 1), (4, 2), (6, 2), (7, 3), (10, 4), (63, 21))
  word = letter.repeat(length)
  expect hint(word, :whole) == word
  expect hint(word, :opening)
    == "{letter.repeat(shown)}{"_".repeat(length - shown)} ({length} letters)"
  expect hint(word, :length) == "{"_".repeat(length)} ({length} letters)"
}

test "a word's punctuation doesn't earn it more opening letters" {
  expect hint("好！", :opening) == "_！ (1 letter)"
  expect hint("Ja...", :opening) == "J_... (2 letters)"
}

fn letters_in(text: Str) -> Size { text.char_list().count(char => unicode.is_letter(char)) }

test "a smaller hint hides at least one real letter, whatever marks are around them" {
  marks: List<Text> = ["", "!", "！", "...", "?!”)", " ?", "❤\u{fe0f}"]
  word = each("y", "好", "ja", "l'a", "O.K", "e\u{301}", "Tür").repeat(each(1, 2))
  answer = each("", "¿", "(„") + word + each(marks)
  masks = hint(answer, :opening).cut_last('(').0
  expect letters_in(masks) < letters_in(answer)
}

test "a smaller hint hides and counts only letters, and shows the marks where they stand" {
  (answer, opening, length, count) = each(
    ("Wie geht's?", "W__ ge__'_?", "___ ____'_?", "3 + 5 letters"),
    ("rendez-vous", "rend__-____", "______-____", "10 letters"),
    ("¿qué?", "¿q__?", "¿___?", "3 letters"),
    ("Ça va ?", "Ç_ v_ ?", "__ __ ?", "2 + 2 letters"),
    ("€", "_", "_", "1 letter"),
  )
  expect hint(answer, :opening) == "{opening} ({count})"
  expect hint(answer, :length) == "{length} ({count})"
}

const some_letters: List<Text> = ["a", "7", "e\u{301}", "猫", "कि"]
const some_marks: List<Text> = ["'", "-", "?", "¿", "€", "！", "❤\u{fe0f}"]

test "wherever marks are put among the letters, they're shown and change nothing else" (seed: u64) {
  var rng = random.new(seed), answer = "", opening = "", length = "", counts = List<Text>()
  for word in 0..1 + rng.below(3) {
    count = rng.below(8) + if word == 0 { 1 } else { 0 }
    if count > 0 { counts.push("{count}") }
    for at in 0..=count {
      if count == 0 or rng.below(3) == 0 {
        mark = some_marks[rng.below(some_marks.size)]
        (answer, opening, length) = (answer + mark, opening + mark, length + mark)
      }

      letter = if at < count { some_letters[rng.below(some_letters.size)] } else { " " }
      blank = if at < count { "_" } else { " " }
      answer.add(letter)
      opening.add(if count > 1 and 3 * at < count { letter } else { blank })
      length.add(blank)
    }
  }

  ending = if counts == ["1"] { "(1 letter)" } else { "({counts.join(" + ")} letters)" }
  expect hint(answer, :opening) == opening + ending and hint(answer, :length) == length + ending
}

test "an answer with no letters has its marks hidden and counted" {
  expect hint("?!? :-)", :opening) == "?__ :__ (3 + 3 letters)"
  expect hint("?!? :-)", :length) == "___ ___ (3 + 3 letters)"
}

test "a vowel sign that stands by itself is hidden like a letter" {
  expect hint("ကာ", :length) == "__ (2 letters)"
}
