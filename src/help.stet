// The three sizes of help, and what each one shows.
import unicode
import ./spelling

// From the most help to the least.
pub type Help = whole | opening | length

// How many of a word's letters are given away.
pub fn letters_shown(help: Help, letters: Size) -> Size {
  claim if help is :whole { result == letters }
  claim if help is :length { result == 0 }

  // Opening letters are never the whole word, and there's at least one if that leaves any hidden.
  claim if help is :opening and letters > 0 { result < letters }
  claim if help is :opening and letters > 1 { result >= 1 }

  match help {
    :whole => letters
    :opening => if letters > 1 { letters.ceil_div(3) } else { 0 }
    :length => 0
  }
}

// One character of an answer, with its accents. A smaller hint hides and counts only letters.
data Character { text: Text, is_letter: Bool }

// Digits count as letters, and so does everything in an answer that has neither.
fn words_of(answer: Str) -> List<List<Character>> {
  is_all_marks = not spelling.has_letter(spelling.visible(answer))
  unicode.words(spelling.visible(answer)).map(word => {
    unicode.graphemes(word)
      .map(text => Character { text, is_letter: is_all_marks or spelling.has_letter(text) })
  })
}

// How many words a hint at this answer has, at any size.
pub fn word_count(answer: Str) -> Size { words_of(answer).size }

fn letter_count(word: [Character]) -> Size { word.count(character => character.is_letter) }

// The word's characters, with a blank in place of each letter that isn't given away.
fn mask(word: [Character], help: Help) -> List<Text> {
  spec letters = letter_count(word)
  spec third = if letters > 1 { (letters + 2) / 3 } else { 0 }
  claim result.size == word.size
  claim every i, character in word {
    is_shown = not character.is_letter
      or help is :whole
      or (help is :opening and letter_count(word[..i]) < third)
    result[i] == if is_shown { character.text } else { "_" }
  }

  // A smaller hint always leaves her something to remember: the word's last letter is a blank.
  claim every i, character in word {
    if help is not :whole and character.is_letter and letter_count(word[..i]) == letters - 1 {
      result[i] == "_"
    }
  }

  shown = letters_shown(help, letter_count(word))
  var masked = List<Text>(), letters_before = 0
  for at, character in word {
    invariant masked.size == at and letters_before == letter_count(word[..at])

    masked.push(if character.is_letter and letters_before >= shown { "_" } else { character.text })
    if character.is_letter { letters_before += 1 }
  }

  masked
}

fn masks_of(words: [List<Character>], help: Help) -> Text {
  words.map(word => mask(word, help).join("")).join(" ")
}

// Whether any of these answers can be read in the text.
fn spells_any(text: Str, answers: [Text]) -> Bool {
  shown = spelling.key(text)
  answers.any(answer => shown.contains(spelling.answer_key(answer)))
}

// Blanks whatever would finish spelling one of these answers, and the letters after it in its word.
// Otherwise the opening letters of "Eidotter" would give "Ei" away.
fn hold_back(masks: Str, answers: [Text]) -> Text {
  claim if not spells_any(masks, answers) { result == masks }

  if not spells_any(masks, answers) { return masks }
  var shown = "", is_word_cut = false
  for character in unicode.graphemes(masks) {
    is_held =
      spells_any("{shown}{character}", answers) or (is_word_cut and spelling.has_letter(character))
    shown.add(if is_held { "_" } else { character })
    is_word_cut = is_held or (is_word_cut and character != " ")
  }

  shown
}

// Each word of a phrase gets its own opening letters, so that an article doesn't use them all up.
// `beside` has the other forms and meanings, which this hint mustn't give away.
pub fn hint(answer: Str, help: Help, beside: [Text] = []) -> Text {
  claim if help is :whole { result == unicode.words(spelling.visible(answer)).join(" ") }

  // All that a smaller hint takes from the answer is each word's mask and number of letters.
  claim if help is not :whole {
    result == smaller_hint(
      hold_back(masks_of(words_of(answer), help), beside),
      words_of(answer).map(word => letter_count(word)).filter(count => count > 0),
    )
  }

  if help is :whole { return unicode.words(spelling.visible(answer)).join(" ") }
  words = words_of(answer)
  smaller_hint(
    hold_back(masks_of(words, help), beside),
    words.map(word => letter_count(word)).filter(count => count > 0),
  )
}

fn smaller_hint(masks: Str, lengths: [Int]) -> Text {
  claim result.starts_with(masks)
  claim if lengths is [length] and length > 1 {
    result.bytes == masks.bytes + " (".bytes + signed_decimal(length) + " letters)".bytes
  }

  noun = if lengths == [1] { "letter" } else { "letters" }
  "{masks} ({lengths.map(length => "{length}").join(" + ")} {noun})"
}
