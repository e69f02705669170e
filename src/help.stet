// The three sizes of help, and what each one shows.
import unicode
import ./spelling

// From the most help to the least.
pub type Help = whole | opening | length

// How many of a word's letters are given away.
pub fn letters_shown(help: Help, letters: Size) -> Size {
  claim if help is :whole { result == letters }
  claim if help is :length { result == 0 }

  // Opening letters are never the whole word, and there's at least one if that leaves any hidden.
  claim if help is :opening and letters > 0 { result < letters }
  claim if help is :opening and letters > 1 { result >= 1 }

  match help {
    :whole => letters
    :opening => if letters > 1 { letters.ceil_div(3) } else { 0 }
    :length => 0
  }
}

// How many punctuation marks and symbols come after the word's last letter or digit.
fn closing_marks(word: Str) -> Size {
  is_letter = unicode.graphemes(word).map(grapheme => {
    grapheme.char_list().any(char => unicode.is_letter(char) or unicode.is_digit(char))
  })

  is_letter.reversed().find(true) else 0
}

// The word, with a blank in place of each letter that isn't given away. Closing marks earn no
// opening letters, or "Ja..." would be "Ja___".
fn mask(word: Str, help: Help) -> Text {
  spec length = unicode.grapheme_count(word)
  claim if help is :length { result == "_".repeat(length) }
  claim if help is :opening and length - closing_marks(word) > 1 {
    third = (length - closing_marks(word) + 2) / 3
    result.bytes == unicode.first_graphemes(word, third).bytes + "_".repeat(length - third).bytes
  }

  // A smaller hint always leaves her something to remember.
  claim if help is not :whole and length - closing_marks(word) == 1 { result == "_".repeat(length) }
  claim if help is not :whole and length == 1 { result == "_" }
  claim if help is not :whole and length > 0 { result.ends_with("_") }

  letters = unicode.grapheme_count(word)
  shown = letters_shown(help, letters - closing_marks(word))
  unicode.first_graphemes(word, shown) + "_".repeat(letters - shown)
}

// Each word of a phrase gets its own opening letters, so that an article doesn't use them all up.
pub fn hint(answer: Str, help: Help) -> Text {
  spec parts = unicode.words(spelling.visible(answer))
  claim if help is :whole { result == parts.join(" ") }

  // All that a smaller hint takes from the answer is each word's mask and length.
  claim if help is not :whole {
    result == smaller_hint(
      parts.map(word => mask(word, help)),
      parts.map(word => unicode.grapheme_count(word)),
    )
  }

  visible = spelling.visible(answer)
  words = unicode.words(visible)
  if help is :whole { return words.join(" ") }
  smaller_hint(words.map(word => mask(word, help)), words.map(word => unicode.grapheme_count(word)))
}

fn smaller_hint(masks: [Text], lengths: [Int]) -> Text {
  claim result.starts_with(masks.join(" "))
  claim if masks is [only] and lengths is [length] and length > 1 {
    result.bytes == only.bytes + " (".bytes + signed_decimal(length) + " letters)".bytes
  }

  noun = if lengths == [1] { "letter" } else { "letters" }
  "{masks.join(" ")} ({lengths.map(length => "{length}").join(" + ")} {noun})"
}
