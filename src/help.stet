// The three sizes of help, and what each one shows.
import unicode

// From the most help to the least.
pub type Help = whole | opening | length

// How many of a word's letters are given away.
pub fn letters_shown(help: Help, letters: Size) -> Size {
  claim if help is :whole { result == letters }
  claim if help is :length { result == 0 }

  // Opening letters are never the whole word, and there's at least one if that leaves any hidden.
  claim if help is :opening and letters > 0 { result < letters }
  claim if help is :opening and letters > 1 { result >= 1 }

  match help {
    :whole => letters
    :opening => if letters > 1 { letters.ceil_div(3) } else { 0 }
    :length => 0
  }
}

// Each word of a phrase gets its own opening letters, so that an article doesn't use them all up.
pub fn hint(answer: Str, help: Help) -> Text {
  var masks = List<Text>(), lengths = List<Int>()
  for word in unicode.words(answer) {
    letters = unicode.grapheme_count(word)
    shown = letters_shown(help, letters)
    masks.push(unicode.first_graphemes(word, shown) + "_".repeat(letters - shown))
    lengths.push(letters)
  }

  if help is :whole { return masks.join(" ") }
  noun = if lengths == [1] { "letter" } else { "letters" }
  "{masks.join(" ")} ({lengths.map(length => "{length}").join(" + ")} {noun})"
}
