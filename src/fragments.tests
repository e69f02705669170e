// Bits of a sentence, for tests to draw. "Hund" and "Garten" are the words that they teach her.

pub table Fragment | keys: Str {
  answer           | "Hund"
  known_word       | "Garten"
  word             | "laut"
  unspaced         | "好き"
  space            | " "
  stop             | "."
  opening          | "["
  closing          | "]"
  wide_opening     | "【"
  wide_closing     | "】"
}

pub type Fragments = List<Fragment> where it.size <= 10

pub fn text_of(fragments: [Fragment]) -> Text { fragments.map(fragment => fragment.keys).join("") }
