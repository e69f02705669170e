// The kinds of character that the rules of spelling tell apart.
import unicode

// A mark that can stand inside a word. A typeset hyphen looks like the one on a keyboard.
pub type Connector = apostrophe | hyphen | typeset_hyphen

pub table connector(char: Char) -> Connector? {
  '\'' or '’'              => :apostrophe
  '-'                      => :hyphen
  '\u{2010}' or '\u{2011}' => :typeset_hyphen
  else                     => none
}

// Unicode calls these punctuation, but they're spelling, as in "C#" and "50%".
pub fn is_used_as_symbol(char: Char) -> Bool { char is '#' | '%' | '&' | '@' | '§' | '‰' }

// Digits count as letters.
pub fn is_letter(char: Char) -> Bool { unicode.is_letter(char) or unicode.is_digit(char) }

// An accent, or a vowel sign that's written on a letter.
pub fn is_accent(char: Char) -> Bool {
  unicode.category(char) is :nonspacing_mark | :spacing_mark | :enclosing_mark
}

// Whether this character's script puts no spaces between words. Unicode gives some Japanese
// letters, such as the last of "コーヒー", to no one script.
pub fn is_unspaced(char: Char) -> Bool {
  unicode.script(char) is :han | :hiragana | :katakana | :thai | :lao | :khmer | :myanmar
    or char is 'ー' | 'ｰ' | '\u{ff9e}' | '\u{ff9f}' | '〆' | '〱'..='〵' | '〼'
}
