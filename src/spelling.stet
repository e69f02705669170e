// When two spellings are the same word, and where a word ends.
import unicode

// Pasted text has characters that she can neither see nor type, such as soft hyphens. Joiners and
// marks aren't among them, since they change how a letter is drawn.
fn is_unseen(char: Char) -> Bool {
  unicode.is_default_ignorable(char) and not is_mark(char) and char is not '\u{200c}' | '\u{200d}'
}

// The text as she sees it. If that would be blank it's left alone, since a blank is in any text.
pub fn visible(text: Str) -> Text {
  seen = unicode.split_where(text, char => is_unseen(char)).join("")
  if unicode.trim(seen).is_empty() { text } else { seen }
}

// Capitals, extra spaces and the shape of an apostrophe or a hyphen don't matter. Accents do, and
// so does ß, which is why this isn't `unicode.name_key`.
pub fn key(text: Str) -> Text {
  var folded = ""
  for char in unicode.nfc(unicode.words(visible(text)).join(" ")).chars {
    folded.push_char(match char {
      '’' => '\''
      '\u{2010}' | '\u{2011}' => '-'
      'İ' => 'i'
      else => unicode.fold_char(char)
    })
  }

  folded
}

pub fn is_same(a: Str, b: Str) -> Bool { key(a) == key(b) }

// Digits count as letters.
fn is_letter(char: Char) -> Bool { unicode.is_letter(char) or unicode.is_digit(char) }

// Whether the text has a letter or a digit in it. In some scripts a vowel sign stands by itself.
pub fn has_letter(text: Str) -> Bool {
  for char in text.chars {
    if is_letter(char) or unicode.category(char) is :spacing_mark { return true }
  }

  false
}

// A space or punctuation. Apostrophes and hyphens are part of a word's spelling, and so are
// symbols, including the ones that Unicode calls punctuation, as in "C#" and "50%".
fn is_separator(char: Char) -> Bool {
  if char is '\'' | '’' | '-' | '\u{2010}' | '\u{2011}' { return false }
  if char is '#' | '%' | '&' | '@' | '§' | '‰' { return false }
  char.is_space() or unicode.category(char).label.starts_with("P")
}

// The part of an answer's key that she has to type, which leaves out punctuation at either end. If
// it has no letters, she has to type all of it.
pub fn bare(answer: Str) -> Str {
  if not has_letter(answer) { return answer }
  opening = unicode.split_prefix_where(answer, char => is_separator(char)).0

  // A word can't start between a mark and its accent.
  start = if opening.is_empty() { 0 } else { unicode.grapheme_start(answer, opening.size) }
  unicode.split_suffix_where(answer[start..], char => is_separator(char)).0
}

pub fn answer_key(answer: Str) -> Text { bare(key(answer)) }

pub fn is_same_ignoring_end_punctuation(a: Str, b: Str) -> Bool { answer_key(a) == answer_key(b) }

// The punctuation at the end of a key, without its spaces.
fn closing_marks(text: Str) -> Text {
  unicode.split_suffix_where(text, char => is_separator(char)).1.replace(" ", "")
}

// An answer needs a space or punctuation after it, unless its last letter or the next one is in a
// script without spaces. Even there it can't end between a letter and its accent.
fn can_end_before(next: Char, answer: Str) -> Bool {
  if is_separator(next) { return true }
  last = answer.char_list().last_where(char => is_letter(char)) else return false
  (is_unspaced(last) or (is_letter(next) and is_unspaced(next)))
    and not is_mark(next)
    and unicode.grapheme_start("{answer}{next}", answer.size) == answer.size
}

// Whether `typed` is right for this answer, given that she went on with `rest`. Closing punctuation
// that the answer doesn't have belongs to her sentence, and so do spaces.
pub fn is_right_when_followed_by(typed: Str, rest: Str, answer: Str) -> Bool {
  claim if result { is_same_ignoring_end_punctuation(typed, answer) }

  if rest.chars.first() is some(next) and not can_end_before(next, typed) { return false }
  if unicode.trim(typed).size < typed.size or not is_same_ignoring_end_punctuation(typed, answer) {
    return false
  }

  if not has_letter(key(answer)) { return unicode.trim(rest).is_empty() }
  closing_marks(key(answer)).starts_with(closing_marks(key(typed)))
}

// What follows the text's first words, starting with any optional punctuation at their end.
pub fn after_words(text: Str, count: Size) -> Str {
  var rest = text
  for _ in 0..count {
    next = unicode.split_prefix_where(rest, char => char.is_space()).1
    if next.is_empty() { break }
    rest = unicode.split_prefix_where(next, char => not char.is_space()).1
  }

  words = text[..text.size - rest.size]
  if not has_letter(words) { return rest }
  text[unicode.split_suffix_where(words, char => is_separator(char)).0.size..]
}

fn is_mark(char: Char) -> Bool {
  unicode.category(char) is :nonspacing_mark | :spacing_mark | :enclosing_mark
}

// Whether this character's script puts no spaces between words. Unicode gives some Japanese
// letters, such as the last of "コーヒー", to no one script.
fn is_unspaced(char: Char) -> Bool {
  unicode.script(char) is :han | :hiragana | :katakana | :thai | :lao | :khmer | :myanmar
    or char is 'ー' | 'ｰ' | '\u{ff9e}' | '\u{ff9f}' | '〆' | '〱'..='〵' | '〼'
}

// Whether this character makes one word with a neighbor of the same sort. Scripts that put no
// spaces between words don't say where one ends, so there it may end after any letter.
fn joins(char: Char) -> Bool {
  if is_unspaced(char) { return false }

  // Persian writes U+200C inside its words.
  is_letter(char) or is_mark(char) or char == '\u{200c}'
}

// Whether a word can start or end between these two texts. "won't" doesn't have "won" in it, but
// "l'eau" has "eau". A hyphen joins both ways.
pub fn is_edge(before: Str, after: Str) -> Bool {
  // Eight bytes hold at least two characters.
  left = before.last_bytes(8).char_list().reversed()
  right = after.first_bytes(8).char_list()
  match (left[..], right[..]) {
    ([], _) | (_, []) => true
    (_, [next, ..]) if is_mark(next) => false
    ([last, ..], ['\'' | '’' | '-', next, ..]) => not (joins(last) and joins(next))
    (['-', last, ..], [next, ..]) => not (joins(last) and joins(next))
    ([last, ..], [next, ..]) => not (joins(last) and joins(next))
  }
}

// Whether typing this shows that the word before it is complete.
pub fn finishes_word(char: Char) -> Bool {
  (char.is_space() or unicode.is_punctuation_or_symbol(char)) and char is not '\'' | '’' | '-'
}

// Whether the text has the phrase in it as whole words. Both are keys.
pub fn has_phrase(text: Str, phrase: Str) -> Bool {
  // Part of a phrase is never enough.
  claim if result { text.contains(phrase) }

  var from = 0
  while text.bytes[from..].find_bytes(phrase) is some(offset) {
    start = from + offset
    end = start + phrase.size
    if is_edge(text[..start], text[start..]) and is_edge(text[..end], text[end..]) { return true }
    from = start + 1
  }

  false
}
