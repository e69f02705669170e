// When two spellings are the same word.
import unicode
import ./characters { connector, is_accent, is_letter }
import ./word_ends { can_answer_end_before, is_optional_at_end, is_word_edge }

// Pasted text has characters that she can neither see nor type, such as soft hyphens. Joiners and
// marks aren't among them, since they change how a letter is drawn.
fn is_unseen(char: Char) -> Bool {
  unicode.is_default_ignorable(char) and not is_accent(char) and char is not '\u{200c}' | '\u{200d}'
}

// The text as she sees it. If that would be blank it's left alone, since a blank is in any text.
pub fn visible(text: Str) -> Text {
  seen = unicode.split_where(text, char => is_unseen(char)).join("")
  if unicode.trim(seen).is_empty() { text } else { seen }
}

// Capitals, extra spaces and the shape of an apostrophe or a hyphen don't matter. Accents do, and
// so does ß, which is why this isn't `unicode.name_key`.
pub fn key(text: Str) -> Text {
  var folded = ""
  for char in unicode.nfc(unicode.words(visible(text)).join(" ")).chars {
    folded.push_char(match connector(char) {
      some(:apostrophe) => '\''
      some(:hyphen | :typeset_hyphen) => '-'
      none if char == 'İ' => 'i'
      none => unicode.fold_char(char)
    })
  }

  folded
}

pub fn is_same(a: Str, b: Str) -> Bool { key(a) == key(b) }

// Whether the text has a letter or a digit in it. In some scripts a vowel sign stands by itself.
pub fn has_letter(text: Str) -> Bool {
  for char in text.chars {
    if is_letter(char) or unicode.category(char) is :spacing_mark { return true }
  }

  false
}

// The part of an answer's key that she has to type, which leaves out punctuation at either end. If
// it has no letters, she has to type all of it.
pub fn bare(answer: Str) -> Str {
  if not has_letter(answer) { return answer }
  opening = unicode.split_prefix_where(answer, char => is_optional_at_end(char)).0

  // A word can't start between a mark and its accent.
  start = if opening.is_empty() { 0 } else { unicode.grapheme_start(answer, opening.size) }
  unicode.split_suffix_where(answer[start..], char => is_optional_at_end(char)).0
}

pub fn answer_key(answer: Str) -> Text { bare(key(answer)) }

pub fn is_same_ignoring_end_punctuation(a: Str, b: Str) -> Bool { answer_key(a) == answer_key(b) }

// The punctuation at the end of a key, without its spaces.
fn closing_marks(text: Str) -> Text {
  unicode.split_suffix_where(text, char => is_optional_at_end(char)).1.replace(" ", "")
}

// Whether `typed` is right for this answer, given that she went on with `rest`. Closing punctuation
// that the answer doesn't have belongs to her sentence, and so do spaces.
pub fn is_right_when_followed_by(typed: Str, rest: Str, answer: Str) -> Bool {
  claim if result { is_same_ignoring_end_punctuation(typed, answer) }

  if rest.chars.first() is some(next) and not can_answer_end_before(next, typed) { return false }
  if unicode.trim(typed).size < typed.size or not is_same_ignoring_end_punctuation(typed, answer) {
    return false
  }

  if not has_letter(key(answer)) { return unicode.trim(rest).is_empty() }
  closing_marks(key(answer)).starts_with(closing_marks(key(typed)))
}

// What follows the text's first words, starting with any optional punctuation at their end.
pub fn after_words(text: Str, count: Size) -> Str {
  var rest = text
  for _ in 0..count {
    next = unicode.split_prefix_where(rest, char => char.is_space()).1
    if next.is_empty() { break }
    rest = unicode.split_prefix_where(next, char => not char.is_space()).1
  }

  words = text[..text.size - rest.size]
  if not has_letter(words) { return rest }
  text[unicode.split_suffix_where(words, char => is_optional_at_end(char)).0.size..]
}

// Whether the text has the phrase in it as whole words. Both are keys.
pub fn has_phrase(text: Str, phrase: Str) -> Bool {
  // Part of a phrase is never enough.
  claim if result { text.contains(phrase) }

  var from = 0
  while text.bytes[from..].find_bytes(phrase) is some(offset) {
    start = from + offset
    end = start + phrase.size
    if is_word_edge(text[..start], text[start..]) and is_word_edge(text[..end], text[end..]) {
      return true
    }

    from = start + 1
  }

  false
}
