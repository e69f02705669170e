// Where a word ends. There are four questions, and this is whether each takes "Hund" to end at the
// mark in these texts:
//
//                                 Hund.x   Hund#x   Hund's   Hund-Haus   with a typeset hyphen
//   is_optional_at_end            yes      no       no       no          no
//   can_answer_end_before         yes      no       no       no          no
//   finishes_typed_word           yes      yes      no       no          yes
//   is_word_edge                  yes      yes      no       no          yes
//
// The first two are about an answer, whose symbols are spelling, or "C" would be right for "C#".
// The other two are about her prose, where a symbol just stands between words.
//
// Those two also part a word at a typeset hyphen. No rule asks for that, and README.md lists it as
// a limit. `spelling.key` turns that hyphen into a plain one before any search, so `is_word_edge`
// meets it only where typing ends and a paste begins.
import unicode
import ./characters { connector, is_accent, is_letter, is_unspaced, is_used_as_symbol }

// Whether she may leave this off either end of an answer, or add it there.
pub fn is_optional_at_end(char: Char) -> Bool {
  if connector(char) is not none or is_used_as_symbol(char) { return false }
  char.is_space() or unicode.category(char).label.starts_with("P")
}

// In the box, an answer needs a space or punctuation after it, unless its last letter or the next
// one is in a script without spaces. Even there it can't end between a letter and its accent.
pub fn can_answer_end_before(next: Char, answer: Str) -> Bool {
  if is_optional_at_end(next) { return true }
  last = answer.char_list().last_where(char => is_letter(char)) else return false
  (is_unspaced(last) or (is_letter(next) and is_unspaced(next)))
    and not is_accent(next)
    and unicode.grapheme_start("{answer}{next}", answer.size) == answer.size
}

// Whether typing this on the page shows that the word before it is complete. Only the next key
// would tell whether "won'" goes on, so an apostrophe or a hyphen doesn't.
pub fn finishes_typed_word(char: Char) -> Bool {
  (char.is_space() or unicode.is_punctuation_or_symbol(char))
    and connector(char) is not some(:apostrophe | :hyphen)
}

// Whether a word can start or end between these two texts, for a search that sees both. An
// apostrophe holds only to the word before it, so "won't" doesn't have "won" in it, but "l'eau" has
// "eau". A hyphen holds both ways.
pub fn is_word_edge(before: Str, after: Str) -> Bool {
  // Eight bytes hold at least two characters.
  left = before.last_bytes(8).char_list().reversed()
  right = after.first_bytes(8).char_list()
  match (left[..], right[..]) {
    ([], _) | (_, []) => true
    (_, [next, ..]) if is_accent(next) => false
    ([last, ..], [mark, next, ..]) if connector(mark) is some(:apostrophe | :hyphen) =>
      not are_joined(last, next)
    ([mark, last, ..], [next, ..]) if connector(mark) is some(:hyphen) => not are_joined(last, next)
    ([last, ..], [next, ..]) => not are_joined(last, next)
  }
}

fn are_joined(last: Char, next: Char) -> Bool { joins(last) and joins(next) }

// Whether this character makes one word with a neighbor of the same sort. Scripts that put no
// spaces between words don't say where one ends, so there it may end after any letter.
fn joins(char: Char) -> Bool {
  if is_unspaced(char) { return false }

  // Persian writes U+200C inside its words.
  is_letter(char) or is_accent(char) or char == '\u{200c}'
}
