// Finds a right answer at the start of what she typed.
import ./meanings { meanings_of }
import ./page { Gap, Phrase }
import ./word { Word }

// A right answer for one of the meanings, and what she typed after it.
pub data Accepted { meaning: Size, answer: Phrase, rest: Text }

// The right answer that ends at this byte of what she typed, if there is one.
fn ending_at(end: Size, typed: Str, meanings: [Size], words: [Word]) -> Accepted? {
  claim if result is some(right) {
    right.answer.bytes + right.rest.bytes == typed.bytes
      and right.answer.size == end
      and meanings.has(right.meaning)
      and words.get(right.meaning) is some(word)
      and word.has_form_ignoring_end_punctuation(right.answer)
  }

  claim if result is none and typed.slice(0, end) is some(start) and Phrase.of(start) is not none {
    every meaning in meanings {
      words.get(meaning) is some(word) and not word.is_right_when_followed_by(start, typed[end..])
    }
  }

  answer = try Phrase.of(try typed.slice(0, end))
  rest = typed[end..]
  meaning =
    try meanings.first_where(meaning => words[meaning].is_right_when_followed_by(answer, rest))
  Accepted { meaning, answer, rest }
}

// `meanings` are positions in `words`.
pub fn longest(typed: Str, meanings: [Size], words: [Word]) -> Accepted? {
  claim if result is some(right) {
    result == ending_at(right.answer.size, typed, meanings, words)
  }

  claim every end in (result?.answer.size else 0) + 1..=typed.size {
    ending_at(end, typed, meanings, words) is none
  }

  for end in reverse 1..typed.size + 1 {
    if ending_at(end, typed, meanings, words) is some(right) { return right }
  }

  none
}

// Whether the gap has a try that wouldn't be right in the box.
pub fn has_wrong_try(words: [Word], gap: Gap) -> Bool {
  gap.tried is some(tried) and longest(tried, meanings_of(words, gap.borrowed), words) is none
}
