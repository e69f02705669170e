// One pair in her dictionary.
import json { Json }
import ./page { Phrase }
import ./progress { Progress }
import ./spelling

pub type Word {
  // In her old language.
  pub readonly borrowed: Phrase,
  // In her new one.
  pub readonly answer: Phrase,
  pub progress: Progress,
}

pub Word is Json

pub fn Word.new(take borrowed: Phrase, take answer: Phrase) -> Word {
  Word { borrowed, answer, progress: Progress.new() }
}

// It's the same pair, and none of its history has been lost.
pub spec fn Word.remembers(self, earlier: Word) -> Bool {
  @borrowed == earlier.borrowed
    and @answer == earlier.answer
    and @progress.remembers(earlier.progress)
}

// She may have had hints since, but no success, miss or unaided use.
pub spec fn Word.has_same_results(self, earlier: Word) -> Bool {
  @progress.good_days == earlier.progress.good_days
    and identical(@progress.missed_days, earlier.progress.missed_days)
    and identical(@progress.unaided_days, earlier.progress.unaided_days)
}

pub fn Word.is_pair(self, borrowed: Str, answer: Str) -> Bool {
  spelling.is_same(@borrowed, borrowed) and spelling.is_same(@answer, answer)
}

// Whether this answer is right for the pair, with or without the punctuation at its ends.
pub fn Word.accepts(self, borrowed: Str, answer: Str) -> Bool {
  spelling.is_same(@borrowed, borrowed) and spelling.is_same_answer(@answer, answer)
}

// Whether any of these passages, which are spelling keys, has the answer in it.
pub fn Word.is_in(self, passages: [Text]) -> Bool {
  claim if result {
    passages.any(passage => passage.contains(spelling.answer_key(@answer)))
  }

  answer = spelling.answer_key(@answer)
  passages.any(passage => spelling.has_phrase(passage, answer))
}

// Whether either answer is spelled inside the other, even as part of a word.
pub fn Word.overlaps(self, other: Word) -> Bool {
  (own, others) = (spelling.key(@answer), spelling.key(other.answer))
  own.contains(spelling.bare(others)) or others.contains(spelling.bare(own))
}

// Whether this text, which is a spelling key, is the answer, contains it or is part of it.
pub fn Word.is_given_away_by(self, shown: Str) -> Bool {
  answer = spelling.key(@answer)
  spelling.bare(answer) == spelling.bare(shown)
    or spelling.has_phrase(shown, spelling.bare(answer))
    or spelling.has_phrase(answer, spelling.bare(shown))
}
