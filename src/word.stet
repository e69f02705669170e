// One pair in her dictionary.
import json { Json }
import ./page { Phrase }
import ./progress { Progress }
import ./spelling

pub type Word {
  // In her old language.
  pub readonly borrowed: Phrase,
  // In her new one.
  pub readonly answer: Phrase,
  pub progress: Progress,
}

pub Word is Json

pub fn Word.new(take borrowed: Phrase, take answer: Phrase) -> Word {
  Word { borrowed, answer, progress: Progress.new() }
}

pub fn Word.is_pair(self, borrowed: Str, answer: Str) -> Bool {
  spelling.is_same(@borrowed, borrowed) and spelling.is_same(@answer, answer)
}

// Whether any of these passages, which are spelling keys, has the answer in it.
pub fn Word.is_in(self, passages: [Text]) -> Bool {
  answer = spelling.key(@answer)
  passages.any(passage => spelling.has_phrase(passage, answer))
}
