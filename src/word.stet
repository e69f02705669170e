// One word in her dictionary, with all its forms.
import json { Json }
import ./page { Phrase }
import ./progress { Progress }
import ./spelling

pub type Word {
  // In her old language.
  pub readonly borrowed: Phrase,
  // In her new one. This is the dictionary form, which is the one that's hinted at.
  pub readonly answer: Phrase,
  pub readonly other_forms: List<Phrase> = [],
  pub progress: Progress,
}

pub Word is Json

pub fn Word.new(take borrowed: Phrase, take answer: Phrase) -> Word {
  Word { borrowed, answer, progress: Progress.new() }
}

// The dictionary form comes first.
pub fn Word.forms(self) -> List<Phrase> { [@answer] + @other_forms }

// This copies nothing, since every word is searched as she types.
pub fn Word.any_form(self, is_wanted: fn(Str) -> Bool) -> Bool {
  is_wanted(@answer) or @other_forms.any(form => is_wanted(form))
}

pub spec fn Word.has_same_forms(self, earlier: Word) -> Bool {
  @borrowed == earlier.borrowed
    and @answer == earlier.answer
    and @other_forms == earlier.other_forms
}

// It's the same word, and none of its history has been lost.
pub spec fn Word.remembers(self, earlier: Word) -> Bool {
  @has_same_forms(earlier) and @progress.remembers(earlier.progress)
}

// She may have had hints since, but no success, miss or unaided use.
pub spec fn Word.has_same_results(self, earlier: Word) -> Bool {
  @progress.good_days == earlier.progress.good_days
    and identical(@progress.missed_days, earlier.progress.missed_days)
    and identical(@progress.unaided_days, earlier.progress.unaided_days)
}

pub fn Word.has_form(self, wanted: Str) -> Bool {
  @any_form(form => spelling.is_same(form, wanted))
}

pub fn Word.is_pair(self, borrowed: Str, answer: Str) -> Bool {
  spelling.is_same(@borrowed, borrowed) and @has_form(answer)
}

// Whether this answer is one of the forms, with or without the punctuation at its ends.
pub fn Word.has_answer(self, answer: Str) -> Bool {
  @any_form(form => spelling.is_same_answer(form, answer))
}

pub fn Word.accepts(self, borrowed: Str, answer: Str) -> Bool {
  spelling.is_same(@borrowed, borrowed) and @has_answer(answer)
}

pub fn Word.add_form(edit self, form: Phrase) {
  if not @has_form(form) { @other_forms.push(form) }
}

// `at` is a position among the other forms, so the dictionary form can't be removed.
pub fn Word.remove_form(edit self, at: Size) -> Phrase {
  require at < @other_forms.size

  @other_forms.remove(at)
}

// The old dictionary form stays, as one of the others.
pub fn Word.set_dictionary_form(edit self, form: Phrase) {
  @add_form(form)
  if @other_forms.find_where(other => spelling.is_same(other, form)) is some(at) {
    swap(edit @answer, edit @other_forms[at])
  }
}

// This word keeps its dictionary form.
pub fn Word.join(edit self, other: Word) {
  for form in other.forms() { @add_form(form) }
  @progress = @progress.joined_with(other.progress)
}

// Whether any of these passages, which are spelling keys, has one of the forms in it.
pub fn Word.is_in(self, passages: [Text]) -> Bool {
  claim if result {
    @any_form(form => passages.any(passage => passage.contains(spelling.answer_key(form))))
  }

  @any_form(form => {
    wanted = spelling.answer_key(form)
    passages.any(passage => spelling.has_phrase(passage, wanted))
  })
}

// Whether a form of either word is spelled inside a form of the other, even as part of a word.
pub fn Word.overlaps(self, other: Word) -> Bool {
  other_keys = other.forms().map(form => spelling.key(form))
  @any_form(form => {
    own = spelling.key(form)
    other_keys.any(key => own.contains(spelling.bare(key)) or key.contains(spelling.bare(own)))
  })
}

// Whether this text, which is a spelling key, is one of the forms, contains one or is part of one.
pub fn Word.is_given_away_by(self, shown: Str) -> Bool {
  @any_form(form => {
    own = spelling.key(form)
    spelling.bare(own) == spelling.bare(shown)
      or spelling.has_phrase(shown, spelling.bare(own))
      or spelling.has_phrase(own, spelling.bare(shown))
  })
}
