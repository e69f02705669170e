// One word in her dictionary, with all its forms.
import json { Json }
import ./page { Phrase }
import ./progress { Progress }
import ./spelling

pub type Word {
  // In her old language.
  pub readonly borrowed: Phrase,
  // In her new one. This is the form that's hinted at. An "answer" in the code may be any form.
  pub readonly dictionary_form: Phrase,
  pub readonly other_forms: List<Phrase> = [],
  pub progress: Progress,
}

pub Word is Json { dictionary_form as "answer" }

pub fn Word.new(take borrowed: Phrase, take dictionary_form: Phrase) -> Word {
  Word { borrowed, dictionary_form, progress: Progress.new() }
}

// The dictionary form comes first.
pub fn Word.forms(self) -> List<Phrase> { [@dictionary_form] + @other_forms }

pub spec fn Word.has_same_forms(self, earlier: Word) -> Bool {
  @borrowed == earlier.borrowed
    and @dictionary_form == earlier.dictionary_form
    and @other_forms == earlier.other_forms
}

// It's the same word, and none of its history has been lost.
pub spec fn Word.remembers(self, earlier: Word) -> Bool {
  @has_same_forms(earlier) and @progress.remembers(earlier.progress)
}

// The earlier word is now this one, or part of it. No form or history has been lost, and no help.
pub spec fn Word.takes_in(self, earlier: Word) -> Bool {
  spelling.key(@borrowed) == spelling.key(earlier.borrowed)
    and (every key: Text {
      if earlier.has_key(key) { @has_key(key) }
    })
    and @progress.remembers(earlier.progress)
    and @progress.good_days.size <= earlier.progress.good_days.size
}

// She may have had hints since, but no success, miss or unaided use.
pub spec fn Word.has_same_results(self, earlier: Word) -> Bool {
  @progress.good_days == earlier.progress.good_days
    and identical(@progress.missed_days, earlier.progress.missed_days)
    and identical(@progress.unaided_days, earlier.progress.unaided_days)
}

// Whether one of the forms has this spelling key.
pub spec fn Word.has_key(self, key: Str) -> Bool {
  spelling.key(@dictionary_form) == key or any form in @other_forms { spelling.key(form) == key }
}

// Capitals and spacing never matter, but here all punctuation does, so "Hund." isn't "Hund". This
// decides whether a form is new.
pub fn Word.has_exact_form(self, wanted: Str) -> Bool {
  claim result == @has_key(spelling.key(wanted))

  spelling.is_same(@dictionary_form, wanted)
    or @other_forms.any(form => spelling.is_same(form, wanted))
}

// A pair is the borrowed word with one of the forms.
pub spec fn Word.has_key_pair(self, borrowed: Str, answer: Str) -> Bool {
  spelling.key(@borrowed) == spelling.key(borrowed) and @has_key(spelling.key(answer))
}

pub fn Word.has_exact_pair(self, borrowed: Str, answer: Str) -> Bool {
  claim result == @has_key_pair(borrowed, answer)

  spelling.is_same(@borrowed, borrowed) and @has_exact_form(answer)
}

// Here "Hund." is "Hund". This decides which word a gap's answer belongs to.
pub fn Word.has_form_ignoring_end_punctuation(self, answer: Str) -> Bool {
  spelling.is_same_ignoring_end_punctuation(@dictionary_form, answer)
    or @other_forms.any(form => spelling.is_same_ignoring_end_punctuation(form, answer))
}

pub fn Word.has_pair_ignoring_end_punctuation(self, borrowed: Str, answer: Str) -> Bool {
  spelling.is_same(@borrowed, borrowed) and @has_form_ignoring_end_punctuation(answer)
}

// Whether the box takes `typed` for one of the forms, given that she went on with `rest`.
// Punctuation at its ends is optional here too, but the answer also has to be able to end there.
pub fn Word.is_right_when_followed_by(self, typed: Str, rest: Str) -> Bool {
  claim if result { @has_form_ignoring_end_punctuation(typed) }
  claim result or every form in [@dictionary_form] + @other_forms {
    not spelling.is_right_when_followed_by(typed, rest, form)
  }

  spelling.is_right_when_followed_by(typed, rest, @dictionary_form)
    or @other_forms.any(form => spelling.is_right_when_followed_by(typed, rest, form))
}

// It has the forms that it had and this one, and no other.
spec fn Word.adds_form(self, earlier: Word, added: Str) -> Bool {
  every key: Text {
    @has_key(key) == (earlier.has_key(key) or spelling.key(added) == key)
  }
}

pub fn Word.add_form(edit self, form: Phrase) {
  claim @adds_form(old self, form)
  claim identical(self, Word { ..old self, other_forms: @other_forms })

  if not @has_exact_form(form) { @other_forms.push(form) }
}

// `at` is a position among the other forms, so the dictionary form can't be removed.
pub fn Word.remove_form(edit self, at: Size) -> Phrase {
  require at < @other_forms.size

  @other_forms.remove(at)
}

// The old dictionary form stays, as one of the others.
pub fn Word.set_dictionary_form(edit self, form: Phrase) {
  claim @adds_form(old self, form) and spelling.is_same(@dictionary_form, form)
  claim @borrowed == old @borrowed and identical(@progress, old @progress)

  @add_form(form)
  if @other_forms.find_where(other => spelling.is_same(other, form)) is some(at) {
    swap(edit @dictionary_form, edit @other_forms[at])
  }
}

// This word keeps its dictionary form.
pub fn Word.join(edit self, other: Word) {
  claim every key: Text {
    @has_key(key) == ((old self).has_key(key) or other.has_key(key))
  }

  claim @borrowed == old @borrowed and @dictionary_form == old @dictionary_form
  claim identical(@progress, (old @progress).joined_with(other.progress))

  @add_form(other.dictionary_form)
  for at, form in other.other_forms {
    invariant every key: Text {
      @has_key(key)
        == ((old self).has_key(key)
          or spelling.key(other.dictionary_form) == key
          or any i in 0..at { spelling.key(other.other_forms[i]) == key })
    }

    @add_form(form)
  }

  @progress = @progress.joined_with(other.progress)
}

// Whether this is the earlier word, with at most some more forms and a longer history. A form that
// has been taught since may be its dictionary form.
pub fn Word.continues(self, earlier: Word) -> Bool {
  @borrowed == earlier.borrowed
    and earlier.forms().all(form => @forms().has(form))
    and @progress.continues(earlier.progress)
}

// Whether any of these passages, which are spelling keys, has one of the forms in it.
pub fn Word.is_in(self, passages: [Text]) -> Bool {
  claim if result {
    has_all_of(passages, @dictionary_form)
      or any form in @other_forms { has_all_of(passages, form) }
  }

  is_form_in(@dictionary_form, passages) or @other_forms.any(form => is_form_in(form, passages))
}

spec fn has_all_of(passages: [Text], form: Str) -> Bool {
  any passage in passages { passage.contains(spelling.answer_key(form)) }
}

fn is_form_in(form: Str, passages: [Text]) -> Bool {
  claim if result { has_all_of(passages, form) }

  wanted = spelling.answer_key(form)
  passages.any(passage => spelling.has_phrase(passage, wanted))
}

// Whether a form of either word is spelled inside a form of the other, even as part of a word.
pub fn Word.overlaps(self, other: Word) -> Bool {
  other_keys = other.forms().map(form => spelling.key(form))
  @forms().any(form => {
    own = spelling.key(form)
    other_keys.any(key => own.contains(spelling.bare(key)) or key.contains(spelling.bare(own)))
  })
}

// Whether this text, which is a spelling key, is one of the forms, contains one or is part of one.
pub fn Word.is_given_away_by(self, shown: Str) -> Bool {
  gives_away(shown, @dictionary_form) or @other_forms.any(form => gives_away(shown, form))
}

fn gives_away(shown: Str, form: Str) -> Bool {
  own = spelling.key(form)
  spelling.bare(own) == spelling.bare(shown)
    or spelling.has_phrase(shown, spelling.bare(own))
    or spelling.has_phrase(own, spelling.bare(shown))
}
