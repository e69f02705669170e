// Filling a gap, and adding or removing a form or a word.
part of diary

// Returns whether the gap's try was a miss for this word, which fills it.
fn Diary.judge_try(edit self, gap: Gap, word: Size, today: Date) -> Bool {
  require word < @words.size
  claim if result {
    gap.tried is not none and @words[word].progress.missed_days.has(today)
  }

  claim result == has_wrong_try(old @words, gap) and identical(@pages, old @pages)
  claim if result {
    @follows_miss(old self, group_of(old @words, word), steps_back(old @words, word), today)
  } else {
    identical(self, old self)
  }

  is_miss = has_wrong_try(@words, gap)
  if is_miss { @record_miss(word, today) }
  is_miss
}

fn Diary.record_lesson(edit self, lesson: Lesson, today: Date) {
  claim identical(@pages, old @pages) and @has_same_results(old self, except: [])
  claim @has_seen(lesson.answer, :whole, today)
  claim if lesson.dictionary_form is some(form) { @has_seen(form, :whole, today) }

  @record_shown(lesson.answer, :whole, today)
  if lesson.dictionary_form is some(form) { @record_shown(form, :whole, today) }
}

fn Diary.put_answer(edit self, place: Place, answer: Phrase) {
  require @gap_at(place) is not none
  claim (old self).gap_at(place) is some(was)
    and @gap_at(place) == Gap { borrowed: was.borrowed, answer }
  claim every other: Place { other == place or @gap_at(other) == (old self).gap_at(other) }
  claim identical(@words, old @words)

  Gap { borrowed, .. } = @gap_at(place) else panic("there's a gap here")
  @pages[place.date][place.index] = :gap(Gap { borrowed, answer, tried: none })
}

// Gives a gap its answer, and puts any new form in the dictionary. She has just been told the
// answer, so the word can't be unaided today. Returns whether the gap's try was a miss.
pub fn Diary.fill(edit self, place: Place, lesson: Lesson, today: Date) -> Bool {
  require @gap_at(place) is not none
  claim @gap_at(place) is some(filled) and filled.answer == lesson.answer and filled.tried is none
  claim every other: Place { other == place or @gap_at(other) == (old self).gap_at(other) }
  claim teaching.carries_over(old @words, @words)
  claim @has_seen(lesson.answer, :whole, today)
  claim if lesson.dictionary_form is some(form) { @has_seen(form, :whole, today) }

  // One word has both sides, and the right side is its dictionary form.
  claim (old self).gap_at(place) is some(gap) and any word in @words {
    word.has_key_pair(gap.borrowed, lesson.answer)
      and (if lesson.dictionary_form is some(form) { spelling.is_same(word.dictionary_form, form) })
      and (if result { word.progress.missed_days.has(today) })
  }

  // A try is judged unless the word is new.
  claim (old self).gap_at(place) is some(gap)
    and if lesson.known_word(old @words, gap.borrowed) is none {
      not result
    } else {
      Diary.judge_try(_, gap, _, today) returned result
    }

  // A new word starts with the whole answer as its hint, and has never been unaided.
  claim every i in old @words.size..@words.size {
    @words[i].progress.good_days.is_empty() and @words[i].progress.unaided_days.is_empty()
  }

  gap = @gap_at(place) else panic("there's a gap here")
  @put_answer(place, lesson.answer)
  is_known = lesson.known_word(@words, gap.borrowed) is not none
  word = teaching.teach(edit @words, gap.borrowed, lesson)
  spec taught = self
  is_miss = is_known and @judge_try(gap, word, today)
  spec judged = self
  @record_lesson(lesson, today)
  proof still_carries_over(old @words, taught, judged)
  proof still_carries_over(old @words, judged, self)
  prove @words[word].has_same_forms(taught.words[word])
  prove @words[word].has_key_pair(gap.borrowed, lesson.answer)
  prove if lesson.dictionary_form is some(form) {
    spelling.is_same(@words[word].dictionary_form, form)
  }

  prove if is_miss { @words[word].progress.missed_days.has(today) }
  is_miss
}

proof fn still_carries_over(first: [Word], before: Diary, after: Diary) {
  require teaching.carries_over(first, before.words)
  require after.remembers(before) and after.words.size == before.words.size
  require every i, was in before.words {
    identical(after.words[i].progress.unaided_days, was.progress.unaided_days)
      and after.words[i].progress.good_days.size <= was.progress.good_days.size
  }

  claim teaching.carries_over(first, after.words)

  teaching.carries_over_twice(first, before.words, after.words)
}

// Returns the word's position, which may change if the form joins it with another.
pub fn Diary.add_form(edit self, word: Size, form: Phrase, today: Date) -> Size {
  require word < @words.size
  claim identical(@pages, old @pages) and teaching.carries_over(old @words, @words)
  claim result < @words.size and @words[result].has_key(spelling.key(form))
  claim @words[result].dictionary_form == (old @words)[word].dictionary_form
    and @has_uncovered(result, today)

  taught = teaching.add_form(edit @words, word, form)
  spec joined = self
  @record_uncovered(taught, today)
  proof still_carries_over(old @words, joined, self)
  taught
}

// Takes a wrong word out of the dictionary, and opens the gaps of all its forms.
pub fn Diary.forget(edit self, index: Size) {
  require index < @words.size
  claim identical(@words, (old @words).without(index))

  word = @words.remove(index)
  for _, edit pieces in @pages { reopen_gaps(edit pieces, word, @words) }
}

// Takes one of a word's other forms away, and opens the gaps that were filled with it.
pub fn Diary.forget_form(edit self, index: Size, at: Size) {
  require index < @words.size, at < @words[index].other_forms.size
  claim @words.size == old @words.size
  claim every i, was in old @words {
    identical(@words[i].progress, was.progress)
      and @words[i].borrowed == was.borrowed
      and @words[i].dictionary_form == was.dictionary_form
      and @words[i].other_forms
        == if i == index { was.other_forms.without(at) } else { was.other_forms }
  }

  form = @words[index].remove_form(at)
  removed = Word.new(@words[index].borrowed, form)
  for _, edit pieces in @pages { reopen_gaps(edit pieces, removed, @words) }
}

// An answer whose punctuation differs may have come from a form that's left, and then it stays.
fn reopen_gaps(edit pieces: List<Piece>, word: Word, others: [Word]) {
  claim page.is_same_writing(old pieces, pieces)

  for edit piece in pieces {
    if edit piece is :gap(gap)
        and gap.answer is some(answer)
        and word.has_pair_ignoring_end_punctuation(gap.borrowed, answer)
        and (word.has_exact_pair(gap.borrowed, answer)
          or not others.any(
            other => other.has_pair_ignoring_end_punctuation(gap.borrowed, answer)
          )) {
      gap.answer = none
    }
  }
}
