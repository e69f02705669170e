// Recording each word's hints, successes, misses and unaided days.
part of diary

// No word but these has had a success, a miss or an unaided use.
pub spec fn Diary.has_same_results(self, earlier: Diary, except: [Size]) -> Bool {
  @words.size == earlier.words.size and every i in 0..@words.size {
    except.has(i) or @words[i].has_same_results(earlier.words[i])
  }
}

pub spec fn Diary.has_same_hints_and_misses(self, earlier: Diary) -> Bool {
  @words.size == earlier.words.size and every i, was in earlier.words {
    identical(@words[i].progress.missed_days, was.progress.missed_days)
      and identical(@words[i].progress.hinted_days, was.progress.hinted_days)
      and identical(@words[i].progress.looked_up_days, was.progress.looked_up_days)
  }
}

// A hint of this size has been recorded for every word that has this answer as a form.
pub spec fn Diary.has_seen(self, answer: Str, shown: Help, today: Date) -> Bool {
  every word in @words {
    if word.has_form_ignoring_end_punctuation(answer) { word.progress.has_seen(shown, today) }
  }
}

// Call this whenever an answer, or a hint at it, is put on the screen. It also counts for any other
// word that it gives away, as "der Garten" does "Garten".
pub fn Diary.record_shown(edit self, answer: Str, help: Help, today: Date) {
  claim identical(@pages, old @pages)
  claim @words.size == old @words.size
  claim every i in 0..@words.size { @words[i].has_same_forms((old @words)[i]) }
  claim @has_seen(answer, help, today)
  claim @has_same_results(old self, except: [])
  claim every i in 0..@words.size {
    if (old @words)[i].is_given_away_by(spelling.key(answer)) {
      @words[i].progress.has_seen(help, today)
    } else {
      identical(@words[i], (old @words)[i])
    }
  }

  // A smaller hint doesn't stop her success from counting.
  claim every i in 0..@words.size {
    help is :whole
      or identical(@words[i].progress.looked_up_days, (old @words)[i].progress.looked_up_days)
  }

  shown = spelling.key(answer)
  for edit word in @words {
    if word.is_given_away_by(shown) {
      if help is :whole { word.progress.see_answer(today) } else { word.progress.see_hint(today) }
    }
  }
}

// Each of this word's forms has been recorded as seen, for every word that has it.
spec fn Diary.has_uncovered(self, word: Size, today: Date) -> Bool {
  @words.get(word) is some(shown)
    and @has_seen(shown.dictionary_form, :whole, today)
    and every form in shown.other_forms { @has_seen(form, :whole, today) }
}

// Call this whenever all of a word's forms are put on the screen.
pub fn Diary.record_uncovered(edit self, word: Size, today: Date) {
  require word < @words.size
  claim @has_uncovered(word, today)
  claim identical(@pages, old @pages) and @has_same_results(old self, except: [])

  forms = @words[word].forms()
  for form in forms {
    invariant identical(@pages, old @pages)
      and @has_same_results(old self, except: [])
      and @remembers(old self)

    @record_shown(form, :whole, today)
  }
}

// These words have had a success, and no other has had any result.
pub spec fn Diary.follows_success(self, earlier: Diary, credited: [Size], today: Date) -> Bool {
  @has_same_results(earlier, except: credited) and every i in 0..@words.size {
    if credited.has(i) {
      @words[i].progress.good_days == earlier.words[i].progress.good_days_after_success(today)
        and identical(@words[i].progress.missed_days, earlier.words[i].progress.missed_days)
    }
  }
}

// These words have had a miss, and no other has had any result.
pub spec fn Diary.follows_miss(
  self,
  earlier: Diary,
  missed: [Size],
  steps: Steps,
  today: Date,
) -> Bool {
  @has_same_results(earlier, except: missed) and every i in 0..@words.size {
    if missed.has(i) {
      @words[i].progress.follows_miss(earlier.words[i].progress, steps, today)
    }
  }
}

pub fn Diary.record_success(edit self, word: Size, today: Date) {
  require word < @words.size
  claim @follows_success(old self, credited_by(old @words, word, today), today)

  credited = credited_by(@words, word, today)
  for index, edit other in @words {
    if credited.has(index) { other.progress.succeed(today) }
  }
}

pub fn Diary.record_miss(edit self, word: Size, today: Date) {
  require word < @words.size
  spec missed = group_of(old @words, word)
  claim @follows_miss(old self, missed, steps_back(old @words, word), today)

  // She's never left with the hint that she had, unless that was the whole answer.
  claim help_for(@words, missed) is :whole
    or (help_for(@words, missed) is :opening
      and help_for(old @words, missed) is :length
      and hint_at(old @words, word, :opening, missed) != hint_at(old @words, word, :length, missed))

  group = group_of(@words, word)
  steps = steps_back(@words, word)
  for index, edit other in @words {
    if group.has(index) { other.progress.miss(steps, today) }
  }
}

// The dictionary's words in these passages, but for those that have had a hint or been counted.
// The page is searched after every word, and finding each one's group again would be slow.
fn Diary.words_to_count(self, passages: [Text], today: Date) -> List<Size> {
  claim every i in result { i < @words.size }
  claim every i, word in @words {
    result.has(i) == (word.progress.gains_by_typing(today) and word.is_in(keys_of(passages)))
  }

  keys = keys_of(passages)
  var found = List<Size>()
  for index, word in @words {
    if word.progress.gains_by_typing(today) and word.is_in(keys) { found.push(index) }
  }

  found
}

// Counts the dictionary's words in these passages, which she typed herself, as unaided. Each of
// those is also a success.
pub fn Diary.record_typed(edit self, passages: [Text], today: Date) {
  spec typed = (old self).words_to_count(passages, today)
  spec succeeded = typed.flat_map(word => credited_by(old @words, word, today))
  claim identical(@pages, old @pages) and @words.size == old @words.size
  claim every i, was in old @words {
    is_unaided = was.is_in(keys_of(passages)) and not was.progress.hinted_days.has(today)
    @words[i].progress.unaided_days.has(today)
      == (is_unaided or was.progress.unaided_days.has(today))
  }

  claim every i in 0..@words.size {
    (was, now) = ((old @words)[i].progress, @words[i].progress)
    identical(now.missed_days, was.missed_days)
      and identical(now.hinted_days, was.hinted_days)
      and identical(now.looked_up_days, was.looked_up_days)
      and (if typed.has(i) {
        adds_day(was.unaided_days, now.unaided_days, today)
      } else {
        identical(now.unaided_days, was.unaided_days)
      })
      and now.good_days
        == if succeeded.has(i) { was.good_days_after_success(today) } else { was.good_days }
  }

  unaided = @words_to_count(passages, today)
  credited = unaided.flat_map(word => credited_by(@words, word, today))
  for index, edit word in @words {
    if unaided.has(index) { word.progress.type_out(today) }
    if credited.has(index) { word.progress.succeed(today) }
  }
}

fn keys_of(passages: [Text]) -> List<Text> { passages.map(passage => spelling.key(passage)) }
