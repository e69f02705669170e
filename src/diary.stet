// All that's saved: a page for each day on which she wrote, and her dictionary.
import json { Json }
import time { Date }
import ./answers { has_wrong_try }
import ./group_help { credited_by, help_for, hint_at, steps_back }
import ./help { Help }
import ./meanings { group_of }
import ./page { Gap, Phrase, Piece }
import ./progress { Steps, adds_day }
import ./spelling
import ./teaching { Lesson }
import ./word { Word }

pub type Diary { pub readonly pages: Map<Date, List<Piece>>, pub readonly words: List<Word> = [] }
  // Only writing changes her writing.
  claim every method except [write] {
    every date: Date { page.is_same_writing((old self).page(date), @page(date)) }
  }
  // A word keeps its history until it's removed.
  claim every method except [fill, add_form, forget, forget_form] { @remembers(old self) }
  // Only typing a word into a page makes it unaided.
  claim every method except [fill, add_form, forget, record_typed] {
    every i, was in old @words {
      @words.get(i) is some(word)
        and identical(word.progress.unaided_days, was.progress.unaided_days)
    }
  }
  // Only a success takes help away.
  claim every method except [fill, add_form, forget, record_typed, record_success] {
    every i, was in old @words {
      @words.get(i) is some(word) and word.progress.good_days.size <= was.progress.good_days.size
    }
  }

pub Diary is Json { is_saved = true }

pub fn Diary.new() -> Diary { Diary { pages: Map() } }

pub spec fn Diary.remembers(self, earlier: Diary) -> Bool {
  earlier.words.size <= @words.size
    and every i in 0..earlier.words.size { @words[i].remembers(earlier.words[i]) }
}

// No word but these has had a success, a miss or an unaided use.
pub spec fn Diary.has_same_results(self, earlier: Diary, except: [Size]) -> Bool {
  @words.size == earlier.words.size and every i in 0..@words.size {
    except.has(i) or @words[i].has_same_results(earlier.words[i])
  }
}

pub spec fn Diary.has_same_hints_and_misses(self, earlier: Diary) -> Bool {
  @words.size == earlier.words.size and every i, was in earlier.words {
    identical(@words[i].progress.missed_days, was.progress.missed_days)
      and identical(@words[i].progress.hinted_days, was.progress.hinted_days)
      and identical(@words[i].progress.looked_up_days, was.progress.looked_up_days)
  }
}

// A hint of this size has been recorded for every word that has this answer as a form.
pub spec fn Diary.has_seen(self, answer: Str, shown: Help, today: Date) -> Bool {
  every word in @words {
    if word.has_answer(answer) { word.progress.has_seen(shown, today) }
  }
}

pub fn Diary.page(self, date: Date) -> [Piece] {
  if @pages.get(date) is some(pieces) { pieces } else { [] }
}

pub fn Diary.is_empty(self) -> Bool {
  claim result == (@words.is_empty() and every date: Date { @page(date).is_empty() })

  @words.is_empty() and @pages.all((_, pieces) => pieces.is_empty())
}

// Whether this diary only goes further than the earlier one.
pub fn Diary.continues(self, earlier: Diary) -> Bool {
  // No writing, answer, form, miss, hint or unaided day of the earlier one is missing.
  claim if result {
    every date: Date { page.is_kept_in(@page(date), earlier.page(date)) }
  }

  claim if result {
    every was in earlier.words {
      any word in @words {
        word.borrowed == was.borrowed
          and (every form in was.forms() { word.forms().has(form) })
          and word.progress.remembers(was.progress)
      }
    }
  }

  earlier.pages.all((date, pieces) => page.continues(@page(date), pieces))
    and earlier.words.all(was => @words.any(word => word.continues(was)))
}

// An empty page isn't kept.
pub fn Diary.write(edit self, date: Date, take pieces: List<Piece>) {
  claim @page(date) == old pieces and identical(@words, old @words)
  claim every other: Date { other == date or @page(other) == (old self).page(other) }

  if pieces.is_empty() { _ = @pages.swap_remove(date) } else { @pages[date] = pieces }
}

// The dates that have a page, oldest first.
pub fn Diary.dates(self) -> List<Date> { @pages.keys().sorted_by(date => date.day_number()) }

// A piece of one page.
pub data Place { date: Date, index: Size }

pub fn Diary.gap_at(self, place: Place) -> Gap? {
  if @page(place.date).get(place.index) is some(:gap(gap)) { gap } else { none }
}

// The gaps that have no answer yet, oldest first.
pub fn Diary.open_gaps(self) -> List<Place> {
  var places = List<Place>()
  for date in @dates() {
    for index, piece in @page(date) {
      if piece is :gap(gap) and gap.answer is none { places.push(Place { date, index }) }
    }
  }

  places
}

// Returns whether the gap's try was a miss for this word, which fills it.
fn Diary.judge_try(edit self, gap: Gap, word: Size, today: Date) -> Bool {
  require word < @words.size
  claim if result {
    gap.tried is not none and @words[word].progress.missed_days.has(today)
  }

  claim result == has_wrong_try(old @words, gap) and identical(@pages, old @pages)
  claim if result {
    @follows_miss(old self, group_of(old @words, word), steps_back(old @words, word), today)
  } else {
    identical(self, old self)
  }

  is_miss = has_wrong_try(@words, gap)
  if is_miss { @record_miss(word, today) }
  is_miss
}

fn Diary.record_lesson(edit self, lesson: Lesson, today: Date) {
  claim identical(@pages, old @pages) and @has_same_results(old self, except: [])
  claim @has_seen(lesson.answer, :whole, today)
  claim if lesson.dictionary_form is some(form) { @has_seen(form, :whole, today) }

  @record_shown(lesson.answer, :whole, today)
  if lesson.dictionary_form is some(form) { @record_shown(form, :whole, today) }
}

fn Diary.put_answer(edit self, place: Place, answer: Phrase) {
  require @gap_at(place) is not none
  claim (old self).gap_at(place) is some(was)
    and @gap_at(place) == Gap { borrowed: was.borrowed, answer }
  claim every other: Place { other == place or @gap_at(other) == (old self).gap_at(other) }
  claim identical(@words, old @words)

  Gap { borrowed, .. } = @gap_at(place) else panic("there's a gap here")
  @pages[place.date][place.index] = :gap(Gap { borrowed, answer, tried: none })
}

// Gives a gap its answer, and puts any new form in the dictionary. She has just been told the
// answer, so the word can't be unaided today. Returns whether the gap's try was a miss.
pub fn Diary.fill(edit self, place: Place, lesson: Lesson, today: Date) -> Bool {
  require @gap_at(place) is not none
  claim every date: Date { page.is_same_writing((old self).page(date), @page(date)) }
  claim @gap_at(place) is some(filled) and filled.answer == lesson.answer and filled.tried is none
  claim every other: Place { other == place or @gap_at(other) == (old self).gap_at(other) }
  claim teaching.carries_over(old @words, @words)
  claim @has_seen(lesson.answer, :whole, today)
  claim if lesson.dictionary_form is some(form) { @has_seen(form, :whole, today) }

  // One word has both sides, and the right side is its dictionary form.
  claim (old self).gap_at(place) is some(gap) and any word in @words {
    word.has_pair(gap.borrowed, lesson.answer)
      and (if lesson.dictionary_form is some(form) { spelling.is_same(word.answer, form) })
      and (if result { word.progress.missed_days.has(today) })
  }

  // A try is judged unless the word is new.
  claim (old self).gap_at(place) is some(gap)
    and if lesson.known_word(old @words, gap.borrowed) is none {
      not result
    } else {
      Diary.judge_try(_, gap, _, today) returned result
    }

  // A new word starts with the whole answer as its hint, and has never been unaided.
  claim every i in old @words.size..@words.size {
    @words[i].progress.good_days.is_empty() and @words[i].progress.unaided_days.is_empty()
  }

  gap = @gap_at(place) else panic("there's a gap here")
  @put_answer(place, lesson.answer)
  is_known = lesson.known_word(@words, gap.borrowed) is not none
  word = teaching.teach(edit @words, gap.borrowed, lesson)
  spec taught = self
  is_miss = is_known and @judge_try(gap, word, today)
  spec judged = self
  @record_lesson(lesson, today)
  proof still_carries_over(old @words, taught, judged)
  proof still_carries_over(old @words, judged, self)
  prove @words[word].has_same_forms(taught.words[word])
  prove @words[word].has_pair(gap.borrowed, lesson.answer)
  prove if lesson.dictionary_form is some(form) { spelling.is_same(@words[word].answer, form) }
  prove if is_miss { @words[word].progress.missed_days.has(today) }
  is_miss
}

proof fn still_carries_over(first: [Word], before: Diary, after: Diary) {
  require teaching.carries_over(first, before.words)
  require after.remembers(before) and after.words.size == before.words.size
  require every i, was in before.words {
    identical(after.words[i].progress.unaided_days, was.progress.unaided_days)
      and after.words[i].progress.good_days.size <= was.progress.good_days.size
  }

  claim teaching.carries_over(first, after.words)

  teaching.carries_over_twice(first, before.words, after.words)
}

// Returns the word's position, which may change if the form joins it with another.
pub fn Diary.add_form(edit self, word: Size, form: Phrase, today: Date) -> Size {
  require word < @words.size
  claim identical(@pages, old @pages) and teaching.carries_over(old @words, @words)
  claim result < @words.size and @words[result].has_key(spelling.key(form))
  claim @words[result].answer == (old @words)[word].answer and @has_uncovered(result, today)

  taught = teaching.add_form(edit @words, word, form)
  spec joined = self
  @record_uncovered(taught, today)
  proof still_carries_over(old @words, joined, self)
  taught
}

// Each of this word's forms has been recorded as seen, for every word that has it.
spec fn Diary.has_uncovered(self, word: Size, today: Date) -> Bool {
  @words.get(word) is some(shown)
    and @has_seen(shown.answer, :whole, today)
    and every form in shown.other_forms { @has_seen(form, :whole, today) }
}

// Call this whenever all of a word's forms are put on the screen.
pub fn Diary.record_uncovered(edit self, word: Size, today: Date) {
  require word < @words.size
  claim @has_uncovered(word, today)
  claim identical(@pages, old @pages) and @has_same_results(old self, except: [])

  forms = @words[word].forms()
  for form in forms {
    invariant identical(@pages, old @pages)
      and @has_same_results(old self, except: [])
      and @remembers(old self)

    @record_shown(form, :whole, today)
  }
}

// Takes a wrong word out of the dictionary, and opens the gaps of all its forms.
pub fn Diary.forget(edit self, index: Size) {
  require index < @words.size
  claim every date: Date { page.is_same_writing((old self).page(date), @page(date)) }
  claim identical(@words, (old @words).without(index))

  word = @words.remove(index)
  for _, edit pieces in @pages { reopen_gaps(edit pieces, word, @words) }
}

// Takes one of a word's other forms away, and opens the gaps that were filled with it.
pub fn Diary.forget_form(edit self, index: Size, at: Size) {
  require index < @words.size, at < @words[index].other_forms.size
  claim @words.size == old @words.size
  claim every i, was in old @words {
    identical(@words[i].progress, was.progress)
      and @words[i].borrowed == was.borrowed
      and @words[i].answer == was.answer
      and @words[i].other_forms
        == if i == index { was.other_forms.without(at) } else { was.other_forms }
  }

  form = @words[index].remove_form(at)
  removed = Word.new(@words[index].borrowed, form)
  for _, edit pieces in @pages { reopen_gaps(edit pieces, removed, @words) }
}

// An answer whose punctuation differs may have come from a form that's left, and then it stays.
fn reopen_gaps(edit pieces: List<Piece>, word: Word, others: [Word]) {
  claim page.is_same_writing(old pieces, pieces)

  for edit piece in pieces {
    if edit piece is :gap(gap)
        and gap.answer is some(answer)
        and word.accepts(gap.borrowed, answer)
        and (word.is_pair(gap.borrowed, answer)
          or not others.any(other => other.accepts(gap.borrowed, answer))) {
      gap.answer = none
    }
  }
}

// Call this whenever an answer, or a hint at it, is put on the screen. It also counts for any other
// word that it gives away, as "der Garten" does "Garten".
pub fn Diary.record_shown(edit self, answer: Str, help: Help, today: Date) {
  claim identical(@pages, old @pages)
  claim @words.size == old @words.size
  claim every i in 0..@words.size { @words[i].has_same_forms((old @words)[i]) }
  claim @has_seen(answer, help, today)
  claim @has_same_results(old self, except: [])
  claim every i in 0..@words.size {
    if (old @words)[i].is_given_away_by(spelling.key(answer)) {
      @words[i].progress.has_seen(help, today)
    } else {
      identical(@words[i], (old @words)[i])
    }
  }

  // A smaller hint doesn't stop her success from counting.
  claim every i in 0..@words.size {
    help is :whole
      or identical(@words[i].progress.looked_up_days, (old @words)[i].progress.looked_up_days)
  }

  shown = spelling.key(answer)
  for edit word in @words {
    if word.is_given_away_by(shown) {
      if help is :whole { word.progress.look_up(today) } else { word.progress.see_hint(today) }
    }
  }
}

// These words have had a success, and no other has had any result.
pub spec fn Diary.follows_success(self, earlier: Diary, credited: [Size], today: Date) -> Bool {
  @has_same_results(earlier, except: credited) and every i in 0..@words.size {
    if credited.has(i) {
      @words[i].progress.good_days == earlier.words[i].progress.good_days_after_success(today)
        and identical(@words[i].progress.missed_days, earlier.words[i].progress.missed_days)
    }
  }
}

// These words have had a miss, and no other has had any result.
pub spec fn Diary.follows_miss(
  self,
  earlier: Diary,
  missed: [Size],
  steps: Steps,
  today: Date,
) -> Bool {
  @has_same_results(earlier, except: missed) and every i in 0..@words.size {
    if missed.has(i) {
      @words[i].progress.follows_miss(earlier.words[i].progress, steps, today)
    }
  }
}

pub fn Diary.record_success(edit self, word: Size, today: Date) {
  require word < @words.size
  claim @follows_success(old self, credited_by(old @words, word, today), today)

  credited = credited_by(@words, word, today)
  for index, edit other in @words {
    if credited.has(index) { other.progress.succeed(today) }
  }
}

pub fn Diary.record_miss(edit self, word: Size, today: Date) {
  require word < @words.size
  spec missed = group_of(old @words, word)
  claim @follows_miss(old self, missed, steps_back(old @words, word), today)

  // She's never left with the hint that she had, unless that was the whole answer.
  claim help_for(@words, missed) is :whole
    or (help_for(@words, missed) is :opening
      and help_for(old @words, missed) is :length
      and hint_at(old @words, word, :opening, missed) != hint_at(old @words, word, :length, missed))

  group = group_of(@words, word)
  steps = steps_back(@words, word)
  for index, edit other in @words {
    if group.has(index) { other.progress.miss(steps, today) }
  }
}

// The dictionary's words in these passages, but for those that have had a hint or been counted.
// The page is searched after every word, and finding each one's group again would be slow.
fn Diary.words_to_count(self, passages: [Text], today: Date) -> List<Size> {
  claim every i in result { i < @words.size }
  claim every i, word in @words {
    result.has(i) == (word.progress.gains_by_typing(today) and word.is_in(keys_of(passages)))
  }

  keys = keys_of(passages)
  var found = List<Size>()
  for index, word in @words {
    if word.progress.gains_by_typing(today) and word.is_in(keys) { found.push(index) }
  }

  found
}

// Counts the dictionary's words in these passages, which she typed herself, as unaided. Each of
// those is also a success.
pub fn Diary.record_typed(edit self, passages: [Text], today: Date) {
  spec typed = (old self).words_to_count(passages, today)
  spec succeeded = typed.flat_map(word => credited_by(old @words, word, today))
  claim identical(@pages, old @pages) and @words.size == old @words.size
  claim every i, was in old @words {
    is_unaided = was.is_in(keys_of(passages)) and not was.progress.hinted_days.has(today)
    @words[i].progress.unaided_days.has(today)
      == (is_unaided or was.progress.unaided_days.has(today))
  }

  claim every i in 0..@words.size {
    (was, now) = ((old @words)[i].progress, @words[i].progress)
    identical(now.missed_days, was.missed_days)
      and identical(now.hinted_days, was.hinted_days)
      and identical(now.looked_up_days, was.looked_up_days)
      and (if typed.has(i) {
        adds_day(was.unaided_days, now.unaided_days, today)
      } else {
        identical(now.unaided_days, was.unaided_days)
      })
      and now.good_days
        == if succeeded.has(i) { was.good_days_after_success(today) } else { was.good_days }
  }

  unaided = @words_to_count(passages, today)
  credited = unaided.flat_map(word => credited_by(@words, word, today))
  for index, edit word in @words {
    if unaided.has(index) { word.progress.type_out(today) }
    if credited.has(index) { word.progress.succeed(today) }
  }
}

fn keys_of(passages: [Text]) -> List<Text> { passages.map(passage => spelling.key(passage)) }
