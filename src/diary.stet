// All that's saved: a page for each day on which she wrote, and her dictionary. The claims below
// the type also cover the methods in its two parts.
part diary/dictionary, diary/history

import json { Json }
import time { Date }
import ./answers { has_wrong_try }
import ./group_help { credited_by, help_for, hint_at, steps_back }
import ./help { Help }
import ./meanings { group_of }
import ./page { Gap, Phrase, Piece }
import ./progress { Steps, adds_day }
import ./spelling
import ./teaching { Lesson }
import ./word { Word }

pub type Diary { pub readonly pages: Map<Date, List<Piece>>, pub readonly words: List<Word> = [] }
  // Only writing changes her writing.
  claim every method except [write] {
    every date: Date { page.is_same_writing((old self).page(date), @page(date)) }
  }
  // A word keeps its history until it's removed.
  claim every method except [fill, add_form, forget, forget_form] { @remembers(old self) }
  // Only typing a word into a page makes it unaided.
  claim every method except [fill, add_form, forget, record_typed] {
    every i, was in old @words {
      @words.get(i) is some(word)
        and identical(word.progress.unaided_days, was.progress.unaided_days)
    }
  }
  // Only a success takes help away.
  claim every method except [fill, add_form, forget, record_typed, record_success] {
    every i, was in old @words {
      @words.get(i) is some(word) and word.progress.good_days.size <= was.progress.good_days.size
    }
  }

pub Diary is Json { is_saved = true }

pub fn Diary.new() -> Diary { Diary { pages: Map() } }

pub spec fn Diary.remembers(self, earlier: Diary) -> Bool {
  earlier.words.size <= @words.size
    and every i in 0..earlier.words.size { @words[i].remembers(earlier.words[i]) }
}

pub fn Diary.page(self, date: Date) -> [Piece] {
  if @pages.get(date) is some(pieces) { pieces } else { [] }
}

pub fn Diary.is_empty(self) -> Bool {
  claim result == (@words.is_empty() and every date: Date { @page(date).is_empty() })

  @words.is_empty() and @pages.all((_, pieces) => pieces.is_empty())
}

// Whether this diary only goes further than the earlier one.
pub fn Diary.continues(self, earlier: Diary) -> Bool {
  // No writing, answer, form, miss, hint or unaided day of the earlier one is missing.
  claim if result {
    every date: Date { page.is_kept_in(@page(date), earlier.page(date)) }
  }

  claim if result {
    every was in earlier.words {
      any word in @words {
        word.borrowed == was.borrowed
          and (every form in was.forms() { word.forms().has(form) })
          and word.progress.remembers(was.progress)
      }
    }
  }

  earlier.pages.all((date, pieces) => page.continues(@page(date), pieces))
    and earlier.words.all(was => @words.any(word => word.continues(was)))
}

// An empty page isn't kept.
pub fn Diary.write(edit self, date: Date, take pieces: List<Piece>) {
  claim @page(date) == old pieces and identical(@words, old @words)
  claim every other: Date { other == date or @page(other) == (old self).page(other) }

  if pieces.is_empty() { _ = @pages.swap_remove(date) } else { @pages[date] = pieces }
}

// The dates that have a page, oldest first.
pub fn Diary.dates(self) -> List<Date> { @pages.keys().sorted_by(date => date.day_number()) }

// A piece of one page.
pub data Place { date: Date, index: Size }

pub fn Diary.gap_at(self, place: Place) -> Gap? {
  if @page(place.date).get(place.index) is some(:gap(gap)) { gap } else { none }
}

// The gaps that have no answer yet, oldest first.
pub fn Diary.open_gaps(self) -> List<Place> {
  var places = List<Place>()
  for date in @dates() {
    for index, piece in @page(date) {
      if piece is :gap(gap) and gap.answer is none { places.push(Place { date, index }) }
    }
  }

  places
}
