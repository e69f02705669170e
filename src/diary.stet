// All that's saved: a page for each day on which she wrote, and her dictionary.
import json { Json }
import time { Date }
import ./help { Help }
import ./page { Gap, Phrase, Piece }
import ./spelling
import ./word { Word }

pub type Diary { pub readonly pages: Map<Date, List<Piece>>, pub readonly words: List<Word> = [] }

pub Diary is Json { is_saved = true }

pub fn Diary.new() -> Diary { Diary { pages: Map() } }

pub fn Diary.page(self, date: Date) -> [Piece] {
  if @pages.get(date) is some(pieces) { pieces } else { [] }
}

// An empty page isn't kept.
pub fn Diary.write(edit self, date: Date, take pieces: List<Piece>) {
  if pieces.is_empty() { _ = @pages.swap_remove(date) } else { @pages[date] = pieces }
}

// The dates that have a page, oldest first.
pub fn Diary.dates(self) -> List<Date> { @pages.keys().sorted_by(date => date.day_number()) }

// A piece of one page.
pub data Place { date: Date, index: Size }

pub fn Diary.gap_at(self, place: Place) -> Gap? {
  if @page(place.date).get(place.index) is some(:gap(gap)) { gap } else { none }
}

// The gaps that have no answer yet, oldest first.
pub fn Diary.open_gaps(self) -> List<Place> {
  var places = List<Place>()
  for date in @dates() {
    for index, piece in @page(date) {
      if piece is :gap(gap) and gap.answer is none { places.push(Place { date, index }) }
    }
  }

  places
}

// Gives a gap its answer, and puts the pair in the dictionary if it's new. She has just been told
// the answer, so it can't be unaided today.
pub fn Diary.fill(edit self, place: Place, answer: Phrase, today: Date) {
  require @gap_at(place) is not none
  claim every date: Date { page.is_same_writing((old self).page(date), @page(date)) }
  claim @gap_at(place) is some(filled) and filled.answer == answer
  claim @gap_at(place) is some(filled) and @words.any(word => word.is_pair(filled.borrowed, answer))

  Gap { borrowed, .. } = @gap_at(place) else panic("there's a gap here")
  @pages[place.date][place.index] = :gap(Gap { borrowed, answer })
  if not @words.any(word => word.is_pair(borrowed, answer)) {
    @words.push(Word.new(borrowed, answer))
  }

  @record_shown(answer, :whole, today)
}

// Takes a wrong pair out of the dictionary, and opens the gaps that were filled with it.
pub fn Diary.forget(edit self, index: Size) {
  require index < @words.size
  claim every date: Date { page.is_same_writing((old self).page(date), @page(date)) }

  word = @words.remove(index)
  for _, edit pieces in @pages { reopen_gaps(edit pieces, word) }
}

fn reopen_gaps(edit pieces: List<Piece>, word: Word) {
  claim page.is_same_writing(old pieces, pieces)

  for edit piece in pieces {
    if edit piece is :gap(gap)
        and gap.answer is some(answer)
        and word.is_pair(gap.borrowed, answer) {
      gap.answer = none
    }
  }
}

// Call this whenever an answer, or a hint at it, is put on the screen. It also counts for any other
// word that it gives away, as "der Garten" does "Garten".
pub fn Diary.record_shown(edit self, answer: Str, help: Help, today: Date) {
  claim identical(@pages, old @pages)
  claim @words.size == old @words.size
  claim every i in 0..@words.size {
    @words[i].borrowed == (old @words)[i].borrowed and @words[i].answer == (old @words)[i].answer
  }

  shown = spelling.key(answer)
  for edit word in @words {
    known = spelling.key(word.answer)
    if known == shown or spelling.has_phrase(shown, known) or spelling.has_phrase(known, shown) {
      if help is :whole { word.progress.look_up(today) } else { word.progress.see_hint(today) }
    }
  }
}

// The positions of the dictionary's pairs for this word of her old language.
pub fn Diary.meanings_of(self, borrowed: Str) -> List<Size> {
  wanted = spelling.key(borrowed)
  var meanings = List<Size>()
  for index, word in @words {
    if spelling.key(word.borrowed) == wanted { meanings.push(index) }
  }

  meanings
}

pub fn Diary.record_success(edit self, word: Size, today: Date) {
  @words[word].progress.succeed(today)
}

pub fn Diary.record_miss(edit self, word: Size, today: Date) { @words[word].progress.miss(today) }

// Counts the dictionary's words in these passages, which she typed herself, as unaided.
pub fn Diary.record_typed(edit self, passages: [Text], today: Date) {
  claim identical(@pages, old @pages) and @words.size == old @words.size
  claim every i in 0..@words.size {
    if (old @words)[i].is_in(keys_of(passages))
        and not (old @words)[i].progress.hinted_days.has(today) {
      @words[i].progress.unaided_days.has(today)
    } else {
      identical(@words[i], (old @words)[i])
    }
  }

  keys = keys_of(passages)
  for edit word in @words {
    if word.is_in(keys) { word.progress.type_out(today) }
  }
}

fn keys_of(passages: [Text]) -> List<Text> { passages.map(passage => spelling.key(passage)) }
