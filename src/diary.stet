// All that's saved: a page for each day on which she wrote.
import json { Json }
import time { Date }
import ./page { Piece }

pub type Diary { pub readonly pages: Map<Date, List<Piece>> }

pub Diary is Json { is_saved = true }

pub fn Diary.new() -> Diary { Diary { pages: Map() } }

pub fn Diary.page(self, date: Date) -> [Piece] {
  if @pages.get(date) is some(pieces) { pieces } else { [] }
}

// An empty page isn't kept.
pub fn Diary.write(edit self, date: Date, take pieces: List<Piece>) {
  if pieces.is_empty() { _ = @pages.swap_remove(date) } else { @pages[date] = pieces }
}

// The dates that have a page, oldest first.
pub fn Diary.dates(self) -> List<Date> { @pages.keys().sorted_by(date => date.day_number()) }
