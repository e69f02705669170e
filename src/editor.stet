// The text of the page that's open, and the cursor in it. Each character remembers whether it was
// typed, since only typed words can count as unaided.
import unicode
import extra/tui
import ./page { Gap, Phrase, Piece }

pub type Cell =
  | typed(Char)
  // A character that came from anywhere but a key, such as a paste.
  | given(Char)
  | gap(Gap)

// A gap stands as a control character, which is never part of a letter or a word.
pub fn Cell.char(self) -> Char {
  match self {
    :typed(char) | :given(char) => char
    :gap(_) => '\x00'
  }
}

// What she wrote, as `page.writing` gives it.
pub spec fn writing(cells: [Cell]) -> [u8] { cells.flat_map(cell => cell.writing()) }

spec fn Cell.writing(self) -> [u8] {
  match self {
    :typed(char) | :given(char) => "{char}".bytes
    :gap(gap) => Piece.gap(gap).writing()
  }
}

// How far the cursor looks for the other end of a letter that's made of several characters.
const longest_letter = 64

pub type Editor { pub readonly cells: List<Cell>, pub readonly cursor: Size }
  claim @cursor <= @cells.size
  // Only a key marks anything as typed.
  claim every method except [type_char, insert] { @typed_count() <= (old self).typed_count() }

pub fn Editor.new() -> Editor { Editor { cells: [], cursor: 0 } }

pub spec fn Editor.typed_count(self) -> Int { @cells.count(cell => cell is :typed(_)) }

// Her writing before and after the cursor is as it was, though some may have been added there.
pub spec fn Editor.adds_to(self, earlier: Editor) -> Bool {
  earlier.cursor <= @cursor
    and @cells[@cursor..] == earlier.cells[earlier.cursor..]
    and every i in 0..earlier.cursor { @cells[i].writing() == earlier.cells[i].writing() }
}

fn Editor.insert(edit self, take added: List<Cell>) {
  claim @cells == (old @cells)[..old @cursor] + old added + (old @cells)[old @cursor..]
  claim @cursor == old @cursor + old added.size

  rest = @cells.split_off(@cursor)
  @cells.append(added)
  @cursor = @cells.size
  @cells.append(rest)
}

pub fn Editor.type_char(edit self, char: Char) { @insert([:typed(char)]) }

pub fn Editor.paste(edit self, pieces: [Piece]) {
  claim if (old @cells).is_empty() { writing(@cells) == page.writing(pieces) }
  claim @cells.count(cell => cell is :typed(_)) == (old @cells).count(cell => cell is :typed(_))
  claim every cell in @cells {
    if cell is :gap(gap) { (old @cells).has(cell) or pieces.has(:gap(gap)) }
  }

  @insert(cells_of(pieces))
}

fn cells_of(pieces: [Piece]) -> List<Cell> {
  claim writing(result) == page.writing(pieces)
  claim result.count(cell => cell is :typed(_)) == 0
  claim every cell in result {
    if cell is :gap(gap) { pieces.has(:gap(gap)) }
  }

  var cells = List<Cell>()
  for at, piece in pieces {
    invariant writing(cells) == page.writing(pieces[..at])

    match piece {
      :prose(text) => for char in text.chars {
        invariant writing(cells) + _rest.bytes == page.writing(pieces[..at]) + text.bytes

        cells.push(:given(char))
      }
      :gap(gap) => cells.push(:gap(gap))
    }
  }

  cells
}

pub fn Editor.pieces(self) -> List<Piece> {
  claim page.writing(result) == writing(@cells)

  var pieces = List<Piece>(), prose = ""
  for cell in @cells {
    match cell {
      :typed(char) | :given(char) => prose.push_char(char)
      :gap(gap) => {
        if not prose.is_empty() { pieces.push(:prose(replace(edit prose, ""))) }
        pieces.push(:gap(gap))
      }
    }
  }

  if not prose.is_empty() { pieces.push(:prose(prose)) }
  pieces
}

pub fn Editor.gap_before_cursor(self) -> Gap? {
  if @cells[..@cursor].last() is some(:gap(gap)) { gap } else { none }
}

pub fn Editor.fill_gap_before_cursor(edit self, answer: Phrase) {
  require @gap_before_cursor() is not none

  // The gap keeps its borrowed word and drops any try, and nothing else changes.
  claim (old self).gap_before_cursor() is some(was)
    and @gap_before_cursor() == Gap { borrowed: was.borrowed, answer }
  claim @cursor == old @cursor and @cells.size == old @cells.size
  claim every i in 0..@cells.size { i == @cursor - 1 or @cells[i] == (old @cells)[i] }
  claim writing(@cells) == writing(old @cells)

  if edit @cells[@cursor - 1] is :gap(gap) { (gap.answer, gap.tried) = (answer, none) }
}

pub fn Editor.keep_try_before_cursor(edit self, tried: Phrase) {
  require @gap_before_cursor() is not none
  claim (old self).gap_before_cursor() is some(was) and @gap_before_cursor() == Gap { ..was, tried }
  claim @cursor == old @cursor and @cells.size == old @cells.size
  claim every i in 0..@cells.size { i == @cursor - 1 or @cells[i] == (old @cells)[i] }

  if edit @cells[@cursor - 1] is :gap(gap) { gap.tried = tried }
}

pub fn spell(cells: [Cell]) -> Text {
  var text = ""
  for cell in cells { text.push_char(cell.char()) }
  text
}

// Where the letter before the cursor starts. An accent goes with its letter.
fn Editor.previous_stop(self) -> Size {
  claim result <= @cursor

  text = spell(@cells[..@cursor].last_items(longest_letter))
  if text.is_empty() { return @cursor }
  letter = text[unicode.grapheme_start(text, text.size - 1)..]
  @cursor - letter.char_count()
}

// Where the letter after the cursor ends.
fn Editor.next_stop(self) -> Size {
  claim result >= @cursor

  text = spell(@cells[@cursor..].first_items(longest_letter))
  @cursor + unicode.first_graphemes(text, 1).char_count()
}

pub fn Editor.move_to(edit self, position: Size) {
  require position <= @cells.size

  @cursor = position
}

pub fn Editor.move_left(edit self) { @move_to(@previous_stop()) }

pub fn Editor.move_right(edit self) { @move_to(@next_stop()) }

pub fn Editor.erase_before(edit self) {
  start = @previous_stop()
  @cells.remove_range(start, @cursor)
  @cursor = start
}

pub fn Editor.erase_after(edit self) { @cells.remove_range(@cursor, @next_stop()) }

// The keys that do the same on the page and in the box. Returns false for any other event.
pub fn Editor.erase_or_step(edit self, event: tui.Event) -> Bool {
  match event {
    :key(:backspace, _) => @erase_before()
    :key(:delete, _) => @erase_after()
    :key(:left, _) => @move_left()
    :key(:right, _) => @move_right()
    else => return false
  }

  true
}
