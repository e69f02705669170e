// Wraps the open page into rows, and converts between places in the page and places on the screen.
import unicode
import extra/tui { Run, Style }
import ./editor { Editor }
import ./page { Gap }
import ./styles

pub type Layout {
  pub readonly rows: List<List<Run>>,
  // The text of all the rows, and the byte in it at which each row and each cell starts. The end of
  // the page counts as a cell, since the cursor can be there.
  text: Text,
  row_starts: List<Size>,
  cell_starts: List<Size>,
}

// `draft` is what she's typing inside a bracket that's still open, and is drawn before the cursor.
pub fn Layout.new(editor: Editor, draft: Str, shows_answers: Bool, columns: Size) -> Layout {
  var runs = List<Run>(), text = "", cell_starts = List<Size>()
  for position in 0..=editor.cells.size {
    if position == editor.cursor { add(edit runs, edit text, draft, styles.open_gap) }
    cell_starts.push(text.size)
    match editor.cells.get(position) {
      some(:gap(gap)) => for run in runs_of(gap, shows_answers) {
        add(edit runs, edit text, run.text, run.style)
      }
      some(:typed(char) | :given(char)) => add(edit runs, edit text, "{char}", styles.plain)
      // This space gives the cursor a row to be on, after a line break or on an empty page.
      none => add(edit runs, edit text, " ", styles.plain)
    }
  }

  rows = tui.wrap(runs, columns)
  var row_starts = List<Size>(), start = 0
  for row in rows {
    row_starts.push(start)
    start += row.sum(run => run.text.size)
  }

  Layout { rows, text, row_starts, cell_starts }
}

fn runs_of(gap: Gap, shows_answer: Bool) -> List<Run> {
  brackets = "[{gap.borrowed}]"
  answer = gap.answer else return [Run { text: brackets, style: styles.open_gap }]
  if not shows_answer { return [Run { text: brackets, style: styles.answer }] }
  [Run { text: answer, style: styles.answer }, Run { text: brackets, style: styles.quiet }]
}

fn add(edit runs: List<Run>, edit text: Text, added: Str, style: Style) {
  if added.is_empty() { return }
  text.add(added)
  if edit runs.last() is some(run) and run.style == style {
    run.text.add(added)
  } else {
    runs.push(Run { text: added, style })
  }
}

// The column and row at which a cell is drawn.
pub fn Layout.place_of(self, cell: Size) -> (Size, Size) {
  offset = @cell_starts[cell]
  row = @row_starts.partition_point(start => start <= offset) - 1
  (tui.display_width(@text[@row_starts[row]..offset]), row)
}

// The last cell of this row that starts at or before the column. A row that lies wholly inside one
// cell gives the cell after it.
pub fn Layout.cell_at(self, column: Size, row: Size) -> Size {
  row_end = @row_starts.get(row + 1) else @text.size
  var found = @cell_starts.partition_point(start => start < @row_starts[row])
  for cell in found + 1..@cell_starts.size {
    offset = @cell_starts[cell]
    if offset >= row_end or @place_of(cell).0 > column { break }
    if unicode.grapheme_start(@text, offset) == offset { found = cell }
  }

  found
}
