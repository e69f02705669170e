// The keys that move the page's cursor by the rows on the screen.
import extra/tui
import ./editor { Editor }
import ./layout { Layout }

pub type Move = by_rows(Int) | to_column(Size)

const rows_per_jump = 10

pub fn Move.for_key(event: tui.Event) -> Move? {
  match event {
    :key(:up, _) => :by_rows(-1)
    :key(:down, _) => :by_rows(1)
    :key(:page_up, _) => :by_rows(-rows_per_jump)
    :key(:page_down, _) => :by_rows(rows_per_jump)
    :key(:home, _) => :to_column(0)
    :key(:end, _) => :to_column(Size.largest())
    else => none
  }
}

// The cell that the cursor goes to.
pub fn Move.target(self, editor: Editor, layout: Layout) -> Size {
  (column, row) = layout.place_of(editor.cursor)
  match self {
    :to_column(wanted) => layout.cell_at(wanted, row)
    // Moving past the first or the last row goes to that end of the page.
    :by_rows(rows) if row + rows < 0 => 0
    :by_rows(rows) if row + rows >= layout.rows.size => editor.cells.size
    :by_rows(rows) => {
      // A long gap can fill the whole row. Then stop on its far side.
      cell = layout.cell_at(column, row + rows)
      is_short_of_row = rows < 0 and layout.place_of(cell).1 > row + rows
      if is_short_of_row { cell - 1 } else { cell }
    }
  }
}
