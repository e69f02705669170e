// The screen on which she writes.
import extra/term_ui as ui
import ../dates
import ../desk { Desk }
import ../diary { Diary }
import ../styles

pub fn show(edit desk: Desk, edit diary: Diary) {
  ui.panel(dates.in_full(desk.date), height: :fill, padding: (1, 0), () => {
    ui.with_size((width, height) => {
      // The last column is kept for the cursor.
      columns = max(width - 1, 1)
      ui.intercept_keys(event => desk.handle(event, columns, edit diary))
      page(edit desk, columns, height)
    })

    ui.text(advice(desk), style: styles.quiet)
  })
}

fn advice(desk: Desk) -> Str {
  match desk.mode {
    :writing => "Stuck? Type [ and a word from your own language."
    :borrowing(_) => "Type ] to end the word, or Esc if you just wanted a bracket."
  }
}

fn page(edit desk: Desk, columns: Size, height: Size) {
  layout = desk.layout(columns)
  (column, row) = layout.place_of(desk.editor.cursor)
  desk.top_row = top_row_showing(row, desk.top_row, height, layout.rows.size)
  ui.canvas((edit frame) => {
    for offset, runs in layout.rows[desk.top_row..].first_items(height) {
      frame.put_row(0, offset, runs)
    }

    // Spaces at the end of a row can pass its edge.
    frame.cursor = (min(column, columns), row - desk.top_row)
  })
}

// Scrolls as little as it can to show this row, without leaving spare room below the page.
fn top_row_showing(row: Size, top_row: Size, height: Size, row_count: Size) -> Size {
  filling_top = min(top_row, max(row_count - height, 0))
  min(row, max(filling_top, row + 1 - height))
}
