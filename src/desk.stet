// The writing desk: the page that's open, and what each key does to it.
import extra/tui
import ./editor { Editor }
import ./layout { Layout }

pub data Desk {
  editor: Editor,
  // The first row that's on the screen.
  top_row: Size = 0,
}

pub fn Desk.new() -> Desk { Desk { editor: Editor.new() } }

pub fn Desk.layout(self, columns: Size) -> Layout { Layout.new(@editor.cells, columns) }

// Returns false for an event that the desk has no use for.
pub fn Desk.handle(edit self, event: tui.Event, columns: Size) -> Bool {
  match event {
    :key(:char(char), :plain) => @editor.type_char(char)
    :key(:enter, :plain) => @editor.type_char('\n')
    :paste(text) => @editor.paste(text.replace("\r\n", "\n").replace("\r", "\n"))
    :key(:backspace, _) => @editor.erase_before()
    :key(:delete, _) => @editor.erase_after()
    :key(:left, _) => @editor.move_left()
    :key(:right, _) => @editor.move_right()
    :key(:up, _) => @move_by_rows(-1, columns)
    :key(:down, _) => @move_by_rows(1, columns)
    :key(:page_up, _) => @move_by_rows(-rows_per_jump, columns)
    :key(:page_down, _) => @move_by_rows(rows_per_jump, columns)
    :key(:home, _) => @move_along_row(0, columns)
    :key(:end, _) => @move_along_row(Size.largest(), columns)
    else => return false
  }

  true
}

const rows_per_jump = 10

// Moving past the first or the last row goes to that end of the page.
fn Desk.move_by_rows(edit self, rows: Int, columns: Size) {
  layout = @layout(columns)
  (column, row) = layout.place_of(@editor.cursor)
  if row + rows < 0 { return @editor.move_to(0) }
  if row + rows >= layout.rows.size { return @editor.move_to(@editor.cells.size) }
  @editor.move_to(layout.cell_at(column, row + rows))
}

fn Desk.move_along_row(edit self, column: Size, columns: Size) {
  layout = @layout(columns)
  @editor.move_to(layout.cell_at(column, layout.place_of(@editor.cursor).1))
}
