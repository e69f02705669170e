// The screen on which she writes.
import time { Date }
import extra/term_ui as ui
import extra/tui
import ../dates
import ../desk { Desk }
import ../diary { Diary }
import ../editor { Editor, spell }
import ../box { AnswerBox }
import ../styles

pub fn show(edit desk: Desk, edit diary: Diary, today: Date) {
  ui.panel(dates.in_full(desk.date), height: :fill, padding: (1, 0), () => {
    ui.with_size((width, height) => {
      // The last column is kept for the cursor.
      columns = max(width - 1, 1)
      ui.intercept_keys(event => desk.handle(usual_key(event), columns, edit diary, today))
      page(edit desk, columns, height)
    })

    match desk.mode {
      :on_page => advise("Stuck? Type [ and a word from your own language.{answers_key(desk)}")
      :in_bracket(_) => advise("Type ] to end the word, or Esc if you just wanted a bracket.")
      :in_box(box) => draw_box(box, diary)
    }
  })
}

// Some terminals send Backspace as Ctrl-H.
fn usual_key(event: tui.Event) -> tui.Event {
  if event is :key(:char('h'), :ctrl) { :key(:backspace, :plain) } else { event }
}

fn advise(advice: Str) { ui.text(advice, style: styles.quiet) }

fn answers_key(desk: Desk) -> Str {
  if not desk.editor.cells.any(cell => cell is :gap(gap) and gap.answer is not none) { return "" }
  if desk.shows_answers { "  Ctrl-T: hide answers" } else { "  Ctrl-T: show answers" }
}

fn draw_box(box: AnswerBox, diary: Diary) {
  hints = box.hints(diary)
  ui.panel("You've met this word before", padding: (1, 0), border_style: styles.open_gap, () => {
    for index, hint in hints {
      ui.text("{if index == box.chosen { "Hint:" } else { "  or:" }} {hint}", style: styles.answer)
    }

    answer_line(box.field)
    match box.remark {
      some(:missed(quoted)) => ui.text("It isn't \"{quoted}\". Try again.", style: styles.problem)
      some(:pasted) => ui.text("Type it yourself, so that you remember it.", style: styles.problem)
      none => {}
    }
  })

  more_help = if box.has_more_help(diary) { "  Ctrl-G: more help" } else { "" }
  meanings = if hints.size > 1 { "  ↑↓: meaning" } else { "" }
  advise("Enter: check{more_help}{meanings}  Esc: leave the gap  Ctrl-F: keep as a try")
}

// A line that's too long scrolls sideways to its cursor.
fn answer_line(field: Editor) {
  before_cursor = "Type: {spell(field.cells[..field.cursor])}"
  line = before_cursor + spell(field.cells[field.cursor..])
  ui.canvas(height: :fixed(1), (edit frame) => {
    width = tui.display_width(before_cursor)
    hidden = max(width + 1 - frame.columns, 0)
    frame.put(-hidden, 0, line, styles.plain)
    frame.cursor = (width - hidden, 0)
  })
}

fn page(edit desk: Desk, columns: Size, height: Size) {
  layout = desk.layout(columns)
  (column, row) = layout.place_of(desk.editor.cursor)
  desk.top_row = top_row_showing(row, desk.top_row, height, layout.rows.size)
  ui.canvas((edit frame) => {
    for offset, runs in layout.rows[desk.top_row..].first_items(height) {
      frame.put_row(0, offset, runs)
    }

    // Spaces at the end of a row can pass its edge.
    if desk.mode is not :in_box(_) { frame.cursor = (min(column, columns), row - desk.top_row) }
  })
}

// Scrolls as little as it can to show this row, without leaving spare room below the page.
fn top_row_showing(row: Size, top_row: Size, height: Size, row_count: Size) -> Size {
  filling_top = min(top_row, max(row_count - height, 0))
  min(row, max(filling_top, row + 1 - height))
}
