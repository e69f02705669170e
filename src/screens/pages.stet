// The list of her pages, newest first.
import time { Date }
import unicode
import extra/term_ui as ui
import ../dates
import ../diary { Diary }
import ../page
import ../styles

pub type State { dates: List<Date>, selected: Size = 0 }

pub fn State.new(diary: Diary) -> State { State { dates: diary.dates().reversed() } }

// Returns the date of a page when she asks to open it.
pub fn show(edit state: State, diary: Diary) -> Date? {
  var opened: Date? = none
  ui.panel("Your pages", height: :fill, padding: (1, 0), () => {
    if state.dates.is_empty() { return ui.text("You haven't written anything yet.") }
    state.selected = ui.list("pages", state.dates.size, state.selected, row => {
      ui.label(summary(diary, state.dates[row]))
    })

    ui.text("Enter: open the page", style: styles.quiet)
    if ui.is_pressed(:enter) { opened = state.dates[state.selected] }
  })

  opened
}

// More than fits on a row.
const opening_bytes = 1000

fn summary(diary: Diary, date: Date) -> Text {
  text = page.as_written(diary.page(date))
  opening = unicode.words(text.first_bytes(opening_bytes)).join(" ")
  "{unicode.pad_start(dates.in_short(date), 11)}  {opening}"
}
