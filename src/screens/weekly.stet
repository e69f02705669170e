// The weekly page: the words that she now uses unaided.
import time { Date }
import extra/term_ui as ui
import ../dates
import ../diary { Diary }
import ../styles
import ../week { UnaidedWord, Week }

pub type State { monday: Date, week: Week, selected: Size = 0 }

pub fn State.new(diary: Diary, date: Date) -> State {
  State { monday: date.monday(), week: Week.new(diary, date.monday()) }
}

const columns = [
  ui.TableColumn { title: "You wrote" },
  ui.TableColumn { title: "You used to borrow" },
  ui.TableColumn { title: "M T W T F S S", width: :fixed(13) },
  ui.TableColumn { title: "", width: :fixed(4) },
]

pub fn show(edit state: State, diary: Diary, today: Date) {
  title = "The week of {dates.in_full(state.monday)}"
  ui.panel(title, height: :fill, gap: 1, padding: (1, 0), () => {
    ui.text(summary(state.week))
    if state.week.unaided.is_empty() {
      ui.text(
        "A word comes here when you type it in full, with no paste, before any hint at it that day.",
        style: styles.quiet,
      )
      ui.spacer()
    } else {
      word_table(edit state)
    }

    if not state.week.missed.is_empty() {
      ui.label("More help is back for: {state.week.missed.join(", ")}", style: styles.open_gap)
    }

    ui.text("←: earlier week  →: later week", style: styles.quiet)
    if ui.is_pressed(:left) and state.monday.plus_days(-7) is some(earlier) {
      state = State.new(diary, earlier)
    }

    if ui.is_pressed(:right)
        and state.monday.plus_days(7) is some(later)
        and not later.is_after(today) {
      state = State.new(diary, later)
    }
  })
}

fn summary(week: Week) -> Text {
  pages = week.pages.with_noun("page", "pages")
  words = week.unaided.size.with_noun("word", "words")
  first_times = week.unaided.count(word => word.is_new)
  ending = if first_times == 0 { "." } else { ", {first_times} for the first time." }
  "You wrote {pages} and used {words} unaided{ending}"
}

fn word_table(edit state: State) {
  words = state.week.unaided
  state.selected = ui.table_list("unaided", columns, words.size, state.selected, (row, column) => {
    word = words[row]
    match column {
      0 => ui.label(word.dictionary_form, style: styles.answer)
      1 => ui.label(word.borrowed)
      2 => ui.label(day_marks(word))
      else => ui.label(if word.is_new { "new" } else { "" }, style: styles.answer)
    }
  })
}

fn day_marks(word: UnaidedWord) -> Text {
  List.filled_by(7, day => if word.days.has(day) { "●" } else { "·" }).join(" ")
}
