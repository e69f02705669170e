// The screen on which she and a friend fill in the gaps.
import time { Date }
import unicode
import extra/term_ui as ui
import extra/tui { Run }
import ../dates
import ../diary { Diary, Place }
import ../listing { Listing }
import ../page { Phrase }
import ../styles
import ../teaching { Lesson, Refusal }

// How much of the page is shown on each side of a gap.
const context_bytes = 120

pub type State {
  gaps: List<Place>,
  selected: Size = 0,
  typed: Text = "",
  last_filled: Text = "",
  refusal: Refusal? = none,
  // The forms that have been listed and recorded since a gap was last filled. Recording one
  // searches the whole dictionary, which is too slow to do at every key.
  recorded: Set<Text> = Set(),
}

pub fn State.new(diary: Diary) -> State { State { gaps: diary.open_gaps() } }

pub fn show(edit state: State, edit diary: Diary, today: Date) {
  ui.panel("Fill the gaps with a friend", height: :fill, gap: 1, padding: (1, 0), () => {
    if state.gaps.is_empty() {
      ui.text("There are no gaps to fill. Words that you put in [brackets] will wait here.")
    } else {
      gap_list(edit state, diary)
      place = state.gaps[state.selected]
      ui.styled_text(context(diary, place))
      if diary.gap_at(place)?.tried is some(tried) { ui.text("Your try: {tried}") }
      answer_input(edit state, edit diary, today)
    }

    if state.refusal is some(refusal) {
      ui.text(refusal.message, style: styles.problem)
    } else {
      ui.text(state.last_filled, style: styles.answer)
    }
  })
}

fn borrowed_at(diary: Diary, place: Place) -> Phrase {
  diary.gap_at(place)?.borrowed else panic("pages don't move while this screen is open")
}

fn gap_list(edit state: State, diary: Diary) {
  selected = ui.list("gaps", state.gaps.size, state.selected, takes_focus: false, row => {
    place = state.gaps[row]
    ui.label("{unicode.pad_start(dates.in_short(place.date), 11)}  [{borrowed_at(diary, place)}]")
  })

  // An answer that's half typed belongs to the gap that she's leaving.
  if selected != state.selected { (state.typed, state.refusal) = ("", none) }
  state.selected = selected
}

// The gap in its own line of the page, so that her friend can see what she meant.
fn context(diary: Diary, place: Place) -> List<Run> {
  pieces = diary.page(place.date)
  text_before = page.as_written(pieces[..place.index])
  text_after = page.as_written(pieces[place.index + 1..])
  before = text_before.cut_last('\n').1 else text_before
  after = text_after.cut('\n').0
  [
    Run { text: if before.size > context_bytes { "…" } else { "" } },
    Run { text: before.last_bytes(context_bytes) },
    Run { text: "[{borrowed_at(diary, place)}]", style: styles.chosen_gap },
    Run { text: after.first_bytes(context_bytes) },
    Run { text: if after.size > context_bytes { "…" } else { "" } },
  ]
}

fn answer_input(edit state: State, edit diary: Diary, today: Date) {
  ui.column(() => {
    ui.row(gap: 1, () => {
      ui.label("Answer:")
      if ui.text_input("answer", edit state.typed, placeholder: "type it, then press Enter") {
        state.refusal = none
        lesson = Lesson.parse(state.typed) catch refusal {
          state.refusal = refusal
          none
        }

        if lesson is some(taught) { fill_selected(edit state, edit diary, taught, today) }
      }
    })

    // A real word as an example could be one of her answers.
    ui.text("To teach a form, type: the form that fits = its dictionary form", style: styles.quiet)
    if not unicode.trim(state.typed).is_empty() { known_words(edit state, edit diary, today) }
  })
}

fn known_words(edit state: State, edit diary: Diary, today: Date) {
  listing = Listing.new(diary, borrowed_at(diary, state.gaps[state.selected]))
  state.record_listed(listing.forms, edit diary, today)
  for row in listing.rows { ui.styled_text(row) }
}

// She may be looking too, so the list is a hint like any other.
fn State.record_listed(edit self, forms: [Phrase], edit diary: Diary, today: Date) {
  for form in forms {
    if @recorded.has(form) { continue }
    diary.record_shown(form, :whole, today)
    @recorded.add(form)
  }
}

fn fill_selected(edit state: State, edit diary: Diary, lesson: Lesson, today: Date) {
  place = state.gaps.remove(state.selected)
  is_miss = diary.fill(place, lesson, today)
  head = if lesson.dictionary_form is some(form) { ", a form of {form}," } else { "" }
  state.last_filled = "{borrowed_at(diary, place)} → {lesson.answer}{head} is in your dictionary."
  if is_miss { state.last_filled.add(" Your try was a miss.") }
  state.typed.clear()
  state.recorded.clear()
  if state.selected == state.gaps.size { state.selected = 0 }
}
