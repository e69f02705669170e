// The screen on which she and a friend fill in the gaps.
import time { Date }
import unicode
import extra/term_ui as ui
import extra/tui { Run }
import ../dates
import ../diary { Diary, Place }
import ../listing
import ../page { Phrase }
import ../styles
import ../teaching { Lesson, Refusal }

// How much of the page is shown on each side of a gap.
const context_bytes = 120

// A real word as an example could be one of her answers.
const advice = "To teach a form, type: the form that fits = its dictionary form"

pub type State {
  gaps: List<Place>,
  selected: Size = 0,
  typed: Text = "",
  last_filled: Text = "",
  refusal: Refusal? = none,
  // The forms that have been listed and recorded since a gap was last filled. Recording one
  // searches the whole dictionary, which is too slow to do at every key.
  recorded: Set<Text> = Set(),
}

// Nothing is skipped as recorded unless the diary has it for today.
pub spec fn State.is_recorded(self, diary: Diary, today: Date) -> Bool {
  every form in @recorded { diary.has_seen(form, :whole, today) }
}

pub fn State.new(diary: Diary) -> State { State { gaps: diary.open_gaps() } }

pub fn show(edit state: State, edit diary: Diary, today: Date) {
  // The field returns true when Enter is pressed.
  claim before Diary.fill(_, _, _, _) { last ui.text_input returned true }
  claim never uses teaching.teach except [Diary.fill]
  claim never uses Diary.add_form
  claim if (old state).is_recorded(old diary, today) { state.is_recorded(diary, today) }

  ui.panel("Fill the gaps with a friend", height: :fill, padding: (1, 0), () => {
    ui.with_size((columns, rows) => ui.column(height: :fill, gap: 1, () => {
      if state.gaps.is_empty() {
        ui.text("There are no gaps to fill. Words that you put in [brackets] will wait here.")
      } else {
        gap_list(edit state, diary)
        for paragraph in about_gap(diary, state.gaps[state.selected]) { ui.styled_text(paragraph) }
        ui.column(() => {
          answer_input(edit state, edit diary, today)
          known_words(edit state, edit diary, today, columns, rows)
        })
      }

      ui.styled_text([state.message()])
    }))
  })
}

fn State.message(self) -> Run {
  refusal = @refusal else return Run { text: @last_filled, style: styles.answer }
  Run { text: refusal.message, style: styles.problem }
}

fn borrowed_at(diary: Diary, place: Place) -> Phrase {
  diary.gap_at(place)?.borrowed else panic("pages don't move while this screen is open")
}

fn gap_list(edit state: State, diary: Diary) {
  selected = ui.list("gaps", state.gaps.size, state.selected, takes_focus: false, row => {
    place = state.gaps[row]
    ui.label("{unicode.pad_start(dates.in_short(place.date), 11)}  [{borrowed_at(diary, place)}]")
  })

  // An answer that's half typed belongs to the gap that she's leaving.
  if selected != state.selected { (state.typed, state.refusal) = ("", none) }
  state.selected = selected
}

// The gap in its own line of the page, so that her friend can see what she meant.
fn context(diary: Diary, place: Place) -> List<Run> {
  pieces = diary.page(place.date)
  text_before = page.as_written(pieces[..place.index])
  text_after = page.as_written(pieces[place.index + 1..])
  before = text_before.cut_last('\n').1 else text_before
  after = text_after.cut('\n').0
  [
    Run { text: if before.size > context_bytes { "…" } else { "" } },
    Run { text: before.last_bytes(context_bytes) },
    Run { text: "[{borrowed_at(diary, place)}]", style: styles.chosen_gap },
    Run { text: after.first_bytes(context_bytes) },
    Run { text: if after.size > context_bytes { "…" } else { "" } },
  ]
}

// The gap's sentence, and its try if it has one.
fn about_gap(diary: Diary, place: Place) -> List<List<Run>> {
  sentence = context(diary, place)
  tried = diary.gap_at(place)?.tried else return [sentence]
  [sentence, [Run { text: "Your try: {tried}" }]]
}

fn answer_input(edit state: State, edit diary: Diary, today: Date) {
  ui.row(gap: 1, () => {
    ui.label("Answer:")
    if ui.text_input("answer", edit state.typed, placeholder: "type it, then press Enter") {
      state.refusal = none
      lesson = Lesson.parse(state.typed) catch refusal {
        state.refusal = refusal
        none
      }

      if lesson is some(taught) { fill_selected(edit state, edit diary, taught, today) }
    }
  })

  ui.text(advice, style: styles.quiet)
}

// `columns` and `rows` are the size of the panel's inside.
fn known_words(edit state: State, edit diary: Diary, today: Date, columns: Size, rows: Size) {
  claim before listing.rows(_, word, _, _) {
    word == borrowed_at(old diary, (old state).gaps[old state.selected])
  }

  claim identical(diary.pages, old diary.pages) and diary.remembers(old diary)
  claim diary.has_same_results(old diary, except: [])
  claim if unicode.trim(old state.typed).is_empty() { identical(diary, old diary) }
  claim if (old state).is_recorded(old diary, today) { state.is_recorded(diary, today) }
  claim if last listing.rows returned listed {
    every row in listed {
      every form in row.forms { state.recorded.has(form) }
    }
  }

  if unicode.trim(state.typed).is_empty() { return }
  borrowed = borrowed_at(diary, state.gaps[state.selected])
  listed = listing.rows(diary, borrowed, columns, max(rows - state.rows_kept(diary, columns), 0))
  state.record_listed(listed.flat_map(row => row.forms), edit diary, today)
  ui.canvas(height: :fixed(listed.size), (edit frame) => {
    for at, row in listed { frame.put_row(0, at, row.runs) }
  })
}

// The rows that the dictionary's list has to leave for the rest of the panel. If it asked for more
// than there's room for, layout would cut the sentence short.
fn State.rows_kept(self, diary: Diary, columns: Size) -> Int {
  paragraphs = about_gap(diary, @gaps[@selected]) + [[Run { text: advice }], [@message()]]

  // A blank row comes before each paragraph. The chosen gap and the field have one row each.
  paragraphs.sum(runs => 1 + max(tui.wrap(runs, columns).size, 1)) + 2
}

// She may be looking too, so the list is a hint like any other.
fn State.record_listed(edit self, forms: [Phrase], edit diary: Diary, today: Date) {
  claim every form in forms { @recorded.has(form) }
  claim if (old self).is_recorded(old diary, today) { @is_recorded(diary, today) }
  claim identical(diary.pages, old diary.pages) and diary.remembers(old diary)
  claim diary.has_same_results(old diary, except: [])

  for form in forms {
    if @recorded.has(form) { continue }
    diary.record_shown(form, :whole, today)
    @recorded.add(form)
  }
}

fn fill_selected(edit state: State, edit diary: Diary, lesson: Lesson, today: Date) {
  claim state.is_recorded(diary, today)

  place = state.gaps.remove(state.selected)
  is_miss = diary.fill(place, lesson, today)
  head = if lesson.dictionary_form is some(form) { ", a form of {form}," } else { "" }
  state.last_filled = "{borrowed_at(diary, place)} → {lesson.answer}{head} is in your dictionary."
  if is_miss { state.last_filled.add(" Your try was a miss.") }
  state.typed.clear()
  state.recorded.clear()
  if state.selected == state.gaps.size { state.selected = 0 }
}
