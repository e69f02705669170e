// Her dictionary. An answer stays covered until she looks it up, since seeing it is a hint.
import time { Date }
import extra/term_ui as ui
import ../diary { Diary }
import ../help { Help }
import ../spelling
import ../styles

pub type State {
  search: Text = "",
  // The pairs that match the search, as positions in the dictionary.
  found: List<Size>,
  // The next hint for each of those.
  hints: List<Help>,
  selected: Size = 0,
  is_uncovered: Bool = false,
  is_confirming_removal: Bool = false,
}

pub fn State.new(diary: Diary, search: Str = "") -> State {
  wanted = spelling.key(search)
  keys = diary.words.map(word => spelling.key(word.borrowed))
  var found = List<Size>()
  for index, key in keys {
    if key.contains(wanted) { found.push(index) }
  }

  found.sort_by(index => keys[index][..])
  var hints = List<Help>()
  for meanings in found.chunks_by(index => keys[index][..]) {
    for meaning in meanings {
      hints.push(diary.help_for(diary.group_among(meaning, meanings)))
    }
  }

  State { search, found, hints }
}

const columns = [
  ui.TableColumn { title: "Your word" },
  ui.TableColumn { title: "Answer" },
  ui.TableColumn { title: "Next hint", width: :fixed(15) },
]

table describe(size: Help) -> Str {
  :whole   => "whole answer"
  :opening => "opening letters"
  :length  => "length only"
}

pub fn show(edit state: State, edit diary: Diary, today: Date) {
  ui.panel("Your dictionary", height: :fill, gap: 1, padding: (1, 0), () => {
    if diary.words.is_empty() {
      return ui.text("Each gap that you fill adds a pair of words here.")
    }

    is_entered = ui.text_input("search", edit state.search, placeholder: "type to find a word")
    if ui.has_changed("search", state.search) { state = State.new(diary, state.search) }
    word_table(edit state, diary)

    if state.is_uncovered {
      ui.text("Ctrl-X: remove this pair, if it's wrong", style: styles.quiet)
      if ui.is_pressed(:char('x'), mods: :ctrl) { state.is_confirming_removal = true }
    } else {
      ui.text("Enter: look it up (it then can't count as unaided today)", style: styles.quiet)
    }

    if is_entered and state.found.get(state.selected) is some(index) {
      diary.record_shown(diary.words[index].answer, :whole, today)
      state.is_uncovered = true
    }
  })

  if state.is_confirming_removal { removal_dialog(edit state, edit diary) }
}

fn word_table(edit state: State, diary: Diary) {
  count = state.found.size
  selected = ui.table_list(
    "words",
    columns,
    count,
    state.selected,
    takes_focus: false,
    (row, column) => {
      word = diary.words[state.found[row]]
      match column {
        0 => ui.label(word.borrowed)
        1 if state.is_uncovered and row == state.selected =>
          ui.label(word.answer, style: styles.answer)
        1 => ui.label("(covered)", style: styles.quiet)
        else => ui.label(describe(state.hints[row]))
      }
    },
  )

  if selected != state.selected { state.is_uncovered = false }
  state.selected = selected
}

fn removal_dialog(edit state: State, edit diary: Diary) {
  index = state.found[state.selected]
  word = diary.words[index]
  question = "Remove {word.borrowed} → {word.answer}? Its gaps will be open again, to fill afresh."
  ui.dialog("remove", "Remove this pair", gap: 1, () => {
    ui.text(question)
    if ui.is_pressed(:escape, help: "keep") { state.is_confirming_removal = false }
    if ui.is_pressed(:char('y'), help: "remove") {
      diary.forget(index)
      state = State.new(diary, state.search)
    }

    ui.key_help()
  })
}
