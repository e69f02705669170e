// Her dictionary. An answer stays covered until she looks it up, since seeing it is a hint.
import time { Date }
import extra/term_ui as ui
import extra/tui { Run }
import ../diary { Diary }
import ../group_help { help_for }
import ../help { Help }
import ../meanings { group_among }
import ../spelling
import ../styles
import ../teaching { Refusal }
import ../word { Word }

// What she's being asked about the word that's uncovered.
type Dialog = new_form(Draft) | remove_form(chosen: Size) | remove_word

data Draft { typed: Text = "", refusal: Refusal? = none }

pub type State {
  search: Text = "",
  // The words that match the search, as positions in the dictionary.
  found: List<Size>,
  // The next hint for each of those.
  hints: List<Help>,
  selected: Size = 0,
  is_uncovered: Bool = false,
  dialog: Dialog? = none,
}

pub fn State.new(diary: Diary, search: Str = "") -> State {
  wanted = spelling.key(search)
  keys = diary.words.map(word => spelling.key(word.borrowed))
  var found = List<Size>()
  for index, key in keys {
    if key.contains(wanted) { found.push(index) }
  }

  found.sort_by(index => keys[index][..])
  var hints = List<Help>()
  for meanings in found.chunks_by(index => keys[index][..]) {
    for meaning in meanings {
      hints.push(help_for(diary.words, group_among(diary.words, meaning, meanings)))
    }
  }

  State { search, found, hints }
}

const columns = [
  ui.TableColumn { title: "Your word" },
  ui.TableColumn { title: "Answer" },
  ui.TableColumn { title: "Next hint", width: :fixed(15) },
]

table describe(size: Help) -> Str {
  :whole   => "whole answer"
  :opening => "opening letters"
  :length  => "length only"
}

pub fn show(edit state: State, edit diary: Diary, today: Date) {
  ui.panel("Your dictionary", height: :fill, gap: 1, padding: (1, 0), () => {
    if diary.words.is_empty() {
      return ui.text("Each gap that you fill adds a pair of words here.")
    }

    is_entered = ui.text_input("search", edit state.search, placeholder: "type to find a word")
    if ui.has_changed("search", state.search) { state = State.new(diary, state.search) }
    word_table(edit state, diary)

    if state.is_uncovered {
      word = diary.words[state.found[state.selected]]
      in_full(word, has_keys: state.dialog is none)
      word_actions(edit state, word)
    } else {
      ui.text("Enter: look it up (it then can't count as unaided today)", style: styles.quiet)
    }

    if is_entered and state.found.get(state.selected) is some(index) {
      diary.record_uncovered(index, today)
      state.is_uncovered = true
    }
  })

  match state.dialog {
    some(:new_form(draft)) => new_form_dialog(edit state, draft, edit diary, today)
    some(:remove_form(chosen)) => form_removal_dialog(edit state, chosen, edit diary)
    some(:remove_word) => removal_dialog(edit state, edit diary)
    none => {}
  }
}

fn all_forms(word: Word) -> Text { word.forms().join(" · ") }

// The table may have no room for all of the word. If the whole window hasn't either, the word takes
// the table's keys for paging.
fn in_full(word: Word, has_keys: Bool) {
  runs = [Run { text: all_forms(word), style: styles.answer }]
  var is_cut = false
  ui.with_size(height: :fit, (width, height) => {
    ui.scroll("forms", takes_focus: false, height: :fit, () => ui.styled_text(runs))
    is_cut = tui.wrap(runs, max(width, 1)).size > height
    if is_cut and has_keys {
      ui.intercept_keys(event => {
        if event is not :key(:page_up | :page_down, _) { return false }
        ui.scroll_by("forms", if event is :key(:page_up, _) { -height } else { height })
        true
      })
    }
  })

  if is_cut { ui.text("PgUp, PgDn: the rest of it", style: styles.quiet) }
}

fn word_actions(edit state: State, word: Word) {
  has_forms = not word.other_forms.is_empty()
  removal = if has_forms {
    "Ctrl-R: remove a form  Ctrl-X: remove the word"
  } else {
    "Ctrl-X: remove this pair, if it's wrong"
  }

  ui.text("Ctrl-F: add a form  {removal}", style: styles.quiet)
  if has_forms and ui.is_pressed(:char('r'), mods: :ctrl) { state.dialog = :remove_form(0) }
  if ui.is_pressed(:char('x'), mods: :ctrl) { state.dialog = :remove_word }

  // Otherwise the search field would take this key, to move its cursor.
  ui.intercept_keys(event => {
    if state.dialog is not none or event is not :key(:char('f'), :ctrl) { return false }
    state.dialog = :new_form(Draft {})
    true
  })
}

// Lists the words again after one has changed, and leaves that one uncovered.
fn State.return_to(edit self, word: Size, diary: Diary) {
  self = State.new(diary, @search)
  @selected = @found.find(word) else panic("its borrowed word still matches the search")
  @is_uncovered = true
}

fn new_form_dialog(edit state: State, take draft: Draft, edit diary: Diary, today: Date) {
  index = state.found[state.selected]
  ui.dialog("new form", "Add a form", gap: 1, () => {
    ui.text("Type another form of {diary.words[index].dictionary_form}, and press Enter.")
    is_entered = ui.text_input("form", edit draft.typed)
    form = (if is_entered { teaching.parse_form(draft.typed) } else { none }) catch refusal {
      draft.refusal = refusal
      none
    }

    if draft.refusal is some(refusal) { ui.text(refusal.message, style: styles.problem) }
    state.dialog = if ui.is_pressed(:escape, help: "cancel") { none } else { :new_form(draft) }
    if form is some(taught) { state.return_to(diary.add_form(index, taught, today), diary) }
    ui.key_help()
  })
}

fn word_table(edit state: State, diary: Diary) {
  count = state.found.size
  selected = ui.table_list(
    "words",
    columns,
    count,
    state.selected,
    takes_focus: false,
    (row, column) => {
      word = diary.words[state.found[row]]
      match column {
        0 => ui.label(word.borrowed)
        1 if state.is_uncovered and row == state.selected =>
          ui.label(all_forms(word), style: styles.answer)
        1 => ui.label("(covered)", style: styles.quiet)
        else => ui.label(describe(state.hints[row]))
      }
    },
  )

  if selected != state.selected { state.is_uncovered = false }
  state.selected = selected
}

fn removal_dialog(edit state: State, edit diary: Diary) {
  index = state.found[state.selected]
  word = diary.words[index]
  forms = if word.other_forms.is_empty() { "" } else { ", with all its forms" }
  pair = "{word.borrowed} → {word.dictionary_form}"
  question = "Remove {pair}{forms}? Its gaps will be open again, to fill afresh."
  ui.dialog("remove", "Remove this pair", gap: 1, () => {
    ui.text(question)
    if ui.is_pressed(:escape, help: "keep") { state.dialog = none }
    if ui.is_pressed(:char('y'), help: "remove") {
      diary.forget(index)
      state = State.new(diary, state.search)
    }

    ui.key_help()
  })
}

fn form_removal_dialog(edit state: State, chosen: Size, edit diary: Diary) {
  index = state.found[state.selected]
  forms = diary.words[index].other_forms
  ui.dialog("remove form", "Remove a form", gap: 1, () => {
    at = ui.list("forms", forms.size, chosen, height: :at_most(8), row => ui.label(forms[row]))
    state.dialog = :remove_form(at)
    ui.text("Remove the form {forms[at]}? Its gaps will be open again, to fill afresh.")
    if ui.is_pressed(:escape, help: "keep") { state.dialog = none }
    if ui.is_pressed(:char('y'), help: "remove") {
      diary.forget_form(index, at)
      state.return_to(index, diary)
    }

    ui.key_help()
  })
}
