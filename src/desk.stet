// The writing desk: the page that's open, and which mode gets each key.
part desk/page_keys, desk/bracket_keys, desk/box_keys, desk/saved_page

import time { Date }
import unicode
import extra/tui
import ./box { AnswerBox }
import ./bracket { Bracket, is_closing, is_opening }
import ./cursor { Move }
import ./diary { Diary }
import ./editor { Cell, Editor }
import ./layout { Layout }
import ./page
import ./unaided
import ./word_ends { finishes_typed_word }

pub type Mode =
  | on_page
  | in_bracket(Bracket)
  // The gap before the cursor is a word that she's had before.
  | in_box(AnswerBox)

pub data Desk {
  date: Date,
  editor: Editor,
  mode: Mode = :on_page,
  // Whether filled gaps are drawn with their answers, or just as she first wrote them.
  shows_answers: Bool,
  // The first row that's on the screen.
  top_row: Size = 0,
}

// The editor and the diary's page have the same writing.
spec fn Desk.matches_page(self, diary: Diary) -> Bool {
  editor.writing(@editor.cells) == page.writing(diary.page(@date))
}

// Every answer and hint that the desk shows has been recorded for today.
pub spec fn Desk.is_recorded(self, diary: Diary, today: Date) -> Bool {
  (if @shows_answers { has_seen_answers(@editor.cells, diary, today) })
    and (if @mode is :in_box(box) { box.is_recorded(diary, today) })
}

spec fn has_seen_answers(cells: [Cell], diary: Diary, today: Date) -> Bool {
  every cell in cells {
    if cell is :gap(gap) and gap.answer is some(answer) { diary.has_seen(answer, :whole, today) }
  }
}

proof fn answers_stay_seen(cells: [Cell], before: Diary, after: Diary, today: Date) {
  require after.remembers(before) and after.words.size == before.words.size
  claim if has_seen_answers(cells, before, today) { has_seen_answers(cells, after, today) }
}

spec fn adds_no_answer(before: [Cell], after: [Cell]) -> Bool {
  every cell in after {
    if cell is :gap(gap) and gap.answer is not none { before.has(cell) }
  }
}

// An earlier page keeps its answers hidden, since they would be hints. She has usually seen today's
// already, but not if the date has gone back since they were filled in.
pub fn Desk.open(edit diary: Diary, date: Date, today: Date) -> Desk {
  claim result.is_recorded(diary, today) and result.editor.typed_count() == 0
  claim result.date == date and result.matches_page(diary) and result.mode is :on_page
  claim identical(diary.pages, old diary.pages) and diary.has_same_results(old diary, except: [])

  var editor = Editor.new()
  editor.paste(diary.page(date))
  shows_answers = date == today
  if shows_answers { record_answers(editor.cells, edit diary, today) }
  Desk { date, editor, shows_answers }
}

fn record_answers(cells: [Cell], edit diary: Diary, today: Date) {
  claim has_seen_answers(cells, diary, today) and diary.remembers(old diary)
  claim identical(diary.pages, old diary.pages) and diary.has_same_results(old diary, except: [])

  for cell in cells {
    if cell is :gap(gap) and gap.answer is some(answer) {
      diary.record_shown(answer, :whole, today)
    }
  }
}

pub fn Desk.layout(self, columns: Size) -> Layout {
  draft = if @mode is :in_bracket(bracket) { bracket.text() } else { "" }
  Layout.new(@editor, draft, @shows_answers, columns)
}

// Returns false for an event that the desk has no use for.
pub fn Desk.handle(
  edit self,
  event: tui.Event,
  columns: Size,
  edit diary: Diary,
  today: Date,
) -> Bool {
  claim if (old self).is_recorded(old diary, today) { @is_recorded(diary, today) }
  claim diary.remembers(old diary)

  // Each edit goes into the diary, on this page alone.
  claim if result { diary.page(@date) == @page_to_save() }
  claim if result and (@mode is :on_page or (@mode is :in_box(box) and box.is_empty())) {
    @matches_page(diary)
  }

  claim @date == old @date
  claim every other: Date {
    other == @date or diary.page(other) == (old diary).page(other)
  }

  // Answering a hint, rightly or wrongly, leaves what she had written as it was.
  claim if old @mode is :in_box(box) and not box.is_empty() {
    @editor.adds_to(old @editor)
      and (event is :key(:enter, :plain) | :key(:char('f'), :ctrl) | :key(:escape, _)
        or @editor.cells == old @editor.cells)
  }

  // A paste isn't typing, and isn't an answer.
  claim if event is :paste(_) {
    @editor.typed_count() == (old @editor).typed_count() and identical(diary.words, old diary.words)
  }

  claim if event is :paste(_) and old @mode is :in_box(was) {
    @mode is :in_box(box) and box.field == was.field
  }

  is_handled = match @mode {
    :in_bracket(bracket) => @handle_in_bracket(event, bracket, edit diary, today)
    :in_box(box) if not box.is_passed_by(event, diary) =>
      @handle_in_box(event, box, edit diary, today)
    :on_page | :in_box(_) => @handle_on_page(event, columns, edit diary, today)
  }

  if is_handled { diary.write(@date, @page_to_save()) }
  is_handled
}

fn Desk.record_typed(self, edit diary: Diary, today: Date) {
  claim before Diary.record_typed(_, passages, day) {
    passages == unaided.passages(@editor.cells) and day == today
  }

  claim if @is_recorded(old diary, today) { @is_recorded(diary, today) }
  claim diary.remembers(old diary)

  diary.record_typed(unaided.passages(@editor.cells), today)
}

pub fn Desk.leave(edit self, edit diary: Diary, today: Date) {
  claim if (old self).is_recorded(old diary, today) { @is_recorded(diary, today) }
  claim every other: Date {
    other == old @date or diary.page(other) == (old diary).page(other)
  }

  // The diary's page has the box's text already.
  if @mode is :in_box(box) { @close_box(box.typed(), edit diary, today) }
  @record_typed(edit diary, today)
  if @mode is :in_bracket(bracket) {
    @type_in_bracket(bracket, ']')
    diary.write(@date, @page_to_save())
  }
}
