// The writing desk: the page that's open, and what each key does to it.
import time { Date }
import unicode
import extra/tui
import ./bracket { Bracket, is_closing, is_opening }
import ./cursor { Move }
import ./diary { Diary }
import ./editor { Cell, Editor }
import ./layout { Layout }
import ./box { AnswerBox }
import ./page
import ./spelling
import ./unaided

pub type Mode =
  | on_page
  | in_bracket(Bracket)
  // The gap before the cursor is a word that she's had before.
  | in_box(AnswerBox)

pub data Desk {
  date: Date,
  editor: Editor,
  mode: Mode = :on_page,
  // Whether filled gaps are drawn with their answers, or just as she first wrote them.
  shows_answers: Bool,
  // The first row that's on the screen.
  top_row: Size = 0,
}

// The editor and the diary's page have the same writing.
spec fn Desk.matches_page(self, diary: Diary) -> Bool {
  editor.writing(@editor.cells) == page.writing(diary.page(@date))
}

// Every answer and hint that the desk shows has been recorded for today.
pub spec fn Desk.is_recorded(self, diary: Diary, today: Date) -> Bool {
  (if @shows_answers { has_seen_answers(@editor.cells, diary, today) })
    and (if @mode is :in_box(box) { box.is_recorded(diary, today) })
}

spec fn has_seen_answers(cells: [Cell], diary: Diary, today: Date) -> Bool {
  every cell in cells {
    if cell is :gap(gap) and gap.answer is some(answer) { diary.has_seen(answer, :whole, today) }
  }
}

proof fn answers_stay_seen(cells: [Cell], before: Diary, after: Diary, today: Date) {
  require after.remembers(before) and after.words.size == before.words.size
  claim if has_seen_answers(cells, before, today) { has_seen_answers(cells, after, today) }
}

spec fn adds_no_answer(before: [Cell], after: [Cell]) -> Bool {
  every cell in after {
    if cell is :gap(gap) and gap.answer is not none { before.has(cell) }
  }
}

// An earlier page keeps its answers hidden, since they would be hints. She has usually seen today's
// already, but not if the date has gone back since they were filled in.
pub fn Desk.open(edit diary: Diary, date: Date, today: Date) -> Desk {
  claim result.is_recorded(diary, today) and result.editor.typed_count() == 0
  claim result.date == date and result.matches_page(diary) and result.mode is :on_page
  claim identical(diary.pages, old diary.pages) and diary.has_same_results(old diary, except: [])

  var editor = Editor.new()
  editor.paste(diary.page(date))
  shows_answers = date == today
  if shows_answers { record_answers(editor.cells, edit diary, today) }
  Desk { date, editor, shows_answers }
}

fn record_answers(cells: [Cell], edit diary: Diary, today: Date) {
  claim has_seen_answers(cells, diary, today) and diary.remembers(old diary)
  claim identical(diary.pages, old diary.pages) and diary.has_same_results(old diary, except: [])

  for cell in cells {
    if cell is :gap(gap) and gap.answer is some(answer) {
      diary.record_shown(answer, :whole, today)
    }
  }
}

pub fn Desk.layout(self, columns: Size) -> Layout {
  draft = if @mode is :in_bracket(bracket) { bracket.text() } else { "" }
  Layout.new(@editor, draft, @shows_answers, columns)
}

// Returns false for an event that the desk has no use for.
pub fn Desk.handle(
  edit self,
  event: tui.Event,
  columns: Size,
  edit diary: Diary,
  today: Date,
) -> Bool {
  claim if (old self).is_recorded(old diary, today) { @is_recorded(diary, today) }
  claim diary.remembers(old diary)

  // Each edit goes into the diary, on this page alone.
  claim if result { diary.page(@date) == @page_to_save() }
  claim if result and (@mode is :on_page or (@mode is :in_box(box) and box.is_empty())) {
    @matches_page(diary)
  }

  claim @date == old @date
  claim every other: Date {
    other == @date or diary.page(other) == (old diary).page(other)
  }

  // Answering a hint, rightly or wrongly, leaves what she had written as it was.
  claim if old @mode is :in_box(box) and not box.is_empty() {
    @editor.adds_to(old @editor)
      and (event is :key(:enter, :plain) | :key(:char('f'), :ctrl) | :key(:escape, _)
        or @editor.cells == old @editor.cells)
  }

  // A paste isn't typing, and isn't an answer.
  claim if event is :paste(_) {
    @editor.typed_count() == (old @editor).typed_count() and identical(diary.words, old diary.words)
  }

  claim if event is :paste(_) and old @mode is :in_box(was) {
    @mode is :in_box(box) and box.field == was.field
  }

  is_handled = match @mode {
    :in_bracket(bracket) => @handle_in_bracket(event, bracket, edit diary, today)
    :in_box(box) if not box.is_passed_by(event, diary) =>
      @handle_in_box(event, box, edit diary, today)
    :on_page | :in_box(_) => @handle_on_page(event, columns, edit diary, today)
  }

  if is_handled { diary.write(@date, @page_to_save()) }
  is_handled
}

fn Desk.record_typed(self, edit diary: Diary, today: Date) {
  claim before Diary.record_typed(_, passages, day) {
    passages == unaided.passages(@editor.cells) and day == today
  }

  claim if @is_recorded(old diary, today) { @is_recorded(diary, today) }
  claim diary.remembers(old diary)

  diary.record_typed(unaided.passages(@editor.cells), today)
}

fn Desk.toggle_answers(edit self, edit diary: Diary, today: Date) {
  claim if @mode is :on_page { @is_recorded(diary, today) }
  claim diary.remembers(old diary)

  @shows_answers = not @shows_answers
  if not @shows_answers { return }
  @record_typed(edit diary, today)
  record_answers(@editor.cells, edit diary, today)
}

pub fn Desk.leave(edit self, edit diary: Diary, today: Date) {
  claim if (old self).is_recorded(old diary, today) { @is_recorded(diary, today) }
  claim every other: Date {
    other == old @date or diary.page(other) == (old diary).page(other)
  }

  // The diary's page has the box's text already.
  if @mode is :in_box(box) { @close_box(box.typed(), edit diary, today) }
  @record_typed(edit diary, today)
  if @mode is :in_bracket(bracket) {
    @type_in_bracket(bracket, ']')
    diary.write(@date, @page_to_save())
  }
}

// The page with all that she has typed, so that even what's in the box or an open bracket is saved.
fn Desk.page_to_save(self) -> List<page.Piece> {
  claim if @mode is :on_page or (@mode is :in_box(box) and box.is_empty()) {
    page.writing(result) == editor.writing(@editor.cells)
  }

  if @mode is :on_page { return @editor.pieces() }
  var closed = copy self
  if @mode is :in_box(box) and not box.is_empty() {
    closed.mode = :on_page
    closed.type_without_hints(box.typed())
  }

  if closed.mode is :in_bracket(bracket) { closed.editor.paste([:prose(bracket.text())]) }
  closed.editor.pieces()
}

// This closes an empty box, if one was open.
fn Desk.handle_on_page(
  edit self,
  event: tui.Event,
  columns: Size,
  edit diary: Diary,
  today: Date,
) -> Bool {
  claim adds_no_answer(old @editor.cells, @editor.cells) and @mode is not :in_box(_)
  claim if (old self).is_recorded(old diary, today) { @is_recorded(diary, today) }
  claim diary.remembers(old diary)

  @mode = :on_page
  match event {
    :key(:char(char), :plain) => @type_and_count(char, edit diary, today)
    :key(:enter, :plain) => @type_and_count('\n', edit diary, today)
    :key(:char('t'), :ctrl) => @toggle_answers(edit diary, today)
    :paste(text) => @editor.paste(page.parse(text.replace("\r\n", "\n").replace("\r", "\n")))
    :key(:backspace, _) if @editor.gap_before_cursor() is some(gap) and gap.answer is none =>
      @reopen(gap)
    else => return @editor.erase_or_step(event) or @move_in_rows(event, columns)
  }

  true
}

// Words are looked for only once they're finished, or "Gartenhaus" would count as "Garten" halfway.
fn Desk.type_and_count(edit self, char: Char, edit diary: Diary, today: Date) {
  @type_on_page(char)
  if spelling.finishes_word(char) { @record_typed(edit diary, today) }
}

fn Desk.move_in_rows(edit self, event: tui.Event, columns: Size) -> Bool {
  move = Move.for_key(event) else return false
  @editor.move_to(move.target(@editor, @layout(columns)))
  true
}

fn Desk.type_on_page(edit self, char: Char) {
  if is_opening(char) {
    @mode = :in_bracket(Bracket { opening: char })
  } else {
    @editor.type_char(char)
  }
}

// Erasing an open gap's closing bracket goes back into it, to correct what's inside.
fn Desk.reopen(edit self, gap: page.Gap) {
  @mode = :in_bracket(Bracket.reopen(gap))
  @editor.erase_before()
}

fn Desk.handle_in_bracket(
  edit self,
  event: tui.Event,
  take bracket: Bracket,
  edit diary: Diary,
  today: Date,
) -> Bool {
  claim if (old self).is_recorded(old diary, today) { @is_recorded(diary, today) }
  claim diary.remembers(old diary)

  match event {
    :key(:char(char), :plain) => @type_with_hints(bracket, char, edit diary, today)
    :key(:enter, :plain) => @type_with_hints(bracket, ']', edit diary, today)
    :paste(text) => {
      bracket.paste(text)
      @mode = :in_bracket(bracket)
    }
    :key(:backspace, _) if bracket.typed.is_empty() => @mode = :on_page
    :key(:backspace, _) => {
      bracket.erase_last_letter()
      @mode = :in_bracket(bracket)
    }
    :key(:escape, _) => {
      @editor.paste([:prose(bracket.text())])
      @mode = :on_page
    }
    else => return false
  }

  true
}

// Closing the bracket opens the box, if its word is in her dictionary.
fn Desk.type_with_hints(edit self, bracket: Bracket, char: Char, edit diary: Diary, today: Date) {
  claim if (old self).is_recorded(old diary, today) { @is_recorded(diary, today) }
  claim diary.remembers(old diary)

  @type_in_bracket(bracket, char)
  if not is_closing(char) { return }
  if AnswerBox.open(edit diary, bracket.typed, today) is some(box) { @mode = :in_box(box) }
  proof answers_stay_seen(@editor.cells, old diary, diary, today)
}

fn Desk.type_in_bracket(edit self, take bracket: Bracket, char: Char) {
  claim adds_no_answer(old @editor.cells, @editor.cells)
  claim if is_closing(char) { @mode is :on_page } else { @mode is :in_bracket(_) }

  if is_closing(char) {
    @editor.paste([bracket.closed_by(char)])
    @mode = :on_page
  } else {
    bracket.typed.push_char(char)
    @mode = :in_bracket(bracket)
  }
}

fn Desk.handle_in_box(
  edit self,
  event: tui.Event,
  take box: AnswerBox,
  edit diary: Diary,
  today: Date,
) -> Bool {
  claim if (old self).is_recorded(old diary, today) and (old box).is_recorded(old diary, today) {
    @is_recorded(diary, today)
  }

  claim diary.remembers(old diary)
  claim @editor.adds_to(old @editor)
  claim event is :key(:enter, :plain) | :key(:char('f'), :ctrl) | :key(:escape, _)
    or @editor.cells == old @editor.cells

  // A try or Esc leaves the gap open, isn't judged, and is no hint or miss.
  claim if event is :key(:char('f'), :ctrl) | :key(:escape, _) {
    Editor.fill_gap_before_cursor never called
      and AnswerBox.check never called
      and diary.has_same_hints_and_misses(old diary)
  }

  // Only what follows a try's first words is typing, and so can be a success.
  claim if event is :key(:char('f'), :ctrl)
      and not (any AnswerBox.after_try returned rest { not rest.is_empty() }) {
    identical(diary, old diary) and @editor.typed_count() <= (old @editor).typed_count()
  }

  box.remark = none
  match event {
    :paste(_) => box.remark = :pasted
    :key(:up, _) => box.choose_next(-1)
    :key(:down, _) => box.choose_next(1)
    :key(:char('g'), :ctrl) if box.has_more_help(diary) => box.miss(edit diary, today)
    :key(:char('f'), :ctrl) => {
      tried = box.trimmed() else return false
      @editor.keep_try_before_cursor(tried)
      @close_box(box.after_try(diary), edit diary, today)
      return true
    }
    :key(:enter, :plain) => if box.check(edit diary, today) is some(right) {
      @editor.fill_gap_before_cursor(right.answer)
      @close_box(right.rest, edit diary, today)
      return true
    }
    :key(:escape, _) => {
      @close_box(box.typed(), edit diary, today)
      return true
    }
    else => if not box.edit_text(event) { return false }
  }

  proof answers_stay_seen(@editor.cells, old diary, diary, today)
  @mode = :in_box(box)
  true
}

// `rest` is what she typed in the box that hasn't gone into the gap, and it goes on her page. Its
// last word doesn't count yet, since she may not have finished it.
fn Desk.close_box(edit self, rest: Str, edit diary: Diary, today: Date) {
  claim if not old @shows_answers or has_seen_answers(old @editor.cells, old diary, today) {
    @is_recorded(diary, today)
  }

  claim diary.remembers(old diary) and @editor.adds_to(old @editor)
  claim diary.has_same_hints_and_misses(old diary)
  claim if rest.is_empty() {
    identical(diary, old diary) and identical(@editor, old @editor)
  }

  @mode = :on_page
  (finished, last_word) = unicode.split_suffix_where(rest, char => not spelling.finishes_word(char))
  @type_without_hints(finished)
  if not finished.is_empty() { @record_typed(edit diary, today) }
  @type_without_hints(last_word)
}

fn Desk.type_without_hints(edit self, text: Str) {
  claim adds_no_answer(old @editor.cells, @editor.cells) and @editor.adds_to(old @editor)
  claim if old @mode is not :in_box(_) { @mode is not :in_box(_) }
  claim if text.is_empty() { identical(@editor, old @editor) }

  for char in text.chars {
    invariant if text.is_empty() { _rest.is_empty() and identical(@editor, old @editor) }

    if @mode is :in_bracket(bracket) {
      @type_in_bracket(bracket, char)
    } else {
      @type_on_page(char)
    }
  }
}
