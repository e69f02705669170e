// The keys while she writes on the page itself.
part of desk

// This closes an empty box, if one was open.
fn Desk.handle_on_page(
  edit self,
  event: tui.Event,
  columns: Size,
  edit diary: Diary,
  today: Date,
) -> Bool {
  claim adds_no_answer(old @editor.cells, @editor.cells) and @mode is not :in_box(_)
  claim if (old self).is_recorded(old diary, today) { @is_recorded(diary, today) }
  claim diary.remembers(old diary)

  @mode = :on_page
  match event {
    :key(:char(char), :plain) => @type_and_count(char, edit diary, today)
    :key(:enter, :plain) => @type_and_count('\n', edit diary, today)
    :key(:char('t'), :ctrl) => @toggle_answers(edit diary, today)
    :paste(text) => @editor.paste(page.parse(text.replace("\r\n", "\n").replace("\r", "\n")))
    :key(:backspace, _) if @editor.gap_before_cursor() is some(gap) and gap.answer is none =>
      @reopen(gap)
    else => return @editor.erase_or_step(event) or @move_in_rows(event, columns)
  }

  true
}

// Words are looked for only once they're finished, or "Gartenhaus" would count as "Garten" halfway.
fn Desk.type_and_count(edit self, char: Char, edit diary: Diary, today: Date) {
  @type_on_page(char)
  if finishes_typed_word(char) { @record_typed(edit diary, today) }
}

fn Desk.move_in_rows(edit self, event: tui.Event, columns: Size) -> Bool {
  move = Move.for_key(event) else return false
  @editor.move_to(move.target(@editor, @layout(columns)))
  true
}

fn Desk.type_on_page(edit self, char: Char) {
  if is_opening(char) {
    @mode = :in_bracket(Bracket { opening: char })
  } else {
    @editor.type_char(char)
  }
}

// Erasing an open gap's closing bracket goes back into it, to correct what's inside.
fn Desk.reopen(edit self, gap: page.Gap) {
  @mode = :in_bracket(Bracket.reopen(gap))
  @editor.erase_before()
}

fn Desk.toggle_answers(edit self, edit diary: Diary, today: Date) {
  claim if @mode is :on_page { @is_recorded(diary, today) }
  claim diary.remembers(old diary)

  @shows_answers = not @shows_answers
  if not @shows_answers { return }
  @record_typed(edit diary, today)
  record_answers(@editor.cells, edit diary, today)
}
