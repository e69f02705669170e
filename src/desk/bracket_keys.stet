// The keys while a bracket is open.
part of desk

fn Desk.handle_in_bracket(
  edit self,
  event: tui.Event,
  take bracket: Bracket,
  edit diary: Diary,
  today: Date,
) -> Bool {
  claim if (old self).is_recorded(old diary, today) { @is_recorded(diary, today) }
  claim diary.remembers(old diary)

  match event {
    :key(:char(char), :plain) => @type_with_hints(bracket, char, edit diary, today)
    :key(:enter, :plain) => @type_with_hints(bracket, ']', edit diary, today)
    :paste(text) => {
      bracket.paste(text)
      @mode = :in_bracket(bracket)
    }
    :key(:backspace, _) if bracket.typed.is_empty() => @mode = :on_page
    :key(:backspace, _) => {
      bracket.erase_last_letter()
      @mode = :in_bracket(bracket)
    }
    :key(:escape, _) => {
      @editor.paste([:prose(bracket.text())])
      @mode = :on_page
    }
    else => return false
  }

  true
}

// Closing the bracket opens the box, if its word is in her dictionary.
fn Desk.type_with_hints(edit self, bracket: Bracket, char: Char, edit diary: Diary, today: Date) {
  claim if (old self).is_recorded(old diary, today) { @is_recorded(diary, today) }
  claim diary.remembers(old diary)

  @type_in_bracket(bracket, char)
  if not is_closing(char) { return }
  if AnswerBox.open(edit diary, bracket.typed, today) is some(box) { @mode = :in_box(box) }
  proof answers_stay_seen(@editor.cells, old diary, diary, today)
}

fn Desk.type_in_bracket(edit self, take bracket: Bracket, char: Char) {
  claim adds_no_answer(old @editor.cells, @editor.cells)
  claim if is_closing(char) { @mode is :on_page } else { @mode is :in_bracket(_) }

  if is_closing(char) {
    @editor.paste([bracket.closed_by(char)])
    @mode = :on_page
  } else {
    bracket.typed.push_char(char)
    @mode = :in_bracket(bracket)
  }
}
