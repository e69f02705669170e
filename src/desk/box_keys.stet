// The keys while the box is open, and what becomes of its text when it closes.
part of desk

fn Desk.handle_in_box(
  edit self,
  event: tui.Event,
  take box: AnswerBox,
  edit diary: Diary,
  today: Date,
) -> Bool {
  claim if (old self).is_recorded(old diary, today) and (old box).is_recorded(old diary, today) {
    @is_recorded(diary, today)
  }

  claim diary.remembers(old diary)
  claim @editor.adds_to(old @editor)
  claim event is :key(:enter, :plain) | :key(:char('f'), :ctrl) | :key(:escape, _)
    or @editor.cells == old @editor.cells

  // A try or Esc leaves the gap open, isn't judged, and is no hint or miss.
  claim if event is :key(:char('f'), :ctrl) | :key(:escape, _) {
    Editor.fill_gap_before_cursor never called
      and AnswerBox.check never called
      and diary.has_same_hints_and_misses(old diary)
  }

  // Only what follows a try's first words is typing, and so can be a success.
  claim if event is :key(:char('f'), :ctrl)
      and not (any AnswerBox.after_try returned rest { not rest.is_empty() }) {
    identical(diary, old diary) and @editor.typed_count() <= (old @editor).typed_count()
  }

  box.remark = none
  match event {
    :paste(_) => box.remark = :pasted
    :key(:up, _) => box.choose_next(-1)
    :key(:down, _) => box.choose_next(1)
    :key(:char('g'), :ctrl) if box.has_more_help(diary) => box.miss(edit diary, today)
    :key(:char('f'), :ctrl) => {
      tried = box.trimmed() else return false
      @editor.keep_try_before_cursor(tried)
      @close_box(box.after_try(diary), edit diary, today)
      return true
    }
    :key(:enter, :plain) => if box.check(edit diary, today) is some(right) {
      @editor.fill_gap_before_cursor(right.answer)
      @close_box(right.rest, edit diary, today)
      return true
    }
    :key(:escape, _) => {
      @close_box(box.typed(), edit diary, today)
      return true
    }
    else => if not box.edit_text(event) { return false }
  }

  proof answers_stay_seen(@editor.cells, old diary, diary, today)
  @mode = :in_box(box)
  true
}

// `rest` is what she typed in the box that hasn't gone into the gap, and it goes on her page. Its
// last word doesn't count yet, since she may not have finished it.
fn Desk.close_box(edit self, rest: Str, edit diary: Diary, today: Date) {
  claim if not old @shows_answers or has_seen_answers(old @editor.cells, old diary, today) {
    @is_recorded(diary, today)
  }

  claim diary.remembers(old diary) and @editor.adds_to(old @editor)
  claim diary.has_same_hints_and_misses(old diary)
  claim if rest.is_empty() {
    identical(diary, old diary) and identical(@editor, old @editor)
  }

  @mode = :on_page
  (finished, last_word) = unicode.split_suffix_where(rest, char => not finishes_typed_word(char))
  @type_without_hints(finished)
  if not finished.is_empty() { @record_typed(edit diary, today) }
  @type_without_hints(last_word)
}

fn Desk.type_without_hints(edit self, text: Str) {
  claim adds_no_answer(old @editor.cells, @editor.cells) and @editor.adds_to(old @editor)
  claim if old @mode is not :in_box(_) { @mode is not :in_box(_) }
  claim if text.is_empty() { identical(@editor, old @editor) }

  for char in text.chars {
    invariant if text.is_empty() { _rest.is_empty() and identical(@editor, old @editor) }

    if @mode is :in_bracket(bracket) {
      @type_in_bracket(bracket, char)
    } else {
      @type_on_page(char)
    }
  }
}
