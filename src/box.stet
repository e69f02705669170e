// The box, which opens when she brackets a word that's in her dictionary. It shows the hints, and
// takes her answer.
import time { Date }
import unicode
import extra/tui
import ./answers { Accepted }
import ./diary { Diary }
import ./editor { Editor, spell }
import ./group_help { credited_by, forms_beside, help_for, hint_at, steps_back }
import ./help
import ./meanings { group_of, meanings_of }
import ./page { Phrase }
import ./spelling

pub type Remark = missed(quoted: Text) | pasted

pub type AnswerBox {
  // The word's meanings, as positions in the dictionary. She may answer with any of them.
  meanings: List<Size>,
  // For each of those, the ones that go together with it.
  groups: List<List<Size>>,
  // The meaning that she's trying for, which is the one that a miss counts against.
  pub readonly chosen: Size = 0,
  // What she has typed in the box, and the cursor in it.
  pub readonly field: Editor,
  // The text that was last judged wrong.
  last_miss: Text? = none,
  pub remark: Remark? = none,
}
  claim @chosen < @meanings.size and @groups.size == @meanings.size

// Each hint that this box shows has been recorded, at its present size.
pub spec fn AnswerBox.is_recorded(self, diary: Diary, today: Date) -> Bool {
  every at in 0..@meanings.size { @has_seen_hint(at, diary, today) }
}

// The hint is the whole answer if any meaning in its group is due that.
spec fn AnswerBox.has_seen_hint(self, at: Size, diary: Diary, today: Date) -> Bool {
  at < @meanings.size
    and diary.words.get(@meanings[at]) is some(word)
    and word.progress.hinted_days.has(today)
    and every member in @groups[at] {
      diary.words.get(member) is some(other)
        and word.progress.has_seen(other.progress.help(), today)
    }
}

// There's no box for a word that isn't in the dictionary.
pub fn AnswerBox.open(edit diary: Diary, borrowed: Str, today: Date) -> AnswerBox? {
  claim (result is not none) == diary.words.any(word => spelling.is_same(word.borrowed, borrowed))
  claim if result is some(box) {
    every i, word in diary.words {
      box.meanings.has(i) == spelling.is_same(word.borrowed, borrowed)
    }
  }

  claim if result is some(box) {
    box.groups == box.meanings.map(meaning => group_of(old diary.words, meaning))
  }

  claim if result is some(box) { box.is_recorded(diary, today) and box.is_empty() }
  claim diary.has_same_results(old diary, except: []) and diary.remembers(old diary)

  meanings = meanings_of(diary.words, borrowed)
  if meanings.is_empty() { return none }
  groups = meanings.map(meaning => group_of(diary.words, meaning))
  box = AnswerBox { meanings, groups, field: Editor.new() }
  box.record_hints(edit diary, today)
  box
}

fn AnswerBox.record_hints(self, edit diary: Diary, today: Date) {
  claim diary.has_same_results(old diary, except: []) and diary.remembers(old diary)
  claim @is_recorded(diary, today)

  for at, meaning in @meanings {
    invariant diary.has_same_results(old diary, except: []) and diary.remembers(old diary)
    invariant every earlier in 0..at { @has_seen_hint(earlier, diary, today) }

    diary.record_shown(
      diary.words[meaning].dictionary_form,
      help_for(diary.words, @groups[at]),
      today,
    )
  }
}

pub fn AnswerBox.hints(self, diary: Diary) -> List<Text> {
  // Each meaning gets the size of hint that its group's days of success have earned.
  claim result.size == @meanings.size
  claim every at, meaning in @meanings {
    diary.words.get(meaning) is some(word)
      and result[at] == help.hint(
        word.dictionary_form,
        help_for(diary.words, @groups[at]),
        forms_beside(diary.words, meaning, @groups[at]),
      )
  }

  List.filled_by(@meanings.size, at => {
    hint_at(diary.words, @meanings[at], help_for(diary.words, @groups[at]), @groups[at])
  })
}

pub fn AnswerBox.has_more_help(self, diary: Diary) -> Bool {
  help_for(diary.words, @groups[@chosen]) is not :whole
}

// Whether this key goes on with her sentence, and so isn't the start of an answer.
pub fn AnswerBox.is_passed_by(self, event: tui.Event, diary: Diary) -> Bool {
  @is_empty() and match event {
    :key(:char(char), :plain) if unicode.is_punctuation_or_symbol(char) =>
      not @has_answer_starting(char, diary)
    :key(:char(char), :plain) => char.is_space()
    :key(:enter | :left | :right, _) => true
    else => false
  }
}

fn AnswerBox.has_answer_starting(self, first: Char, diary: Diary) -> Bool {
  start = spelling.key("{first}")
  @meanings.any(meaning => diary.words[meaning].forms().any(form => {
    answer = spelling.key(form)
    answer.starts_with(start) or spelling.bare(answer).starts_with(start)
  }))
}

pub fn AnswerBox.choose_next(edit self, step: Int) {
  @chosen = (@chosen + step).floor_mod(@meanings.size)
}

pub fn AnswerBox.is_empty(self) -> Bool { @field.cells.is_empty() }

pub fn AnswerBox.typed(self) -> Text { spell(@field.cells) }

// Her text as it's quoted after a miss or kept as a try, unless it's blank.
pub fn AnswerBox.trimmed(self) -> Phrase? { Phrase.of(unicode.trim(@typed())) }

// A correction can leave spaces in front of her answer. Those at the end are part of her sentence.
fn AnswerBox.without_leading_spaces(self) -> Text {
  unicode.split_prefix_where(@typed(), char => char.is_space()).1
}

// Nobody knows yet where a try's answer ends, so it's taken to have as many words as the hint.
pub fn AnswerBox.after_try(self, diary: Diary) -> Text {
  spelling.after_words(@typed(), help.word_count(diary.words[@meanings[@chosen]].dictionary_form))
}

// Returns false for an event that doesn't edit her text or move in it.
pub fn AnswerBox.edit_text(edit self, event: tui.Event) -> Bool {
  match event {
    :key(:char(char), :plain) => @field.type_char(char)
    :key(:home, _) => @field.move_to(0)
    :key(:end, _) => @field.move_to(@field.cells.size)
    else => return @field.erase_or_step(event)
  }

  true
}

// Asking for more help is a miss, as a wrong answer is.
pub fn AnswerBox.miss(self, edit diary: Diary, today: Date) {
  spec word = @meanings[@chosen]
  claim diary.follows_miss(
    old diary,
    group_of(old diary.words, word),
    steps_back(old diary.words, word),
    today,
  )
  claim @is_recorded(diary, today) and diary.remembers(old diary)

  diary.record_miss(@meanings[@chosen], today)
  @record_hints(edit diary, today)
}

// Returns the right answer that her text starts with. Otherwise she gets more help and another go.
pub fn AnswerBox.check(edit self, edit diary: Diary, today: Date) -> Accepted? {
  // A blank is ignored, and so is the text of her last miss. Any of the meanings is a success, and
  // anything else is a miss.
  claim if unicode.trim(@typed()).is_empty() or old @last_miss == @typed() {
    result is none and identical(diary, old diary)
  } else if answers.longest(@without_leading_spaces(), @meanings, old diary.words) is some(right) {
    result == right
      and diary.follows_success(
        old diary,
        credited_by(old diary.words, right.meaning, today),
        today,
      )
  } else {
    result is none
      and @last_miss == @typed()
      and diary.follows_miss(
        old diary,
        group_of(old diary.words, @meanings[@chosen]),
        steps_back(old diary.words, @meanings[@chosen]),
        today,
      )
  }

  // None of what she typed is dropped, whether she's right or wrong.
  claim if result is some(right) {
    right.answer.bytes + right.rest.bytes == @without_leading_spaces().bytes
  }

  claim identical(@field, old @field)

  // What she sees next, whether it's the answer or a larger hint, has been recorded.
  claim if result is some(right) { diary.has_seen(right.answer, :whole, today) }
  claim if result is none and @is_recorded(old diary, today) { @is_recorded(diary, today) }
  claim diary.remembers(old diary)
  claim @meanings == old @meanings and @chosen == old @chosen

  typed = @typed()
  quoted = try @trimmed()
  if @last_miss == typed {
    @remark = :missed(quoted)
    return none
  }

  right = answers.longest(@without_leading_spaces(), @meanings, diary.words) else {
    @miss(edit diary, today)
    @remark = :missed(quoted)
    @last_miss = typed
    return none
  }

  diary.record_success(right.meaning, today)
  diary.record_shown(right.answer, :whole, today)
  right
}
