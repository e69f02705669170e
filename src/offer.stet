// The help that's offered when she brackets a word that's in her dictionary.
import time { Date }
import unicode
import ./diary { Diary }
import ./help
import ./page { Phrase }
import ./spelling

pub type Remark = missed(attempt: Text) | pasted

pub type Offer {
  // The word's meanings, as positions in the dictionary. She may answer with any of them.
  meanings: List<Size>,
  // The meaning that she's trying for, which is the one that a miss counts against.
  pub readonly chosen: Size = 0,
  pub typed: Text = "",
  pub remark: Remark? = none,
}
  claim @chosen < @meanings.size

// Each hint that this offer shows has been recorded, at its present size.
pub spec fn Offer.is_recorded(self, diary: Diary, today: Date) -> Bool {
  every meaning in @meanings {
    diary.words.get(meaning) is some(word) and word.progress.has_seen(word.progress.help(), today)
  }
}

// There's no offer for a word that isn't in the dictionary.
pub fn Offer.open(edit diary: Diary, borrowed: Str, today: Date) -> Offer? {
  claim (result is not none) == diary.words.any(word => spelling.is_same(word.borrowed, borrowed))
  claim if result is some(offer) {
    every i, word in diary.words {
      offer.meanings.has(i) == spelling.is_same(word.borrowed, borrowed)
    }
  }

  claim if result is some(offer) { offer.is_recorded(diary, today) and offer.typed.is_empty() }
  claim diary.has_same_results(old diary, except: none) and diary.remembers(old diary)

  meanings = diary.meanings_of(borrowed)
  if meanings.is_empty() { return none }
  for meaning in meanings { record_hint(edit diary, meaning, today) }
  Offer { meanings }
}

fn record_hint(edit diary: Diary, meaning: Size, today: Date) {
  require meaning < diary.words.size
  claim diary.has_same_results(old diary, except: none) and diary.remembers(old diary)
  claim diary.words[meaning].progress.has_seen(diary.words[meaning].progress.help(), today)

  word = diary.words[meaning]
  diary.record_shown(word.answer, word.progress.help(), today)
}

pub fn Offer.hints(self, diary: Diary) -> List<Text> {
  // Each meaning gets the size of hint that its own days of success have earned.
  claim result.size == @meanings.size
  claim every i, meaning in @meanings {
    diary.words.get(meaning) is some(word)
      and result[i] == help.hint(word.answer, word.progress.help())
  }

  @meanings.map(meaning => {
    word = diary.words[meaning]
    help.hint(word.answer, word.progress.help())
  })
}

pub fn Offer.has_more_help(self, diary: Diary) -> Bool {
  diary.words[@meanings[@chosen]].progress.help() is not :whole
}

pub fn Offer.has_answer_starting(self, first: Char, diary: Diary) -> Bool {
  start = spelling.key("{first}")
  @meanings.any(meaning => {
    answer = spelling.key(diary.words[meaning].answer)
    answer.starts_with(start) or spelling.bare(answer).starts_with(start)
  })
}

pub fn Offer.choose_next(edit self, step: Int) {
  @chosen = (@chosen + step).floor_mod(@meanings.size)
}

// The chosen meaning has had a miss, and no other word has had any result.
spec fn Offer.is_miss(self, before: Diary, after: Diary, today: Date) -> Bool {
  meaning = @meanings[@chosen]
  after.has_same_results(before, except: meaning)
    and meaning < after.words.size
    and after.words[meaning].progress.follows_miss(before.words[meaning].progress, today)
}

// This meaning has had a success, and no other word has had any result.
spec fn is_success(meaning: Size, before: Diary, after: Diary, today: Date) -> Bool {
  after.has_same_results(before, except: meaning)
    and before.words.get(meaning) is some(was)
    and after.words[meaning].progress.good_days == was.progress.good_days_after_success(today)
    and identical(after.words[meaning].progress.missed_days, was.progress.missed_days)
}

// A right answer for one of the meanings, and what she typed after it.
pub data Accepted { meaning: Size, answer: Phrase, rest: Text }

// The right answer that ends at this byte of what she typed, if there is one.
fn Offer.answer_ending_at(self, end: Size, diary: Diary) -> Accepted? {
  claim if result is some(right) {
    right.answer.bytes + right.rest.bytes == @typed.bytes
      and right.answer.size == end
      and @meanings.has(right.meaning)
      and diary.words.get(right.meaning) is some(word)
      and spelling.is_same_answer(right.answer, word.answer)
  }

  claim if result is none and @typed.slice(0, end) is some(start) and Phrase.of(start) is not none {
    every meaning in @meanings {
      diary.words.get(meaning) is some(word)
        and not spelling.is_right(start, @typed[end..], word.answer)
    }
  }

  answer = try Phrase.of(try @typed.slice(0, end))
  rest = @typed[end..]
  meaning = try @meanings.first_where(
    meaning => spelling.is_right(answer, rest, diary.words[meaning].answer)
  )
  Accepted { meaning, answer, rest }
}

fn Offer.longest_answer(self, diary: Diary) -> Accepted? {
  claim if result is some(right) { result == @answer_ending_at(right.answer.size, diary) }
  claim every end in (result?.answer.size else 0) + 1..=@typed.size {
    @answer_ending_at(end, diary) is none
  }

  for end in reverse 1..@typed.size + 1 {
    if @answer_ending_at(end, diary) is some(right) { return right }
  }

  none
}

// Asking for more help is a miss, as a wrong answer is.
pub fn Offer.miss(self, edit diary: Diary, today: Date) {
  claim @is_miss(old diary, diary, today) and diary.remembers(old diary)
  claim if @is_recorded(old diary, today) { @is_recorded(diary, today) }

  diary.record_miss(@meanings[@chosen], today)
  record_hint(edit diary, @meanings[@chosen], today)
}

// Returns the right answer that her text starts with. Otherwise she gets more help and another try.
pub fn Offer.check(edit self, edit diary: Diary, today: Date) -> Accepted? {
  // A blank is ignored, any of the meanings is a success, and anything else is a miss.
  claim if unicode.trim(old @typed).is_empty() {
    result is none and identical(diary, old diary)
  } else if (old self).longest_answer(old diary) is some(right) {
    result == right and is_success(right.meaning, old diary, diary, today)
  } else {
    result is none and @is_miss(old diary, diary, today)
  }

  // None of what she typed with a right answer is dropped.
  claim if result is some(right) { right.answer.bytes + right.rest.bytes == (old @typed).bytes }

  // What she sees next, whether it's the answer or a larger hint, has been recorded.
  claim if result is some(right) { diary.has_seen(right.answer, :whole, today) }
  claim if result is none and @is_recorded(old diary, today) { @is_recorded(diary, today) }
  claim diary.remembers(old diary)
  claim @meanings == old @meanings and @chosen == old @chosen

  attempt = try Phrase.of(unicode.trim(@typed))
  right = @longest_answer(diary) else {
    @miss(edit diary, today)
    @remark = :missed(attempt)
    @typed.clear()
    return none
  }

  diary.record_success(right.meaning, today)
  diary.record_shown(right.answer, :whole, today)
  right
}
