// The help that's offered when she brackets a word that's in her dictionary.
import time { Date }
import unicode
import ./diary { Diary }
import ./help
import ./page { Phrase }
import ./spelling

pub type Remark = missed(attempt: Text) | pasted

pub type Offer {
  // The word's meanings, as positions in the dictionary. She may answer with any of them.
  meanings: List<Size>,
  // The meaning that she's trying for, which is the one that a miss counts against.
  pub readonly chosen: Size = 0,
  pub typed: Text = "",
  pub remark: Remark? = none,
}
  claim @chosen < @meanings.size

// There's no offer for a word that isn't in the dictionary.
pub fn Offer.open(edit diary: Diary, borrowed: Str, today: Date) -> Offer? {
  meanings = diary.meanings_of(borrowed)
  if meanings.is_empty() { return none }
  for meaning in meanings { record_hint(edit diary, meaning, today) }
  Offer { meanings }
}

fn record_hint(edit diary: Diary, meaning: Size, today: Date) {
  word = diary.words[meaning]
  diary.record_shown(word.answer, word.progress.help(), today)
}

pub fn Offer.hints(self, diary: Diary) -> List<Text> {
  @meanings.map(meaning => {
    word = diary.words[meaning]
    help.hint(word.answer, word.progress.help())
  })
}

pub fn Offer.has_more_help(self, diary: Diary) -> Bool {
  diary.words[@meanings[@chosen]].progress.help() is not :whole
}

pub fn Offer.choose_next(edit self, step: Int) {
  @chosen = (@chosen + step).floor_mod(@meanings.size)
}

// Asking for more help is a miss, as a wrong answer is.
pub fn Offer.miss(self, edit diary: Diary, today: Date) {
  diary.record_miss(@meanings[@chosen], today)
  record_hint(edit diary, @meanings[@chosen], today)
}

// Returns what she typed if it's right. Otherwise she gets more help and another try.
pub fn Offer.check(edit self, edit diary: Diary, today: Date) -> Phrase? {
  attempt = try Phrase.of(unicode.trim(@typed))
  meaning = @meanings.first_where(
    meaning => spelling.is_same(diary.words[meaning].answer, attempt)
  ) else {
    @miss(edit diary, today)
    @remark = :missed(attempt)
    @typed.clear()
    return none
  }

  diary.record_success(meaning, today)
  diary.record_shown(attempt, :whole, today)
  attempt
}
