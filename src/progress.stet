// How well she knows one word, and so how much help she gets with it.
import json { Json }
import time { Date }
import ./help { Help }

pub type Progress {
  // The days of success that have earned the present level of help.
  pub readonly good_days: List<Date> = [],
  pub readonly missed_days: Set<Date> = Set(),
  // The days on which she was shown a hint of any size, or missed the word.
  pub readonly hinted_days: Set<Date> = Set(),
  // The days on which the whole answer was on the screen, whether or not she asked to see it.
  pub readonly looked_up_days: Set<Date> = Set(),
  pub readonly unaided_days: Set<Date> = Set(),
} where good_days.size <= 4
  // No day counts twice.
  claim every day in @good_days { @good_days.count(other => other == day) == 1 }
  claim every method { @remembers(old self) }
  // Only typing a word out makes it unaided.
  claim every method except [type_out] { identical(@unaided_days, old @unaided_days) }
  // Only a success takes help away, and only a miss brings it back.
  claim every method except [succeed] { @good_days.size <= old @good_days.size }
  claim every method except [miss] { @good_days.size >= old @good_days.size }

pub Progress is Json

// How far back a miss goes.
pub type Steps = Int where 1 <= it <= 2

pub fn Progress.new() -> Progress { Progress {} }

// No miss, hint, look at the answer or unaided use has been forgotten.
pub spec fn Progress.remembers(self, earlier: Progress) -> Bool {
  (every day in earlier.missed_days { @missed_days.has(day) })
    and (every day in earlier.hinted_days { @hinted_days.has(day) })
    and (every day in earlier.looked_up_days { @looked_up_days.has(day) })
    and (every day in earlier.unaided_days { @unaided_days.has(day) })
}

// A hint of this size has been recorded for today.
pub spec fn Progress.has_seen(self, shown: Help, today: Date) -> Bool {
  @hinted_days.has(today) and (shown is not :whole or @looked_up_days.has(today))
}

// Today's miss is on record, and has brought back this many steps of help.
pub spec fn Progress.follows_miss(self, earlier: Progress, steps: Steps, today: Date) -> Bool {
  @missed_days.has(today) and @good_days.size == max(earlier.good_days.size / 2 - steps, 0) * 2
}

// `after` has this day and the days of `before`, and no others.
pub spec fn adds_day(before: Set<Date>, after: Set<Date>, added: Date) -> Bool {
  every day: Date { after.has(day) == (day == added or before.has(day)) }
}

// The days of success that she should have, once a success today has been credited to the word.
pub spec fn Progress.good_days_after_success(self, today: Date) -> [Date] {
  if @good_days.size == 4 or @good_days.has(today) or @missed_days.has(today) { return @good_days }
  @good_days + [today]
}

table help_after(good_days: Size) -> Help {
  0..=1 => :whole
  2..=3 => :opening
  else  => :length
}

// The help that this word is due. It gets more if it goes with a meaning that's due more.
pub fn Progress.help(self) -> Help {
  // Each step down takes two separate days.
  claim Int(result) == @good_days.size / 2

  help_after(@good_days.size)
}

// Whether this is the earlier history, with at most some later successes, misses and hints. Only a
// miss takes a day of success away, so that tells which of two histories is the later.
pub fn Progress.continues(self, earlier: Progress) -> Bool {
  claim if result { @remembers(earlier) }

  @missed_days.has_all(earlier.missed_days)
    and @hinted_days.has_all(earlier.hinted_days)
    and @looked_up_days.has_all(earlier.looked_up_days)
    and @unaided_days.has_all(earlier.unaided_days)
    and earlier.good_days.all(day => @good_days.has(day) or @has_missed_since(day))
    and @good_days.all(day => earlier.good_days.has(day) or not earlier.has_missed_since(day))
}

fn Progress.has_missed_since(self, day: Date) -> Bool {
  @missed_days.any(missed => not day.is_after(missed))
}

// The history of two words that have become one. On a tie, this one's days of success are kept.
pub fn Progress.joined_with(take self, other: Progress) -> Progress {
  spec own = old self
  claim result.remembers(own) and result.remembers(other)
  claim result.good_days
    == if own.good_days.size <= other.good_days.size { own.good_days } else { other.good_days }

  // Joining takes no help away from either, and makes up no miss or unaided day.
  claim Int(result.help()) <= Int(own.help()) and Int(result.help()) <= Int(other.help())
  claim every day in result.missed_days { own.missed_days.has(day) or other.missed_days.has(day) }
  claim every day in result.unaided_days {
    own.unaided_days.has(day) or other.unaided_days.has(day)
  }

  Progress {
    good_days: if other.good_days.size < @good_days.size { other.good_days } else { @good_days },
    missed_days: @missed_days.union(other.missed_days),
    hinted_days: @hinted_days.union(other.hinted_days),
    looked_up_days: @looked_up_days.union(other.looked_up_days),
    unaided_days: @unaided_days.union(other.unaided_days),
  }
}

pub fn Progress.succeed(edit self, today: Date) {
  claim identical(self, Progress { ..old self, good_days: @good_days })
  claim @good_days == old @good_days or @good_days == old @good_days + [today]
  claim @good_days == (old self).good_days_after_success(today)

  // Getting it right after a miss earns nothing.
  claim if @missed_days.has(today) { @good_days == old @good_days }

  // Otherwise a success always counts, until there's no help left to take away.
  claim if not @missed_days.has(today) { @good_days.has(today) or (old self).help() is :length }

  if @help() is :length or @good_days.has(today) or @missed_days.has(today) { return }
  @good_days.push(today)
}

pub fn Progress.miss(edit self, steps: Steps, today: Date) {
  claim Int(@help()) == max(Int((old self).help()) - steps, 0)
  claim adds_day(old @missed_days, @missed_days, today)
  claim adds_day(old @hinted_days, @hinted_days, today)
  claim identical(@looked_up_days, old @looked_up_days)

  // It takes two more days to lose that help again.
  claim @good_days.size % 2 == 0 and @good_days.is_prefix_of(old @good_days)

  @good_days.truncate(if @help() is :length and steps == 1 { 2 } else { 0 })
  @missed_days.add(today)
  @hinted_days.add(today)
}

pub fn Progress.see_hint(edit self, today: Date) {
  claim adds_day(old @hinted_days, @hinted_days, today)
  claim identical(self, Progress { ..old self, hinted_days: @hinted_days })

  @hinted_days.add(today)
}

pub fn Progress.see_answer(edit self, today: Date) {
  claim adds_day(old @hinted_days, @hinted_days, today)
  claim adds_day(old @looked_up_days, @looked_up_days, today)
  claim identical(self, Progress {
    ..old self,
    hinted_days: @hinted_days,
    looked_up_days: @looked_up_days,
  })

  @hinted_days.add(today)
  @looked_up_days.add(today)
}

// Whether typing the word out today has anything left to earn it.
pub fn Progress.gains_by_typing(self, today: Date) -> Bool {
  has_had_success = @good_days.has(today) or @help() is :length
  not @hinted_days.has(today) and not (@unaided_days.has(today) and has_had_success)
}

// She has typed the word in her page. It's unaided unless she's had a hint today.
pub fn Progress.type_out(edit self, today: Date) {
  claim if (old @hinted_days).has(today) {
    identical(self, old self)
  } else {
    adds_day(old @unaided_days, @unaided_days, today)
  }

  claim identical(self, Progress { ..old self, unaided_days: @unaided_days })

  if not @hinted_days.has(today) { @unaided_days.add(today) }
}
