// How well she knows one word, and so how much help she gets with it.
import json { Json }
import time { Date }
import ./help { Help }

pub type Progress {
  // The days of success that have earned the present level of help.
  pub readonly good_days: List<Date> = [],
  pub readonly missed_days: Set<Date> = Set(),
  // The days on which she was shown any hint, and those on which she asked to see the whole answer.
  pub readonly hinted_days: Set<Date> = Set(),
  pub readonly looked_up_days: Set<Date> = Set(),
  pub readonly unaided_days: Set<Date> = Set(),
} where good_days.size <= 4
  // No day counts twice.
  claim every day in @good_days { @good_days.count(other => other == day) == 1 }
  // Only typing a word out makes it unaided, and no hint is ever forgotten.
  claim every method except [type_out] { identical(@unaided_days, old @unaided_days) }
  claim every method {
    every day in old @hinted_days { @hinted_days.has(day) }
  }
  // Only a success takes help away.
  claim every method except [succeed, type_out] { @good_days.size <= old @good_days.size }

pub Progress is Json

pub fn Progress.new() -> Progress { Progress {} }

table help_after(good_days: Size) -> Help {
  0..=1 => :whole
  2..=3 => :opening
  else  => :length
}

pub fn Progress.help(self) -> Help {
  // Each step down takes two separate days.
  claim Int(result) == @good_days.size / 2

  help_after(@good_days.size)
}

// A miss or a look at the answer gives her more than the hint does, so getting it right afterward
// shows nothing.
fn Progress.can_count(self, today: Date) -> Bool {
  not @good_days.has(today)
    and not @missed_days.has(today)
    and (@help() is :whole or not @looked_up_days.has(today))
}

pub fn Progress.succeed(edit self, today: Date) {
  claim identical(self, Progress { ..old self, good_days: @good_days })
  claim @good_days == old @good_days or @good_days == old @good_days + [today]
  claim if @missed_days.has(today) { @good_days == old @good_days }

  // An honest success always counts, until there's no help left to take away.
  claim if not @missed_days.has(today) and not @looked_up_days.has(today) {
    @good_days.has(today) or (old self).help() is :length
  }

  if @help() is not :length and @can_count(today) { @good_days.push(today) }
}

pub fn Progress.miss(edit self, today: Date) {
  claim Int(@help()) == max(Int((old self).help()) - 1, 0)
  claim @missed_days.has(today) and @hinted_days.has(today)

  @good_days.truncate(if @help() is :length { 2 } else { 0 })
  @missed_days.add(today)
  @hinted_days.add(today)
}

pub fn Progress.see_hint(edit self, today: Date) {
  claim @hinted_days.has(today) and @good_days == old @good_days

  @hinted_days.add(today)
}

pub fn Progress.look_up(edit self, today: Date) {
  claim @hinted_days.has(today) and @good_days == old @good_days

  @hinted_days.add(today)
  @looked_up_days.add(today)
}

// She has typed the word in her page. It's unaided unless she's had a hint today.
pub fn Progress.type_out(edit self, today: Date) {
  claim if (old @hinted_days).has(today) {
    identical(self, old self)
  } else {
    @unaided_days.has(today)
  }

  claim @good_days == old @good_days or @good_days == old @good_days + [today]

  if @hinted_days.has(today) { return }
  @unaided_days.add(today)
  @succeed(today)
}
