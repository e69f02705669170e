fn day(number: Int) -> Date { Date.from_day_number(20_000 + number) }

fn after_successes(days: [Int]) -> Progress {
  var progress = Progress.new()
  for number in days { progress.succeed(day(number)) }
  progress
}

test "help shrinks after two days of success, and again after two more" {
  expect after_successes([1]).help() is :whole
  expect after_successes([1, 2]).help() is :opening
  expect after_successes([1, 2, 9]).help() is :opening
  expect after_successes([1, 2, 9, 30]).help() is :length
}

test "a day counts once, even if the clock goes back to it" {
  expect after_successes([1, 1, 1, 1]).help() is :whole
  expect after_successes([2, 1, 2, 1]).help() is :opening
}

test "a date far in the future doesn't stop later days from counting" {
  expect after_successes([900_000, 1, 2, 3]).help() is :length
}

test "a miss brings back one step, which takes two new days to lose again" {
  var progress = after_successes([1, 2, 3, 4, 5, 6, 7])
  progress.miss(1, day(8))
  expect progress.help() is :opening
  progress.succeed(day(8))
  progress.succeed(day(9))
  expect progress.help() is :opening
  progress.succeed(day(10))
  expect progress.help() is :length
}

test "a word that's typed out is unaided only on a day without a hint" {
  var progress = Progress.new()
  progress.see_hint(day(1))
  progress.type_out(day(1))
  progress.type_out(day(2))
  expect progress.unaided_days.keys() == [day(2)]
}

test "a miss is remembered through whatever else happens that day" {
  var progress = after_successes([1, 2, 3, 4].first_items(each(0..=4)))
  progress.miss(1, day(5))
  after_miss = progress.good_days
  if each(true, false) { progress.see_hint(day(5)) } else { progress.see_answer(day(5)) }
  progress.succeed(day(5))
  progress.type_out(day(5))
  expect progress.good_days == after_miss and progress.missed_days.keys() == [day(5)]
  expect progress.unaided_days.is_empty()
}

test "a joined history has all of both, but only the fewer days of success" {
  var first = after_successes([1, 2, 3, 4]), second = after_successes([5, 6, 7])
  first.miss(1, day(8))
  first.type_out(day(9))
  second.type_out(day(10))
  second.see_answer(day(11))
  joined = if each(true, false) { first.joined_with(second) } else { second.joined_with(first) }
  expect joined.good_days == [day(1), day(2)] and joined.missed_days == Set.of([day(8)])
  expect joined.unaided_days == Set.of([day(9), day(10)])
  expect joined.hinted_days == Set.of([day(8), day(11)])
  expect joined.looked_up_days == Set.of([day(11)])
}
