import ./user { User, monday }

test "a sitting that runs past midnight stays on its page, and its hints still count" {
  var user = User.who_knows("garden", "Garten")
  user.wait(27h + 59m)
  tuesday = user.app.today
  user.press("[garden] ")
  user.wait(59m)
  user.press("Garten ")
  expect user.app.today == tuesday and user.screen().contains("[garden] Garten")
  expect user.app.diary.words[0].progress.unaided_days.is_empty()
}

test "a new day closes a hint that was left on the screen" {
  var user = User.who_knows("garden", "Garten")
  user.press("[garden]")
  user.next_day()
  expect user.screen().contains("Tuesday 5 January") and not user.screen().contains("Garten")
}

test "what she typed yesterday doesn't count today" {
  var user = User.who_knows("garden", "Garten")
  user.press("Garten")
  user.next_day()
  user.press(" ")
  expect user.app.diary.words[0].progress.unaided_days.is_empty()
  expect user.app.diary.dates().first() == monday
}

test "answers on today's page are hints, even if the date has gone back since they were filled in" {
  var user = User.new()
  user.press("[garden]")
  user.next_day()
  user.enter_on_gaps("Garten")
  user.set_clock_back(24h)
  expect user.app.today == monday and user.screen().contains("Garten[garden]")
  user.press(" Garten ")
  expect user.app.diary.words[0].progress.unaided_days.is_empty()
}

test "a sitting lasts for as long as she keeps typing, and ends an hour after her last key" {
  var user = User.new()
  for _ in 0..6 {
    user.wait(59m)
    user.press("a")
  }

  user.wait(1h - 1s)
  expect user.app.today == monday
  user.wait(1s)
  expect user.app.today == monday.plus_days(1)
}

test "a word that she left at the end of the page counts for the day on which she typed it" {
  var user = User.who_knows("garden", "Garten")
  user.next_day()
  tuesday = user.app.today
  user.press("Garten")
  user.next_day()
  expect user.app.diary.words[0].progress.unaided_days.keys() == [tuesday]
}

test "the first key after the computer wakes turns the day, even before any timer has run" {
  var user = User.new()
  user.press("gestern")
  user.moment += 12h
  user.press("heute")
  expect user.screen().contains("Tuesday 5 January") and user.screen().contains("heute")
  expect user.app.diary.page(monday) == [:prose("gestern")]
}
