import ../keyboard { ctrl_t, down }
import ../user { User, monday }

// It's Tuesday, and she has opened Monday's page.
fn reading_monday() -> User {
  var user = User.new()
  user.press("Ich war im")
  user.learn("garden", "Garten")
  user.next_day()
  user.press("Heute")
  user.go_to(:pages)
  expect user.screen().contains("4 Jan 2027  Ich war im [garden]")
  user.press("{down}\r")
  user
}

test "an earlier page opens as she first wrote it, which is no hint" {
  var user = reading_monday()
  expect user.screen().contains("Monday 4 January") and user.screen().contains("im [garden]")
  user.press("Garten!")
  expect page.as_written(user.app.diary.page(monday)) == "Ich war im [garden] Garten!"
  expect user.app.diary.words[0].progress.unaided_days.keys() == [user.app.today]
}

test "showing its answers is a hint" {
  var user = reading_monday()
  user.press(ctrl_t)
  expect user.screen().contains("im Garten[garden]")
  user.press("{ctrl_t}Garten!")
  expect user.screen().contains("im [garden]")
  expect user.app.diary.words[0].progress.unaided_days.is_empty()
}

test "a word on a page that's opened again wasn't typed today" {
  var user = User.who_knows("garden", "Garten")
  user.press("Garten")
  user.next_day()
  user.go_to(:pages)
  user.press("\r ")
  expect user.app.diary.words[0].progress.unaided_days.is_empty()
}
