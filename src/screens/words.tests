import ../page
import ../user { User, down, escape, monday }

const remove = "\x18"

fn at_dictionary() -> User {
  var user = User.who_knows("house", "Haus")
  user.learn("garden", "Gatren")
  user.next_day()
  user.go_to(:words)
  user
}

fn User.hinted_today(self) -> List<Bool> {
  @app.diary.words.map(word => word.progress.hinted_days.has(@app.today))
}

test "answers are covered, and looking one up is a hint for just that word" {
  var user = at_dictionary()
  expect user.screen().contains("garden") and not user.screen().contains("Gatren")
  expect user.hinted_today() == [false, false]
  user.press("\r")
  expect user.screen().contains("Gatren")
  user.press(down)
  expect not user.screen().contains("Gatren") and not user.screen().contains("Haus")
  expect user.hinted_today() == [false, true]
}

test "typing finds a word, and doesn't uncover it" {
  var user = at_dictionary()
  user.press("\rHOU")
  expect not user.screen().contains("garden") and not user.screen().contains("Haus")
  user.press("\r")
  expect user.screen().contains("Haus")
  user.press("x\r{remove}")
  expect not user.screen().contains("house") and not user.screen().contains("Remove")
}

test "a wrong pair is removed only after y, and its gap can be filled again" {
  var user = at_dictionary()
  user.press("\r{remove}{escape}")
  expect user.app.diary.words.size == 2
  user.press("{remove}y")
  user.go_to(:gaps)
  user.press("Garten\r")
  expect user.app.diary.words.map(word => word.answer) == ["Haus", "Garten"]
  expect page.as_written(user.app.diary.page(monday)) == " [house]  [garden] "
}

test "the question about removing a pair can't be moved to one that's covered" {
  var user = at_dictionary()
  user.press("\r{remove}")
  user.press(each(down, "hou"))
  expect not user.screen().contains("Haus")
  user.press("y")
  expect user.app.diary.words.map(word => word.answer) == ["Haus"]
}
