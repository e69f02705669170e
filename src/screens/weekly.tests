import ../keyboard { left, right, wrong }
import ../user { User }

test "the page shows this week's unaided words, and the arrows go to other weeks" {
  var user = User.who_knows("garden", "Garten")
  user.learn("house", "Haus")
  user.next_day()
  user.press("[house]{wrong("Hase")}Haus\r mit Garten")
  user.go_to(:week)
  screen = user.screen().words().list().join(" ")
  expect screen.contains("You wrote 2 pages and used 1 word unaided, 1 for the first time.")
  expect screen.contains("Garten garden · ● · · · · · new")
  expect screen.contains("More help is back for: house") and not screen.contains("Haus")

  user.press(left)
  expect user.screen().contains("28 December 2026") and not user.screen().contains("Garten")
  user.press(right + right)
  expect user.screen().contains("4 January 2027") and user.screen().contains("Garten")
}
