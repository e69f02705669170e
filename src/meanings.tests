// Meanings of one word that go together, since one is spelled inside another.
import json
import ./app { App }
import ./diary { Diary }
import ./sitting { Now }
import ./user { User, escape, monday }

// Her diary is from before meanings went together. "a" has these answers, each with its own number
// of days of success.
fn who_has(answers: [(Str, Int)]) -> User {
  words = answers.map(((answer, days)) => {
    dates = json.encode(List.filled_by(days, day => "2026-12-0{day + 1}"))
    `{"borrowed":"a","answer":"` + answer + `","progress":{"good_days":` + dates + "}}"
  })

  var user = User.new()
  diary = json.decode_saved<Diary>(`{"pages":{},"words":[` + words.join(",") + "]}")
  user.app = App.new(diary, Now { moment: user.moment, date: monday })
  user
}

// The hints in the box.
fn User.hints(edit self) -> List<Text> {
  @screen()
    .lines()
    .filter_map(line => line.cut_text("Hint: ").1 else line.cut_text("  or: ").1)
    .map(hint => copy hint.replace("│", "").trim())
}

// The hints that she gets for "a" on the next day.
fn User.next_hints(edit self) -> List<Text> {
  @next_day()
  @press("[a]")
  @hints()
}

test "Garten and der Garten lose their help together, and get it back together" {
  var user = who_has([("Garten", 0), ("der Garten", 0)])
  opening: List<Text> = ["Ga____ (6 letters)", "d__ Ga____ (3 + 6 letters)"]
  user.practice("a", "Garten", days: 2)
  expect user.next_hints() == opening
  user.practice("a", "Garten", days: 2)
  expect user.next_hints() == ["______ (6 letters)", "___ ______ (3 + 6 letters)"]
  user.press("Gatter\r")
  expect user.hints() == opening
}

test "meanings that go together get the most help that any is due, and others keep their own" {
  var user = who_has([("Freund", 4), ("Freundin", 0), ("Kumpel", 4)])
  expect user.next_hints() == ["Freund", "Freundin", "______ (6 letters)"]
  user.press(escape)
  user.go_to(:words)
  expect user.screen().count("whole answer") == 2 and user.screen().count("length only") == 1
}
