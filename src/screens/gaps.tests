import ../keyboard { down }
import ../user { User, monday }

test "a gap is shown in its sentence, and its answer goes beside it in the page" {
  var user = User.new()
  user.press("Hallo!\rIch war im [garden] mit Oma.\rTschüs")
  user.go_to(:gaps)
  expect user.screen().contains("Ich war im [garden] mit Oma.")
  user.press(" Garten \r")
  expect user.screen().contains("garden → Garten") and user.screen().contains("no gaps to fill")
  user.go_to(:write)
  expect user.screen().contains("Ich war im Garten[garden] mit Oma.")
}

test "a gap can be skipped, and a half-typed answer doesn't follow to the next" {
  var user = User.new()
  user.press("[one] [two] [three]")
  user.go_to(:gaps)
  user.press("ei{down}zwei\rdrei\reins\r")
  expect user.app.diary.words.map(word => "{word.borrowed}={word.dictionary_form}")
    == ["two=zwei", "three=drei", "one=eins"]
  expect page.as_written(user.app.diary.page(monday)) == "[one] [two] [three]"
}

test "a blank answer fills nothing" {
  var user = User.new()
  user.press("[one]")
  user.go_to(:gaps)
  user.press("\r  \r")
  expect user.app.diary.open_gaps().size == 1
}

test "a bracket that was left open is a gap too" {
  var user = User.new()
  user.press("im [garden")
  user.go_to(:gaps)
  expect user.screen().contains("im [garden]")
}
