import ./keyboard { ctrl_u, pasted }
import ./page
import ./user { User, monday }

test "her friend teaches a form, and then a plain answer makes no new word" {
  var user = User.new()
  user.press("Zwei [dog] und ein [dog].")
  user.go_to(:gaps)
  expect user.screen().contains("= its dictionary form")
  before = copy user.app.diary
  user.press("Hunde =\r")
  expect user.screen().contains("a form on each side") and user.app.diary == before
  user.press("{ctrl_u}a = b = c\r")
  expect user.screen().contains("just one =") and user.app.diary == before
  user.press("{ctrl_u}Hunde=Hund\r")
  expect user.screen().contains("dog → Hunde, a form of Hund,")
  user.press("Hund\r")
  user.go_to(:write)
  expect user.screen().contains("Zwei Hunde[dog] und ein Hund[dog].")
  expect user.forms() == ["Hund|Hunde"]
  user.next_day()
  user.press("[dog]")
  expect user.hints() == ["Hund"] and not user.screen().contains("Hunde")
}

test "the spaces round = don't matter, and a blank side or a second = is refused" {
  expect Lesson.parse(each("a b=c", " a b = c ", "a b\u{3000}=\u{a0}c"))
    == Lesson { answer: "a b", dictionary_form: "c" }
  expect Lesson.parse(" a ") == Lesson { answer: "a" } and Lesson.parse(" ") is none
  expect Lesson.parse(each("=", "a=", " = b", "a =\u{3000}")) fails :blank_side
  expect Lesson.parse(each("a==b", "a=b=", "=a=b", "==")) fails :second_equals
}

test "the right side becomes the dictionary form, and the word keeps its history" {
  (entered, forms) = each(
    ("ging", "gehen|ging"),
    ("geht = gehen", "gehen|ging|geht"),
    ("GING = Gehen", "gehen|ging"),
    ("gehen = ging", "ging|gehen"),
    ("geht = ging", "ging|gehen|geht"),
    ("ging = ging", "ging|gehen"),
    ("ging = zu gehen", "zu gehen|ging|gehen"),
  )
  var user = User.who_has([("go", "gehen|ging", 3)])
  user.press(pasted("[Go]"))
  user.enter_on_gaps(entered)
  expect user.forms() == [forms] and user.app.diary.words[0].progress.good_days.size == 3
}

test "a new word has a form once, and a form of another borrowed word isn't its own" {
  var user = User.who_has([("walk", "gehen|ging", 3)])
  (entered, forms) = each(("gehen = gehen", "gehen"), ("ging = gehen", "gehen|ging"))
  user.press(pasted("[go]"))
  user.enter_on_gaps(entered)
  expect user.forms() == ["gehen|ging", forms]
  expect user.app.diary.words.map(word => word.progress.good_days.size) == [3, 0]
}

test "linking two words joins them, with the fewer days of success" {
  (entered, forms) =
    each(("gingen = gehen", "gehen|geht|ging|gingen"), ("geht = ging", "ging|gingen|gehen|geht"))
  (first, second) = each((4, 1), (1, 4))
  var user =
    User.who_has([("go", "gehen|geht", first), ("go", "ging|gingen", second), ("go", "fahren", 2)])
  user.press(pasted("[go]"))
  user.enter_on_gaps(entered)
  expect user.forms() == [forms, "fahren"]
  expect user.app.diary.words.map(word => word.progress.good_days.size) == [1, 2]
}

test "on a tie, the days of success are those of the word with the dictionary form" {
  var user = User.who_has([("go", "gehen", 1), ("go", "ging", 0)])
  user.press("ging ")
  (entered, is_today) = each(("ging = gehen", false), ("gehen = ging", true))
  user.press(pasted("[go]"))
  user.enter_on_gaps(entered)
  progress = user.app.diary.words[0].progress
  expect progress.good_days.size == 1 and progress.good_days.has(monday) == is_today
  expect progress.unaided_days.has(monday)
}

test "teaching a form is a look at the whole word, and both sides count for other words" {
  var user =
    User.who_has([("go", "gehen|geht", 2), ("a", "gehen", 2), ("b", "ging", 2), ("c", "geht", 2)])
  user.press(pasted("[go]"))

  // This goes around the Gaps screen, whose list would show "geht" too.
  lesson = Lesson { answer: "ging", dictionary_form: "gehen" }
  _ = user.app.diary.fill(user.app.diary.open_gaps()[0], lesson, monday)
  expect user.app.diary.words.map(word => word.progress.looked_up_days.has(monday))
    == [true, true, true, false]
  user.go_to(:gaps)
  user.go_to(:write)
  user.press(" geht [go]geht\r")
  progress = user.app.diary.words[0].progress
  expect progress.good_days.size == 2 and progress.unaided_days.is_empty()
  expect page.as_written(user.app.diary.page(monday)) == "[go] geht [go]"
}
