// Trying a form that nobody has taught her.
import ./app { Tab }
import ./page { Gap }
import ./user { User, backspace, escape, home, monday, pasted }

const keep_try = "\x06"

// "dog" has "Hund", with two days of success.
fn who_tried(tried: Str) -> User {
  var user = User.who_has([("dog", "Hund", 2)])
  user.press("Zwei [dog]{tried}{keep_try}")
  user
}

fn User.tries(self) -> List<Text> {
  @app.diary.page(monday).filter_map(piece => if piece is :gap(gap) { gap.tried } else { none })
}

test "Ctrl-F keeps a try unchecked, closes the box and leaves the gap open" {
  tried = each("Hunde", "Hund", "Hunde bellen.")
  var user = who_tried(tried)
  expect user.hints().is_empty() and user.screen().contains("Zwei [dog] ")
  expect user.app.diary.page(monday)[1]
    == :gap(Gap { borrowed: "dog", tried: page.Phrase.of(tried) })
  progress = user.app.diary.words[0].progress
  expect progress.good_days.size == 2 and progress.missed_days.is_empty()
}

test "the box names the key, which does nothing until she has typed" {
  var user = User.who_has([("dog", "Hund", 2)])
  user.press("[dog]" + each("", "H{backspace}", "Katze\r"))
  (screen, diary) = (user.screen(), copy user.app.diary)
  expect screen.contains("Ctrl-F")
  user.press(keep_try)
  expect user.screen() == screen and user.app.diary == diary
}

test "a try is shown only on Gaps, even after a restart" {
  var user = who_tried("Hunde")
  if each(true, false) { user.restart() }
  for tab in Tab.all {
    user.go_to(tab)
    expect user.screen().contains("Hunde") == (tab is :gaps)
  }
}

test "a try isn't a hint at another word, and doesn't make it unaided" {
  var user = User.who_has([("dog", "Hund", 2), ("pack", "Meute", 2)])
  before = copy user.app.diary.words[1]
  user.press("[dog]Meute {keep_try} und ")
  user.next_day()
  user.go_to(:gaps)
  expect user.screen().contains("Your try: Meute") and user.app.diary.words[1] == before
}

test "a try stays with its gap through edits to the page" {
  var user = who_tried("Hunde")
  user.press(
    each(
      " bellen{home}Die {pasted("[cat]\n")}",
      "{backspace}]",
      "{backspace}",
      "{backspace.repeat(3)}OG]",
      "{backspace}]Hu{escape}",
    )
  )
  user.restart()
  expect user.tries() == ["Hunde"]
}

test "a try goes with its gap or its borrowed word, and a second try replaces it" {
  (keys, tries) = each(
    ("{backspace.repeat(5)}[dog]", 0),
    ("{backspace.repeat(4)}cat]", 0),
    ("{backspace}]Hunds{keep_try}", 1),
  )
  var user = who_tried("Hunde")
  user.press(keys)
  expect user.tries() == List.filled(tries, "Hunds")
}
