import ./user { User, backspace, down, end, home, left, pasted, up }

test "today's page shows the date and what's typed" {
  var user = User.new()
  user.press("Guten Tga{backspace}{backspace}ag")
  expect user.screen().contains("Monday 4 January 2027") and user.screen().contains("Guten Tag")
}

test "the arrows, Home and End move through wrapped rows" {
  var user = User.new((20, 10))
  user.press("eins zwei drei vier fünf{up}{home}1{down}{end}!{left}5")
  expect user.screen().contains("1eins zwei drei") and user.screen().contains("vier fünf5!")
}

test "a long page scrolls to the cursor" {
  var user = User.new((30, 10))
  user.press(pasted("first{"\r\nmore".repeat(30)}\rlast"))
  expect user.screen().contains("last") and not user.screen().contains("first")
  user.press(up.repeat(31))
  expect user.screen().contains("first") and not user.screen().contains("last")
}

test "Tab and Shift-Tab go round the screens" {
  var user = User.new()
  for tab in Tab.all {
    expect ui.highlighted_text(user.frame()).contains(tab.title)
    user.press("\t")
  }

  user.press("\x1b[Z")
  expect user.app.tab() == Tab.all.last()
}
