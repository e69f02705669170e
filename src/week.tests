import ./user { User, monday }

// She learns "Garten" on a Monday. Each later day is u if she types it unaided, m if she misses it,
// b for both, and h if she gets it right from a hint.
fn week_after(days: Str, week: Int = 0) -> Week {
  var user = User.who_knows("garden", "Garten")
  for day in days.chars {
    user.next_day()
    if day is 'u' | 'b' { user.press("Garten ") }
    if day is 'm' | 'b' { user.press("[garden]Gatter\r") }
    if day is 'h' { user.press("[garden]Garten\r") }
  }

  Week.new(user.app.diary, monday.plus_days(7 * week) else panic("it's a date"))
}

test "a week ends on Sunday, and a word is new only in its first" {
  garten = UnaidedWord { borrowed: "garden", dictionary_form: "Garten", days: [1, 6], is_new: true }
  expect week_after("u....uu") == Week { unaided: [garten], missed: [], pages: 3 }
  expect week_after("u....uu", 1).unaided == [UnaidedWord { ..garten, days: [0], is_new: false }]
}

test "getting it right from a hint isn't enough" { expect week_after("hhhhhh").unaided.is_empty() }

test "a miss takes a word off the page, until she types it unaided again" {
  week = week_after(each("um", "b", "umh"))
  expect week.unaided.is_empty() and week.missed == ["garden"]
  expect week_after("umu").unaided.size == 1 and week_after("umu").missed.is_empty()
}

test "a later miss doesn't rewrite an earlier week" {
  expect week_after("u.....m").unaided.size == 1
}

test "new words come first, and each group is in alphabetical order" {
  var user = User.who_knows("apple", "Apfel")
  user.learn("house", "Haus")
  user.learn("go", "gehen")
  user.next_day()
  user.press("Apfel ")
  user.wait(24h * 6)
  user.press("Haus Apfel gehen ")
  expect Week.new(user.app.diary, user.app.today).unaided.map(word => word.dictionary_form)
    == ["gehen", "Haus", "Apfel"]
}

test "a word is unaided without the exclamation mark that her friend gave it" {
  var user = User.who_knows("sorry", "Entschuldigung!")
  user.next_day()
  user.press("Ich sagte Entschuldigung und ging.")
  expect Week.new(user.app.diary, monday).unaided.map(word => word.dictionary_form)
    == ["Entschuldigung!"]
}
