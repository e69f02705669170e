import ./user { User, backspace, escape, monday, pasted }

fn pieces_after(keys: Str) -> List<page.Piece> {
  var user = User.new()
  user.press(keys)
  user.app.diary.page(monday)
}

test "a word in brackets becomes a gap" {
  keys = each("im [garden].", "im [garden\r.", "im 【garden】.", pasted("im [garden]."))
  expect pieces_after(keys) == [:prose("im "), :gap(Gap { borrowed: "garden" }), :prose(".")]
}

test "an open bracket is drawn in the page, before the cursor" {
  var user = User.new()
  user.press("im [gar")
  expect user.screen().contains("im [gar") and user.screen().contains("Type ] to end")
}

test "Backspace goes back into a gap, and out past its opening bracket" {
  expect pieces_after("[gardem]{backspace}{backspace}n]") == page.parse("[garden]")
  expect pieces_after("a[b]{backspace.repeat(3)}c") == [:prose("ac")]
}

test "Esc and empty brackets leave plain text" {
  expect pieces_after("[sic{escape}") == [:prose("[sic")]
  expect pieces_after("[ ]") == [:prose("[ ]")]
}
