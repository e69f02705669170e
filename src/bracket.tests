import ./keyboard { backspace, escape, pasted }
import ./user { User, monday }

fn pieces_after(keys: Str) -> List<page.Piece> {
  var user = User.new()
  user.press(keys)
  user.app.diary.page(monday)
}

test "a word in brackets becomes a gap" {
  keys = each("im [garden].", "im [garden\r.", "im 【garden】.", pasted("im [garden]."))
  expect pieces_after(keys) == [:prose("im "), :gap(Gap { borrowed: "garden" }), :prose(".")]
}

test "an open bracket is drawn in the page, before the cursor" {
  var user = User.new()
  user.press("im [gar")
  expect user.screen().contains("im [gar") and user.screen().contains("Type ] to end")
}

test "Backspace goes back into a gap, and out past its opening bracket" {
  expect pieces_after("[gardem]{backspace}{backspace}n]") == page.parse("[garden]")
  expect pieces_after("a[b]{backspace.repeat(3)}c") == [:prose("ac")]
}

test "Esc and empty brackets leave plain text" {
  expect pieces_after("[sic{escape}") == [:prose("[sic")]
  expect pieces_after("[ ]") == [:prose("[ ]")]
}

test "words that are pasted into an open bracket keep the space between them" {
  keys = each("[the{pasted(" garden")}]", "[{pasted("the ")}garden]")
  expect pieces_after(keys) == page.parse("[the garden]")
}

test "a bracket holds the same text, whichever part of it is pasted" {
  text = " in  the garden "
  start = each(0..text.size)
  end = each(start..=text.size)
  keys = "[{text[..start]}{pasted(text[start..end])}{text[end..]}]"
  expect pieces_after(keys) == page.parse("[{text}]")
}

test "a line break that's pasted into a bracket is a space" {
  keys = "[the{pasted(each("\r", "\n", "\r\n", "\t", "\u{2028}"))}garden]"
  expect pieces_after(keys) == page.parse("[the garden]")
}

test "Esc keeps a Japanese bracket as she typed it" {
  var user = User.new()
  user.press("【重要{escape}")
  user.press("】")
  expect user.app.diary.page(monday) == [:prose("【重要】")]
}

test "brackets that make no gap stay as she typed them" {
  opening = each("[", "［", "【")
  closing = each("]", "］", "】")
  inside = each("", " ")
  expect pieces_after(opening + inside + closing) == [:prose(opening + inside + closing)]
  expect pieces_after("{opening}{inside}a{escape}") == [:prose("{opening}{inside}a")]

  // This is what's drawn, and what a crash would leave.
  var user = User.new()
  user.press("{opening}{inside}ab{backspace}")
  expect user.screen().contains("{opening}{inside}a")
  expect user.app.diary.page(monday) == [:prose("{opening}{inside}a")]
}
