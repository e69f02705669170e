fn Editor.type_text(edit self, text: Str) {
  for char in text.chars { @type_char(char) }
}

test "typing, pasting and erasing happen at the cursor" {
  var editor = Editor.new()
  editor.type_text("ad")
  editor.move_left()
  editor.paste([:prose("bxc")])
  editor.move_left()
  editor.erase_before()
  editor.move_right()
  editor.erase_after()
  expect editor.cells == [:typed('a'), :given('b'), :given('c')]
}

test "a letter of several characters is passed and erased as one" {
  letter = each("e\u{301}", "🇺🇦", "👩‍👩‍👧")
  var editor = Editor.new()
  editor.type_text("a{letter}{letter}z")
  editor.move_to(1)
  editor.move_right()
  editor.erase_after()
  expect spell(editor.cells) == "a{letter}z"
  editor.erase_before()
  expect spell(editor.cells) == "az"
}

test "nothing happens at either end" {
  var editor = Editor.new()
  editor.move_left()
  editor.move_right()
  editor.erase_before()
  editor.erase_after()
  expect editor.cells.is_empty() and editor.cursor == 0
}

test "a gap is erased by itself, even before an accent" {
  var editor = Editor.new()
  editor.paste(page.parse("a[one]\u{301}[two]"))
  editor.move_to(1)
  editor.erase_after()
  expect editor.pieces() == page.parse("a\u{301}[two]")
}

test "pasted pieces come back as they were" (pieces: List<Piece>) {
  var editor = Editor.new()
  editor.paste(pieces)
  expect page.as_written(editor.pieces()) == page.as_written(pieces)
}
