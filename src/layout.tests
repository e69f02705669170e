fn layout_of(text: Str, columns: Size) -> Layout {
  var editor = Editor.new()
  editor.paste(page.parse(text))
  Layout.new(editor, "", true, columns)
}

test "words wrap, and the cursor has a row after the last line break" {
  layout = layout_of("one two three\n", 8)
  expect layout.place_of(4) == (4, 0) and layout.place_of(8) == (0, 1)
  expect layout.place_of(14) == (0, 2)
}

test "a wide letter takes two columns" {
  layout = layout_of("日本語", 20)
  expect layout.place_of(2) == (4, 0) and layout.cell_at(3, 0) == 1
}

test "the end of a row is before its line break, and never inside a letter" {
  layout = layout_of("ae\u{301}\nlonger", 20)
  expect layout.cell_at(9, 0) == 3 and layout.cell_at(1, 0) == 1
}

test "a gap is one cell, however wide it is" {
  layout = layout_of("a [garden] b", 20)
  expect layout.place_of(3) == (10, 0) and layout.cell_at(6, 0) == 2
}

test "every place on the screen is a place in the page" (text: Text, columns: u8, column: u8) {
  layout = layout_of(text, Size(columns))
  for row in 0..layout.rows.size {
    expect layout.cell_at(Size(column), row) <= text.char_count()
  }
}
