// What goes into the diary after each key, which is what a crash would leave.
part of desk

// The page with all that she has typed, so that even what's in the box or an open bracket is saved.
fn Desk.page_to_save(self) -> List<page.Piece> {
  claim if @mode is :on_page or (@mode is :in_box(box) and box.is_empty()) {
    page.writing(result) == editor.writing(@editor.cells)
  }

  if @mode is :on_page { return @editor.pieces() }
  var closed = copy self
  if @mode is :in_box(box) and not box.is_empty() {
    closed.mode = :on_page
    closed.type_without_hints(box.typed())
  }

  if closed.mode is :in_bracket(bracket) { closed.editor.paste([:prose(bracket.text())]) }
  closed.editor.pieces()
}
