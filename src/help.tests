test "the hint is the whole answer, then its opening letters, then its length" {
  expect hint("Garten", :whole) == "Garten"
  expect hint("Garten", :opening) == "Ga____ (6 letters)"
  expect hint("Garten", :length) == "______ (6 letters)"
}

test "each word of a phrase is hinted at" {
  expect hint("der  Garten", :opening) == "d__ Ga____ (3 + 6 letters)"
}

test "a short word isn't given away" {
  expect hint("y", :opening) == "_ (1 letter)" and hint("猫", :opening) == "_ (1 letter)"
  expect hint("Ei", :opening) == "E_ (2 letters)"
}

test "an accent isn't a letter of its own" {
  expect hint("e\u{301}te\u{301}", :opening) == "e\u{301}__ (3 letters)"
}

test "a smaller hint never spells out the answer" (rest: Text) {
  answer = "x{rest.replace("_", "")}"
  masked = hint(answer, each(Help.opening, Help.length))
  expect masked.has('_') and not masked.starts_with(hint(answer, :whole))
}
