test "brackets around a word make a gap" {
  expect parse("im [garden].") == [:prose("im "), :gap(Gap { borrowed: "garden" }), :prose(".")]
  expect parse("[a [b]") == [:prose("[a "), :gap(Gap { borrowed: "b" })]
}

test "other brackets are prose" {
  text = each("a]", "[a", "[]", "[ ]", "[a\nb]")
  expect parse(text) == [:prose(text)]
}

type Symbol = open | close | letter | space | line_break

table text_of(symbol: Symbol) -> Str {
  :open       => "["
  :close      => "]"
  :letter     => "é"
  :space      => " "
  :line_break => "\n"
}

test "parsing loses nothing" (symbols: List<Symbol>) {
  text = symbols.map(symbol => text_of(symbol)).join("")
  expect as_written(parse(text)) == text
}
