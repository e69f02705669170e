// Finds the parts of the open page that she typed herself.
import ./characters { connector }
import ./editor { Cell, spell }
import ./word_ends { is_word_edge }

// The cells from `start` up to `end`.
data Span { start: Size, end: Size }

spec fn is_all_typed(cells: [Cell], span: Span) -> Bool {
  span.start <= span.end <= cells.size and every i in span.start..span.end { cells[i] is :typed(_) }
}

fn is_edge(cells: [Cell], at: Size) -> Bool {
  is_word_edge(spell(cells[..at].last_items(2)), spell(cells[at..].first_items(2)))
}

// A word can start after an apostrophe, as in "l'eau". But if "won't" were cut there, what's left
// would have "won" in it. A hyphen needs no such care, since no word starts after one.
fn can_cut_after(cells: [Cell], last: Size) -> Bool {
  is_edge(cells, last + 1)
    and (connector(cells[last].char()) is not some(:apostrophe) or is_edge(cells, last))
}

// Drops a word at either end that's only partly inside the span.
fn whole_words(cells: [Cell], span: Span) -> Span {
  claim if span.start <= span.end { span.start <= result.start <= result.end <= span.end }

  var start = span.start, end = span.end
  while start < end and not is_edge(cells, start) { start += 1 }
  while start < end and not can_cut_after(cells, end - 1) { end -= 1 }
  Span { start, end }
}

fn typed_spans(cells: [Cell]) -> List<Span> {
  // Nothing that was pasted, or given as an answer, is in any of them.
  claim every span in result { is_all_typed(cells, span) }

  var spans = List<Span>(), start = 0
  while start < cells.size {
    var end = start
    while end < cells.size and cells[end] is :typed(_) { end += 1 }
    if end > start { spans.push(whole_words(cells, Span { start, end })) }
    start = end + 1
  }

  spans
}

pub fn passages(cells: [Cell]) -> List<Text> {
  claim every passage in result {
    any span: Span {
      is_all_typed(cells, span) and passage == spell(cells[span.start..span.end])
    }
  }

  typed_spans(cells).map(span => spell(cells[span.start..span.end]))
}
