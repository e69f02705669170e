// A page of the diary: her own prose, and the gaps in it.
import unicode

pub type Phrase = Text where not unicode.trim(it).is_empty(), "can't be blank"

// A place where she was stuck. The answer is kept beside what she wrote between the brackets, and
// never in its place. `tried` is a form that she wasn't sure of, which waits until the gap is
// filled.
pub data Gap { borrowed: Phrase, answer: Phrase? = none, tried: Phrase? = none }

pub type Piece = prose(Text) | gap(Gap)

// Whether two pages have the same prose and borrowed words in the same order, whatever their
// answers.
pub spec fn is_same_writing(before: [Piece], after: [Piece]) -> Bool {
  before.size == after.size and every i in 0..before.size {
    match (before[i], after[i]) {
      (:prose(was), :prose(now)) => was == now
      (:gap(was), :gap(now)) => was.borrowed == now.borrowed
      else => false
    }
  }
}

// What she wrote: the prose, and each borrowed word in its brackets.
pub spec fn writing(pieces: [Piece]) -> [u8] { pieces.flat_map(piece => piece.writing()) }

pub spec fn Piece.writing(self) -> [u8] {
  match self {
    :prose(text) => text.bytes
    :gap(gap) => "[".bytes + gap.borrowed.bytes + "]".bytes
  }
}

// None of the earlier page's prose, borrowed words or answers is missing from the later one, and a
// try has gone only from a gap that has been filled.
pub spec fn is_kept_in(later: [Piece], earlier: [Piece]) -> Bool {
  earlier.size <= later.size and every i in 0..earlier.size {
    match (earlier[i], later[i]) {
      (:prose(was), :prose(now)) => now.starts_with(was)
      (:gap(was), :gap(now)) => now.borrowed == was.borrowed
        and (was.answer is none or now.answer == was.answer)
        and (now.tried == was.tried or now.answer is not none)
      else => false
    }
  }
}

// Whether `later` is the earlier page, with at most some gaps filled and more writing at its end.
pub fn continues(later: [Piece], earlier: [Piece]) -> Bool {
  claim if result { is_kept_in(later, earlier) }

  if later.size < earlier.size { return false }
  for at, piece in earlier {
    is_kept = match (piece, later[at]) {
      (:prose(was), :prose(now)) => now == was or (at == earlier.size - 1 and now.starts_with(was))
      (:gap(was), :gap(now)) => now == was or now.fills(was)
      else => false
    }

    if not is_kept { return false }
  }

  true
}

fn Gap.fills(self, earlier: Gap) -> Bool {
  @borrowed == earlier.borrowed and earlier.answer is none and @answer is not none
}

// Makes a gap of each pair of brackets that has something between them, on one line.
pub fn parse(text: Str) -> List<Piece> {
  claim every piece in result {
    if piece is :gap(gap) { gap.answer is none }
  }

  var pieces = List<Piece>(), prose = ""
  for index, part in text.split('[').list() {
    (inside, rest) = part.cut(']')
    if index > 0
        and rest is some(after)
        and not inside.has('\n')
        and Phrase.of(inside) is some(borrowed) {
      pieces.push(:prose(prose))
      pieces.push(:gap(Gap { borrowed }))
      prose = copy after
    } else {
      if index > 0 { prose.add("[") }
      prose.add(part)
    }
  }

  pieces.push(:prose(prose))
  pieces.filter(piece => piece != :prose(""))
}

// The pieces as she first wrote them, brackets and all.
pub fn as_written(pieces: [Piece]) -> Text {
  pieces
    .map(piece => match piece {
      :prose(text) => text
      :gap(gap) => "[{gap.borrowed}]"
    })
    .join("")
}
