// The meanings of a borrowed word, and which of them go together. Each is a position in `words`.
import ./spelling
import ./word { Word }

// The dictionary's words for this word of her old language.
pub fn meanings_of(words: [Word], borrowed: Str) -> List<Size> {
  claim every i in result { i < words.size }
  claim every i, word in words { result.has(i) == spelling.is_same(word.borrowed, borrowed) }

  // They're in the dictionary's order, and each is there once.
  claim result.map(i => words[i]) == words.filter(word => spelling.is_same(word.borrowed, borrowed))

  wanted = spelling.key(borrowed)
  var meanings = List<Size>()
  for index, word in words {
    if spelling.key(word.borrowed) == wanted { meanings.push(index) }
  }

  meanings
}

// This word, and those of its meanings that go together with it. They do if a form of one is
// spelled inside a form of the other, or if both go with a third.
pub fn group_among(words: [Word], word: Size, meanings: [Size]) -> List<Size> {
  require word < words.size, every i in meanings { i < words.size }
  claim result.first() == word and every i in result { i == word or meanings.has(i) }

  // None is left out, and none is there without a reason.
  claim every i in result {
    every other in meanings {
      if words[i].overlaps(words[other]) { result.has(other) }
    }
  }

  claim every at in 1..result.size {
    any earlier in 0..at { words[result[earlier]].overlaps(words[result[at]]) }
  }

  var group: List<Size> = [word], searched = 0
  while searched < group.size {
    member = group[searched]
    for other in meanings {
      if not group.has(other) and words[member].overlaps(words[other]) { group.push(other) }
    }

    searched += 1
  }

  group
}

pub fn group_of(words: [Word], word: Size) -> List<Size> {
  require word < words.size
  claim result.has(word) and every i in result { i < words.size }
  claim result == group_among(words, word, meanings_of(words, words[word].borrowed))
  claim every i in result { spelling.is_same(words[i].borrowed, words[word].borrowed) }

  group_among(words, word, meanings_of(words, words[word].borrowed))
}
