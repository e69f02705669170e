// The help that a meaning gets beside those that go with it, how far a miss takes that back, and
// which of them a success counts for.
import time { Date }
import ./help { Help }
import ./meanings { group_of }
import ./page { Phrase }
import ./progress { Steps }
import ./word { Word }

// Meanings that go together all get the most help that any of them is due.
pub fn help_for(words: [Word], group: [Size]) -> Help {
  claim every i in group {
    words.get(i) is some(word) and Int(result) <= Int(word.progress.help())
  }

  claim result is :length or any i in group {
    words.get(i) is some(word) and result == word.progress.help()
  }

  var most = Help.length
  for i in group {
    due = words[i].progress.help()
    if Int(due) < Int(most) { most = due }
  }

  most
}

// The other forms in this word's group, which are the only ones that its hint could spell.
pub fn forms_beside(words: [Word], word: Size, group: [Size]) -> List<Phrase> {
  others = group.filter(other => other != word)
  words[word].other_forms + others.flat_map(other => words[other].forms())
}

pub fn hint_at(words: [Word], word: Size, size: Help, group: [Size]) -> Text {
  help.hint(words[word].dictionary_form, size, forms_beside(words, word, group))
}

// A miss goes back two steps if one would show no more, as with a word of one letter.
pub fn steps_back(words: [Word], word: Size) -> Steps {
  require word < words.size

  group = group_of(words, word)
  is_no_more = help_for(words, group) is :length
    and hint_at(words, word, :opening, group) == hint_at(words, word, :length, group)
  if is_no_more { 2 } else { 1 }
}

// The words that a success with this one counts for. A look at any answer in its group gives her
// more than a smaller hint does, so getting it right afterward shows nothing.
pub fn credited_by(words: [Word], word: Size, today: Date) -> List<Size> {
  require word < words.size

  // Until each has two days the hint is the whole answer, so a look at it gives nothing away.
  claim if (any i in group_of(words, word) { words[i].progress.looked_up_days.has(today) })
      and (every i in group_of(words, word) { words[i].progress.good_days.size >= 2 }) {
    result.is_empty()
  } else {
    result == group_of(words, word)
  }

  group = group_of(words, word)
  has_looked = group.any(i => words[i].progress.looked_up_days.has(today))
  if has_looked and help_for(words, group) is not :whole { [] } else { group }
}
