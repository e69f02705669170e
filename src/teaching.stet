// How a form gets into the dictionary, and when two words become one.
import unicode
import ./page { Phrase }
import ./progress { Progress }
import ./spelling
import ./word { Word }

// What her friend gives for a gap: "Hunde", or "Hunde = Hund".
pub data Lesson { answer: Phrase, dictionary_form: Phrase? = none }

pub table Refusal | message: Str {
  blank_side      | "Put a form on each side of the =."
  second_equals   | "Use just one =. An answer can't contain it."
  any_equals      | "A form can't contain =."
}

// Returns none for a blank.
pub fn Lesson.parse(typed: Str) -> Lesson? {
  (left, after_equals) = typed.cut('=')
  answer = Phrase.of(unicode.trim(left))
  right = after_equals else return Lesson { answer: try answer }
  if right.has('=') { fail Refusal.second_equals }
  (some(form), some(dictionary_form)) =
    (answer, Phrase.of(unicode.trim(right))) else fail Refusal.blank_side

  Lesson { answer: form, dictionary_form }
}

// A form that she adds herself. Returns none for a blank.
pub fn parse_form(typed: Str) -> Phrase? {
  if typed.has('=') { fail Refusal.any_equals }
  Phrase.of(unicode.trim(typed))
}

// Each earlier word is still there, or is part of another. No word has gained an unaided day.
pub spec fn carries_over(before: [Word], after: [Word]) -> Bool {
  (every was in before {
    any word in after { word.takes_in(was) }
  })
    and every word in after {
      every day in word.progress.unaided_days {
        any was in before { word.takes_in(was) and was.progress.unaided_days.has(day) }
      }
    }
}

pub proof fn carries_over_twice(first: [Word], second: [Word], third: [Word]) {
  require carries_over(first, second), carries_over(second, third)
  claim carries_over(first, third)

  prove every was in first {
    any word in third { word.takes_in(was) }
  } by {
    prove every middle in second {
      if middle.takes_in(was) {
        any word in third { word.takes_in(was) }
      }
    } by {
      prove every word in third {
        if word.takes_in(middle) { word.takes_in(was) }
      }
    }
  }

  prove every word in third {
    every day in word.progress.unaided_days {
      any was in first { word.takes_in(was) and was.progress.unaided_days.has(day) }
    }
  } by {
    prove every middle in second {
      every was in first {
        if word.takes_in(middle) and middle.takes_in(was) { word.takes_in(was) }
      }
    }
  }
}

proof fn carries_over_in_place(before: [Word], after: [Word]) {
  require before.size <= after.size
  require every i, word in after {
    if i < before.size {
      word.takes_in(before[i])
        and identical(word.progress.unaided_days, before[i].progress.unaided_days)
    } else {
      word.progress.unaided_days.is_empty()
    }
  }

  claim carries_over(before, after)
}

proof fn carries_over_joined(before: [Word], after: [Word], index: Size, other: Size, kept: Size) {
  require index < before.size, other < before.size, index != other, after.size == before.size - 1
  require kept == if other < index { index - 1 } else { index }
  require every i in 0..after.size {
    i == kept or identical(after[i], before[if i < other { i } else { i + 1 }])
  }

  require after[kept].takes_in(before[index]), after[kept].takes_in(before[other])
  require every day in after[kept].progress.unaided_days {
    before[index].progress.unaided_days.has(day) or before[other].progress.unaided_days.has(day)
  }

  claim carries_over(before, after)

  prove every i, was in before {
    after[if i == other { kept } else if i < other { i } else { i - 1 }].takes_in(was)
  }

  prove every i, word in after {
    word.takes_in(before[if i < other { i } else { i + 1 }])
  }
}

fn find(words: [Word], borrowed: Str, form: Str) -> Size? {
  claim if result is some(index) {
    index < words.size and words[index].has_key_pair(borrowed, form)
  }

  claim if result is none {
    every word in words { not word.has_key_pair(borrowed, form) }
  }

  words.find_where(word => word.has_exact_pair(borrowed, form))
}

// The word that a lesson is about, unless it's a new one. If there are two, this is the one with
// the dictionary form.
pub fn Lesson.known_word(self, words: [Word], borrowed: Str) -> Size? {
  if @dictionary_form is some(form) and find(words, borrowed, form) is some(index) { return index }
  find(words, borrowed, @answer)
}

// Returns the position of the word that has the lesson's forms.
pub fn teach(edit words: List<Word>, borrowed: Phrase, lesson: Lesson) -> Size {
  claim carries_over(old words, words)
  claim result < words.size and words[result].has_key_pair(borrowed, lesson.answer)
  claim if lesson.dictionary_form is some(form) {
    spelling.is_same(words[result].dictionary_form, form)
  }

  // There's a new word only if neither side was known, and it has no history.
  claim if lesson.known_word(old words, borrowed) is none {
    words.size == old words.size + 1 and identical(words[old words.size].progress, Progress.new())
  } else {
    words.size <= old words.size
  }

  index = lesson.known_word(words, borrowed) else {
    words.push(Word.new(borrowed, lesson.answer))
    words.size - 1
  }

  proof carries_over_in_place(old words, words)
  dictionary_form = lesson.dictionary_form else return index
  words[index].set_dictionary_form(dictionary_form)
  proof carries_over_in_place(old words, words)
  spec renamed = words
  taught = add_form(edit words, index, lesson.answer)
  proof carries_over_twice(old words, renamed, words)
  taught
}

// If another meaning has this form, the two become one. Returns the word's position afterward.
pub fn add_form(edit words: List<Word>, index: Size, form: Phrase) -> Size {
  require index < words.size
  spec was = (old words)[index]
  claim carries_over(old words, words)
  claim result < words.size and words[result].has_key(spelling.key(form))
  claim words[result].borrowed == was.borrowed
    and words[result].dictionary_form == was.dictionary_form
  claim if not was.has_exact_form(form) and find(old words, was.borrowed, form) is some(other) {
    words.size == old words.size - 1
      and identical(words[result].progress, was.progress.joined_with((old words)[other].progress))
  } else {
    words.size == old words.size
      and result == index
      and identical(words[result].progress, was.progress)
  }

  proof carries_over_in_place(words, words)
  if words[index].has_exact_form(form) { return index }
  other = find(words, words[index].borrowed, form) else {
    words[index].add_form(form)
    return index
  }

  joined = words.remove(other)
  kept = if other < index { index - 1 } else { index }
  words[kept].join(joined)
  proof carries_over_joined(old words, words, index, other, kept)
  kept
}
