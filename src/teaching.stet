// How a form gets into the dictionary, and when two words become one.
import unicode
import ./page { Phrase }
import ./word { Word }

// What her friend gives for a gap: "Hunde", or "Hunde = Hund".
pub data Lesson { answer: Phrase, dictionary_form: Phrase? = none }

pub table Refusal | message: Str {
  blank_side      | "Put a form on each side of the =."
  second_equals   | "Use just one =. An answer can't contain it."
  any_equals      | "A form can't contain =."
}

// Returns none for a blank.
pub fn Lesson.parse(typed: Str) -> Lesson? {
  (left, after_equals) = typed.cut('=')
  answer = Phrase.of(unicode.trim(left))
  right = after_equals else return Lesson { answer: try answer }
  if right.has('=') { fail Refusal.second_equals }
  (some(form), some(dictionary_form)) =
    (answer, Phrase.of(unicode.trim(right))) else fail Refusal.blank_side

  Lesson { answer: form, dictionary_form }
}

// A form that she adds herself. Returns none for a blank.
pub fn parse_form(typed: Str) -> Phrase? {
  if typed.has('=') { fail Refusal.any_equals }
  Phrase.of(unicode.trim(typed))
}

fn find(words: [Word], borrowed: Str, form: Str) -> Size? {
  words.find_where(word => word.is_pair(borrowed, form))
}

// The word that a lesson is about, unless it's a new one. If there are two, this is the one with
// the dictionary form.
pub fn Lesson.known_word(self, words: [Word], borrowed: Str) -> Size? {
  if @dictionary_form is some(form) and find(words, borrowed, form) is some(index) { return index }
  find(words, borrowed, @answer)
}

// Returns the position of the word that has the lesson's forms.
pub fn teach(edit words: List<Word>, borrowed: Phrase, lesson: Lesson) -> Size {
  index = lesson.known_word(words, borrowed) else {
    words.push(Word.new(borrowed, lesson.answer))
    words.size - 1
  }

  dictionary_form = lesson.dictionary_form else return index
  words[index].set_dictionary_form(dictionary_form)
  add_form(edit words, index, lesson.answer)
}

// If another meaning has this form, the two become one. Returns the word's position afterward.
pub fn add_form(edit words: List<Word>, index: Size, form: Phrase) -> Size {
  require index < words.size

  if words[index].has_form(form) { return index }
  other = find(words, words[index].borrowed, form) else {
    words[index].add_form(form)
    return index
  }

  joined = words.remove(other)
  kept = if other < index { index - 1 } else { index }
  words[kept].join(joined)
  kept
}
