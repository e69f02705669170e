// Meanings of one word that go together, since one is spelled inside another.
import random
import ./help
import ./keyboard { ctrl_f, ctrl_g, ctrl_x, down, escape }
import ./user { User }

// The hints that she gets for "a" on the next day.
fn User.next_hints(edit self) -> List<Text> {
  @next_day()
  @press("[a]")
  @hints()
}

test "Garten and der Garten lose their help together, and get it back together" {
  var user = User.who_has([("a", "Garten", 0), ("a", "der Garten", 0)])
  opening: List<Text> = ["Ga____ (6 letters)", "d__ Ga____ (3 + 6 letters)"]
  user.practice("a", "Garten", days: 2)
  expect user.next_hints() == opening
  user.practice("a", "Garten", days: 2)
  expect user.next_hints() == ["______ (6 letters)", "___ ______ (3 + 6 letters)"]
  user.press("Gatter\r")
  expect user.hints() == opening
}

test "meanings that go together get the most help that any is due, and others keep their own" {
  var user = User.who_has([("a", "Freund", 4), ("a", "Freundin", 0), ("a", "Kumpel", 4)])
  expect user.next_hints() == ["Freund", "Freundin", "______ (6 letters)"]
  user.press(escape)
  user.go_to(:words)
  expect user.screen().count("whole answer") == 2 and user.screen().count("length only") == 1
}

// "Haus" and "Tür" go together only if "Haustür" is there too.
const all_answers: List<Text> = ["Haus", "Tür", "Haustür", "die Tür!", "Hof", "Höfe", "Hof."]

// Which of those have each other in them, by position.
const links: List<(Int, Int)> = [(0, 2), (1, 2), (1, 3), (4, 6)]

// A plain model of one meaning. Those that go together have the same `family`.
data Meaning { answer: Int, family: Int, days: Int }

fn model_of(drawn: [(u8, u8)]) -> List<Meaning> {
  var meanings = List<Meaning>()
  for (choice, days) in drawn {
    answer = Int(choice) % all_answers.size
    if meanings.any(other => other.answer == answer) { continue }
    joined = meanings
      .filter(other => links.has((min(answer, other.answer), max(answer, other.answer))))
      .map(other => other.family)
    for edit other in meanings {
      if joined.has(other.family) { other.family = answer }
    }

    meanings.push(Meaning { answer, family: answer, days: Int(days) % 5 })
  }

  meanings
}

fn level_of(meaning: Meaning, meanings: [Meaning]) -> Int {
  var level = 2
  for other in meanings {
    if other.family == meaning.family { level = min(level, other.days / 2) }
  }

  level
}

// What she does with one of the meanings, on a day of its own.
type Action = get_right | get_wrong | ask_for_more | type_out | look_up_and_get_right

type Drawn = List<(u8, u8)> where 1 <= it.size <= 5
type Days = List<(Action, u8)> where it.size <= 6

test "the hints for any meanings agree with a model, whatever she does each day" (
  drawn: Drawn,
  days: Days,
) {
  var meanings = model_of(drawn)
  var user =
    User.who_has(meanings.map(meaning => ("a", all_answers[meaning.answer][..], meaning.days)))
  for (action, choice) in days {
    at = Int(choice) % meanings.size
    Meaning { answer, family, .. } = meanings[at]
    level = level_of(meanings[at], meanings)
    user.next_day()
    if action is :look_up_and_get_right {
      user.go_to(:words)
      user.press("{down.repeat(at)}\r")
      user.go_to(:write)
    }

    user.press(match action {
      :get_right | :look_up_and_get_right => "[a]{all_answers[answer]}\r"
      :get_wrong => "[a]{down.repeat(at)}x\r"
      :ask_for_more => "[a]{down.repeat(at)}{ctrl_g}"
      :type_out => "{all_answers[answer]} "
    })

    is_miss = action is :get_wrong or (action is :ask_for_more and level > 0)
    is_success =
      action is :get_right | :type_out or (action is :look_up_and_get_right and level == 0)
    for index, edit meaning in meanings {
      is_in_family = meaning.family == family
      if is_in_family and is_miss { meaning.days = max(meaning.days / 2 - 1, 0) * 2 }
      if is_in_family and is_success { meaning.days = min(meaning.days + 1, 4) }
      progress = user.app.diary.words[index].progress
      expect progress.good_days.size == meaning.days
      expect progress.missed_days.has(user.app.today) == (is_in_family and is_miss)
      is_typed = meaning.answer == answer or [(3, 1), (4, 6), (6, 4)].has((answer, meaning.answer))
      expect progress.unaided_days.has(user.app.today) == (action is :type_out and is_typed)
    }

    expect user.next_hints() == meanings.map(
      meaning => help.hint(all_answers[meaning.answer], help.Help.all[level_of(meaning, meanings)])
    )
  }
}

test "a look at one of the meanings stops a success with another from counting" {
  var user = User.who_has([("a", "Freund", 2), ("a", "Freundin", 2)])
  user.go_to(:words)
  user.press("{each("", down)}\r")
  user.go_to(:write)
  user.press("[a]{each("Freund", "Freundin")}\r")
  expect user.app.diary.words.all(word => word.progress.good_days.size == 2)
}

test "meanings of different words don't go together" {
  var user = User.who_has([("a", "Freund", 4)])
  user.learn("girlfriend", "Freundin")
  expect user.next_hints() == ["______ (6 letters)"]
}

test "a meaning has its own help again once the other is removed" {
  var user = User.who_has([("a", "Freundin", 0), ("a", "Freund", 4)])
  user.go_to(:words)
  user.press("\r{ctrl_x}y")
  expect user.screen().contains("length only")
  expect user.next_hints() == ["______ (6 letters)"]
}

test "a long meaning's opening letters stop short of a short meaning that's hidden beside it" {
  var user = User.who_has([("a", "Ei", 2), ("a", "Eidotter", 2)])
  expect user.next_hints() == ["E_ (2 letters)", "E_______ (8 letters)"]
}

const parts: List<Text> = ["a", "b", "A", "ab", "bab", " ", "$", "'", "!"]
const punctuation = ascii_set("! ")

test "no smaller hint's answer can be read anywhere in the box" (seed: u64) {
  var rng = random.new(seed), answers = List<Text>()
  for _ in 0..3 {
    text = List.filled_by(1 + rng.below(5), _ => parts[rng.below(parts.size)]).join("")
    if not text.is_blank() { answers.push(text) }
  }

  var user = User.who_has(answers.map(answer => ("a", answer[..], 1 + rng.below(4))))
  hints = user.next_hints()
  masks = hints.map(hint => hint.cut_text(" (").0.lower_ascii())
  for at, answer in answers {
    if not hints[at].has('_') { continue }
    spelled = answer.lower_ascii().words().list().join(" ")
    needed = if spelled.has('a') or spelled.has('b') {
      spelled.trim_chars(punctuation)
    } else {
      spelled
    }

    expect not masks.any(mask => mask.contains(needed))
  }
}

test "only what would give the other meaning away is held back" {
  (short, long, shown) = each(
    ("Tür", "die Türschlösser", "d__ Tü__________ (3 + 12 letters)"),
    ("Tür", "Türschloss ist-zu", "Tü________ is_-__ (10 + 5 letters)"),
    ("Tür", "Haustür", "Hau____ (7 letters)"),
    ("a", "an", "__ (2 letters)"),
    ("$", "US$", "U__ (2 letters)"),
  )
  var user = User.who_has([("a", short, 2), ("a", long, 2)])
  expect user.next_hints()[1] == shown
}

type Miss = wrong_answer | more_help | wrong_try

// She misses the meaning that has this position and dictionary form, and then sees the hints again.
fn User.hints_after(edit self, miss: Miss, at: Size, answer: Str) -> List<Text> {
  @press(down.repeat(at))
  @press(match miss {
    :wrong_answer => "x\r"
    :more_help => ctrl_g
    :wrong_try => "x{ctrl_f}\t{down.repeat(@app.diary.open_gaps().size - 1)}{answer}\r"
  })

  if miss is :wrong_try {
    @go_to(:write)
    @press(" [a]")
  }

  @hints()
}

const short_words: List<Text> = [
  "狗", "小狗", "好！", "a", "an", "ab", "a b", "y", "l'a", "$", "US$", "Ei", "Eier", "Hund",
]

// Each meaning has a dictionary form, and may have another.
type Forms = List<(u8, u8?)> where 1 <= it.size <= 3

fn words_from(drawn: Forms) -> List<List<Text>> {
  var words = List<List<Text>>()
  for (first, other) in drawn {
    var forms = List<Text>()
    for choice in [first, other else first] {
      form = short_words[choice % short_words.size]
      if not words.any(word => word.has(form)) { forms.push_unique(form) }
    }

    if not forms.is_empty() { words.push(forms) }
  }

  words
}

fn at_hints(words: [List<Text>], days: Int) -> User {
  joined = words.map(forms => forms.join("|"))
  var user = User.who_has(joined.map(forms => ("a", forms[..], days)))
  user.press("[a]")
  user
}

test "a miss always shows more of the answer, and no more than that takes" (
  drawn: Forms,
  choice: u8,
) {
  words = words_from(drawn)
  at = Int(choice) % words.size
  days = each(2, 4)
  var user = at_hints(words, days), at_opening = at_hints(words, 2)
  before = user.hints()
  after = user.hints_after(each(Miss.all), at, words[at][0])
  expect after[at].count("_") < before[at].count("_")

  // Those that go with it take the same step, and the rest are as they were.
  opening = at_opening.hints()
  for index, word in user.app.diary.words {
    expect after[index]
      == if word.progress.missed_days.is_empty() {
        before[index]
      } else if opening[at] == before[at] {
        words[index][0]
      } else {
        opening[index]
      }
  }
}

test "the meaning that she missed decides how far its group goes back" {
  (at, hints) = each((0, "狗|小狗"), (1, "_ (1 letter)|小_ (2 letters)"))
  var user = User.who_has([("a", "狗", 4), ("a", "小狗", 4)])
  _ = user.next_hints()
  expect user.hints_after(each(Miss.all), at, ["狗", "小狗"][at]).join("|") == hints
}
