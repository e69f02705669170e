// The list under the field on Gaps.
import ./keyboard {
  backspace, ctrl_c, ctrl_q, ctrl_z, down, escape, page_down, page_up, pasted, up,
}
import ./user { User, monday }

// The page is pasted, so that she has had no hint.
fn on_gaps(words: [(Str, Str, Int)], written: Str) -> User {
  var user = User.who_has(words)
  user.press(pasted(written))
  user.go_to(:gaps)
  user
}

fn User.looked_up(self) -> List<Bool> {
  @app.diary.words.map(word => word.progress.looked_up_days.has(@app.today))
}

test "the list is there while the field holds anything but spaces" {
  var user = on_gaps([("dog", "Hund|Hunde", 2)], "Mit den [dog]")
  empty = user.screen()
  expect user.listed() is none and not empty.contains("Hund")
  user.press("H")
  expect user.listed() == ["Hund · Hunde"]
  expect user.screen().cut_text("Answer: H").1?.contains("Hund · Hunde") == true
  user.press(backspace)
  expect user.screen() == empty
  user.press(each(" ", "\u{3000}", pasted(" \u{a0}")))
  expect user.listed() is none and not user.screen().contains("Hund")
}

test "it has a line for each of the borrowed word's words, whatever is typed or pasted" {
  words = [("go", "gehen|ging", 0), ("dog", "Hund", 0), ("go", "fahren", 4), ("gone", "weg", 0)]
  var user = on_gaps(words, "[Go]")
  user.press(each("x", pasted("x"), "fahr", " ging = gehen"))
  expect user.listed() == ["gehen · ging", "fahren"] and not user.screen().contains("Hund")
}

test "its order is that of the Words screen" {
  var user = on_gaps([("go", "ziehen", 0), ("GO", "fahren", 0), ("Go", "gehen", 0)], "[go]")
  user.press("x")
  listed = user.listed() else panic("there's a list")
  expect listed.size == 3
  user.go_to(:words)
  for answer in listed {
    user.press("\r")
    expect user.screen().contains(answer)
    user.press(down)
  }
}

test "there's none for a word with no answers, and then it has what was just taught" {
  var user = on_gaps([], "Zwei [dog] und ein [dog].")
  for char in "Hunde = Hund\r".chars {
    user.press("{char}")
    expect user.listed() is none
  }

  user.press("H")
  expect user.listed() == ["Hund · Hunde"]
}

test "it stays while a refused answer is corrected, and follows the chosen gap" {
  var user = on_gaps([("dog", "Hund", 2), ("cat", "Katze", 2)], "[dog] [cat]")
  user.press("Hunde =\r")
  expect user.screen().contains("a form on each side") and user.listed() == ["Hund"]
  user.press(backspace)
  expect user.listed() == ["Hund"]
  user.press(down)
  expect user.listed() is none and user.looked_up() == [true, false]
  user.press("K")
  expect user.listed() == ["Katze"] and user.app.diary.open_gaps().size == 2
}

test "passing gaps with a blank field is no hint" {
  var user = on_gaps([("dog", "Hund", 2), ("cat", "Katze", 2)], "[dog] [cat]")
  before = copy user.app.diary
  user.press(" \r{down} {up}")
  expect user.app.diary == before
}

test "a word that has been listed isn't unaided or a success that day, but is the next" {
  var user = on_gaps([("dog", "Hund|Hunde", 2), ("dog", "Köter", 2)], "[dog]")
  user.press(each("x", "x{backspace}", "Töle\r", pasted("Töle") + "\r"))
  user.restart()
  user.press(" Hunde [dog]Köter\r")
  for word in user.app.diary.words[..2] {
    expect word.progress.good_days.size == 2 and word.progress.missed_days.is_empty()
    expect word.progress.unaided_days.is_empty()
  }

  user.next_day()
  user.press("Hunde ")
  expect user.app.diary.words[0].progress.unaided_days.keys() == [user.app.today]
}

test "each form that's listed counts for the other words that it gives away" {
  words = [("dog", "Hund|die Hunde", 2), ("dogs", "Hunde", 2), ("kennel", "Hundehütte", 2)]
  var user = on_gaps(words, "[dog]")
  user.press("x")
  expect user.looked_up() == [true, true, false]
}

test "a list that's left open goes when the day turns, and is a hint again if it's shown again" {
  var user = on_gaps([("dog", "Hund", 2)], "[dog]")
  user.press("x")
  user.next_day()
  expect not user.screen().contains("Hund") and user.looked_up() == [false]
  user.go_to(:gaps)
  user.press("x")
  expect user.app.diary.words[0].progress.looked_up_days.keys() == [monday, user.app.today]
}

// "get" has thirty words, from "Wort00" to "Wort29", and its gap has a try.
fn with_many_words(before: Str = "Ich", after: Str = "es.", tried: Str = "krieg") -> User {
  answers = List.filled_by(30, n => "Wort{n.zero_pad(2)}")
  var user = User.who_has(answers.map(answer => ("get", answer[..], 0)))
  gap = page.Gap { borrowed: "get", tried: page.Phrase.of(tried) }
  user.app.diary.write(monday, [:prose("{before} "), :gap(gap), :prose(" {after}")])
  user.go_to(:gaps)
  user
}

test "a list that doesn't fit is cut short, and only what's shown is a hint" {
  var user = with_many_words()
  user.press("a = b = c\r")
  for kept in ["Ich [get] es.", "Your try: krieg", "Answer: a = b = c", "Use just one =."] {
    expect user.screen().contains(kept)
  }

  expect user.listed() == List.filled_by(9, n => "Wort0{n}") + ["…"]
  expect user.looked_up() == List.filled_by(30, n => n < 9)
}

test "a taller screen shows more of it, which is then a hint too" {
  var user = with_many_words()
  user.press("x")
  (height, shown) = each((43, 28), (44, 30), (60, 30))
  user.session.resize((80, height))
  expect user.listed()?.last() == if shown == 30 { "Wort29" } else { "…" }
  expect user.looked_up() == List.filled_by(30, n => n < shown)
}

test "at any size, the list pushes nothing else out of view, and records just what it shows" {
  (before, after, tried) = each(
    ("Ich", "es.", ""),
    ("Heute war ich im Park. ".repeat(9), "und\tso\x01 weiter 犬犬 ".repeat(9), "krieg ".repeat(9)),
  )
  var user = with_many_words(before, after, tried)
  user.session.resize((each(20, 41, 80), each(0..34)))
  user.app.save_problem = if each(false, true) { "the disk is full" } else { none }
  without_list = user.rows()
  user.press("x")
  rows = user.rows()
  for row in without_list {
    // The field's own row has changed.
    expect rows.has(row)
      or (row.starts_with("Answer:") and rows.any(now => now.starts_with("Answer: x")))
  }

  var seen = List.filled_by(30, n => rows.has("Wort{n.zero_pad(2)}"))
  expect user.looked_up() == seen
  user.press("==\r")
  for n, edit is_seen in seen { is_seen = is_seen or user.rows().has("Wort{n.zero_pad(2)}") }
  expect user.looked_up() == seen
  if user.listed() is some(listed) { expect listed.last() == "…" }
}

test "a word that's too wide goes on in the next row, and a form that's cut off isn't a hint" {
  forms = "eins|zwei|drei|vier|fünf und sechs|sieben|achthundertachtzig|neunhundertneun"
  var user = on_gaps([("a", forms, 0), ("b", "sieben", 0), ("c", "achthundertachtzig", 0)], "[a]")
  start = "eins · zwei · drei · vier ·/fünf und sechs · sieben ·"
  (height, listed, looked_up) = each(
    (18, "{start}/achthundertachtzig ·/neunhundertneun", [true, true, true]),
    (17, "{start}/…", [true, true, false]),
    (15, "…", [false, false, false]),
  )
  user.session.resize((31, height))
  user.press("x")
  expect user.listed()?.join("/") == listed and user.looked_up() == looked_up
}

// Every control key but Enter, Tab and those that quit or suspend, and some others.
fn any_key_but_enter() -> List<Text> {
  controls = List
    .filled_by(26, n => "{Char(u8(n + 1))}")
    .filter(key => not "\r\t{ctrl_c}{ctrl_q}{ctrl_z}".contains(key))
  controls + [" ", "x", "=", "Hunde = Hund", escape, page_up, page_down, backspace, down, up]
}

type Step = key(u8) | paste(Text) | paste_line
type Steps = List<Step> where it.size <= 30

test "without Enter nothing is filled or taught, and any list is the chosen gap's" (steps: Steps) {
  var user = on_gaps([("dog", "Hund|Hunde", 2), ("cat", "Katze", 2)], "[dog]\n[cat]\n[cow]")
  (pages, keys) = (copy user.app.diary.pages, any_key_but_enter())
  for step in steps {
    match step {
      :key(choice) => user.press(keys[choice % keys.size])
      :paste(text) => user.session.send_event(:paste(text))
      :paste_line => user.press(pasted("Köter = Hund\r\n"))
    }

    if user.listed() is some(listed) {
      expect user.rows().has("[dog]") and listed == ["Hund · Hunde"]
        or user.rows().has("[cat]") and listed == ["Katze"]
    }

    expect user.app.diary.pages == pages and user.forms() == ["Hund|Hunde", "Katze"]
  }
}

test "no key but Enter takes an answer that's ready" {
  var user = on_gaps([("dog", "Hund", 2)], "[dog]")
  user.press("Hunde = Hund")
  user.press(each(any_key_but_enter() + ["\t", ctrl_q, pasted("\r"), pasted("\n")]))
  user.next_day()
  expect user.app.diary.open_gaps().size == 1 and user.forms() == ["Hund"]
}

test "whatever the sentence and the try are, the list leaves them in view" (
  before: Text,
  tried: Text,
  columns: u8,
) {
  var user = with_many_words(before, "es.", tried.first_bytes(200))
  user.session.resize((20 + columns % 80, 30))
  without_list = user.rows().filter(row => not row.starts_with("Answer:"))
  user.press("x")
  rows = user.rows()
  expect without_list.all(row => rows.has(row))
}
