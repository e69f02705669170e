// The box, driven by its keys. Which answers are right is in answers.tests, and Ctrl-F is in
// tries.tests.
import ./fragments { Fragments, text_of }
import ./keyboard {
  backspace, ctrl_g, ctrl_h, ctrl_t, delete, down, end, escape, home, left, pasted, right, up,
  wrong,
}
import ./page
import ./user { User, monday }

// The hints that it shows.

test "the hint is the whole answer, then its opening letters, then its length" {
  var user = User.who_knows("garden", "Garten")
  for hint in ["Garten", "Garten", "Ga____ (6", "Ga____ (6", "______ (6", "______ (6"] {
    user.next_day()
    user.press("im [Garden]")
    expect user.screen().contains("Hint: {hint}")
    expect user.screen().contains("Garten") == (hint == "Garten")
    user.press("Gartem{backspace}n\r.")
    expect user.screen().contains("im Garten[Garden].")
  }

  expect page.as_written(user.app.diary.page(user.app.today)) == "im [Garden]."
}

test "many successes on one day don't shrink the help" {
  var user = User.who_knows("garden", "Garten")
  user.press("[garden]Garten\r ".repeat(5) + "[garden]")
  expect user.screen().contains("Hint: Garten")
}

test "help returns after a wrong answer, or when she asks, and is still there the next day" {
  var user = User.who_knows("garden", "Garten")
  user.practice("garden", "Garten", days: 4)
  user.next_day()
  user.press("[garden]" + each(wrong("Garden"), ctrl_g))
  expect user.screen().contains("Hint: Ga____")
  user.press("Garten\r")
  user.next_day()
  user.press("[garden]")
  expect user.screen().contains("Hint: Ga____")
  user.press("Gatter\r")
  expect user.screen().contains("Hint: Garten") and user.screen().contains("It isn't \"Gatter\"")
}

test "a miss goes back two steps if one would show no more" {
  (forms, before, after, days) = each(
    ("狗", "_ (1 letter)", "狗", 0),
    ("an|a", "__ (2 letters)", "an", 0),
    ("Hund", "____ (4 letters)", "Hu__ (4 letters)", 2),
  )
  var user = User.who_has([("dog", forms, 4)])
  user.press("[dog]")
  expect user.hints() == [before]
  user.press(each("猫\r", ctrl_g))
  expect user.hints() == [after] and user.app.diary.words[0].progress.good_days.size == days
}

test "any meaning is a right answer, and a miss counts against the chosen one" {
  var user = User.new()
  user.press("[bank] [bank]")
  user.go_to(:gaps)
  user.press("Ufer\rSparkasse\r")
  user.next_day()
  user.press("[bank]")
  expect user.screen().contains("Ufer") and user.screen().contains("Sparkasse")
  user.press("{each(down, up)}{wrong("Kasse")}Ufer\r")
  words = user.app.diary.words
  expect words.map(word => word.progress.missed_days.size) == [0, 1]
  expect words.map(word => word.progress.good_days.size) == [1, 0]
}

test "an answer that she has just looked up fills the gap, but isn't a success" {
  var user = User.who_knows("garden", "Garten")
  user.practice("garden", "Garten", days: 3)
  user.next_day()
  user.go_to(:words)
  user.press("\r")
  user.go_to(:write)
  user.press("[garden]Garten\r [garden]")
  expect user.screen().contains("Garten[garden]") and user.screen().contains("Hint: Ga____")
}

// Editing its text.

fn User.expect_in_box(edit self, text: Str) { expect @rows().has("Type: {text}".trim()) }

test "an answer can't be pasted" {
  var user = User.who_knows("garden", "Garten")
  user.press("[garden]{pasted("Garten")}")
  expect user.screen().contains("Type it yourself")
  user.press("\r")
  expect user.app.diary.words[0].progress.good_days.is_empty()
}

test "a wrong answer stays in the box to be corrected, and is one miss" {
  var user = User.who_has([("dog", "Hund", 4)])
  user.press("Ein [dog]Hunt bellt laut.")
  for _ in 0..2 {
    user.press("\r")
    user.expect_in_box("Hunt bellt laut.")
    expect user.hints() == ["Hu__ (4 letters)"] and user.screen().contains("It isn't")
  }

  user.press("{home}{right.repeat(4)}{backspace}d\r")
  expect user.rows().has("Ein Hund[dog] bellt laut.")
  progress = user.app.diary.words[0].progress
  expect progress.good_days.size == 2 and progress.missed_days.keys() == [monday]
}

test "Ctrl-H erases in a bracket and in the box, where a paste and Ctrl-T change no text" {
  var user = User.who_has([("dog", "Hund", 2)])
  user.press("[dox{ctrl_h}g]Hnd{left}{left}")
  for keys in [pasted("x"), ctrl_t] {
    user.press(keys)
    user.expect_in_box("Hnd")
    expect user.frame().cursor?.0 == 11
  }

  user.press("ux{ctrl_h}\r")
  progress = user.app.diary.words[0].progress
  expect user.rows().has("Hund[dog]")
  expect progress.good_days.size == 3 and progress.missed_days.is_empty()
}

test "a line that's too long for the box scrolls to its cursor" {
  var user = User.who_has([("dog", "Hund", 4)])
  user.press("[dog]Hunt{" bellt".repeat(20)} Ende{home}")
  expect user.screen().contains("Type: Hunt bellt") and not user.screen().contains("Ende")
  user.press(end)
  expect user.screen().contains("bellt Ende") and not user.screen().contains("Hunt")
}

// A plain model of the box. Each item of `letters` is one step for the cursor.
data Line { letters: List<Text> = [], cursor: Int = 0 }

fn Line.insert(edit self, letters: [Text]) {
  for letter in letters {
    @letters.insert(@cursor, letter)
    @cursor += 1
  }
}

table Key  | keys: Str {
  answer   | "Hund"
  accented | "e\u{301}"
  wide     | "Ｘ"
  space    | " "
  to_left  | left
  to_right | right
  to_start | home
  to_end   | end
  erase    | backspace
  delete   | delete
  choose   | down
  paste    | pasted("x")
  enter    | "\r"
}

fn Line.press(edit self, key: Key) {
  match key {
    :answer => @insert(["H", "u", "n", "d"])
    :accented | :wide | :space => @insert([key.keys])
    :to_left => @cursor = max(@cursor - 1, 0)
    :to_right => @cursor = min(@cursor + 1, @letters.size)
    :to_start => @cursor = 0
    :to_end => @cursor = @letters.size
    :erase => if @cursor > 0 {
      @cursor -= 1
      _ = @letters.remove(@cursor)
    }
    :delete => if @cursor < @letters.size { _ = @letters.remove(@cursor) }
    :choose | :paste | :enter => {}
  }
}

// Checks the box's text, its cursor and the saved page after each key.
fn compare(keys: [Key]) {
  var user = User.who_has([("dog", "Hund", 4)]), line = Line {}, misses = 0, last_miss = ""
  user.press("[dog]")
  for key in keys {
    // These would close an empty box.
    if line.letters.is_empty() and key is :space | :to_left | :to_right | :enter { continue }
    user.press(key.keys)
    line.press(key)
    text = line.letters.join("")
    if key is :enter and text.words().first() == "Hund" {
      expect user.rows().has("Hund[dog]{text.cut_text("Hund").1 else ""}".trim())
      return
    }

    if key is :enter and not text.is_blank() and text != last_miss {
      misses += 1
      last_miss = text
    }

    user.expect_in_box(text)
    expect user.frame().cursor?.0 == 10 + tui.display_width(line.letters[..line.cursor].join(""))
    expect user.written() == "[dog]{text}"
    expect user.hints() == [["____ (4 letters)", "Hu__ (4 letters)", "Hund"][min(misses, 2)]]
  }
}

type Keys = List<Key> where it.size <= 15

test "whatever keys she presses in the box, its text and her misses agree with a model" (
  keys: Keys,
) {
  compare(keys)
}

test "they agree for any two keys between a wrong answer and Enter" {
  compare([:wide, :space, :answer, :to_start, :enter, each(Key.all), each(Key.all), :enter])
}

// Leaving it without an answer.

type Exit = esc | tab | quit | day_turns | crash

// What's in the diary after any key is what a crash would leave.
fn User.exit_by(edit self, exit: Exit) {
  match exit {
    :esc => @press(escape)
    :tab => @press("\t")
    :quit => @restart()
    :day_turns => @next_day()
    :crash => {}
  }
}

// The box is open for a gap in the middle of her page.
fn in_the_box() -> User {
  var user = User.who_has([("dog", "Hund", 4), ("garden", "Garten", 2)])
  user.press("{pasted(" Ende")}{home}Ein [dog]")
  user
}

test "Esc, or just writing on, leaves the gap open and isn't a miss" {
  var user = User.who_knows("garden", "Garten")
  user.next_day()
  user.press("[garden]Ga{escape}")
  user.press(" [garden] und [garden]?")
  expect page.as_written(user.app.diary.page(user.app.today)) == "[garden]Ga [garden] und [garden]?"
  expect user.app.diary.open_gaps().size == 3
  expect user.app.diary.words[0].progress.missed_days.is_empty()
}

test "closing a quotation after a gap goes on with her sentence" {
  var user = User.who_knows("garden", "Garten")
  user.practice("garden", "Garten", days: 4)
  user.next_day()
  user.press("Sie sagte \"im [garden]\" und ging.\r")
  expect page.as_written(user.app.diary.page(user.app.today))
    == "Sie sagte \"im [garden]\" und ging.\n"
  expect user.app.diary.words[0].progress.help() is :length
}

test "a sentence that's left in the box follows its open gap, and isn't judged" {
  sentence = "Ich habe einen [dog]Hund und er ist sehr lieb."
  var user = User.who_has([("dog", "Hund", 2)])
  user.press(sentence)
  user.exit_by(each(Exit.all))
  expect user.written() == sentence and user.app.diary.open_gaps().size == 1
  user.restart()
  expect user.written() == sentence and user.app.diary.dates() == [monday]
  progress = user.app.diary.words[0].progress
  expect progress.good_days.size == 2 and progress.missed_days.is_empty()
  expect progress.unaided_days.is_empty()
}

test "an answer that's left in the box stays on the page after the gap is filled" {
  var user = User.who_has([("dog", "Hund", 2)])
  user.press("Ich habe einen [dog]Hund und er ist lieb.\tHund\r")
  user.go_to(:write)
  expect user.rows().has("Ich habe einen Hund[dog]Hund und er ist lieb.")
  progress = user.app.diary.words[0].progress
  expect progress.good_days.size == 2 and progress.missed_days.is_empty()
  expect progress.unaided_days.is_empty()
}

test "brackets that are left in the box become gaps, and another word there is unaided" {
  var user = User.who_has([("dog", "Hund", 2), ("cat", "Katze", 2)])
  user.press("[dog]Hund und Katze, [cat] und [mou")
  user.restart()
  expect user.rows().has("[dog]Hund und Katze, [cat] und [mou]")
  words = user.app.diary.words
  expect user.app.diary.open_gaps().size == 3
  expect words.map(word => word.progress.good_days.size) == [2, 3]
  expect words.map(word => word.progress.unaided_days.has(monday)) == [false, true]
}

test "however the box closes, her diary is as if she'd typed its text on the page" (
  fragments: Fragments,
) {
  text = each("Hund", "Garten") + text_of(fragments)
  var user = in_the_box(), on_page = in_the_box()
  user.press(text)
  on_page.press(escape)
  on_page.press(text)
  exit = each(Exit.all)
  user.exit_by(exit)
  if exit is not :esc { on_page.exit_by(exit) }
  expect user.app.diary.pages == on_page.app.diary.pages

  // Words in the box count only once it has closed.
  expect user.app.diary.words
    == if exit is :crash { in_the_box().app.diary.words } else { on_page.app.diary.words }
}
