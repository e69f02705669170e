// What becomes of the text that she types in the box.
import unicode
import extra/tui
import ./fragments { Fragments, text_of }
import ./keyboard {
  backspace, ctrl_f, ctrl_h, ctrl_t, delete, down, end, escape, home, left, pasted, right,
}
import ./page
import ./user { User, monday }

fn User.written(self) -> Text { page.as_written(@app.diary.page(monday)) }

type Exit = esc | tab | quit | day_turns | crash

// What's in the diary after any key is what a crash would leave.
fn User.exit_by(edit self, exit: Exit) {
  match exit {
    :esc => @press(escape)
    :tab => @press("\t")
    :quit => @restart()
    :day_turns => @next_day()
    :crash => {}
  }
}

test "a sentence that's left in the box follows its open gap, and isn't judged" {
  sentence = "Ich habe einen [dog]Hund und er ist sehr lieb."
  var user = User.who_has([("dog", "Hund", 2)])
  user.press(sentence)
  user.exit_by(each(Exit.all))
  expect user.written() == sentence and user.app.diary.open_gaps().size == 1
  user.restart()
  expect user.written() == sentence and user.app.diary.dates() == [monday]
  progress = user.app.diary.words[0].progress
  expect progress.good_days.size == 2 and progress.missed_days.is_empty()
  expect progress.unaided_days.is_empty()
}

// The box is open for a gap in the middle of her page.
fn in_the_box() -> User {
  var user = User.who_has([("dog", "Hund", 4), ("garden", "Garten", 2)])
  user.press("{pasted(" Ende")}{home}Ein [dog]")
  user
}

test "however the box closes, her diary is as if she'd typed its text on the page" (
  fragments: Fragments,
) {
  text = each("Hund", "Garten") + text_of(fragments)
  var user = in_the_box(), on_page = in_the_box()
  user.press(text)
  on_page.press(escape)
  on_page.press(text)
  exit = each(Exit.all)
  user.exit_by(exit)
  if exit is not :esc { on_page.exit_by(exit) }
  expect user.app.diary.pages == on_page.app.diary.pages

  // Words in the box count only once it has closed.
  expect user.app.diary.words
    == if exit is :crash { in_the_box().app.diary.words } else { on_page.app.diary.words }
}

fn User.expect_in_box(edit self, text: Str) { expect @rows().has("Type: {text}".trim()) }

test "a wrong answer stays in the box to be corrected, and is one miss" {
  var user = User.who_has([("dog", "Hund", 4)])
  user.press("Ein [dog]Hunt bellt laut.")
  for _ in 0..2 {
    user.press("\r")
    user.expect_in_box("Hunt bellt laut.")
    expect user.hints() == ["Hu__ (4 letters)"] and user.screen().contains("It isn't")
  }

  user.press("{home}{right.repeat(4)}{backspace}d\r")
  expect user.rows().has("Ein Hund[dog] bellt laut.")
  progress = user.app.diary.words[0].progress
  expect progress.good_days.size == 2 and progress.missed_days.keys() == [monday]
}

// A plain model of the box. Each item of `letters` is one step for the cursor.
data Line { letters: List<Text> = [], cursor: Int = 0 }

fn Line.insert(edit self, letters: [Text]) {
  for letter in letters {
    @letters.insert(@cursor, letter)
    @cursor += 1
  }
}

table Key  | keys: Str {
  answer   | "Hund"
  accented | "e\u{301}"
  wide     | "Ｘ"
  space    | " "
  to_left  | left
  to_right | right
  to_start | home
  to_end   | end
  erase    | backspace
  delete   | delete
  choose   | down
  paste    | pasted("x")
  enter    | "\r"
}

fn Line.press(edit self, key: Key) {
  match key {
    :answer => @insert(["H", "u", "n", "d"])
    :accented | :wide | :space => @insert([key.keys])
    :to_left => @cursor = max(@cursor - 1, 0)
    :to_right => @cursor = min(@cursor + 1, @letters.size)
    :to_start => @cursor = 0
    :to_end => @cursor = @letters.size
    :erase => if @cursor > 0 {
      @cursor -= 1
      _ = @letters.remove(@cursor)
    }
    :delete => if @cursor < @letters.size { _ = @letters.remove(@cursor) }
    :choose | :paste | :enter => {}
  }
}

// Checks the box's text, its cursor and the saved page after each key.
fn compare(keys: [Key]) {
  var user = User.who_has([("dog", "Hund", 4)]), line = Line {}, misses = 0, last_miss = ""
  user.press("[dog]")
  for key in keys {
    // These would close an empty box.
    if line.letters.is_empty() and key is :space | :to_left | :to_right | :enter { continue }
    user.press(key.keys)
    line.press(key)
    text = line.letters.join("")
    if key is :enter and text.words().first() == "Hund" {
      expect user.rows().has("Hund[dog]{text.cut_text("Hund").1 else ""}".trim())
      return
    }

    if key is :enter and not text.is_blank() and text != last_miss {
      misses += 1
      last_miss = text
    }

    user.expect_in_box(text)
    expect user.frame().cursor?.0 == 10 + tui.display_width(line.letters[..line.cursor].join(""))
    expect user.written() == "[dog]{text}"
    expect user.hints() == [["____ (4 letters)", "Hu__ (4 letters)", "Hund"][min(misses, 2)]]
  }
}

type Keys = List<Key> where it.size <= 15

test "whatever keys she presses in the box, its text and her misses agree with a model" (
  keys: Keys,
) {
  compare(keys)
}

test "they agree for any two keys between a wrong answer and Enter" {
  compare([:wide, :space, :answer, :to_start, :enter, each(Key.all), each(Key.all), :enter])
}

test "a line that's too long for the box scrolls to its cursor" {
  var user = User.who_has([("dog", "Hund", 4)])
  user.press("[dog]Hunt{" bellt".repeat(20)} Ende{home}")
  expect user.screen().contains("Type: Hunt bellt") and not user.screen().contains("Ende")
  user.press(end)
  expect user.screen().contains("bellt Ende") and not user.screen().contains("Hunt")
}

type Spacing = single | double | wide

table spaces(spacing: Spacing) -> Str {
  :single => " "
  :double => "  "
  :wide   => "\u{3000}"
}

test "what follows a try's first words ends up as if she'd typed it after Ctrl-F" (
  spacing: Spacing,
  fragments: Fragments,
) {
  chosen = each(0, 1, 2)
  first_words = ["Garten", "l'a", "„e\u{301}"].first_items(chosen + 1).join(spaces(spacing))
  rest = each("", "?!") + spaces(spacing) + text_of(fragments)
  words = [
    ("a", "eins", 4),
    ("a", "zwei drei", 2),
    ("a", "vier  fünf sechs", 0),
    ("b", "Garten", 2),
  ]
  var user = User.who_has(words), on_page = User.who_has(words)
  user.press("[a]{down.repeat(chosen)}{first_words}{rest}{ctrl_f}")
  on_page.press("[a]{down.repeat(chosen)}{first_words}{ctrl_f}")
  expect on_page.written() == "[a]"
  on_page.press(rest)
  expect user.written() == on_page.written() and user.app.diary.words == on_page.app.diary.words
  expect user.screen() == on_page.screen()
  expect user.app.diary.open_gaps().first() is some(place)
    and user.app.diary.gap_at(place)?.tried == unicode.trim(first_words + rest)
}

test "an answer that's left in the box stays on the page after the gap is filled" {
  var user = User.who_has([("dog", "Hund", 2)])
  user.press("Ich habe einen [dog]Hund und er ist lieb.\tHund\r")
  user.go_to(:write)
  expect user.rows().has("Ich habe einen Hund[dog]Hund und er ist lieb.")
  progress = user.app.diary.words[0].progress
  expect progress.good_days.size == 2 and progress.missed_days.is_empty()
  expect progress.unaided_days.is_empty()
}

test "brackets that are left in the box become gaps, and another word there is unaided" {
  var user = User.who_has([("dog", "Hund", 2), ("cat", "Katze", 2)])
  user.press("[dog]Hund und Katze, [cat] und [mou")
  user.restart()
  expect user.rows().has("[dog]Hund und Katze, [cat] und [mou]")
  words = user.app.diary.words
  expect user.app.diary.open_gaps().size == 3
  expect words.map(word => word.progress.good_days.size) == [2, 3]
  expect words.map(word => word.progress.unaided_days.has(monday)) == [false, true]
}

test "Ctrl-H erases in a bracket and in the box, where a paste and Ctrl-T change no text" {
  var user = User.who_has([("dog", "Hund", 2)])
  user.press("[dox{ctrl_h}g]Hnd{left}{left}")
  for keys in [pasted("x"), ctrl_t] {
    user.press(keys)
    user.expect_in_box("Hnd")
    expect user.frame().cursor?.0 == 11
  }

  user.press("ux{ctrl_h}\r")
  progress = user.app.diary.words[0].progress
  expect user.rows().has("Hund[dog]")
  expect progress.good_days.size == 3 and progress.missed_days.is_empty()
}
