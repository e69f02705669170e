import json
import random
import ./diary { Diary }
import ./keyboard {
  backspace, ctrl_c, ctrl_f, ctrl_g, ctrl_h, ctrl_q, ctrl_r, ctrl_t, ctrl_x, delete, down, end,
  escape, home, left, page_down, page_up, pasted, right, shift_tab, up,
}
import ./page
import ./user { User }

test "today's page shows the date and what's typed" {
  var user = User.new()
  user.press("Guten Tga{backspace}{backspace}ag")
  expect user.screen().contains("Monday 4 January 2027") and user.screen().contains("Guten Tag")
}

test "a long page scrolls to the cursor" {
  var user = User.new((30, 10))
  user.press(pasted("first{"\r\nmore".repeat(30)}\rlast"))
  expect user.screen().contains("last") and not user.screen().contains("first")
  user.press(up.repeat(31))
  expect user.screen().contains("first") and not user.screen().contains("last")
}

test "Tab and Shift-Tab go round the screens" {
  var user = User.new()
  for tab in Tab.all {
    expect ui.highlighted_text(user.frame()).contains(tab.title)
    user.press("\t")
  }

  user.press(shift_tab)
  expect user.app.tab() == Tab.all.last()
}

const any_keys: List<Text> = [
  "a",
  "b",
  "é",
  " ",
  "[",
  "]",
  "[a]",
  "[b]",
  "a\r",
  "b\r",
  "\r",
  "y",
  "a=b\r",
  ctrl_f,
  ctrl_r,
  "\t",
  "\t\t",
  shift_tab,
  escape,
  ctrl_g,
  ctrl_t,
  ctrl_x,
  delete,
  page_up,
  page_down,
  backspace,
  up,
  down,
  left,
  right,
  home,
  end,
]

type Step = key(u8) | paste(Text) | next_day | resize(u8, u8)

fn first_written(diary: Diary) -> List<Text> {
  diary.dates().map(date => page.as_written(diary.page(date)))
}

test "whatever she does, only the Write screen changes her writing, and all of it can be saved" (
  steps: List<Step>,
) {
  var user = User.who_knows("a", "b")
  user.press("[b] [a] ")
  for step in steps.first_items(40) {
    before = first_written(user.app.diary)
    was_writing = user.app.tab() is :write
    match step {
      :key(choice) => user.press(any_keys[choice % any_keys.size])
      :paste(text) => user.session.send_event(:paste(text))
      :next_day => user.next_day()
      :resize(columns, rows) => user.session.resize((columns % 100, rows % 30))
    }

    _ = user.frame()
    expect was_writing or first_written(user.app.diary) == before
  }

  expect json.decode_saved<Diary>(json.encode(user.app.diary)) == user.app.diary
}

test "Backspace works on terminals that send it as Ctrl-H" {
  var user = User.new()
  user.press("Tgg{ctrl_h}{ctrl_h}ag")
  expect user.screen().contains("Tag ")
}

// She only ever types "garten" and "gärten", so a capital G on the screen comes from the program.
const keys_near_answers: List<Text> = [
  "[garden]",
  "[garden]x\r",
  "garten ",
  "gärten",
  ctrl_f,
  ctrl_r,
  "\r",
  "\r",
  "\t",
  "\t\t",
  shift_tab,
  escape,
  ctrl_g,
  ctrl_t,
  ctrl_x,
  backspace,
  up,
  down,
]

// The weekly page is left out, as README.md explains.
fn User.expect_screen_is_recorded(edit self) {
  if @app.tab() is :week { return }
  screen = @screen()
  progress = @app.diary.words[0].progress
  if screen.contains("____") { expect progress.hinted_days.has(@app.today) }
  if screen.contains("Garten") or screen.contains("Gärten") {
    expect progress.looked_up_days.has(@app.today)
  }
}

test "whatever she does, no screen shows a hint or an answer that hasn't been recorded" (
  seed: u64,
) {
  var rng = random.new(seed), user = User.new((60, 16))
  user.learn("garden", each("Garten", "Gärten = Garten"))
  user.learn("apple", "Apfel")
  user.practice("garden", "garten", days: rng.below(5))
  for _ in 0..30 {
    match rng.below(12) {
      0 => user.next_day()
      1 => user.set_clock_back(24h)
      else => user.press(keys_near_answers[rng.below(keys_near_answers.size)])
    }

    user.expect_screen_is_recorded()
  }
}

test "keys do nothing once she has quit" {
  var user = User.new()
  user.press(each(ctrl_c, ctrl_q))
  user.press("a\t")
  expect user.session.has_quit() and user.app.tab() is :write and user.app.diary.pages.is_empty()
}
