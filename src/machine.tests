// Runs the real main on a simulated machine. Time is simulated too, so waiting takes no time.
import io
import json
import time
import extra/tui
import server/scenarios { HostProcess, becomes_true, main_host, read_file_bytes, start_command }
import ./main
import ./user { User }

pub fn on_machine(story: fn()) {
  scenarios.run(main.main, autostart: false, settings: ["TZ=UTC", "HOME=home"], story)
}

pub fn screen(diary: HostProcess) -> Text {
  var pane = tui.Pane.new(80, 24, 0)
  _ = pane.push(diary.terminal_output().bytes)
  pane.frame(0).text()
}

// Types the keys, and waits for the screen to show the text.
pub fn press(diary: HostProcess, keys: Str, expected: Str) {
  diary.type_text(keys)
  expect becomes_true(2s, () => screen(diary).contains(expected))
}

pub fn open_diary(folder: Str = "mine") -> HostProcess {
  diary = start_command(folder, has_terminal: true)
  press(diary, "", "quit")
  diary
}

pub fn close_window(diary: HostProcess) {
  diary.signal(:hup)
  expect diary.wait_for_exit(5s) is not none
}

pub fn saved_bytes() -> List<u8> {
  read_file_bytes("mine/diary.json") else panic("it was saved")
}

pub fn other_folders() -> List<Text> {
  main_host().run_function(() => io.list_names("mine")).filter(name => name.starts_with("other"))
}

// A diary with this on today's page, and a page from her laptop for yesterday.
pub fn laptop_diary(today: Str) -> Text {
  now = Clock.now()
  pages = [(time.date(now - 24h), "Vom Laptop."), (time.date(now), today)].map(
    ((date, text)) => "\"{date}\": [\{ \"prose\": \"{text}\" }]"
  )
  "\{ \"pages\": \{ {pages.join(", ")} } }"
}

// A diary in which "dog" has "Hund", with two days of success.
pub fn diary_with_hund() -> Text { json.encode(User.who_has([("dog", "Hund", 2)]).app.diary) }
