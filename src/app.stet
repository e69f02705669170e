// The state of the interface. There are no ports here, so the caller says what day it is.
import time { Date }
import ./desk { Desk }
import ./diary { Diary }
import ./screens/gaps

pub table Tab | title: Str {
  write       | "Write"
  gaps        | "Gaps"
}

// Only the screen that's open has any state, so none can hold a stale copy of the diary.
pub type Screen = write(Desk) | gaps(gaps.State)

pub data App {
  diary: Diary,
  today: Date,
  screen: Screen,
  // Why the last save failed, if it did.
  save_problem: Text? = none,
}

pub fn App.new(take diary: Diary, today: Date) -> App {
  screen = Screen.write(Desk.open(diary, today))
  App { diary, today, screen }
}

pub fn App.tab(self) -> Tab {
  match @screen {
    :write(_) => :write
    :gaps(_) => :gaps
  }
}

// Finishes whatever she was in the middle of, before another screen opens or the program ends.
pub fn App.leave_screen(edit self) {
  if edit @screen is :write(desk) { desk.leave(edit @diary, @today) }
}

pub fn App.open(edit self, tab: Tab) {
  @leave_screen()
  @screen = match tab {
    :write => :write(Desk.open(@diary, @today))
    :gaps => :gaps(gaps.State.new(@diary))
  }
}
