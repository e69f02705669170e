// The state of the interface. There are no ports here, so the caller says what time it is.
import time { Date }
import ./desk { Desk }
import ./diary { Diary }
import ./screens/gaps
import ./screens/pages
import ./screens/weekly
import ./screens/words

pub table Tab | title: Str {
  write       | "Write"
  gaps        | "Gaps"
  words       | "Words"
  week        | "Week"
  pages       | "Pages"
}

// Only the screen that's open has any state, so none can hold a stale copy of the diary.
pub type Screen =
  | write(Desk)
  | gaps(gaps.State)
  | words(words.State)
  | week(weekly.State)
  | pages(pages.State)

// The present moment, and the date where she is.
pub data Now { moment: Moment, date: Date }

// How long she has to be away from the keys for a sitting to end.
const break_time = 1h

pub data App {
  diary: Diary,
  // The day on which this sitting began.
  today: Date,
  last_key: Moment,
  screen: Screen,
  // Why the last save failed, if it did.
  save_problem: Text? = none,
}

// If a page is open, every answer and hint on it has been recorded for today.
spec fn App.is_recorded(self) -> Bool {
  if @screen is :write(desk) { desk.is_recorded(@diary, @today) }
}

pub fn App.new(take diary: Diary, now: Now) -> App {
  claim result.today == now.date and result.is_recorded()

  screen = Screen.write(Desk.open(edit diary, now.date, now.date))
  App { diary, today: now.date, last_key: now.moment, screen }
}

spec fn App.day_at(self, now: Now) -> Date {
  if now.moment - @last_key < 1h and @last_key - now.moment < 1h { @today } else { now.date }
}

// A sitting that runs past midnight stays on one day, so that her page isn't taken away as she
// writes, and a hint from a minute ago is still a hint. A new day starts on its own page, with
// nothing from the day before left on the screen to copy.
pub fn App.pass_time(edit self, now: Now) {
  claim @today == (old self).day_at(now)
  claim if @today != old @today {
    @screen is :write(desk)
      and desk.date == @today
      and desk.mode is :writing
      and desk.editor.typed_count() == 0
  }

  claim if (old self).is_recorded() { @is_recorded() }

  // The clock may also have been set back.
  is_after_break = now.moment - @last_key >= break_time or @last_key - now.moment >= break_time
  if now.date != @today and is_after_break {
    @leave_screen()
    @today = now.date
    @open_page(@today)
  }
}

pub fn App.notice_key(edit self, now: Now) {
  claim @today == (old self).day_at(now) and @last_key == now.moment
  claim if (old self).is_recorded() { @is_recorded() }

  @pass_time(now)
  @last_key = now.moment
}

pub fn App.tab(self) -> Tab {
  match @screen {
    :write(_) => :write
    :gaps(_) => :gaps
    :words(_) => :words
    :week(_) => :week
    :pages(_) => :pages
  }
}

// Finishes whatever she was in the middle of, before another screen opens or the program ends.
pub fn App.leave_screen(edit self) {
  if edit @screen is :write(desk) { desk.leave(edit @diary, @today) }
}

pub fn App.open(edit self, tab: Tab) {
  claim @is_recorded()

  @leave_screen()
  @screen = match tab {
    :write => :write(Desk.open(edit @diary, @today, @today))
    :gaps => :gaps(gaps.State.new(@diary))
    :words => :words(words.State.new(@diary))
    :week => :week(weekly.State.new(@diary, @today))
    :pages => :pages(pages.State.new(@diary))
  }
}

pub fn App.open_page(edit self, date: Date) {
  claim @is_recorded()

  @screen = :write(Desk.open(edit @diary, date, @today))
}
