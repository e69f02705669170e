// The state of the interface. There are no ports here, so the caller says what time it is.
import time { Date }
import ./desk { Desk }
import ./diary { Diary }
import ./kept { KeptFolders }
import ./screens/gaps
import ./screens/pages
import ./screens/weekly
import ./screens/words
import ./sitting { Now, Sitting }

pub table Tab | title: Str {
  write       | "Write"
  gaps        | "Gaps"
  words       | "Words"
  week        | "Week"
  pages       | "Pages"
}

// Only the screen that's open has any state, so none can hold a stale copy of the diary.
pub type Screen =
  | write(Desk)
  | gaps(gaps.State)
  | words(words.State)
  | week(weekly.State)
  | pages(pages.State)

pub data App {
  diary: Diary,
  // The day on which this sitting began.
  today: Date,
  // The time that `pass_time` was last given.
  clock: Moment,
  last_key: Moment,
  screen: Screen,
  // Why the last save failed, if it did.
  save_problem: Text? = none,
  kept: KeptFolders = KeptFolders.new(),
}

// Every answer and hint on an open page has been recorded for today, and so has whatever Gaps takes
// to be recorded.
spec fn App.is_recorded(self) -> Bool {
  (if @screen is :write(desk) { desk.is_recorded(@diary, @today) })
    and (if @screen is :gaps(state) { state.is_recorded(@diary, @today) })
}

// `earlier` is her last sitting, which goes on if she hasn't been away for long.
pub fn App.new(take diary: Diary, now: Now, earlier: Sitting? = none) -> App {
  claim result.today == if earlier is some(sitting) { sitting.day_at(now) } else { now.date }
  claim result.clock == now.moment and result.last_key == now.moment and result.is_recorded()
  claim result.screen is :write(desk) and desk.date == result.today and desk.mode is :on_page

  today = if earlier is some(sitting) { sitting.day_at(now) } else { now.date }
  screen = Screen.write(Desk.open(edit diary, today, today))
  App { diary, today, clock: now.moment, last_key: now.moment, screen }
}

pub fn App.sitting(self) -> Sitting { Sitting { day: @today, last_key: @last_key } }

spec fn App.day_at(self, now: Now) -> Date {
  if now.moment - @last_key < 1h and @last_key - now.moment < 1h { @today } else { now.date }
}

// The time gets in only here, so the day has always turned before a key is noticed. A new day
// starts on its own page, with nothing from the day before left on the screen to copy.
pub fn App.pass_time(edit self, now: Now) {
  claim @today == (old self).day_at(now) and @clock == now.moment
  claim if @today != old @today {
    @screen is :write(desk)
      and desk.date == @today
      and desk.mode is :on_page
      and desk.editor.typed_count() == 0
  }

  claim if (old self).is_recorded() { @is_recorded() }

  @clock = now.moment
  day = @sitting().day_at(now)
  if day != @today {
    @leave_screen()
    @today = day
    @open_page(@today)
  }
}

pub fn App.notice_key(edit self) {
  claim @today == old @today and @last_key == old @clock
  claim if (old self).is_recorded() { @is_recorded() }

  @last_key = @clock
  @kept.notice_key()
}

pub fn App.tab(self) -> Tab {
  match @screen {
    :write(_) => :write
    :gaps(_) => :gaps
    :words(_) => :words
    :week(_) => :week
    :pages(_) => :pages
  }
}

// Finishes whatever she was in the middle of, before another screen opens or the program ends.
pub fn App.leave_screen(edit self) {
  if edit @screen is :write(desk) { desk.leave(edit @diary, @today) }
}

pub fn App.open(edit self, tab: Tab) {
  claim @is_recorded()

  @leave_screen()
  @screen = match tab {
    :write => :write(Desk.open(edit @diary, @today, @today))
    :gaps => :gaps(gaps.State.new(@diary))
    :words => :words(words.State.new(@diary))
    :week => :week(weekly.State.new(@diary, @today))
    :pages => :pages(pages.State.new(@diary))
  }
}

pub fn App.open_page(edit self, date: Date) {
  claim @is_recorded()

  @screen = :write(Desk.open(edit @diary, date, @today))
}
