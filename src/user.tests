// Someone at the keyboard, for tests of the screens. A Session runs the view with no terminal.
import json
import time { Date }
import extra/term_ui as ui
import extra/tui
import ./app { App, Tab }
import ./diary { Diary }
import ./page
import ./sitting { Now }
import ./view

pub const monday = Date { year: 2027, month: 1, day: 4 }

// Days are numbered from that Monday.
pub fn day_numbers(dates: [Date]) -> List<Int> {
  dates.map(date => time.days_between(monday, date))
}

pub data User { app: App, session: ui.Session, moment: Moment }

fn now_at(moment: Moment) -> Now { Now { moment, date: time.date(moment) } }

pub fn User.new(size: (Int, Int) = (80, 24)) -> User {
  moment = monday.start_of_day() + 20h
  User { app: App.new(Diary.new(), now_at(moment)), session: ui.Session.new(size), moment }
}

pub fn User.frame(edit self) -> tui.Frame {
  @session.render((edit provider) => with ui.View = edit provider {
    @app.pass_time(now_at(@moment))
    view.show(edit @app)
  })
}

pub fn User.press(edit self, keys: Str) {
  @session.send_keys(keys)
  _ = @frame()
}

pub fn User.screen(edit self) -> Text { @frame().text() }

pub fn User.go_to(edit self, tab: Tab) {
  while @app.tab() != tab {
    expect not @session.has_quit()
    @press("\t")
  }
}

pub fn User.wait(edit self, time_away: Duration) {
  @moment += time_away
  @session.advance(time_away)
  _ = @frame()
}

pub fn User.next_day(edit self) { @wait(24h) }

// The program looks at the clock once a second.
pub fn User.set_clock_back(edit self, amount: Duration) {
  @moment -= amount
  @wait(1s)
}

// Her friend enters this for the oldest open gap.
pub fn User.enter_on_gaps(edit self, entered: Str) {
  @go_to(:gaps)
  @press("{entered}\r")
}

// She has borrowed the word, and had the gap filled.
pub fn User.learn(edit self, borrowed: Str, answer: Str) {
  @go_to(:write)
  @press(" [{borrowed}] ")
  @enter_on_gaps(answer)
  @go_to(:write)
}

pub fn User.who_knows(borrowed: Str, answer: Str) -> User {
  var user = User.new()
  user.learn(borrowed, answer)
  user
}

// She brackets the word and gets it right, on each of the next days.
pub fn User.practice(edit self, borrowed: Str, answer: Str, days: Size) {
  for _ in 0..days {
    @next_day()
    @press("[{borrowed}]{answer}\r")
  }
}

// Her diary has just these words. Each is a borrowed word, its forms with "|" between them and the
// dictionary form first, and its number of days of success.
pub fn User.who_has(words: [(Str, Str, Int)]) -> User {
  saved = words.map(((borrowed, forms, days)) => {
    all_forms = forms.split('|').map(form => copy form)
    dates = json.encode(List.filled_by(days, day => "2026-12-0{day + 1}"))
    json.object()
      .put("borrowed", borrowed)
      .put("answer", all_forms[0])
      .put("other_forms", copy all_forms[1..])
      .put("progress", json.parse(`{"good_days":` + dates + "}").root().raw())
      .finish()
  })

  User.who_opens(`{"pages":{},"words":[` + saved.join(",") + "]}")
}

pub fn User.who_opens(saved: Str) -> User {
  var user = User.new()
  user.app = App.new(json.decode_saved<Diary>(saved), now_at(user.moment))
  user
}

pub fn User.restart(edit self) {
  @app.leave_screen()
  @app = App.new(json.decode_saved<Diary>(json.encode(@app.diary)), now_at(@moment))
}

// Monday's page, as she first wrote it.
pub fn User.written(self) -> Text { page.as_written(@app.diary.page(monday)) }

// The hints in the box.
pub fn User.hints(edit self) -> List<Text> {
  @screen()
    .lines()
    .filter_map(line => line.cut_text("Hint: ").1 else line.cut_text("  or: ").1)
    .map(hint => copy hint.replace("│", "").trim())
}

// Each word's forms, as `who_has` takes them.
pub fn User.forms(self) -> List<Text> { @app.diary.words.map(word => word.forms().join("|")) }

pub fn User.rows(edit self) -> List<Text> {
  @screen().lines().map(line => copy line.replace("│", "").trim())
}

// The list under the field on Gaps, or none if there's no heading.
pub fn User.listed(edit self) -> List<Text>? {
  rows = @rows()
  below = rows[(try rows.find("Already in the dictionary:")) + 1..]
  copy below[..below.find("") else below.size]
}
