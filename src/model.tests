// Compares the program, driven by its keys, with a plain model of the rules in README.md and
// NOTES.md. The model shares no code with the program.
import time
import ./keyboard { ctrl_g, delete, escape, left, pasted, wrong }
import ./user { User, day_numbers, monday }

table Pair | borrowed: Str | answer: Str | opening: Str         | length: Str {
  garden   | "garden"      | "Garten"    | "Ga____ (6 letters)" | "______ (6 letters)"
  house    | "house"       | "Haus"      | "Ha__ (4 letters)"   | "____ (4 letters)"
}

type Action =
  | type_out
  | paste
  | see_hint
  | get_right
  | get_wrong
  | ask_for_more
  | look_up
  | ask_friend

// What happens before her next action.
type Pause = no_pause | next_day | previous_day | restart

// One word's history. Days are numbered from the first Monday.
data Model {
  // 0 while the hint is the whole answer, 1 for opening letters and 2 for the length.
  level: Int = 0,
  successes: List<Int> = [],
  hinted: List<Int> = [],
  told: List<Int> = [],
  missed: List<Int> = [],
  unaided: List<Int> = [],
}

fn Model.succeed(edit self, day: Int) {
  if @level == 2 or @successes.has(day) or @missed.has(day) { return }
  if @level > 0 and @told.has(day) { return }
  @successes.push(day)
  if @successes.size % 2 == 0 { @level += 1 }
}

fn Model.see_hint(edit self, day: Int) {
  @hinted.push(day)
  if @level == 0 { @told.push(day) }
}

fn Model.see_answer(edit self, day: Int) {
  @hinted.push(day)
  @told.push(day)
}

fn Model.miss(edit self, day: Int) {
  @level = max(@level - 1, 0)
  @successes.truncate(2 * @level)
  @missed.push(day)
}

fn Model.act(edit self, action: Action, day: Int) {
  match action {
    :type_out => if not @hinted.has(day) {
      @unaided.push_unique(day)
      @succeed(day)
    }
    :paste => {}
    :get_right => {
      @succeed(day)
      @see_answer(day)
    }
    :see_hint | :get_wrong | :ask_for_more => {
      if action is :get_wrong or (action is :ask_for_more and @level > 0) { @miss(day) }
      @see_hint(day)
    }
    :look_up | :ask_friend => @see_answer(day)
  }
}

fn User.expect_hint(edit self, pair: Pair, level: Int) {
  expect @screen().contains("Hint: {[pair.answer, pair.opening, pair.length][level]} ")
}

fn User.act(edit self, action: Action, pair: Pair, level_before: Int, level_after: Int) {
  match action {
    :type_out => @press(" {pair.answer} ")
    :paste => @press(" {pasted(pair.answer)} ")
    :see_hint | :get_right | :get_wrong | :ask_for_more => {
      @press("[{pasted(pair.borrowed)}]")
      @expect_hint(pair, level_before)
      if action is :get_right { return @press("{pair.answer}\r") }
      if action is :get_wrong { @press(wrong("x")) }
      if action is :ask_for_more { @press(ctrl_g) }
      @expect_hint(pair, level_after)

      // She erases the open gap, so that the next one is the only one for her friend to fill.
      @press(escape)
      @press("{left}{delete}")
    }
    :look_up => {
      @go_to(:words)
      @press("{pasted(pair.borrowed)}\r")
    }
    :ask_friend => {
      @press(pasted("[{pair.borrowed}]"))
      @enter_on_gaps(pasted(pair.answer))
    }
  }

  @go_to(:write)
}

fn User.pause(edit self, pause: Pause) {
  match pause {
    :no_pause => {}
    :next_day => @next_day()
    :previous_day => @set_clock_back(24h)
    :restart => @restart()
  }
}

data Step { pause: Pause, action: Action, pair: Pair = :garden }

// She learns both words, gets "Garten" right for some days, and then takes these steps.
fn compare(practice_days: Size, steps: [Step]) {
  learning = Pair.all.map(pair => Step { pause: :no_pause, action: :ask_friend, pair })
  practice = List.filled(practice_days, Step { pause: :next_day, action: :get_right })
  var user = User.new((40, 14)), models = Pair.all.map(_ => Model {})
  for step in learning + practice + steps {
    user.pause(step.pause)
    edit model = models[Int(step.pair)]
    level_before = model.level
    model.act(step.action, time.days_between(monday, time.date(user.moment)))
    user.act(step.action, step.pair, level_before, model.level)
    for index, word in user.app.diary.words {
      expect day_numbers(word.progress.good_days) == models[index].successes
      expect day_numbers(word.progress.unaided_days.keys()) == models[index].unaided
    }
  }

  expect user.app.diary.words.size == 2
}

type PracticeDays = Int where 0 <= it <= 4
type Steps = List<Step> where it.size <= 16

test "her hints, successes and unaided words agree with the model" (
  days: PracticeDays,
  steps: Steps,
) {
  compare(days, steps)
}

test "they agree for any action that's followed by a success on the same day" {
  first = Step { pause: :next_day, action: each(Action.all) }
  second = Step { pause: each(Pause.no_pause, :restart), action: each(Action.type_out, :get_right) }
  compare(each(0..=4), [first, second])
}

test "they agree when a miss on an earlier date has taken away the success of an unaided day" {
  typed = Step { pause: :next_day, action: :type_out }
  compare(each(0..=4), [typed, Step { pause: :previous_day, action: :get_wrong }, typed])
}
