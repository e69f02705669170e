// Compares the program, driven by its keys, with a plain model of the rules for forms and tries.
// The model shares no code with the program. All the words are meanings of "go".
import ./diary { Diary }
import ./group_help { help_for }
import ./keyboard { ctrl_f, ctrl_r, ctrl_x, down, escape, pasted }
import ./meanings { group_of }
import ./user { User, day_numbers }

table Form | text: Str  | opening: Str               | length: Str {
  gehen    | "gehen"    | "ge___ (5 letters)"        | "_____ (5 letters)"
  geht     | "geht"     | "ge__ (4 letters)"         | "____ (4 letters)"
  ging     | "ging"     | "gi__ (4 letters)"         | "____ (4 letters)"
  ging_weg | "ging weg" | "gi__ w__ (4 + 3 letters)" | "____ ___ (4 + 3 letters)"
  fahren   | "fahren"   | "fa____ (6 letters)"       | "______ (6 letters)"
}

fn Form.has(self, part: Form) -> Bool { self == part or (self is :ging_weg and part is :ging) }

// The dictionary form comes first. Days are numbered from the first Monday.
data Entry {
  forms: List<Form>,
  successes: List<Int> = [],
  missed: Set<Int> = Set(),
  hinted: Set<Int> = Set(),
  told: Set<Int> = Set(),
  unaided: Set<Int> = Set(),
}

fn Entry.touches(self, form: Form) -> Bool { @forms.any(own => own.has(form) or form.has(own)) }

data Hole { answer: Form? = none, tried: Form? = none }
data Model { words: List<Entry>, gaps: List<Hole> = [], day: Int = 0 }

fn Model.find(self, form: Form) -> Size? { @words.find_where(word => word.forms.has(form)) }

// Only two of the forms are spelled inside each other, so a group has no third word.
fn Model.group(self, at: Size) -> List<Size> {
  List
    .filled_by(@words.size, i => Size(i))
    .filter(i => @words[at].forms.any(form => @words[i].touches(form)))
}

fn Model.level(self, at: Size) -> Int {
  @group(at).map(i => @words[i].successes.size / 2).min() else panic("it's in its own group")
}

fn Model.show(edit self, form: Form, is_whole: Bool = true) {
  for edit word in @words {
    if not word.touches(form) { continue }
    word.hinted.add(@day)
    if is_whole { word.told.add(@day) }
  }
}

fn Model.show_hints(edit self) {
  for at in 0..@words.size { @show(@words[at].forms[0], @level(at) == 0) }
}

fn Model.uncover(edit self, at: Size) {
  for form in copy @words[at].forms { @show(form) }
}

fn Model.succeed(edit self, at: Size) {
  if @level(at) > 0 and @group(at).any(i => @words[i].told.has(@day)) { return }
  for i in @group(at) {
    edit word = @words[i]
    if word.successes.size < 4 and not word.missed.has(@day) { word.successes.push_unique(@day) }
  }
}

fn Model.miss(edit self, at: Size) {
  for i in @group(at) {
    edit word = @words[i]
    word.successes.truncate(if word.successes.size == 4 { 2 } else { 0 })
    word.missed.add(@day)
    word.hinted.add(@day)
  }
}

// The form that the box would take from this text.
fn Model.right_form(self, typed: Form) -> Form? {
  [typed, :ging].first_where(form => typed.has(form) and @find(form) is not none)
}

// Makes both forms belong to one word, whose position is returned.
fn Model.link(edit self, form: Form, head: Form) -> Size {
  at = @find(head) else @find(form) else {
    @words.push(Entry { forms: [] })
    @words.size - 1
  }

  edit word = @words[at]
  word.forms.retain(other => other != head)
  word.forms.insert(0, head)
  if @find(form) is some(i) and i != at {
    other = copy @words[i]
    edit kept = @words[at]
    kept.forms.extend(other.forms)
    if other.successes.size < kept.successes.size { kept.successes = other.successes }
    kept.missed.add_all(other.missed)
    kept.hinted.add_all(other.hinted)
    kept.told.add_all(other.told)
    kept.unaided.add_all(other.unaided)
    _ = @words.remove(i)
  } else {
    @words[at].forms.push_unique(form)
  }

  @find(head) else panic("it has just been added")
}

fn Model.fill(edit self, gap: Size, form: Form, head: Form?) {
  is_new = @find(form) is none and @find(head else form) is none
  at = if head is none and @find(form) is some(known) { known } else { @link(form, head else form) }
  if not is_new and @gaps[gap].tried is some(tried) and @right_form(tried) is none { @miss(at) }
  @gaps[gap] = Hole { answer: form }
  @show(form)
  @show(head else form)
}

fn Model.reopen(edit self, forms: [Form]) {
  for edit gap in @gaps {
    if gap.answer is some(form) and forms.has(form) { gap.answer = none }
  }
}

type Step =
  | next_day
  | restart
  | type_out(Form)
  | answer(Form)
  | try_form(Form)
  // Her friend fills the latest open gap, or a new one, and may give a dictionary form.
  | fill(Form, Form?)
  // These uncover the word that has the first form.
  | add_form(Form, Form)
  | remove(Form)

fn bracket(edit user: User, edit model: Model) {
  user.press("[go]")
  model.gaps.push(Hole {})
  model.show_hints()
  expect user.hints() == List.filled_by(model.words.size, at => {
    form = model.words[at].forms[0]
    copy [form.text, form.opening, form.length][model.level(at)]
  })
}

fn uncover(edit user: User, edit model: Model, at: Size) {
  user.go_to(:words)
  user.press("{down.repeat(at)}\r")
  model.uncover(at)
}

// The model doesn't keep the order of a word's other forms.
fn expect_list(edit user: User, model: Model) {
  lines = user.listed() else []
  expect lines.size == model.words.size
  for at, entry in model.words {
    forms = lines[at].split_text(" · ").map(form => form[..])
    expect forms[0] == entry.forms[0].text
    expect forms.sorted() == entry.forms.map(form => form.text).sorted()
  }
}

fn act(edit user: User, edit model: Model, step: Step) {
  match step {
    :next_day => {
      user.next_day()
      model.day += 1
    }
    :restart => user.restart()
    :type_out(typed) => {
      user.press(" {typed.text} ")
      for at in 0..model.words.size {
        edit word = model.words[at]
        if word.hinted.has(model.day) or not word.forms.any(form => typed.has(form)) { continue }
        word.unaided.add(model.day)
        model.succeed(at)
      }
    }
    :answer(_) | :try_form(_) if model.words.is_empty() => {}
    :answer(typed) => {
      bracket(edit user, edit model)
      user.press("{typed.text}\r")
      if model.right_form(typed) is some(form) and model.find(form) is some(at) {
        model.succeed(at)
        model.show(form)
        model.gaps[model.gaps.size - 1].answer = form
      } else {
        model.miss(0)
        model.show_hints()
        user.press(escape)
      }
    }
    :try_form(typed) => {
      bracket(edit user, edit model)
      user.press("{typed.text}{ctrl_f}")
      model.gaps[model.gaps.size - 1].tried = typed
    }
    :fill(form, head) => {
      gap = model.gaps.find_last_where(gap => gap.answer is none) else {
        user.press(pasted("[go]"))
        model.gaps.push(Hole {})
        model.gaps.size - 1
      }

      user.go_to(:gaps)
      user.press(down.repeat(model.gaps[..gap].count(earlier => earlier.answer is none)))
      expect user.listed() is none
      user.press(pasted(if head is some(side) { "{form.text}={side.text}" } else { form.text }))
      expect_list(edit user, model)
      for at in 0..model.words.size { model.uncover(at) }
      user.press("\r")
      model.fill(gap, form, head)
    }
    :add_form(known, form) => if model.find(known) is some(at) {
      uncover(edit user, edit model, at)
      user.press("{ctrl_f}{pasted(form.text)}\r")
      model.uncover(model.link(form, model.words[at].forms[0]))
    }
    :remove(form) => if model.find(form) is some(at) {
      uncover(edit user, edit model, at)
      if user.app.diary.words[at].other_forms.find_where(other => other == form.text) is some(row) {
        user.press("{ctrl_r}{down.repeat(row)}y")
        model.words[at].forms.retain(other => other != form)
        model.reopen([form])
      } else {
        user.press("{ctrl_x}y")
        model.reopen(model.words.remove(at).forms)
      }
    }
  }

  // Leaving the page ends what counts as just typed.
  user.go_to(:pages)
  user.go_to(:write)
}

fn expect_same(user: User, model: Model) {
  diary = user.app.diary
  expect diary.words.size == model.words.size
  for at, word in diary.words {
    entry = model.words[at]
    expect word.dictionary_form == entry.forms[0].text
    expect word.forms().join("|").split('|').list().sorted()
      == entry.forms.map(form => form.text).sorted()
    expect day_numbers(word.progress.good_days) == entry.successes
    expect Set.of(day_numbers(word.progress.missed_days.keys())) == entry.missed
    expect Set.of(day_numbers(word.progress.hinted_days.keys())) == entry.hinted
    expect Set.of(day_numbers(word.progress.looked_up_days.keys())) == entry.told
    expect Set.of(day_numbers(word.progress.unaided_days.keys())) == entry.unaided
  }

  pieces = diary.dates().flat_map(date => copy diary.page(date))
  gaps = pieces.filter_map(piece => if piece is :gap(gap) { gap } else { none })
  expect gaps.map(gap => "{gap.answer else ""}/{gap.tried else ""}")
    == model.gaps.map(gap => "{gap.answer?.text else ""}/{gap.tried?.text else ""}")
}

// This doesn't rest on the model: whichever form she thinks of, teaching takes no help from it.
fn expect_no_less_help(before: Diary, after: Diary) {
  for at, was in before.words {
    for form in was.forms() {
      now = after.words.find_where(word => word.has_exact_form(form)) else panic("no form is lost")
      expect Int(help_for(after.words, group_of(after.words, now)))
        <= Int(help_for(before.words, group_of(before.words, at)))
    }
  }
}

type Successes = Int where 0 <= it <= 4
type Known = List<(Form, Successes)> where it.size <= 5
type Steps = List<Step> where it.size <= 14

fn compare(known: [(Form, Successes)], steps: [Step]) {
  var model = Model { words: [] }
  for (form, days) in known {
    if model.find(form) is not none { continue }

    // The first of December is 34 days before that Monday.
    model.words.push(Entry { forms: [form], successes: List.filled_by(days, day => day - 34) })
  }

  var user = User.who_has(model.words.map(word => ("go", word.forms[0].text, word.successes.size)))
  for step in steps {
    before = copy user.app.diary
    act(edit user, edit model, step)
    if step is :fill(_, _) | :add_form(_, _) { expect_no_less_help(before, user.app.diary) }
    expect_same(user, model)
  }
}

test "her words, histories, hints and gaps agree with the model" (known: Known, steps: Steps) {
  compare(known, steps)
}

test "they agree for any try and any way of filling its gap" {
  head: Form? = if each(false, true) { each(Form.all) } else { none }
  compare(
    [(:gehen, 4), (:ging, 3)],
    [:try_form(each(Form.all)), :next_day, :fill(each(Form.all), head)],
  )
}
