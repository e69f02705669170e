// diary [FOLDER]
//
// A language learner's diary, on the whole terminal. It's saved as it changes.
import cli
import io
import printf
import screen_io { ScreenIo }
import system
import terminal
import zone
import extra/term_ui as ui
import ./app { App }
import ./desk { Desk }
import ./diary { Diary }
import ./editor { Editor }
import ./kept { KeptFolders }
import ./offer { Offer }
import ./page
import ./sitting { Now, Sitting }
import ./storage { DiaryFile }
import ./view

// No new screen can get around the claims on the functions that make these calls.
claim never uses Diary.record_success except [Offer.check]
claim never uses Diary.record_typed except [Desk.record_typed]
claim never uses Diary.write except [Desk.handle, Desk.leave]

claim never uses Editor.type_char except [
  Desk.handle_writing,
  Desk.close_box,
  Desk.pieces,
  Offer.edit_text,
]

// A diary that couldn't be read, or that another copy of the program has, is never saved over.
claim before storage.load(folder) { storage.lock(folder) returned _ }
claim before storage.save(_, _, _, _) { storage.load returned _ }
claim before storage.save_sitting(_, _) { storage.load returned _ }

claim never uses files except [
  files.read,
  storage.lock,
  storage.save,
  storage.save_sitting,
  storage.mark_told,
]

// A diary in your new language, with words borrowed from your old one.
data Options {
  folder: cli.File?,  // where the diary is kept, if not in ~/.local/share/borrowed-words
}

Options is cli.Cli { folder as "FOLDER" }

// How long the program has to finish after a signal such as SIGTERM.
const time_to_stop = 5s
const save_interval = 1s

type Failure { message: LogLine }

type State {
  app: App,
  file: DiaryFile,
  // These are as of the last saves that succeeded.
  saved: Frozen<Diary>,
  saved_sitting: Sitting? = none,
  // The diary as the day's turn left it, if saving that would have displaced a later one.
  held_back: Frozen<Diary>? = none,
}

// Whether she has changed nothing since the last save.
fn State.is_unchanged(self) -> Bool {
  @app.save_problem is none and @app.diary == (@held_back else @saved).value
}

// `is_replaced` says that diary.json is no longer the file that was saved.
fn save_changes(folder: Path, edit state: State, is_replaced: Bool = false) {
  claim identical(state.app.diary, old state.app.diary)
  claim if succeeds {
    (not is_replaced
        and old state.app.save_problem is none
        and state.app.diary == old state.saved.value)
      or storage.save(_, state.app.diary, _, _) returned _
  }

  claim if fails { identical(state.saved.value, old state.saved.value) }

  // A save that failed may still have replaced the file.
  if not is_replaced and state.app.save_problem is none and state.app.diary == state.saved.value {
    return
  }

  storage.save(folder, state.app.diary, edit state.file, edit state.app.kept)
  state.saved = Frozen.of(state.app.diary)
  state.held_back = none
  state.app.save_problem = none
}

// A failure isn't shown, since it loses none of her writing. The next call tries again.
fn save_sitting(folder: Path, edit state: State) {
  sitting = state.app.sitting()
  if sitting == state.saved_sitting { return }
  storage.save_sitting(folder, sitting) catch _ { return }
  state.saved_sitting = sitting
}

// A failure isn't shown, since she's then just told again.
fn mark_told(folder: Path, edit state: State) {
  for name in state.app.kept.take_seen() {
    storage.mark_told(folder, name) catch _ {}
  }
}

// She can go on writing after a failure, and the save is tried again.
fn autosave(folder: Path, edit state: State) {
  claim if storage.save failed _ { state.app.save_problem is not none }

  if ui.every("save", save_interval) {
    mark_told(folder, edit state)
    if not state.is_unchanged() {
      save_changes(folder, edit state) catch e { state.app.save_problem = "{e.unquoted()}" }
    }

    save_sitting(folder, edit state)
  }
}

// The day's turn may count a last word or close a bracket, but that's no change of hers. So this
// turns it before the view can.
fn turn_day(folder: Path, edit state: State, now: Now) {
  if state.app.sitting().day_at(now) == state.app.today { return }
  was_unchanged = state.is_unchanged()
  state.app.pass_time(now)
  if was_unchanged
      and storage.replacement(folder, state.file) is some(other)
      and other.continues(state.saved.value) {
    state.held_back = Frozen.of(state.app.diary)
  }
}

fn now_in(local_zone: zone.Zone) -> Now {
  moment = Clock.now()
  Now { moment, date: local_zone.to_local(moment).date }
}

// Takes over the terminal, runs the view until it ends, and then puts the terminal back.
fn run_on_screen(folder: Path, local_zone: zone.Zone, edit state: State) -> ui.Ending {
  // With the mouse off, text can be selected and copied as usual.
  options = ui.Options { uses_mouse: false }
  (ending, received) = terminal.full_screen(time_to_stop, screen => with ScreenIo = screen.io() {
    ui.run(edit state, options, (edit draft, edit provider) => with ui.View = edit provider {
      now = now_in(local_zone)
      turn_day(folder, edit draft, now)
      view.show(edit draft.app, now)
      autosave(folder, edit draft)
    })
  })

  // If a signal stopped the program, it exits by that signal once main has returned.
  if received is some(signal) { Signals.exit_with_signal(signal) }
  ending
}

fn print_unsaved_pages(state: State, on_disk: Diary) {
  for date in state.app.diary.dates() {
    pieces = state.app.diary.page(date)
    if pieces == state.saved.page(date) and pieces == on_disk.page(date) { continue }
    Console.print("{date}")
    for line in page.as_written(pieces).lines() {
      Console.print(printf.replace_control_chars(line))
    }

    for piece in pieces {
      if piece is :gap(gap) and gap.answer is some(answer) {
        Console.print(printf.replace_control_chars("  {gap.borrowed} → {answer}"))
      }

      if piece is :gap(gap) and gap.tried is some(tried) {
        Console.print(printf.replace_control_chars("  {gap.borrowed}, your try: {tried}"))
      }
    }
  }
}

fn report_kept_files(folder: Path, kept: KeptFolders) {
  for name in kept.names_from_this_run() {
    path: Path = "{folder}/{name}/diary.json"
    io.print_error("diary: something replaced diary.json. That file is kept as\n{path.display()}")
  }
}

fn save_at_end(folder: Path, edit state: State) {
  // A replacement is left in place just when she has changed nothing and it only goes further.
  claim every storage.replacement returned found {
    fails
      or found is not some(other)
      or (storage.save never called)
        == ((old state).is_unchanged() and other.continues(old state.saved.value))
  }

  // As at the day's turn, what leaving the screen does is no change of hers.
  was_unchanged = state.is_unchanged()
  state.app.leave_screen()
  found = storage.replacement(folder, state.file)
  if was_unchanged and found is some(other) and other.continues(state.saved.value) { return }
  save_changes(folder, edit state, is_replaced: found is not none) catch e {
    print_unsaved_pages(state, found else state.saved.value)
    report_kept_files(folder, state.app.kept)
    fail Failure { message: "can't save the diary, so any changed pages are printed above: {e}" }
  }
}

fn run(folder: Path, local_zone: zone.Zone) -> ui.Ending {
  _lock = storage.lock(folder) catch e {
    if e.reason is :busy {
      fail Failure { message: "this diary is already open in another window" }
    }

    fail Failure { message: "can't open the diary: {e}" }
  }

  (saved, file) = storage.load(folder) catch e {
    fail Failure { message: "can't read diary.json, so it's been left as it is: {e}" }
  }

  app = App {
    ..App.new(saved, now_in(local_zone), storage.load_sitting(folder)),
    kept: KeptFolders.new(storage.untold_folders(folder)),
  }

  var state = State { app, file, saved: Frozen.of(saved) }

  // Her writing is saved however the screen ends, even if the terminal breaks.
  var terminal_failure: Failure? = none
  ending = run_on_screen(folder, local_zone, edit state) catch e {
    terminal_failure = Failure { message: "can't use the terminal: {e}" }
    ui.Ending.interrupted
  }

  if terminal_failure is none { mark_told(folder, edit state) }
  save_at_end(folder, edit state)
  report_kept_files(folder, state.app.kept)
  save_sitting(folder, edit state)
  if terminal_failure is some(failure) { fail failure }
  ending
}

fn main() -> u8 {
  options = cli.read<Options>("diary") catch e { return cli.report(e) }
  folder = (options.folder?.path() else storage.usual_folder()) catch e {
    return io.report(2, "diary: {e}")
  }

  local_zone = zone.local(system.time_zone()) catch e { return io.report(2, "diary: {e}") }
  ending = run(folder, local_zone) catch e { return io.report(1, "diary: {e.message}") }
  match ending {
    :quit => 0
    :interrupted => 130  // as a shell reports Ctrl-C
  }
}
