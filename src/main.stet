// diary [FOLDER]
//
// A language learner's diary, on the whole terminal. It's saved as it changes.
import cli
import io
import printf
import screen_io { ScreenIo }
import system
import terminal
import time { Date }
import zone
import extra/term_ui as ui
import ./app { App }
import ./box { AnswerBox }
import ./desk { Desk }
import ./diary { Diary }
import ./editor { Editor }
import ./kept { KeptFolders }
import ./page { Piece }
import ./saving { Saver }
import ./sitting { Now }
import ./storage
import ./view

// No new screen can get around the claims on the functions that make these calls.
claim never uses Diary.record_success except [AnswerBox.check]
claim never uses Diary.record_typed except [Desk.record_typed]
claim never uses Diary.write except [Desk.handle, Desk.leave]
claim never uses App.pass_time except [Saver.pass_time]

claim never uses Editor.type_char except [
  Desk.handle_on_page,
  Desk.close_box,
  Desk.page_to_save,
  AnswerBox.edit_text,
]

// A diary that couldn't be read, or that another copy of the program has, is never saved over.
claim before storage.load(folder) { storage.lock(folder) returned _ }
claim before storage.save(_, _, _, _) { storage.load returned _ }
claim before storage.save_sitting(_, _) { storage.load returned _ }

claim never uses files except [
  files.read,
  storage.lock,
  storage.save,
  storage.save_sitting,
  storage.mark_told,
]

// A diary in your new language, with words borrowed from your old one.
data Options {
  folder: cli.File?,  // where the diary is kept, if not in ~/.local/share/borrowed-words
}

Options is cli.Cli { folder as "FOLDER" }

// How long the program has to finish after a signal such as SIGTERM.
const time_to_stop = 5s
const save_interval = 1s

type Failure { message: LogLine }

type State { app: App, saver: Saver }

fn now_in(local_zone: zone.Zone) -> Now {
  moment = Clock.now()
  Now { moment, date: local_zone.to_local(moment).date }
}

// Takes over the terminal, runs the view until it ends, and then puts the terminal back.
fn run_on_screen(folder: Path, local_zone: zone.Zone, edit state: State) -> ui.Ending {
  // With the mouse off, text can be selected and copied as usual.
  options = ui.Options { uses_mouse: false }
  (ending, received) = terminal.full_screen(time_to_stop, screen => with ScreenIo = screen.io() {
    ui.run(edit state, options, (edit draft, edit provider) => with ui.View = edit provider {
      // The save's timer makes this run every second, so the day also turns while she's away.
      draft.saver.pass_time(folder, edit draft.app, now_in(local_zone))
      view.show(edit draft.app)
      if ui.every("save", save_interval) { draft.saver.autosave(folder, edit draft.app) }
    })
  })

  // If a signal stopped the program, it exits by that signal once main has returned.
  if received is some(signal) { Signals.exit_with_signal(signal) }
  ending
}

fn print_page(date: Date, pieces: [Piece]) {
  Console.print("{date}")
  for line in page.as_written(pieces).lines() { Console.print(printf.replace_control_chars(line)) }
  for piece in pieces {
    if piece is :gap(gap) and gap.answer is some(answer) {
      Console.print(printf.replace_control_chars("  {gap.borrowed} → {answer}"))
    }

    if piece is :gap(gap) and gap.tried is some(tried) {
      Console.print(printf.replace_control_chars("  {gap.borrowed}, your try: {tried}"))
    }
  }
}

fn report_kept_files(folder: Path, kept: KeptFolders) {
  for name in kept.names_from_this_run() {
    path: Path = "{folder}/{name}/diary.json"
    io.print_error("diary: something replaced diary.json. That file is kept as\n{path.display()}")
  }
}

fn save_and_report(folder: Path, edit state: State) {
  state.saver.save_at_end(folder, edit state.app) catch unsaved {
    for date in unsaved.dates { print_page(date, state.app.diary.page(date)) }
    report_kept_files(folder, state.app.kept)
    fail Failure {
      message: "can't save the diary, so any changed pages are printed above: {unsaved.cause}",
    }
  }

  report_kept_files(folder, state.app.kept)
  state.saver.save_sitting(folder, state.app.sitting())
}

fn run(folder: Path, local_zone: zone.Zone) -> ui.Ending {
  _lock = storage.lock(folder) catch e {
    if e.reason is :busy {
      fail Failure { message: "this diary is already open in another window" }
    }

    fail Failure { message: "can't open the diary: {e}" }
  }

  file = storage.load(folder) catch e {
    fail Failure { message: "can't read diary.json, so it's been left as it is: {e}" }
  }

  app = App {
    ..App.new(file.saved.value, now_in(local_zone), storage.load_sitting(folder)),
    kept: KeptFolders.new(storage.untold_folders(folder)),
  }

  var state = State { app, saver: Saver.new(file) }

  // Her writing is saved however the screen ends, even if the terminal breaks.
  var terminal_failure: Failure? = none
  ending = run_on_screen(folder, local_zone, edit state) catch e {
    terminal_failure = Failure { message: "can't use the terminal: {e}" }
    ui.Ending.interrupted
  }

  if terminal_failure is none { saving.mark_told(folder, edit state.app) }
  save_and_report(folder, edit state)
  if terminal_failure is some(failure) { fail failure }
  ending
}

fn main() -> u8 {
  options = cli.read<Options>("diary") catch e { return cli.report(e) }
  folder = (options.folder?.path() else storage.usual_folder()) catch e {
    return io.report(2, "diary: {e}")
  }

  local_zone = zone.local(system.time_zone()) catch e { return io.report(2, "diary: {e}") }
  ending = run(folder, local_zone) catch e { return io.report(1, "diary: {e.message}") }
  match ending {
    :quit => 0
    :interrupted => 130  // as a shell reports Ctrl-C
  }
}
