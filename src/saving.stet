// When the diary is saved, and when a copy that has replaced diary.json is left in place instead.
import io
import time { Date }
import ./app { App }
import ./diary { Diary }
import ./sitting { Now, Sitting }
import ./storage { DiaryFile, Found }

pub type Saver {
  file: DiaryFile,
  // Whatever differs from this is a change of hers. A save moves it on, and so does a turn of the
  // day that's left unsaved for the sake of a later copy.
  baseline: Frozen<Diary>,
  saved_sitting: Sitting? = none,
}

// The last save failed. These are the dates of the pages that may be lost.
pub data Unsaved { dates: List<Date>, cause: io.Error }

pub fn Saver.new(take file: DiaryFile) -> Saver { Saver { baseline: file.saved, file } }

fn Saver.has_changes(self, app: App) -> Bool {
  app.save_problem is not none or app.diary != @baseline.value
}

// What's been found stays in place if she has changed nothing and it only goes further. Ask before
// the screen is left: that may count a last word or close a bracket, which is no change of hers.
fn Saver.gives_way_to(self, found: Found, app: App) -> Bool {
  not @has_changes(app) and match found {
    :own_file => false
    :replacement(other) => other.continues(@file.saved.value)
    :no_diary => @file.saved.is_empty()
  }
}

// `is_replaced` says that diary.json is no longer the file that was saved.
fn Saver.save_changes(edit self, folder: Path, edit app: App, is_replaced: Bool = false) {
  claim identical(app.diary, old app.diary)
  claim if succeeds {
    (not is_replaced and old app.save_problem is none and app.diary == old @file.saved.value)
      or storage.save(_, app.diary, _, _) returned _
  }

  claim if fails { identical(@file.saved.value, old @file.saved.value) }

  // A save that failed may still have replaced the file.
  if not is_replaced and app.save_problem is none and app.diary == @file.saved.value { return }
  storage.save(folder, app.diary, edit @file, edit app.kept)
  @baseline = @file.saved
  app.save_problem = none
}

// A failure isn't shown, since it loses none of her writing. The next call tries again.
pub fn Saver.save_sitting(edit self, folder: Path, sitting: Sitting) {
  if sitting == @saved_sitting { return }
  storage.save_sitting(folder, sitting) catch _ { return }
  @saved_sitting = sitting
}

// A failure isn't shown, since she's then just told again.
pub fn mark_told(folder: Path, edit app: App) {
  for name in app.kept.take_seen() {
    storage.mark_told(folder, name) catch _ {}
  }
}

// She can go on writing after a failure, and the next call tries again.
pub fn Saver.autosave(edit self, folder: Path, edit app: App) {
  claim if storage.save failed _ { app.save_problem is not none }

  mark_told(folder, edit app)
  if @has_changes(app) {
    @save_changes(folder, edit app) catch e { app.save_problem = "{e.unquoted()}" }
  }

  @save_sitting(folder, app.sitting())
}

// As `App.pass_time`, but a turn of the day isn't saved over a later copy.
pub fn Saver.pass_time(edit self, folder: Path, edit app: App, now: Now) {
  is_turning = app.sitting().day_at(now) != app.today
  gives_way = is_turning and @gives_way_to(storage.look(folder, @file), app)
  app.pass_time(now)
  if gives_way { @baseline = Frozen.of(app.diary) }
}

pub fn Saver.save_at_end(edit self, folder: Path, edit app: App) {
  // A replacement is left in place just when she has changed nothing and it only goes further.
  claim every storage.look returned found {
    fails
      or found is not :replacement(other)
      or (storage.save never called)
        == (not (old self).has_changes(old app) and other.continues(old @file.saved.value))
  }

  // A missing or damaged file is left just when she has nothing to put there.
  claim every storage.look returned found {
    fails
      or found is not :no_diary
      or (storage.save never called)
        == (not (old self).has_changes(old app) and (old @file).saved.is_empty())
  }

  found = storage.look(folder, @file)
  gives_way = @gives_way_to(found, app)
  app.leave_screen()
  if gives_way { return }
  @save_changes(folder, edit app, is_replaced: found is not :own_file) catch cause {
    fail Unsaved { dates: @unsaved_dates(app.diary, found), cause }
  }
}

// The pages that have changed since the last save, or that diary.json lacks.
fn Saver.unsaved_dates(self, diary: Diary, found: Found) -> List<Date> {
  diary.dates().filter(date => {
    pieces = diary.page(date)
    pieces != @file.saved.page(date) or match found {
      :own_file => false
      :replacement(other) => pieces != other.page(date)
      :no_diary => not pieces.is_empty()
    }
  })
}
