// Keeps the diary in one file, which each save replaces whole, and her last sitting in another.
import io
import json
import settings
import ./diary { Diary }
import ./sitting { Sitting }

pub fn usual_folder() -> Path {
  settings.path("XDG_DATA_HOME/borrowed-words")
    else settings.path("LOCALAPPDATA/borrowed-words")
    else settings.path("HOME/.local/share/borrowed-words")
    else fail settings.invalid("HOME", "it isn't set, so name a folder for the diary")
}

// Hold this for as long as the diary is open, or two copies of the program would save over each
// other's writing.
pub fn lock(folder: Path) -> io.Lock {
  claim if succeeds { io.lock returned _ }

  io.make_folders(folder)
  io.lock("{folder}/", 0s)
}

pub fn load(folder: Path) -> Diary {
  // Only a missing file is taken for a new diary.
  claim if succeeds {
    every io.read failed problem { problem.reason is :missing }
  }

  claim if succeeds { json.decode_saved never failed }
  claim if succeeds { io.read failed _ or json.decode_saved<Diary> returned result }

  saved = io.read("{folder}/diary.json") catch io.Error { reason: :missing, .. } {
    return Diary.new()
  }

  json.decode_saved<Diary>(saved)
}

// Only she can read the file, whoever else can see the folder.
pub fn save(folder: Path, diary: Diary) {
  claim if succeeds { io.save_private returned _ }
  claim never uses files except [io.save_private]

  io.save_private("{folder}/diary.json", json.encode(diary))
}

// The sitting changes with every key, so it's kept apart, and just reading her diary doesn't
// rewrite it. It matters for only an hour, so a file that can't be read doesn't keep her from
// writing.
pub fn load_sitting(folder: Path) -> Sitting? {
  json.decode_saved<Sitting>(io.read("{folder}/sitting.json")) catch _ { none }
}

pub fn save_sitting(folder: Path, sitting: Sitting) {
  io.save_private("{folder}/sitting.json", json.encode(sitting))
}
