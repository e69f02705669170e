// Keeps the diary in one file, which each save replaces whole, and her last sitting in another.
import file_details
import io
import json
import settings
import ./diary { Diary }
import ./kept { KeptFolders }
import ./sitting { Sitting }

pub fn usual_folder() -> Path {
  settings.path("XDG_DATA_HOME/borrowed-words")
    else settings.path("LOCALAPPDATA/borrowed-words")
    else settings.path("HOME/.local/share/borrowed-words")
    else fail settings.invalid("HOME", "it isn't set, so name a folder for the diary")
}

// Hold this for as long as the diary is open, or two copies of the program would save over each
// other's writing.
pub fn lock(folder: Path) -> io.Lock {
  claim if succeeds { io.lock returned _ }

  io.make_folders(folder)
  io.lock("{folder}/", 0s)
}

// What this run of the program knows of diary.json. The lock doesn't keep a synced folder or a
// restored backup from replacing it.
pub type DiaryFile {
  // The diary as it was loaded, or as of the last save that succeeded.
  pub readonly saved: Frozen<Diary>,
  // The bytes that were last read there or written. After a failed save it could be either.
  known: List<Frozen<List<u8>>> = [],
}

fn read_diary(folder: Path) -> List<u8>? {
  // Only a missing file is taken for no file.
  claim if succeeds {
    if result is some(contents) {
      io.read returned contents
    } else {
      any io.read failed problem { problem.reason is :missing }
    }
  }

  io.read("{folder}/diary.json") catch io.Error { reason: :missing, .. } { none }
}

pub fn load(folder: Path) -> DiaryFile {
  // Only a missing file is taken for a new diary.
  claim if succeeds {
    every io.read failed problem { problem.reason is :missing }
  }

  claim if succeeds { json.decode_saved never failed }
  claim if succeeds {
    io.read failed _ or any json.decode_saved<Diary> returned diary { diary == result.saved.value }
  }

  contents = read_diary(folder) else return DiaryFile { saved: Frozen.of(Diary.new()) }
  DiaryFile { saved: Frozen.of(json.decode_saved<Diary>(contents)), known: [Frozen.of(contents)] }
}

fn DiaryFile.knows(self, contents: [u8]) -> Bool { @known.any(known => known.value == contents) }

// What the next start would find in diary.json.
pub type Found =
  // It's surely the file that was loaded or last saved.
  | own_file
  | replacement(Diary)
  // The file is missing or damaged, or can't be read.
  | no_diary

pub fn look(folder: Path, file: DiaryFile) -> Found {
  contents = (read_diary(folder) catch _ { none }) else return :no_diary
  if file.known is [only] and contents == only.value { return :own_file }
  diary = json.decode_saved<Diary>(contents) catch _ { return :no_diary }
  :replacement(diary)
}

// Only she can read the file, whoever else can see the folder. If another file has to be set aside
// first, its folder is added to `kept`, even if the save then fails.
pub fn save(folder: Path, diary: Diary, edit file: DiaryFile, edit kept: KeptFolders) {
  claim if succeeds { io.save_private returned _ }
  claim never uses files except [files.read, io.save_private, keep]

  // A file that something else put there is never saved over until it has been kept.
  claim before io.save_private(_, _) {
    read_diary returned _ and every read_diary returned found {
      if found is some(contents) { (old file).knows(contents) or keep(_, contents) returned _ }
    }
  }

  // This is slow, so it comes before the look at the file, and not between that and the save.
  encoded = Frozen.of(json.encode(diary).into_bytes())
  if read_diary(folder) is some(found) {
    if not file.knows(found) { kept.add(keep(folder, found)) }
    file.known = [Frozen.of(found), encoded]
  } else {
    file.known = [encoded]
  }

  io.save_private("{folder}/diary.json", encoded.value)
  file = DiaryFile { saved: Frozen.of(diary), known: [encoded] }
}

// Saves these bytes as the diary of a new folder inside hers, and returns that folder's name.
fn keep(folder: Path, contents: [u8]) -> Text {
  claim if succeeds {
    io.save_new_private(_, contents, _) returned _ and io.sync returned _
  }

  // However the program stops, there's no copy that the next start wouldn't find.
  claim before io.save_new_private(_, _, _) { mark_untold returned _ }

  var number = 1
  while io.exists("{folder}/other-{number}") { number += 1 }
  name = "other-{number}"
  other: Path = "{folder}/{name}"
  file_details.make_folder(other, 0o700, durable: false)
  {
    mark_untold(folder, name)
    io.save_new_private("{other}/diary.json", contents)
    io.sync(folder)
  } catch e {
    // Otherwise each try would use up a number. But a file that was there already isn't ours.
    if e.reason is not :exists { as_cleanup(() => io.remove_tree(other, durable: false)) }
    fail e
  }

  name
}

// This empty file stays beside a kept diary until she has been told where that is.
fn untold_mark(folder: Path, name: Str) -> Path { "{folder}/{name}/untold" }

fn mark_untold(folder: Path, name: Str) {
  claim if succeeds { io.save_new returned _ }

  io.save_new(untold_mark(folder, name), "")
}

pub fn mark_told(folder: Path, name: Str) { io.remove(untold_mark(folder, name)) }

// The kept folders that she hasn't been told of. One that can't be looked at keeps its mark for a
// later start, and doesn't keep her from writing.
pub fn untold_folders(folder: Path) -> List<Text> {
  names = io.list_names(folder) catch _ { return [] }
  names.filter(name => is_untold(folder, name) catch _ { false })
}

fn is_untold(folder: Path, name: Str) -> Bool {
  name.starts_with("other-")
    and io.exists(untold_mark(folder, name))
    and io.exists("{folder}/{name}/diary.json")
}

// The sitting changes with every key, so it's kept apart, and just reading her diary doesn't
// rewrite it. It matters for only an hour, so a file that can't be read doesn't keep her from
// writing.
pub fn load_sitting(folder: Path) -> Sitting? {
  json.decode_saved<Sitting>(io.read("{folder}/sitting.json")) catch _ { none }
}

pub fn save_sitting(folder: Path, sitting: Sitting) {
  io.save_private("{folder}/sitting.json", json.encode(sitting))
}
