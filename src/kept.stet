// The folders, such as other-1, that keep the files which were found in diary.json's place, and
// whether she has been told of each.

type Notice =
  | unseen
  // She has pressed a key while the screen named it, but the next start would name it again.
  | seen
  | marked_told

data Folder { name: Text, is_from_this_run: Bool, notice: Notice }

pub type KeptFolders { folders: List<Folder> }

// `untold` has the folders that an earlier run kept without telling her. Starting the program
// counts as a key, so she has now seen them.
pub fn KeptFolders.new(untold: [Text] = []) -> KeptFolders {
  KeptFolders {
    folders: untold.map(name => Folder { name, is_from_this_run: false, notice: :seen }),
  }
}

pub fn KeptFolders.add(edit self, take name: Text) {
  @folders.push(Folder { name, is_from_this_run: true, notice: :unseen })
}

// The screen names all of these.
pub fn KeptFolders.names(self) -> List<Text> { @folders.map(folder => folder.name) }

pub fn KeptFolders.names_from_this_run(self) -> List<Text> {
  @folders.filter(folder => folder.is_from_this_run).map(folder => folder.name)
}

pub fn KeptFolders.notice_key(edit self) {
  for edit folder in @folders {
    if folder.notice is :unseen { folder.notice = :seen }
  }
}

// Returns the folders that she has seen since the last call, for the caller to mark as told.
pub fn KeptFolders.take_seen(edit self) -> List<Text> {
  var names = List<Text>()
  for edit folder in @folders {
    if folder.notice is not :seen { continue }
    folder.notice = :marked_told
    names.push(folder.name)
  }

  names
}
