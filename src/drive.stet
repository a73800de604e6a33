// What one walk of the drive saw. Everything else is worked out from this, with no more reading.
import system
import ./patterns { Name }

// These are positions in a Drive's lists, which are in the order of the walk. So a folder comes
// before everything that's in it.
pub type FolderId = Size
pub type FileId = Size

pub const top: FolderId = 0

pub data Folder {
  name: Name,
  parent: FolderId?,
  depth: Size,
  folders: List<FolderId> = [],
  files: List<FileId> = [],
  has_gap: Bool = false,        // some of its own entries weren't read
  has_gap_below: Bool = false,  // the same, or that's so of a folder somewhere inside it
}

// Anything that isn't a folder.
pub data File {
  name: Name,
  folder: FolderId,
  kind: system.FileKind = :file,
  size: Int = 0,
  modified: Int = 0,  // in seconds since 1970
}

// A link only points at a piece that's elsewhere, and a pipe or a device holds no measurement.
pub fn File.can_be_in_a_run(self) -> Bool { @kind is :file }

// A copy that's cut off leaves such a file, with the right name.
pub fn File.is_empty(self) -> Bool { @size == 0 }

// A part of the drive that wasn't read: one entry of a folder, or with no name, the folder itself.
pub data Gap { folder: FolderId, name: Name?, cause: GapCause }
pub type GapCause = unreadable(system.FsError) | gone | other_file_system

pub fn GapCause.text(self) -> Text {
  match self {
    :unreadable(reason) => "{reason}"
    :gone => "gone since it was listed, perhaps renamed or removed"
    :other_file_system => "on another file system"
  }
}

pub type Drive {
  pub readonly folders: List<Folder>,
  pub readonly files: List<File> = [],
  pub readonly gaps: List<Gap> = [],
}
  // A folder lists only what's in it, and comes after the folder that it's in.
  claim every id, folder in @folders {
    every inner in folder.folders { inner < @folders.size and @folders[inner].parent == id }
  }
  claim every id, folder in @folders {
    every file in folder.files { file < @files.size and @files[file].folder == id }
  }
  claim every id, folder in @folders {
    if folder.parent is some(parent) { parent < id }
  }

// The top folder's name matters because that folder may be a run itself.
pub fn Drive.new(top_name: [u8]) -> Drive {
  Drive { folders: [Folder { name: Name(top_name), parent: none, depth: 0 }] }
}

pub fn Drive.add_folder(edit self, parent: FolderId, name: [u8]) -> FolderId {
  id = @folders.size
  @folders.push(Folder { name: Name(name), parent, depth: @folders[parent].depth + 1 })
  @folders[parent].folders.push(id)
  id
}

pub fn Drive.add_file(edit self, take file: File) {
  @folders[file.folder].files.push(@files.size)
  @files.push(file)
}

pub fn Drive.add_gap(edit self, take gap: Gap) {
  @folders[gap.folder].has_gap = true
  var next: FolderId? = gap.folder
  while next is some(id) and not @folders[id].has_gap_below {
    @folders[id].has_gap_below = true
    next = @folders[id].parent
  }

  @gaps.push(gap)
}

// A drive with just these files and the folders around them, and the ids that its folders have
// here.
pub fn Drive.excerpt(self, files: [FileId]) -> (Drive, List<FolderId>) {
  var part = Drive(@folders[top].name.bytes), copies = Map.of_pairs([(top, top)])
  for id in files.sorted_by(id => (@files[id].folder, @files[id].name.bytes[..])) {
    file = @files[id]
    var uncopied = List<FolderId>(), folder = file.folder
    while not copies.has(folder) {
      uncopied.push(folder)
      folder = @folders[folder].parent else panic("the top has been copied")
    }

    var home = copies[folder]
    for inner in reverse uncopied {
      home = part.add_folder(home, @folders[inner].name.bytes)
      copies[inner] = home
    }

    part.add_file(File { ..file, folder: home })
  }

  (part, copies.keys())
}

// Takes a value for each folder, and gives those that have none the value of the nearest one above.
pub fn Drive.inherit(self, edit values: List<Size?>) {
  claim values.size == old values.size
  claim every id, value in values { value is none or @is_handed_down(old values, id, value) }

  for id, folder in @folders {
    if values[id] is none and folder.parent is some(parent) { values[id] = values[parent] }
  }
}

pub spec fn Drive.is_handed_down(self, given: [Size?], folder: Int, value: Size?) -> Bool {
  any above, own in given { own == value and @is_within(folder, above) }
}

pub spec fn Drive.is_within(self, folder: Int, outer: Int) -> Bool {
  decreases folder

  if folder == outer { return true }
  0 <= folder < @folders.size
    and @folders[folder].parent is some(parent)
    and parent < folder
    and @is_within(parent, outer)
}

// How many levels to go up from one folder, to reach a folder that has the other in it.
pub fn Drive.levels_up(self, from: FolderId, to: FolderId) -> Int {
  var here = from, there = to, levels = 0
  while here != there {
    if here > there {
      here = @folders[here].parent else panic("only the top has no parent, and its id is the least")
      levels += 1
    } else {
      there =
        @folders[there].parent else panic("only the top has no parent, and its id is the least")
    }
  }

  levels
}

// Returns the path from the top with a slash after each name, so the top's own is empty.
pub fn Drive.folder_path(self, folder: FolderId) -> List<u8> {
  var chain = List<FolderId>(), id = folder
  while @folders[id].parent is some(parent) {
    chain.push(id)
    id = parent
  }

  var path = List<u8>()
  for link in reverse chain {
    path.extend(@folders[link].name.bytes)
    path.push('/')
  }

  path
}

pub fn Drive.file_path(self, file: FileId) -> List<u8> {
  @folder_path(@files[file].folder) + @files[file].name.bytes
}

pub fn Drive.gap_path(self, gap: Gap) -> List<u8> {
  path = @folder_path(gap.folder)
  if gap.name is some(name) { path + name.bytes } else { path }
}
