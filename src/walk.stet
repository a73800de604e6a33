// Lists the drive, through open folder handles that can only read. It follows no link and opens no
// file, so a link can't lead it off the drive and a named pipe can't hold it up.
//
// It doesn't use file_trees, whose walk passes over a folder that has gone without saying so.
import file_details
import io
import system
import unix { Entry, Metadata }
import ./drive { Drive, File, FolderId, Gap, GapCause }
import ./patterns { Name }

// Besides the top, only the innermost folders are kept open, since a process can't open many files.
const most_open = 64

// A folder that's being read.
type Level {
  id: FolderId,
  metadata: Metadata,
  folder: io.Folder?,
  left: List<Entry>,  // the entries whose turn hasn't come, with the next one last
}

type Walk {
  drive: Drive,
  trail: List<Level> = [],  // from the top down
  only_device: Int?,
}

// Fails if the top folder can't be listed. What can't be read below it becomes a gap.
pub fn read_drive(path: Path, one_file_system: Bool) -> Drive {
  folder = io.Folder.open_to_read(path)
  real_path = system.raw_name_bytes(io.real_path(path))
  metadata = file_details.metadata_of(folder)
  only_device = if one_file_system { some(metadata.device) } else { none }
  var walk = Walk { drive: Drive(real_path.cut_last('/').1 else real_path), only_device }
  walk.enter(drive.top, metadata, folder)
  while not walk.trail.is_empty() { walk.step() }
  walk.drive
}

fn Walk.enter(edit self, id: FolderId, metadata: Metadata, take folder: io.Folder) {
  left = list(folder)
  @trail.push(Level { id, metadata, folder, left })
  @close_outside(@trail.size - 1)
}

fn list(folder: io.Folder) -> List<Entry> {
  var entries = List<Entry>()
  loop {
    batch = match FileInfo.read_names(folder.handle, false) {
      :ok(listed) => listed
      :failed(reason) => fail folder.error("", reason)
    }

    if batch.is_empty() { break }
    entries.append(batch)
  }

  // Some file systems don't list kinds, and it's too late to ask once an entry has gone.
  for edit entry in entries {
    if entry.kind is :unknown and examine(folder, entry.name) is :ok(metadata) {
      entry.kind = metadata.kind
    }
  }

  entries.sort_with((a, b) => a.name > b.name)
  entries
}

fn examine(folder: io.Folder, name: [u8]) -> FileInfo.stat {
  FileInfo.stat(folder.handle.entry(name), false)
}

// Visits the next entry of the innermost folder, or else leaves that folder.
fn Walk.step(edit self) {
  depth = @trail.size - 1
  entry = @trail[depth].left.pop() else return @trail.truncate(depth)
  if @reopen(depth) is some(cause) {
    @drive.add_gap(Gap { folder: @trail[depth].id, name: none, cause })
    @trail.truncate(depth)
  } else {
    @visit(entry, depth)
  }
}

fn Walk.visit(edit self, entry: Entry, depth: Size) {
  parent = @trail[depth].id
  found = match examine(@opened(depth), entry.name) {
    :ok(metadata) => some(metadata)
    :failed(:missing) => none
    :failed(reason) => {
      return @drive.add_gap(Gap {
        folder: parent,
        name: Name(entry.name),
        cause: :unreadable(reason),
      })
    }
  }

  was_folder = entry.kind is :folder | :unknown
  if was_folder and found?.kind != :folder {
    @drive.add_gap(Gap { folder: @drive.add_folder(parent, entry.name), name: none, cause: :gone })
  }

  metadata = found else return
  if metadata.kind is not :folder {
    @drive.add_file(File {
      name: Name(entry.name),
      folder: parent,
      kind: metadata.kind,
      size: metadata.size,
      modified: metadata.modified.seconds,
    })
  } else if was_folder {
    @visit_folder(@drive.add_folder(parent, entry.name), metadata, depth)
  } else {
    @drive.add_gap(Gap { folder: parent, name: Name(entry.name), cause: :unreadable(:changed) })
  }
}

fn Walk.visit_folder(edit self, id: FolderId, metadata: Metadata, depth: Size) {
  if @only_device is some(device) and metadata.device != device {
    return @drive.add_gap(Gap { folder: id, name: none, cause: :other_file_system })
  }

  @enter(id, metadata, @open_below(depth, id)) catch e {
    @drive.add_gap(Gap { folder: id, name: none, cause: cause_of(e) })
  }
}

// Why a folder couldn't be opened or listed. A file or a link may have taken its name.
fn cause_of(error: io.Error) -> GapCause {
  if error.reason is :missing | :not_folder | :link { :gone } else { :unreadable(error.reason) }
}

fn Walk.opened(self, depth: Size) -> read io.Folder {
  @trail[depth].folder else panic("a folder is reopened before it's used")
}

// If the system allows fewer open files than we keep, an outer folder is closed to make room.
fn Walk.open_below(edit self, depth: Size, id: FolderId) -> io.Folder {
  name = system.decode_file_name(@drive.folders[id].name.bytes)
  loop {
    return @opened(depth).subfolder(name) catch e {
      if e.reason is not :too_many or depth == 0 { fail e }
      edit outer = @trail[1..depth].first_where(level => level.folder is not none) else fail e
      outer.folder = none
      continue
    }
  }
}

fn Walk.close_outside(edit self, depth: Size) {
  if depth > most_open { @trail[depth - most_open].folder = none }
}

// Opens the folder at that depth if it was closed, or else says why the rest of it can't be read.
fn Walk.reopen(edit self, depth: Size) -> GapCause? {
  nearest =
    @trail.find_last_where(level => level.folder is not none) else panic("the top stays open")
  for next in nearest + 1..=depth {
    folder = @open_below(next - 1, @trail[next].id) catch e { return cause_of(e) }
    metadata = file_details.metadata_of(folder) catch e { return cause_of(e) }
    if not metadata.is_same_file(@trail[next].metadata) { return :gone }
    @trail[next].folder = folder
    @close_outside(next)
  }

  none
}
