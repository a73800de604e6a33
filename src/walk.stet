// Lists the drive, through open folder handles that can only read. It follows no link and opens no
// file, so a link can't lead it off the drive and a named pipe can't hold it up.
import file_details
import file_trees { WalkAction, WalkEntry }
import io
import system
import ./drive { Drive, File, FolderId, Gap }
import ./patterns { Name }

type Walk {
  drive: Drive,
  // The folders from the top down to the one that's being read.
  trail: List<FolderId> = [drive.top],
  only_device: Int?,
}

// Fails if the top folder can't be listed. What can't be read below it becomes a gap.
pub fn read_drive(path: Path, one_file_system: Bool) -> Drive {
  folder = io.Folder.open_to_read(path)
  real_path = system.raw_name_bytes(io.real_path(path))
  only_device = if one_file_system { some(file_details.metadata_of(folder).device) } else { none }
  var walk = Walk { drive: Drive(real_path.cut_last('/').1 else real_path), only_device }
  file_trees.walk_in(folder, entry => walk.visit(entry))
  walk.drive
}

fn Walk.visit(edit self, entry: WalkEntry) -> WalkAction {
  match entry.event {
    :found(_) => return @add(entry)
    :failed(reason) => @add_failure(entry, reason)
    :leaving(..) => {}
  }

  :skip
}

fn Walk.add(edit self, entry: WalkEntry) -> WalkAction {
  @trail.truncate(entry.depth)
  folder = @trail[entry.depth - 1]
  found = file_trees.metadata_of(entry) catch e {
    @drive.add_gap(Gap { folder, name: Name(entry.name), cause: :unreadable(e.reason) })
    return :skip
  }

  metadata = found else return :skip  // It has gone since its folder was listed.
  if metadata.kind is not :folder {
    @drive.add_file(File {
      name: Name(entry.name),
      folder,
      kind: metadata.kind,
      size: metadata.size,
      modified: metadata.modified.seconds,
    })

    return :skip
  }

  if entry.event is not :found(:folder) {
    // It was a file when it was listed, so the walk won't enter it.
    @drive.add_gap(Gap { folder, name: Name(entry.name), cause: :unreadable(:changed) })
    return :skip
  }

  id = @drive.add_folder(folder, entry.name)
  if @only_device is some(device) and metadata.device != device {
    @drive.add_gap(Gap { folder: id, name: none, cause: :other_file_system })
    return :skip
  }

  @trail.push(id)
  :enter
}

// The entry is either a folder that we meant to enter, or one that couldn't even be examined.
fn Walk.add_failure(edit self, entry: WalkEntry, reason: system.FsError) {
  cause = drive.GapCause.unreadable(reason)
  if @trail.get(entry.depth) is some(id) and @drive.folders[id].name.bytes == entry.name {
    @drive.add_gap(Gap { folder: id, name: none, cause })
  } else {
    @drive.add_gap(Gap { folder: @trail[entry.depth - 1], name: Name(entry.name), cause })
  }
}
