// Finds everything on the drive that could be a given member of an instrument's run, wherever it
// has been dragged to.
import system
import unicode
import ./candidates { Place }
import ./drive { Drive, File, FileId, FolderId }
import ./instruments { Instrument, MemberId }
import ./naming { Naming }
import ./patterns { Glob, NamePattern, PathPattern }

pub data Piece {
  file: FileId,
  // If the member is a folder, this is the piece, and `file` is one below it that stands for it.
  folder: FolderId? = none,
  // The name of the run that it seems to come from, going by its own name or its folder's.
  name_key: Text?,
  naming: Naming,  // by the member's pattern, as if that ended where the piece is
}

// Names that differ only in case, or in how an accent is encoded, have the same key.
pub fn shared_name_key(name: [u8]) -> Text { unicode.name_key(system.decode_file_name(name)) }

// A number says nothing, since many instruments number the folders of every sample from 1.
fn folder_name_key(seen: Drive, folder: FolderId) -> Text? {
  name = seen.folders[folder].name.bytes
  if name.all(byte => byte.is_digit()) { none } else { shared_name_key(name) }
}

pub fn run_name_key(seen: Drive, place: Place) -> Text? {
  name = place.shared_name else return folder_name_key(seen, place.folder)
  shared_name_key(name)
}

// A piece is listed once for each way in which it fits.
pub fn find(seen: Drive, instrument: Instrument, member: MemberId) -> List<Piece> {
  match instrument.layout {
    :shared_name(choices) => {
      choices
        .filter(choice => choice.member == member)
        .flat_map(choice => by_shared_name(seen, choice.pattern))
    }
    :folder(_, choices) => {
      choices
        .filter(choice => choice.member == member)
        .flat_map(choice => by_path(seen, choice.pattern))
    }
  }
}

fn can_be_a_piece(file: File) -> Bool { file.can_be_in_a_run() and not file.is_empty() }

fn by_shared_name(seen: Drive, pattern: NamePattern) -> List<Piece> {
  var found = List<Piece>()
  for id, file in seen.files {
    if not can_be_a_piece(file) { continue }
    for name in pattern.run_names(file.name) {
      naming = pattern.naming(seen.folders[file.folder].depth)
      found.push(Piece { file: id, name_key: shared_name_key(name), naming })
    }
  }

  found
}

// Only the last name of the path has to match, since a piece may have been dragged without the
// folders around it. But if that name is all wildcards, so does the one before it, and so on.
fn by_path(seen: Drive, pattern: PathPattern) -> List<Piece> {
  name = pattern.file else return folders_by_path(seen, pattern)
  var found = List<Piece>()
  for id, file in seen.files {
    if not can_be_a_piece(file) or not name.matches(file.name) { continue }
    home = climb(seen, file.folder, pattern.folders, pattern.spelled_depth()) else continue
    naming = pattern.naming(seen.folders[file.folder].depth - pattern.folders.size)
    found.push(Piece { file: id, name_key: folder_name_key(seen, home), naming })
  }

  found
}

fn folders_by_path(seen: Drive, pattern: PathPattern) -> List<Piece> {
  path = pattern.folders
  (name, above) = (path[path.size - 1], path[..path.size - 1])
  var found = List<Piece>()
  for id, folder in seen.folders {
    parent = folder.parent else continue
    if not name.matches(folder.name) { continue }
    home = climb(seen, parent, above, pattern.spelled_depth()) else continue
    file = files_below(seen, id).min() else continue
    naming = pattern.naming(folder.depth - path.size)
    found.push(Piece { file, folder: id, name_key: folder_name_key(seen, home), naming })
  }

  found
}

// Goes up past those of the path's folders that are still around a piece. Returns none if all that
// matched is wildcards, going by the pattern's `spelled_depth`.
fn climb(seen: Drive, start: FolderId, path: [Glob], spelled_depth: Size) -> FolderId? {
  var folder = start, unmatched = path.size
  for step in reverse path {
    if not step.matches(seen.folders[folder].name) { break }
    folder = seen.folders[folder].parent else break
    unmatched -= 1
  }

  if unmatched < spelled_depth { folder } else { none }
}

// The files that could fill a required member that's this folder.
pub fn files_below(seen: Drive, folder: FolderId) -> List<FileId> {
  candidates.files_matching(seen, folder, PathPattern { folders: [], file: none })
    .filter(file => can_be_a_piece(seen.files[file]))
}

pub fn Piece.path(self, seen: Drive) -> List<u8> {
  if @folder is some(folder) { seen.folder_path(folder) } else { seen.file_path(@file) }
}
