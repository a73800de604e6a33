// Tries moves on a copy of what the walk saw, and surveys it again. A piece can change any run that
// it leaves or lands near, in all the ways that claims are settled, so nothing less would be sure.
import ./candidates { Place }
import ./destinations { Destination }
import ./drive { Drive, File, FileId, FolderId }
import ./instruments { InstrumentId }
import ./inventory { Inventory }
import ./settle { RunId }
import ./survey { Survey }

pub data Move {
  run: RunId,
  file: FileId,
  to: Destination,
  minutes: Int,
  giver: RunId? = none,  // the other run that has the file as a member
}

pub type Stage {
  pub readonly found: read Survey,
  // It has each piece twice: where it is, and where it would go. The latter are its last files.
  pub readonly drive: Drive,
  pub readonly movers: Map<FileId, RunId> = Map(),  // for both, the run that the move is for
  pub readonly obstructed: Set<RunId> = Set(),      // those that need a name that's already taken
  sizes: Map<RunId, Int> = Map(),                   // how many files `owner` gives each run
}

// A folder, and a name in it.
type Entry = (FolderId, List<u8>)

// No two of the moves may be of one file.
pub fn Stage.new(found: Survey, moves: [Move]) -> Stage {
  var stage = Stage { found, drive: found.drive }, made = Map<Entry, FolderId>()
  taken = entries_in(found.drive, Set.of(moves.map(move => move.to.folder)))
  for move in moves {
    first_new = move.to.new_folders.first() else move.to.name
    if taken.has((move.to.folder, first_new.bytes)) { stage.obstructed.add(move.run) }
    var folder = move.to.folder
    for name in move.to.new_folders {
      entry = (folder, name.bytes)
      folder = made.get(entry) else stage.drive.add_folder(folder, name.bytes)
      made[entry] = folder
    }

    stage.movers[move.file] = move.run
    stage.movers[stage.drive.files.size] = move.run
    stage.drive.add_file(File { ..found.drive.files[move.file], name: move.to.name, folder })
  }

  stage.sizes = stage.count_by_owner(stage.all_files())
  stage
}

fn entries_in(seen: Drive, folders: Set<FolderId>) -> Set<Entry> {
  var entries = Set<Entry>()
  for id in folders {
    for file in seen.folders[id].files { entries.add((id, seen.files[file].name.bytes)) }
    for inner in seen.folders[id].folders { entries.add((id, seen.folders[inner].name.bytes)) }
  }

  entries
}

pub fn Stage.all_files(self) -> List<FileId> { List.filled_by(@drive.files.size, file => file) }

fn Stage.is_arrival(self, file: FileId) -> Bool { file >= @found.drive.files.size }

// The run that has the file as a member, or that would once it's moved. An empty one counts too,
// since the run may have won by it.
pub fn Stage.owner(self, file: FileId) -> RunId? {
  if @is_arrival(file) { return @movers[file] }
  held = try @found.inventory.holdings[file]
  if held.kind is :extra { none } else { held.run }
}

fn Stage.count_by_owner(self, files: [FileId]) -> Map<RunId, Int> {
  var counts = Map<RunId, Int>()
  for run in files.filter_map(file => @owner(file)) { counts.increment(run) }
  counts
}

// Makes the moves of those runs, on a drive that has only these of the stage's files. Of the runs
// whose members are all there, returns those that ought to be complete and aren't. It adds those
// that would overwrite another's piece.
pub fn Stage.harmed(self, files: [FileId], moving: Set<RunId>) -> Set<RunId> {
  listed = @found.inventory
  var harmed = Set<RunId>()
  for run, count in @count_by_owner(files) {
    if count == @sizes[run] and (listed.is_complete(run) or moving.has(run)) { harmed.add(run) }
  }

  present = files.filter(file => {
    @is_arrival(file) == (@movers.get(file) is some(run) and moving.has(run))
  })

  complete = @complete_runs(present)
  harmed.retain(run => not complete.has((listed.runs[run].place, listed.runs[run].instrument)))
  arrivals = present.filter(file => @is_arrival(file))
  harmed.extend(@clashing(arrivals).map(file => @movers[file]))
  harmed
}

fn Stage.complete_runs(self, files: [FileId]) -> Set<(Place, InstrumentId)> {
  (after, folders) = @drive.excerpt(files)
  listed = Inventory(settle.settle(after, @found.lab), @found.lab)
  var complete = Set<(Place, InstrumentId)>()
  for id, run in listed.runs {
    place = Place { ..run.place, folder: folders[run.place.folder] }
    if listed.is_complete(id) { complete.add((place, run.instrument)) }
  }

  complete
}

// The pieces whose new name is that of an earlier one, or of a folder that has to be made.
fn Stage.clashing(self, arrivals: [FileId]) -> List<FileId> {
  var taken = Set<Entry>()
  for file in arrivals {
    var folder = @drive.files[file].folder
    while folder >= @found.drive.folders.size and @drive.folders[folder].parent is some(parent) {
      taken.add((parent, @drive.folders[folder].name.bytes))
      folder = parent
    }
  }

  arrivals.filter(file => not taken.add((@drive.files[file].folder, @drive.files[file].name.bytes)))
}
