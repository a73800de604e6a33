// Keeps the pieces for one member, and says which of them a run may be offered.
//
// A wrong description can make every run on a drive incomplete, so we don't compare each run with
// each piece. Pieces that are alike share a shelf, in order of time and of place, and a shelf is
// either open to a run or it isn't.
import ./drive { FolderId }
import ./instruments { Instrument }
import ./labels { Label, Search }
import ./pieces { Piece }
import ./seekers { Seeker }

pub type ShelfId = Size

pub data Shelved { piece: Piece, folder: FolderId, modified: Int }

// A folder and the file that stands for it are different pieces.
fn Shelved.place(self) -> (Size, Size, Bool) { (@folder, @piece.file, @piece.folder is none) }

pub data Shelf { label: Label, by_time: List<Shelved> = [], by_place: List<Shelved> = [] }

pub type Shelves {
  pub readonly all: List<Shelf> = [],
  // The pieces that seem to come from a run of each name. Under none are those that could come from
  // a run of any name, which are the spare pieces of folders.
  by_name: Map<Text?, Map<Label, ShelfId>> = Map(),
}

pub fn Shelves.new(search: Search) -> Shelves {
  var shelves = Shelves {}
  instrument = search.lab[search.instrument]
  for found in pieces.find(search.seen, instrument, search.member) {
    (judged_by, label) = search.judge(found) else continue
    piece = Piece { ..found, file: judged_by }
    file = search.seen.files[piece.file]
    item = Shelved { piece, folder: piece.folder else file.folder, modified: file.modified }
    if piece.name_key is not none { shelves.add(piece.name_key, label, item) }
    if instrument.layout is :folder(_, _) and label.standing is :stray | :in_incomplete {
      shelves.add(none, label, item)
    }
  }

  for edit shelf in shelves.all {
    // Of the ways in which a piece fits, we keep the most exact.
    shelf.by_place.sort_with((a, b) => (a.place(), b.piece.naming) < (b.place(), a.piece.naming))
    shelf.by_place.dedup_by(item => item.place())
    shelf.by_time = shelf.by_place.sorted_by(item => item.modified)
  }

  shelves
}

fn Shelves.add(edit self, name_key: Text?, label: Label, item: Shelved) {
  id = @by_name.get_or_insert(name_key, Map()).get_or_insert(label, @all.size)
  if id == @all.size { @all.push(Shelf { label }) }
  @all[id].by_place.push(item)
}

// A shelf that's open to a run, and what its pieces are to that run.
pub data Opening {
  shelf: ShelfId,
  is_by_name: Bool,  // if not, a piece that does have the run's name is on another shelf too
  is_other_part: Bool,
}

// The shelves that are under the seeker's name, and then those that are for any name.
pub fn Shelves.open_to(self, seeker: Seeker, instrument: Instrument) -> List<Opening> {
  var present = instrument.needed()
  present.retain(member => not seeker.missing.has(member))
  var openings = List<Opening>()
  if seeker.name_key is not none and @by_name.get(seeker.name_key) is some(named) {
    for label, shelf in named {
      is_other_part = label.is_other_part_of(present)
      openings.push(Opening { shelf, is_by_name: true, is_other_part })
    }
  }

  nameless = @by_name.get(none) else return openings
  for label, shelf in nameless {
    // With another name and some of the same members, that's another run with its own piece.
    is_other_part = label.is_other_part_of(present)
    if label.lacking is not none and not is_other_part { continue }
    openings.push(Opening { shelf, is_by_name: false, is_other_part })
  }

  openings
}

// Up to `count` pieces on each side of the folder, and as many on each side of the time. Folders
// are numbered in the order of the walk, so the nearest numbers are the nearest branches.
pub fn Shelf.nearest(self, folder: FolderId, time: Int?, count: Int) -> List<Shelved> {
  var found = copy around(@by_place, @by_place.partition_point(item => item.folder < folder), count)
  if time is some(written) {
    found.extend(around(@by_time, @by_time.partition_point(item => item.modified < written), count))
  }

  found
}

fn around(items: [Shelved], at: Size, count: Int) -> [Shelved] {
  items[max(at - count, 0)..min(at + count, items.size)]
}
