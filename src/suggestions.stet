// Suggests where the missing pieces of incomplete runs may have ended up.
//
// A wrong description can make every run on a drive incomplete, so we don't compare each run with
// each piece. The pieces are put on shelves, in order of time and of place, and a run only looks at
// the nearest on the shelves that suit it.
import ./drive { Drive, FileId, FolderId }
import ./instruments { Instrument, InstrumentId, MemberId }
import ./inventory { Inventory }
import ./labels { Label, Search, Standing }
import ./pieces { Piece }
import ./seekers { Seeker, by_member, incomplete_runs, rivals_of_guesses }
import ./settle { RunId }

pub type Limit = Int where it >= 1

pub data Suggestion {
  piece: Piece,
  standing: Standing,
  has_same_name: Bool,
  is_other_part: Bool,   // its run is of this instrument, and has no needed member that ours has
  seconds_apart: i128?,  // from when the run's last member was written, if it has any
  levels_up: Int,
}

pub data MissingMember {
  instrument: InstrumentId,
  member: MemberId,
  suggestions: List<Suggestion>,  // the likeliest first
  has_more: Bool,                 // whether the limit left some out
}

// Returns a list for each run.
pub fn suggest(
  seen: Drive,
  lab: [Instrument],
  listed: Inventory,
  limit: Limit,
) -> List<List<MissingMember>> {
  search_for(incomplete_runs(seen, listed), seen, lab, listed, limit)
}

// Each of the files would be suggested to each of the runs, if there were no limit.
pub data Offer {
  member: MemberId,
  runs: List<RunId>,
  files: List<FileId>,
  standing: Standing,
  is_other_part: Bool,
  by_name: Bool,  // if not, a pair that does have the same name is in another offer too
}

// Goes through all that `suggest` would give with no limit, apart from folders. That may be every
// piece for every run, so it comes a shelf at a time.
pub fn each_offer(seen: Drive, lab: [Instrument], listed: Inventory, visit: fn(Offer)) {
  seekers = incomplete_runs(seen, listed)
  for (instrument, member), positions in by_member(seekers) {
    search = Search { seen, lab, listed, instrument, member }
    var by_key = positions.group_by(at => seekers[at].name_key)
    by_key[none] = positions
    for key, labeled in shelve(search) {
      askers = by_key.get(key) else continue
      for label, shelf in labeled {
        files = shelf.by_time.filter(item => item.piece.folder is none)
        for is_other_part, group in askers.group_by(
          at => search.is_other_part(seekers[at], label)
        ) {
          if is_another_runs_own(key, label, is_other_part) { continue }
          visit(Offer {
            member,
            runs: group.map(at => seekers[at].run),
            files: files.map(item => item.piece.file),
            standing: label.standing,
            is_other_part,
            by_name: key is not none,
          })
        }
      }
    }
  }
}

// Returns a list for each run, of those of its rivals' members for which something turned up.
pub fn suggest_for_rivals(
  seen: Drive,
  lab: [Instrument],
  listed: Inventory,
  limit: Limit,
) -> List<List<MissingMember>> {
  var all = search_for(rivals_of_guesses(seen, lab, listed), seen, lab, listed, limit)
  for edit members in all {
    members.retain(missing => not missing.suggestions.is_empty())
  }

  all
}

fn search_for(
  seekers: [Seeker],
  seen: Drive,
  lab: [Instrument],
  listed: Inventory,
  limit: Limit,
) -> List<List<MissingMember>> {
  var all = List.filled(listed.runs.size, List<MissingMember>())
  for (instrument, member), positions in by_member(seekers) {
    search = Search { seen, lab, listed, instrument, member }
    shelves = shelve(search)
    for at in positions {
      all[seekers[at].run].push(look_for(search, seekers[at], shelves, limit))
    }
  }

  for edit members in all {
    members.sort_by(missing => (missing.instrument, missing.member))
  }

  all
}

data Shelved { piece: Piece, folder: FolderId, modified: Int }
data Shelf { by_time: List<Shelved> = [], by_place: List<Shelved> = [] }

// A folder and the file that stands for it are different pieces.
fn Shelved.place(self) -> (Size, Size, Bool) { (@folder, @piece.file, @piece.folder is none) }

// The pieces that seem to come from a run of each name. Under none are those that could come from a
// run of any name, which are the spare pieces of folders.
type Shelves = Map<Text?, Map<Label, Shelf>>

fn shelve(search: Search) -> Shelves {
  var shelves = Map<Text?, Map<Label, Shelf>>()
  instrument = search.lab[search.instrument]
  for found in pieces.find(search.seen, instrument, search.member) {
    (sample, label) = search.judge(found) else continue
    piece = Piece { ..found, file: sample }
    file = search.seen.files[piece.file]
    item = Shelved { piece, folder: piece.folder else file.folder, modified: file.modified }
    if piece.name_key is not none { shelve_under(edit shelves, piece.name_key, label, item) }
    if instrument.layout is :folder(_, _) and label.standing is :stray | :in_incomplete {
      shelve_under(edit shelves, none, label, item)
    }
  }

  for _, edit labeled in shelves {
    for _, edit shelf in labeled {
      // Of the ways in which a piece fits, we keep the most exact.
      shelf.by_place.sort_with((a, b) => (a.place(), b.piece.naming) < (b.place(), a.piece.naming))
      shelf.by_place.dedup_by(item => item.place())
      shelf.by_time = shelf.by_place.sorted_by(item => item.modified)
    }
  }

  shelves
}

fn shelve_under(edit shelves: Shelves, name_key: Text?, label: Label, item: Shelved) {
  shelves.get_or_insert(name_key, Map()).get_or_insert(label, Shelf {}).by_place.push(item)
}

fn look_for(search: Search, seeker: Seeker, shelves: Shelves, limit: Limit) -> MissingMember {
  place = search.listed.runs[seeker.run].place
  name_key = seeker.name_key
  var found = List<Suggestion>()
  var keys: List<Text?> = [name_key]
  keys.push_unique(none)
  for key in keys {
    labeled = shelves.get(key) else continue
    for label, shelf in labeled {
      is_other_part = search.is_other_part(seeker, label)
      if is_another_runs_own(key, label, is_other_part) { continue }
      for item in shelf.nearest(place.folder, seeker, limit) {
        if search.would_be_rightly_held(item.piece, seeker) { continue }
        found.push(Suggestion {
          piece: item.piece,
          standing: label.standing,
          has_same_name: name_key is not none and item.piece.name_key == name_key,
          is_other_part,
          seconds_apart: seeker.written.map(time => seconds_between(time, item.modified)),
          levels_up: search.seen.levels_up(place.folder, item.folder),
        })
      }
    }
  }

  found.sort_by(suggestion => suggestion.rank())
  var offered = Set<(Size, Size?)>(), best = List<Suggestion>()
  for suggestion in found {
    if offered.add((suggestion.piece.file, suggestion.piece.folder)) { best.push(suggestion) }
  }

  MissingMember {
    instrument: search.instrument,
    member: search.member,
    suggestions: best.first_items(limit),
    has_more: best.size > limit,
  }
}

// With another name and some of the same members, that's another run with its own piece.
fn is_another_runs_own(key: Text?, label: Label, is_other_part: Bool) -> Bool {
  key is none and label.lacking is not none and not is_other_part
}

// Folders are numbered in the order of the walk, so the nearest numbers are the nearest branches.
fn Shelf.nearest(self, folder: FolderId, seeker: Seeker, limit: Limit) -> List<Shelved> {
  // The one over the limit shows that there are more. The seeker's own files may be passed over.
  count = min(limit, @by_place.size) + 1 + seeker.supposed_members.size
  var found = copy around(@by_place, @by_place.partition_point(item => item.folder < folder), count)
  if seeker.written is some(time) {
    found.extend(around(@by_time, @by_time.partition_point(item => item.modified < time), count))
  }

  found
}

fn around(items: [Shelved], at: Size, count: Int) -> [Shelved] {
  items[max(at - count, 0)..min(at + count, items.size)]
}

// A file system may hold any time at all, so the difference needn't fit in an Int.
pub fn seconds_between(a: Int, b: Int) -> i128 { i128(max(a, b)) - i128(min(a, b)) }

const minutes_in_a_day = 24 * 60

// The lowest rank is the likeliest. Dragging a file keeps its time, so that's a better clue than
// where it landed. But times that are over a day apart say nothing.
fn Suggestion.rank(self) -> (Bool, Bool, i128, Int, i128, Size) {
  seconds = @seconds_apart else 0
  minutes = min(seconds / 60, minutes_in_a_day)
  (@standing is :in_complete, not @has_same_name, minutes, @levels_up, seconds, @piece.file)
}
