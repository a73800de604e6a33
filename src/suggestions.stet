// Suggests where the missing pieces of incomplete runs may have ended up.
//
// A wrong description can make every run on a drive incomplete, so we don't compare each run with
// each piece. The pieces are put on shelves, in order of time and of place, and a run only looks at
// the nearest on the shelves that suit it.
import ./drive { Drive, FileId, FolderId }
import ./instruments { Instrument, InstrumentId, MemberId }
import ./inventory { Inventory }
import ./naming { Naming }
import ./pieces { Piece }
import ./seekers { Seeker, by_member, incomplete_runs, rivals_of_guesses }
import ./settle { RunId }

pub type Limit = Int where it >= 1

// What a piece is doing where it is. A folder with several kinds of file has the last that applies.
pub type Standing =
  | optional       // it's a member of a complete run that would still be complete without it
  | stray          // it's loose, or in a run only by where it is or by a vaguer pattern
  | in_incomplete  // it's a member of an incomplete run
  | in_complete    // a complete run requires it, and may be what this run was copied from

pub data Suggestion {
  piece: Piece,
  standing: Standing,
  has_same_name: Bool,
  is_other_part: Bool,   // its run is of this instrument, and has no needed member that ours has
  seconds_apart: i128?,  // from when the run's last member was written, if it has any
  levels_up: Int,
}

pub data MissingMember {
  instrument: InstrumentId,
  member: MemberId,
  suggestions: List<Suggestion>,  // the likeliest first
  has_more: Bool,                 // whether the limit left some out
}

// Returns a list for each run.
pub fn suggest(
  seen: Drive,
  lab: [Instrument],
  listed: Inventory,
  limit: Limit,
) -> List<List<MissingMember>> {
  search_for(incomplete_runs(seen, listed), seen, lab, listed, limit)
}

// Each of the files would be suggested to each of the runs, if there were no limit.
pub data Offer {
  member: MemberId,
  runs: List<RunId>,
  files: List<FileId>,
  standing: Standing,
  is_other_part: Bool,
  by_name: Bool,  // if not, a pair that does have the same name is in another offer too
}

// Goes through all that `suggest` would give with no limit, apart from folders. That may be every
// piece for every run, so it comes a shelf at a time.
pub fn each_offer(seen: Drive, lab: [Instrument], listed: Inventory, visit: fn(Offer)) {
  seekers = incomplete_runs(seen, listed)
  for (instrument, member), positions in by_member(seekers) {
    search = Search { seen, lab, listed, instrument, member }
    var by_key = positions.group_by(at => seekers[at].name_key)
    by_key[none] = positions
    for key, labeled in search.shelve() {
      askers = by_key.get(key) else continue
      for label, shelf in labeled {
        files = shelf.by_time.filter(item => item.piece.folder is none)
        for is_other_part, group in askers.group_by(
          at => search.is_other_part(seekers[at], label)
        ) {
          if is_another_runs_own(key, label, is_other_part) { continue }
          visit(Offer {
            member,
            runs: group.map(at => seekers[at].run),
            files: files.map(item => item.piece.file),
            standing: label.standing,
            is_other_part,
            by_name: key is not none,
          })
        }
      }
    }
  }
}

// Returns a list for each run, of those of its rivals' members for which something turned up.
pub fn suggest_for_rivals(
  seen: Drive,
  lab: [Instrument],
  listed: Inventory,
  limit: Limit,
) -> List<List<MissingMember>> {
  var all = search_for(rivals_of_guesses(seen, lab, listed), seen, lab, listed, limit)
  for edit members in all {
    members.retain(missing => not missing.suggestions.is_empty())
  }

  all
}

fn search_for(
  seekers: [Seeker],
  seen: Drive,
  lab: [Instrument],
  listed: Inventory,
  limit: Limit,
) -> List<List<MissingMember>> {
  var all = List.filled(listed.runs.size, List<MissingMember>())
  for (instrument, member), positions in by_member(seekers) {
    search = Search { seen, lab, listed, instrument, member }
    shelves = search.shelve()
    for at in positions {
      all[seekers[at].run].push(search.look_for(seekers[at], shelves, limit))
    }
  }

  for edit members in all {
    members.sort_by(missing => (missing.instrument, missing.member))
  }

  all
}

// The search for one member of one instrument.
data Search {
  seen: read Drive,
  lab: [Instrument],
  listed: read Inventory,
  instrument: InstrumentId,
  member: MemberId,
}

data Label {
  standing: Standing,
  // If the piece fills this very member in an incomplete run, the members that that run lacks.
  lacking: List<MemberId>? = none,
}

data Shelved { piece: Piece, folder: FolderId, modified: Int }
data Shelf { by_time: List<Shelved> = [], by_place: List<Shelved> = [] }

// A folder and the file that stands for it are different pieces.
fn Shelved.place(self) -> (Size, Size, Bool) { (@folder, @piece.file, @piece.folder is none) }

// The pieces that seem to come from a run of each name. Under none are those that could come from a
// run of any name, which are the spare pieces of folders.
type Shelves = Map<Text?, Map<Label, Shelf>>

fn Search.shelve(self) -> Shelves {
  var shelves = Map<Text?, Map<Label, Shelf>>()
  instrument = @lab[@instrument]
  for found in pieces.find(@seen, instrument, @member) {
    (telling_file, label) = @judge(found) else continue
    piece = Piece { ..found, file: telling_file }
    file = @seen.files[piece.file]
    item = Shelved { piece, folder: piece.folder else file.folder, modified: file.modified }
    if piece.name_key is not none { shelve_under(edit shelves, piece.name_key, label, item) }
    if instrument.layout is :folder(_, _) and label.standing is :stray | :in_incomplete {
      shelve_under(edit shelves, none, label, item)
    }
  }

  for _, edit labeled in shelves {
    for _, edit shelf in labeled {
      // Of the ways in which a piece fits, we keep the most exact.
      shelf.by_place.sort_with((a, b) => (a.place(), b.piece.naming) < (b.place(), a.piece.naming))
      shelf.by_place.dedup_by(item => item.place())
      shelf.by_time = shelf.by_place.sorted_by(item => item.modified)
    }
  }

  shelves
}

fn shelve_under(edit shelves: Shelves, name_key: Text?, label: Label, item: Shelved) {
  shelves.get_or_insert(name_key, Map()).get_or_insert(label, Shelf {}).by_place.push(item)
}

// Returns the piece's label, with the file that it's taken from.
fn Search.judge(self, piece: Piece) -> (FileId, Label)? {
  @files_of(piece)
    .filter_map(file => @label(piece, file).map(label => (file, label)))
    .max_by(((file, label)) => (Int(label.standing), label.lacking is not none, -file))
}

// Runs that are in a folder are no part of it, since they'd keep their files if it were put back.
fn Search.files_of(self, piece: Piece) -> List<FileId> {
  folder = piece.folder else return [piece.file]
  pieces.files_below(@seen, folder).filter(file => not @is_in_a_run_within(file, folder))
}

// Both folders are around the file, so the inner one has the greater id.
fn Search.is_in_a_run_within(self, file: FileId, folder: FolderId) -> Bool {
  @listed.holdings[file] is some(holding) and @listed.runs[holding.run].place.folder >= folder
}

// Labels a piece by one of its files. Returns none if that's known to be some other member of this
// instrument.
fn Search.label(self, piece: Piece, file: FileId) -> Label? {
  // A run is called stripped if complete runs need all the pieces, so that has to be true of them.
  claim if result?.standing == :in_complete {
    @listed.holdings[file] is some(held)
      and held.kind is :member(member, _)
      and @lab[@listed.runs[held.run].instrument].members[member].role != :optional
      and @listed.missing[held.run].size == 0
  }

  stray = Label { standing: :stray }
  holding = @listed.holdings[file] else return stray
  :member(member, naming) = holding.kind else return stray
  instrument = @listed.runs[holding.run].instrument
  is_needed = @listed.is_needed(file, @lab)
  is_the_member = instrument == @instrument and member == @member
  if not is_the_member {
    // A pattern such as `pdata/`, or an optional `*.xml`, takes in pieces that are dropped there.
    if not naming.reaches(piece.naming) { return stray }
    if not is_needed and not naming.covers(piece.naming) { return stray }
    if instrument == @instrument and @is_rightly_held(piece, holding.run, naming) { return none }
  }

  if @listed.is_complete(holding.run) {
    return Label { standing: if is_needed { :in_complete } else { :optional } }
  }

  lacking = if is_the_member { some(@listed.missing[holding.run]) } else { none }
  Label { standing: :in_incomplete, lacking }
}

// Whether a piece that fills another of this instrument's members is rightly taken for that one.
// s_meta.csv may be the `{name}.csv` of a run named s_meta, and yet the `{name}_meta.csv` of s.
fn Search.is_rightly_held(self, piece: Piece, run: RunId, naming: Naming) -> Bool {
  match @lab[@instrument].layout {
    :shared_name(_) => piece.name_key == pieces.run_name_key(@seen, @listed.runs[run].place)
    :folder(_, _) => naming.covers(piece.naming)
  }
}

// The same, for a piece that would fill another member if the seeker were this instrument's run.
fn Search.would_be_rightly_held(self, piece: Piece, seeker: Seeker) -> Bool {
  seeker.supposed_members.has(piece.file) and @files_of(piece).all(file => {
    seeker.supposed_members.get(file) is some(naming) and naming.covers(piece.naming)
  })
}

fn Search.look_for(self, seeker: Seeker, shelves: Shelves, limit: Limit) -> MissingMember {
  place = @listed.runs[seeker.run].place
  name_key = seeker.name_key
  var found = List<Suggestion>()
  var keys: List<Text?> = [name_key]
  keys.push_unique(none)
  for key in keys {
    labeled = shelves.get(key) else continue
    for label, shelf in labeled {
      is_other_part = @is_other_part(seeker, label)
      if is_another_runs_own(key, label, is_other_part) { continue }
      for item in shelf.nearest(place.folder, seeker, limit) {
        if @would_be_rightly_held(item.piece, seeker) { continue }
        found.push(Suggestion {
          piece: item.piece,
          standing: label.standing,
          has_same_name: name_key is not none and item.piece.name_key == name_key,
          is_other_part,
          seconds_apart: seeker.written.map(time => seconds_between(time, item.modified)),
          levels_up: @seen.levels_up(place.folder, item.folder),
        })
      }
    }
  }

  found.sort_by(suggestion => suggestion.rank())
  var offered = Set<(Size, Size?)>(), best = List<Suggestion>()
  for suggestion in found {
    if offered.add((suggestion.piece.file, suggestion.piece.folder)) { best.push(suggestion) }
  }

  MissingMember {
    instrument: @instrument,
    member: @member,
    suggestions: best.first_items(limit),
    has_more: best.size > limit,
  }
}

// With another name and some of the same members, that's another run with its own piece.
fn is_another_runs_own(key: Text?, label: Label, is_other_part: Bool) -> Bool {
  key is none and label.lacking is not none and not is_other_part
}

// Whether the piece is this very member of an incomplete run, and no needed member is both in
// that run and in the seeker.
fn Search.is_other_part(self, seeker: Seeker, label: Label) -> Bool {
  lacking = label.lacking else return false
  for id, member in @lab[@instrument].members {
    if member.role.is_needed and not lacking.has(id) and not seeker.missing.has(id) { return false }
  }

  true
}

// Folders are numbered in the order of the walk, so the nearest numbers are the nearest branches.
fn Shelf.nearest(self, folder: FolderId, seeker: Seeker, limit: Limit) -> List<Shelved> {
  // The one over the limit shows that there are more. The seeker's own files may be passed over.
  count = min(limit, @by_place.size) + 1 + seeker.supposed_members.size
  var found = copy around(@by_place, @by_place.partition_point(item => item.folder < folder), count)
  if seeker.written is some(time) {
    found.extend(around(@by_time, @by_time.partition_point(item => item.modified < time), count))
  }

  found
}

fn around(items: [Shelved], at: Size, count: Int) -> [Shelved] {
  items[max(at - count, 0)..min(at + count, items.size)]
}

// A file system may hold any time at all, so the difference needn't fit in an Int.
pub fn seconds_between(a: Int, b: Int) -> i128 { i128(max(a, b)) - i128(min(a, b)) }

const minutes_in_a_day = 24 * 60

// The lowest rank is the likeliest. Dragging a file keeps its time, so that's a better clue than
// where it landed. But times that are over a day apart say nothing.
fn Suggestion.rank(self) -> (Bool, Bool, i128, Int, i128, Size) {
  seconds = @seconds_apart else 0
  minutes = min(seconds / 60, minutes_in_a_day)
  (@standing is :in_complete, not @has_same_name, minutes, @levels_up, seconds, @piece.file)
}
