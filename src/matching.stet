// Finds the spare pieces of missing members, and which member and piece fit each other best.
//
// Every piece on a drive may be spare for every run, so we don't go through the pairs. Both sides
// of an offer are put in order of time, and each only looks at its nearest on the other side.
import ./drive { FileId }
import ./instruments { MemberId }
import ./offers { Offer }
import ./settle { RunId }
import ./suggestions
import ./survey { Survey }

const max_gap_seconds = 3600

// A member that a run lacks.
pub data Want { run: RunId, member: MemberId }

// A file that's spare, and the other run that it counts as a member of, if there is one.
pub data Spare { file: FileId, giver: RunId? }

// The lowest fits best: whether it lacks the run's name, and then its gap in whole minutes.
type Fit = (Bool, Int)

// The best fit that a member or a piece has on the other side.
data Best<T> { fit: Fit, only: T? }  // `only` is none if several fit that well

fn better<T: Equal + Copy>(best: Best<T>?, fit: Fit, other: T) -> Best<T> {
  known = best else return Best { fit, only: other }
  if fit < known.fit { return Best { fit, only: other } }
  if fit == known.fit and known.only != other { Best { fit, only: none } } else { known }
}

pub type Matching {
  for_wants: Map<Want, Best<Spare>> = Map(),
  for_files: Map<FileId, Best<Want>> = Map(),
}

pub fn Matching.new(found: Survey) -> Matching {
  parts = List.filled_by(found.inventory.runs.size, run => Part(found, run))
  var matching = Matching {}
  offers.each_offer(found.drive, found.lab, found.inventory, offer => {
    for spare in spare_in(offer, found, parts) { matching.add(spare, found, parts) }
  })

  matching
}

pub fn Matching.has_spare(self, want: Want) -> Bool { @for_wants.has(want) }

pub data Pick { piece: Spare, minutes: Int }

// The piece that fits the member better than any other does, if it fits no other member as well.
pub fn Matching.pick(self, want: Want) -> Pick? {
  best = try @for_wants.get(want)
  piece = try best.only
  if @for_files.get(piece.file)?.only != want { return none }
  Pick { piece, minutes: best.fit.1 }
}

// So a plan never has two moves of one file.
pub proof fn picks_no_file_twice(matching: Matching, a: Want, b: Want) {
  claim if matching.pick(a) is some(first) and matching.pick(b) is some(second) {
    a == b or first.piece.file != second.piece.file
  }
}

// What a run has to be compared by.
data Part {
  times: List<Int>,  // when its required members and companions were written
  bulk: Bulk,
}

// How many files it has, and then how early its first required member or companion is described.
pub type Bulk = (Int, Int)

pub fn bulk_of(found: Survey, run: RunId) -> Bulk {
  first = found.needed_files(run).filter_map(file => found.inventory.holdings[file]?.member()).min()
    else found.instrument_of(run).members.size
  (found.inventory.files[run].size, -first)
}

fn Part.new(found: Survey, run: RunId) -> Part {
  times = found.needed_files(run).map(file => found.drive.files[file].modified)
  Part { times, bulk: bulk_of(found, run) }
}

// Returns those parts of the offer in which each file is spare for each run, if the gap allows.
fn spare_in(offer: Offer, found: Survey, parts: [Part]) -> List<Offer> {
  match offer.standing {
    :stray => return [offer]
    :optional | :in_complete => return []
    :in_incomplete => {}
  }

  seekers = Set.of(offer.runs)
  var spare = List<Offer>(), by_bulk = Map<Bulk, List<FileId>>()
  for holder, files in offer.files.group_by(file => holder_of(file, found)) {
    if seekers.has(holder) { spare.push(Offer { ..offer, runs: [holder], files }) }
    bulk = parts[holder].bulk
    if offer.is_other_part or bulk.0 == 1 { by_bulk.get_or_insert(bulk, []).extend(files) }
  }

  for bulk, files in by_bulk {
    larger = offer.runs.filter(run => {
      if offer.is_other_part { bulk < parts[run].bulk } else { bulk.0 < parts[run].bulk.0 }
    })

    spare.push(Offer { ..offer, runs: larger, files })
  }

  spare
}

fn holder_of(file: FileId, found: Survey) -> RunId {
  found.inventory.holdings[file]?.run else panic("a loose file is a stray")
}

// A time, and the run or the file that was written then.
type Mark = (Int, Size)

fn Matching.add(edit self, spare: Offer, found: Survey, parts: [Part]) {
  files = in_order(spare.files.map(file => (found.drive.files[file].modified, file)))
  runs = in_order(spare.runs.flat_map(run => parts[run].times.map(time => (time, run))))
  for (time, run) in runs {
    want = Want { run, member: spare.member }
    for (minutes, file) in nearest(files, time) {
      holder = if spare.standing is :stray { run } else { holder_of(file, found) }
      piece = Spare { file, giver: if holder == run { none } else { holder } }
      @for_wants[want] = better(@for_wants.get(want), (not spare.by_name, minutes), piece)
    }
  }

  for (time, file) in files {
    for (minutes, run) in nearest(runs, time) {
      want = Want { run, member: spare.member }
      @for_files[file] = better(@for_files.get(file), (not spare.by_name, minutes), want)
    }
  }
}

fn in_order(take marks: List<Mark>) -> List<Mark> {
  marks.sort()
  marks.dedup()
  marks
}

// Returns the nearest before the time and the nearest after it, each with its gap in whole minutes,
// and with one other that's as near, if there is one. That's enough to tell the best from a tie.
fn nearest(marks: [Mark], time: Int) -> List<(Int, Size)> {
  start = marks.partition_point(mark => mark.0 < time)
  var near = List<(Int, Size)>()
  for (from, step) in [(start - 1, -1), (start, 1)] {
    (first_time, first) = marks.get(from) else continue
    minutes = minutes_between(time, first_time) else continue
    near.push((minutes, first))
    var at = from + step
    while marks.get(at) is some((next_time, next)) and minutes_between(time, next_time) == minutes {
      if next != first {
        near.push((minutes, next))
        break
      }

      at += step
    }
  }

  near
}

// Returns none if the gap is too long for a piece to be spare.
fn minutes_between(a: Int, b: Int) -> Int? {
  seconds = suggestions.seconds_between(a, b)
  if seconds <= max_gap_seconds { Int(seconds / 60) } else { none }
}
