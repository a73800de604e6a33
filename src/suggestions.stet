// Suggests where the missing pieces of incomplete runs may have ended up. For each member that a
// seeker lacks, it ranks the nearest pieces on the shelves that are open to that seeker.
import ./drive { Drive }
import ./instruments { Instrument, InstrumentId, MemberId }
import ./inventory { Inventory }
import ./labels { Search, Standing }
import ./pieces { Piece }
import ./seekers { Seeker, by_member, incomplete_runs, rivals_of_guesses }
import ./shelves { Shelves }

pub type Limit = Int where it >= 1

pub data Suggestion {
  piece: Piece,
  standing: Standing,
  has_same_name: Bool,
  is_other_part: Bool,   // its run is of this instrument, and has no needed member that ours has
  seconds_apart: i128?,  // from when the run's last member was written, if it has any
  levels_up: Int,
}

pub data MissingMember {
  instrument: InstrumentId,
  member: MemberId,
  suggestions: List<Suggestion>,  // the likeliest first
  has_more: Bool,                 // whether the limit left some out
}

// Returns a list for each run.
pub fn suggest(
  seen: Drive,
  lab: [Instrument],
  listed: Inventory,
  limit: Limit,
) -> List<List<MissingMember>> {
  search_for(incomplete_runs(seen, listed), seen, lab, listed, limit)
}

// Returns a list for each run, of those of its rivals' members for which something turned up.
pub fn suggest_for_rivals(
  seen: Drive,
  lab: [Instrument],
  listed: Inventory,
  limit: Limit,
) -> List<List<MissingMember>> {
  var all = search_for(rivals_of_guesses(seen, lab, listed), seen, lab, listed, limit)
  for edit members in all {
    members.retain(missing => not missing.suggestions.is_empty())
  }

  all
}

fn search_for(
  seekers: [Seeker],
  seen: Drive,
  lab: [Instrument],
  listed: Inventory,
  limit: Limit,
) -> List<List<MissingMember>> {
  var all = List.filled(listed.runs.size, List<MissingMember>())
  for (instrument, member), positions in by_member(seekers) {
    search = Search { seen, lab, listed, instrument, member }
    shelves = Shelves(search)
    for at in positions {
      all[seekers[at].run].push(look_for(search, seekers[at], shelves, limit))
    }
  }

  for edit members in all {
    members.sort_by(missing => (missing.instrument, missing.member))
  }

  all
}

fn look_for(search: Search, seeker: Seeker, shelves: Shelves, limit: Limit) -> MissingMember {
  folder = search.listed.runs[seeker.run].place.folder
  var found = List<Suggestion>()
  for opening in shelves.open_to(seeker, search.lab[search.instrument]) {
    shelf = shelves.all[opening.shelf]

    // The one over the limit shows that there are more. The seeker's own files may be passed over.
    count = min(limit, shelf.by_place.size) + 1 + seeker.supposed_members.size
    for item in shelf.nearest(folder, seeker.written, count) {
      if search.would_be_rightly_held(item.piece, seeker) { continue }
      found.push(Suggestion {
        piece: item.piece,
        standing: shelf.label.standing,
        has_same_name: seeker.name_key is not none and item.piece.name_key == seeker.name_key,
        is_other_part: opening.is_other_part,
        seconds_apart: seeker.written.map(time => seconds_between(time, item.modified)),
        levels_up: search.seen.levels_up(folder, item.folder),
      })
    }
  }

  found.sort_by(suggestion => suggestion.rank())
  var offered = Set<(Size, Size?)>(), best = List<Suggestion>()
  for suggestion in found {
    if offered.add((suggestion.piece.file, suggestion.piece.folder)) { best.push(suggestion) }
  }

  MissingMember {
    instrument: search.instrument,
    member: search.member,
    suggestions: best.first_items(limit),
    has_more: best.size > limit,
  }
}

// A file system may hold any time at all, so the difference needn't fit in an Int.
pub fn seconds_between(a: Int, b: Int) -> i128 { i128(max(a, b)) - i128(min(a, b)) }

const minutes_in_a_day = 24 * 60

// The lowest rank is the likeliest. Dragging a file keeps its time, so that's a better clue than
// where it landed. But times that are over a day apart say nothing.
fn Suggestion.rank(self) -> (Bool, Bool, i128, Int, i128, Size) {
  seconds = @seconds_apart else 0
  minutes = min(seconds / 60, minutes_in_a_day)
  (@standing is :in_complete, not @has_same_name, minutes, @levels_up, seconds, @piece.file)
}
