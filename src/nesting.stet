// Keeps a run that was dropped inside another from being swallowed by it. The outer description is
// often the more specific of the two, and a pattern such as `*.dat` or `pdata/` may cover the inner
// run's files. But the inner candidate may also be no more than the outer run's own files, which
// happen to fit another description.
//
// So an inner candidate is a *guest* only if something marks it as a run that no outer candidate
// accounts for: a telling folder name, or a required file that none of them names as exactly. Where
// no pattern spells out any of a file's own name, the one that names a folder nearer to it does.
//
// A dropped folder may have only one member left, which elsewhere would be taken for a stray.
// Inside another run it's a *remnant*, and keeps its files, unless the outer run shows the folder
// to be its own. That depends on which candidates are runs, so remnants are found once claims are
// settled.
import ./candidates { Candidate, Match }
import ./drive { Drive, FolderId }
import ./instruments { Instrument }

// Below the exactness of any match.
const unmatched = -1

// Removes from each candidate the matches that are a guest's.
pub fn give_way_to_guests(edit all: List<Candidate>, seen: Drive, lab: [Instrument]) {
  levels = outermost_first(all)
  is_guest = find_guests(all, levels, seen, lab)

  // For each folder, the depth of the innermost guest that takes the whole of it.
  var guest_depths: List<Size?> = List.filled(seen.folders.size, none)
  for index, candidate in all {
    if is_guest[index] and candidate.takes_whole_folder(lab[candidate.instrument]) {
      guest_depths[candidate.place.folder] = seen.folders[candidate.place.folder].depth
    }
  }

  seen.inherit(edit guest_depths)

  var guest_exactness = List.filled(seen.files.size, unmatched)
  for level in reverse levels {
    for index in level {
      depth = seen.folders[all[index].place.folder].depth
      all[index].matches.retain(found => {
        is_in_guest = guest_depths[seen.files[found.file].folder] is some(guest_depth)
          and guest_depth > depth + found.named_folders
        not is_in_guest and found.exactness > guest_exactness[found.file]
      })
    }

    for index in level {
      if is_guest[index] and all[index].shows_a_run(lab[all[index].instrument]) {
        note_exactness(edit guest_exactness, all[index])
      }
    }
  }
}

// Marks the candidates in the folders of remnants, and removes the outer candidates' matches there.
// Returns false if there's no new remnant. Otherwise the claims have to be settled again.
pub fn give_way_to_remnants(
  edit all: List<Candidate>,
  winners: [Candidate],
  seen: Drive,
  lab: [Instrument],
) -> Bool {
  remnants = find_remnants(winners, seen, lab)
  if remnants.is_empty() { return false }

  // For each folder, the innermost remnant's that it's in.
  var innermost: List<FolderId?> = List.filled(seen.folders.size, none)
  for folder in remnants { innermost[folder] = folder }
  seen.inherit(edit innermost)
  for edit candidate in all {
    home = candidate.place.folder
    if remnants.has(home) { candidate.is_remnant = true }
    candidate.matches.retain(found => (innermost[seen.files[found.file].folder] else home) <= home)
  }

  true
}

fn find_remnants(winners: [Candidate], seen: Drive, lab: [Instrument]) -> Set<FolderId> {
  var hosts: List<FolderId?> = List.filled(seen.folders.size, none), lone = List<FolderId>()
  for winner in winners {
    if winner.takes_whole_folder(lab[winner.instrument]) {
      hosts[winner.place.folder] = winner.place.folder
    } else if winner.place.is_folder() {
      lone.push(winner.place.folder)
    }
  }

  seen.inherit(edit hosts)
  reach = outer_reach(winners, seen)
  Set.of(lone.filter(folder => match reach[folder] {
    :no_member => hosts[folder] is not none
    :by_place => true
    :by_name => false
  }))
}

// What the runs around a folder have in it.
type Reach =
  | no_member
  | by_place  // members, but only by patterns such as `pdata/`, which would fit any folder there
  | by_name   // a member whose pattern spells out some of this folder's name, or of one below it

fn outer_reach(winners: [Candidate], seen: Drive) -> List<Reach> {
  var reach = List.filled(seen.folders.size, Reach.no_member)
  for winner in winners {
    depth = seen.folders[winner.place.folder].depth
    for found in winner.matches {
      var folder = seen.files[found.file].folder
      while folder != winner.place.folder {
        if seen.folders[folder].depth <= depth + found.spelled_depth {
          reach[folder] = :by_name
        } else if reach[folder] is :no_member {
          reach[folder] = :by_place
        }

        folder = seen.folders[folder].parent else panic("a run's members are below its folder")
      }
    }
  }

  reach
}

// Groups the candidates' positions by nesting. Those in one group aren't inside each other.
fn outermost_first(all: [Candidate]) -> List<List<Size>> {
  var levels = List<List<Size>>()
  order: List<Size> = List.filled_by(all.size, index => index)
  for level in order
      .sorted_by(index => all[index].place.nesting())
      .chunks_by(index => all[index].place.nesting()) {
    levels.push(level)
  }

  levels
}

fn find_guests(
  all: [Candidate],
  levels: [List<Size>],
  seen: Drive,
  lab: [Instrument],
) -> List<Bool> {
  var is_guest = List.filled(all.size, false)
  var outer_naming: List<(Int, Int)> = List.filled(seen.files.size, (unmatched, 0))
  for level in levels {
    for index in level {
      candidate = all[index]
      members = lab[candidate.instrument].members
      is_guest[index] = candidate.has_telling_name() or candidate.matches.any(found => {
        members[found.member].role.marks_a_run
          and naming(found, candidate, seen) > outer_naming[found.file]
      })
    }

    for index in level {
      for found in all[index].matches {
        named = naming(found, all[index], seen)
        if named > outer_naming[found.file] { outer_naming[found.file] = named }
      }
    }
  }

  is_guest
}

// How exactly a match names its file, and then how deep in the drive it spells out anything.
fn naming(found: Match, candidate: Candidate, seen: Drive) -> (Int, Int) {
  if found.spelled_depth == 0 { return (0, 0) }
  (found.exactness, seen.folders[candidate.place.folder].depth + found.spelled_depth)
}

fn note_exactness(edit greatest: [Int], candidate: Candidate) {
  for found in candidate.matches {
    greatest[found.file] = max(greatest[found.file], found.exactness)
  }
}
