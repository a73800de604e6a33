// Keeps a run that was dropped inside another from being swallowed by it. The outer description is
// often the more specific of the two, and a pattern such as `*.dat` or `pdata/` may cover the inner
// run's files. But the inner candidate may also be no more than the outer run's own files, which
// happen to fit another description.
//
// So an inner candidate is a *guest* only if something marks it as a run that no outer candidate
// accounts for: a telling folder name, or a required file that none of them names as exactly.
import ./candidates { Candidate }
import ./drive { Drive }
import ./instruments { Instrument }

// Below the exactness of any match.
const unmatched = -1

// Removes from each candidate the matches that are a guest's.
pub fn give_way_to_guests(edit all: List<Candidate>, seen: Drive, lab: [Instrument]) {
  levels = outermost_first(all)
  is_guest = find_guests(all, levels, seen, lab)

  // For each folder, the depth of the innermost guest that takes the whole of it.
  var guest_depths: List<Size?> = List.filled(seen.folders.size, none)
  for index, candidate in all {
    if is_guest[index] and candidate.takes_whole_folder(lab[candidate.instrument]) {
      guest_depths[candidate.place.folder] = seen.folders[candidate.place.folder].depth
    }
  }

  seen.inherit(edit guest_depths)

  var guest_exactness = List.filled(seen.files.size, unmatched)
  for level in reverse levels {
    for index in level {
      depth = seen.folders[all[index].place.folder].depth
      all[index].matches.retain(found => {
        is_in_guest = guest_depths[seen.files[found.file].folder] is some(guest_depth)
          and guest_depth > depth + found.named_folders
        not is_in_guest and found.exactness > guest_exactness[found.file]
      })
    }

    for index in level {
      if is_guest[index] and all[index].shows_a_run(lab[all[index].instrument]) {
        note_exactness(edit guest_exactness, all[index])
      }
    }
  }
}

// Groups the candidates' positions by nesting. Those in one group aren't inside each other.
fn outermost_first(all: [Candidate]) -> List<List<Size>> {
  var levels = List<List<Size>>()
  order: List<Size> = List.filled_by(all.size, index => index)
  for level in order
      .sorted_by(index => all[index].place.nesting())
      .chunks_by(index => all[index].place.nesting()) {
    levels.push(level)
  }

  levels
}

fn find_guests(
  all: [Candidate],
  levels: [List<Size>],
  seen: Drive,
  lab: [Instrument],
) -> List<Bool> {
  var is_guest = List.filled(all.size, false)
  var outer_exactness = List.filled(seen.files.size, unmatched)
  for level in levels {
    for index in level {
      candidate = all[index]
      members = lab[candidate.instrument].members
      is_guest[index] = candidate.has_telling_name() or candidate.matches.any(found => {
        members[found.member].role.marks_a_run and found.exactness > outer_exactness[found.file]
      })
    }

    for index in level { note_exactness(edit outer_exactness, all[index]) }
  }

  is_guest
}

fn note_exactness(edit greatest: [Int], candidate: Candidate) {
  for found in candidate.matches {
    greatest[found.file] = max(greatest[found.file], found.exactness)
  }
}
