// Keeps a run that was dropped inside another from being swallowed by it. The outer description is
// often the more specific of the two, and a pattern such as `*.dat` or `pdata/` may cover the inner
// run's files. But the inner candidate may also be no more than the outer run's own files, which
// happen to fit another description.
//
// So an inner candidate is a *guest* only if something marks it as a run: a telling folder name, or
// a telling file. An outer candidate accounts for that file if it names it as exactly, and then
// the inner one is a guest only of those that are further out. Where no pattern spells out any of a
// file's own name, the one that names a folder nearer to it is the more exact.
//
// This comes before claims are settled, so a guest may turn out to be no run. The hindsight module
// corrects that.
import ./candidates { Candidate, Match, all_sound }
import ./drive { Drive }
import ./instruments { Instrument }
import ./longer_names { LongerNames }
import ./naming { Naming }

// Below the exactness of any match.
const unmatched = -1

// Removes from each candidate the matches that are a guest's, or a longer name's.
pub fn give_way(edit all: List<Candidate>, seen: Drive, lab: [Instrument]) {
  proved require all_sound(all, seen, lab)
  claim all_sound(all, seen, lab)

  levels = outermost_first(all)
  guest_levels = find_guest_levels(all, levels, seen)

  // For each folder, the depth of the innermost guest that takes the whole of it.
  var guest_depths: List<Size?> = List.filled(seen.folders.size, none)
  var guests_by_level = List.filled(levels.size, List<Size>())
  for at, level in levels {
    for index in level {
      candidate = all[index]
      guests_by_level[guest_levels[index]].push(index)
      if guest_levels[index] == at and candidate.takes_whole_folder(lab[candidate.instrument]) {
        guest_depths[candidate.place.folder] = seen.folders[candidate.place.folder].depth
      }
    }
  }

  seen.inherit(edit guest_depths)

  var guest_exactness = List.filled(seen.files.size, unmatched)
  longer = LongerNames(all)
  for at, level in reverse levels {
    invariant all_sound(all, seen, lab)

    for index in level {
      kept_by_longer = longer.files_kept_from(all[index], all)
      all[index].cede_where(found => {
        is_in_guest = guest_depths[seen.files[found.file].folder] is some(guest_depth)
          and guest_depth > found.fixed_depth
        is_in_guest
          or found.naming.exactness <= guest_exactness[found.file]
          or kept_by_longer.has(found.file)
      })
    }

    for index in guests_by_level[at] {
      if all[index].shows_a_run() { note_exactness(edit guest_exactness, all[index]) }
    }
  }
}

// Groups the candidates' positions by nesting. Those in one group aren't inside each other.
fn outermost_first(all: [Candidate]) -> List<List<Size>> {
  var levels = List<List<Size>>()
  order: List<Size> = List.filled_by(all.size, index => index)
  for level in order
      .sorted_by(index => all[index].place.nesting())
      .chunks_by(index => all[index].place.nesting()) {
    levels.push(level)
  }

  levels
}

// Returns a level for each candidate. It's a guest of the candidates in the levels before that one,
// so that's its own level if nothing accounts for it.
fn find_guest_levels(all: [Candidate], levels: [List<Size>], seen: Drive) -> List<Size> {
  var guest_levels: List<Size> = List.filled(all.size, 0)

  // For each file, the levels that named it more exactly than any before them.
  var namings = List.filled(seen.files.size, List<(Naming, Size)>())
  for at, level in levels {
    for index in level {
      candidate = all[index]
      if candidate.has_telling_name() { guest_levels[index] = at }
      for found in candidate.matches {
        named = naming_by(found)
        edit known = namings[found.file]
        if known.last() is not some((best, _)) or named > best { known.push((named, at)) }
        if found.is_telling {
          (_, first) = known[known.partition_point(((other, _)) => other < named)]
          guest_levels[index] = max(guest_levels[index], first)
        }
      }
    }
  }

  guest_levels
}

// A pattern that's all wildcards tells nothing apart, however far in its run's folder is.
fn naming_by(found: Match) -> Naming {
  if found.spelled == 0 { Naming { exactness: 0, depth: 0 } } else { found.naming }
}

fn note_exactness(edit greatest: [Int], candidate: Candidate) {
  for found in candidate.matches {
    greatest[found.file] = max(greatest[found.file], found.naming.exactness)
  }
}
