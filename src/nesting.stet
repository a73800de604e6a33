// Keeps a run that was dropped inside another from being swallowed by it. The outer description is
// often the more specific of the two, and a pattern such as `*.dat` or `pdata/` may cover the inner
// run's files. But the inner candidate may also be no more than the outer run's own files, which
// happen to fit another description.
//
// So an inner candidate is a *guest* only if something marks it as a run: a telling folder name, or
// a required file. An outer candidate accounts for that file if it names it as exactly, and then
// the inner one is a guest only of those that are further out. Where no pattern spells out any of a
// file's own name, the one that names a folder nearer to it is the more exact.
//
// A companion that tells a run from a shorter name counts as a required file. That shorter name
// gives way to it even if a third description accounts for the companion.
//
// A dropped folder may have only one member left, which elsewhere would be taken for a stray, or it
// may turn out to be a run though it was accounted for. It keeps its files too, unless the outer
// run shows the folder to be its own. That depends on which candidates are runs, so such folders
// are found once claims are settled.
import ./candidates { Candidate, Match, Nesting, Place, all_sound }
import ./drive { Drive, FileId, FolderId }
import ./instruments { Instrument, InstrumentId }

// Below the exactness of any match.
const unmatched = -1

// Removes from each candidate the matches that are a guest's.
pub fn give_way_to_guests(edit all: List<Candidate>, seen: Drive, lab: [Instrument]) {
  proved require all_sound(all, seen, lab)
  claim all_sound(all, seen, lab)

  levels = outermost_first(all)
  guest_levels = find_guest_levels(all, levels, seen, lab)

  // For each folder, the depth of the innermost guest that takes the whole of it.
  var guest_depths: List<Size?> = List.filled(seen.folders.size, none)
  var guests_by_level = List.filled(levels.size, List<Size>())
  for at, level in levels {
    for index in level {
      candidate = all[index]
      guests_by_level[guest_levels[index]].push(index)
      if guest_levels[index] == at and candidate.takes_whole_folder(lab[candidate.instrument]) {
        guest_depths[candidate.place.folder] = seen.folders[candidate.place.folder].depth
      }
    }
  }

  seen.inherit(edit guest_depths)

  var guest_exactness = List.filled(seen.files.size, unmatched), longer_names = LongerNames()
  for at, level in reverse levels {
    invariant all_sound(all, seen, lab)

    for index in level {
      depth = seen.folders[all[index].place.folder].depth
      longer: read Map<FileId, Int>? = longer_names.get((all[index].instrument, all[index].place))
      all[index].cede_where(found => {
        is_in_guest = guest_depths[seen.files[found.file].folder] is some(guest_depth)
          and guest_depth > depth + found.named_folders
        is_in_guest
          or found.exactness <= guest_exactness[found.file]
          or found.exactness <= (longer?.get(found.file) else unmatched)
      })

      if all[index].shows_a_run(lab[all[index].instrument]) {
        note_longer_name(edit longer_names, all[index])
      }
    }

    for index in guests_by_level[at] {
      if all[index].shows_a_run(lab[all[index].instrument]) {
        note_exactness(edit guest_exactness, all[index])
      }
    }
  }
}

// Corrects the candidates, now that it's known which of them are runs. Returns false if there's
// nothing to correct. Otherwise the claims have to be settled again.
pub fn reconsider(
  edit all: List<Candidate>,
  winners: [Candidate],
  seen: Drive,
  lab: [Instrument],
) -> Bool {
  proved require all_sound(all, seen, lab)
  claim all_sound(all, seen, lab)

  hosts = find_hosts(winners, seen, lab)
  var heirs = find_heirs(all, winners, hosts, seen), drops = find_drops(winners, hosts, seen)

  // What's inside is settled first, since it may turn out to be a run that has the files itself.
  waiting = folders_around(seen, heirs.map((_, heir) => heir.0) + drops.map(drop => drop.into))
  heirs.retain((_, heir) => not waiting.has(heir.0))
  drops.retain(drop => not waiting.has(drop.into))
  if not heirs.is_empty() {
    take_back(edit all, heirs, seen, lab)
  } else if not drops.is_empty() {
    give_way_to_dropped_folders(edit all, Set.of(drops.map(drop => drop.folder)), seen, lab)
  }

  not heirs.is_empty() or not drops.is_empty()
}

fn folders_around(seen: Drive, folders: [FolderId]) -> Set<FolderId> {
  var around = Set<FolderId>()
  for start in folders {
    var folder = start
    while seen.folders[folder].parent is some(parent) and around.add(parent) { folder = parent }
  }

  around
}

fn take_back(edit all: List<Candidate>, heirs: Heirs, seen: Drive, lab: [Instrument]) {
  proved require all_sound(all, seen, lab)
  claim all_sound(all, seen, lab)

  for edit candidate in all {
    nesting = candidate.place.nesting()
    candidate.take_back_where(found => heirs.get(found.file) == nesting)
  }
}

// For each file that goes back, the nesting of the candidates that get it.
type Heirs = Map<FileId, Nesting>

// A candidate gives way to a guest before it's known whether the guest is a run. So a file that no
// run came for goes back to the innermost candidates that gave it up.
fn find_heirs(all: [Candidate], winners: [Candidate], hosts: [FolderId?], seen: Drive) -> Heirs {
  var is_taken = List.filled(seen.files.size, false)
  for winner in winners {
    for found in winner.matches { is_taken[found.file] = true }
  }

  var heirs = Map<FileId, Nesting>()
  for candidate in all {
    nesting = candidate.place.nesting()
    for found in candidate.ceded {
      is_in_guest =
        hosts[seen.files[found.file].folder] is some(host) and host > candidate.place.folder
      if is_in_guest or is_taken[found.file] { continue }
      edit innermost = heirs.get_or_insert(found.file, nesting)
      if nesting > innermost { innermost = nesting }
    }
  }

  heirs
}

// For each folder, the innermost one around it that a run takes whole, which may be itself.
fn find_hosts(winners: [Candidate], seen: Drive, lab: [Instrument]) -> List<FolderId?> {
  var hosts: List<FolderId?> = List.filled(seen.folders.size, none)
  for winner in winners {
    if winner.takes_whole_folder(lab[winner.instrument]) {
      hosts[winner.place.folder] = winner.place.folder
    }
  }

  seen.inherit(edit hosts)
  hosts
}

// Marks the candidates in dropped folders, and removes the outer candidates' matches there.
fn give_way_to_dropped_folders(
  edit all: List<Candidate>,
  dropped: Set<FolderId>,
  seen: Drive,
  lab: [Instrument],
) {
  proved require all_sound(all, seen, lab)
  claim all_sound(all, seen, lab)

  // For each folder, the innermost dropped folder that it's in.
  var innermost: List<FolderId?> = List.filled(seen.folders.size, none)
  for folder in dropped { innermost[folder] = folder }
  seen.inherit(edit innermost)
  for edit candidate in all {
    home = candidate.place.folder
    if dropped.has(home) { candidate.is_dropped = true }
    candidate.cede_where(found => (innermost[seen.files[found.file].folder] else home) > home)
  }
}

// A folder, and that of the innermost run which would otherwise have files in it.
data Drop { folder: FolderId, into: FolderId }

fn find_drops(winners: [Candidate], hosts: [FolderId?], seen: Drive) -> List<Drop> {
  reach = outer_reach(winners, seen)
  var drops = List<Drop>()
  for winner in winners {
    if not winner.place.is_folder() { continue }
    folder = winner.place.folder
    host = if hosts[folder] == folder { none } else { hosts[folder] }
    into = match reach[folder] {
      :no_member => host else continue
      :by_place(outer) => max(outer, host else outer)
      :by_name => continue
    }

    drops.push(Drop { folder, into })
  }

  drops
}

// What the runs around a folder have in it.
type Reach =
  | no_member
  // Members, but only by patterns such as `pdata/`, which would fit any folder there. It holds the
  // folder of the innermost run that has some.
  | by_place(FolderId)
  // A member whose pattern spells out some of this folder's name, or of one below it.
  | by_name

// The winners are in the order of their places.
fn outer_reach(winners: [Candidate], seen: Drive) -> List<Reach> {
  var reach = List.filled(seen.folders.size, Reach.no_member)
  for winner in winners {
    depth = seen.folders[winner.place.folder].depth
    for found in winner.matches {
      var folder = seen.files[found.file].folder
      while folder != winner.place.folder {
        if seen.folders[folder].depth <= depth + found.spelled_depth {
          reach[folder] = :by_name
        } else if reach[folder] is not :by_name {
          reach[folder] = :by_place(winner.place.folder)
        }

        folder = seen.folders[folder].parent else panic("a run's members are below its folder")
      }
    }
  }

  reach
}

// Groups the candidates' positions by nesting. Those in one group aren't inside each other.
fn outermost_first(all: [Candidate]) -> List<List<Size>> {
  var levels = List<List<Size>>()
  order: List<Size> = List.filled_by(all.size, index => index)
  for level in order
      .sorted_by(index => all[index].place.nesting())
      .chunks_by(index => all[index].place.nesting()) {
    levels.push(level)
  }

  levels
}

// Returns a level for each candidate. It's a guest of the candidates in the levels before that one,
// so that's its own level if nothing accounts for it.
fn find_guest_levels(
  all: [Candidate],
  levels: [List<Size>],
  seen: Drive,
  lab: [Instrument],
) -> List<Size> {
  var guest_levels: List<Size> = List.filled(all.size, 0)

  // For each file, the levels that named it more exactly than any before them.
  var namings = List.filled(seen.files.size, List<(Naming, Size)>())
  for at, level in levels {
    for index in level {
      candidate = all[index]
      if candidate.has_telling_name() { guest_levels[index] = at }
      for found in candidate.matches {
        named = naming(found, candidate, seen)
        edit known = namings[found.file]
        if known.last() is not some((best, _)) or named > best { known.push((named, at)) }
        if candidate.is_marked_by(found, lab[candidate.instrument]) {
          (_, first) = known[known.partition_point(((other, _)) => other < named)]
          guest_levels[index] = max(guest_levels[index], first)
        }
      }
    }
  }

  guest_levels
}

// How exactly a match names its file, and then how deep in the drive it spells out anything.
type Naming = (Int, Int)

fn naming(found: Match, candidate: Candidate, seen: Drive) -> Naming {
  if found.spelled_depth == 0 { return (0, 0) }
  (found.exactness, seen.folders[candidate.place.folder].depth + found.spelled_depth)
}

fn note_exactness(edit greatest: [Int], candidate: Candidate) {
  for found in candidate.matches {
    greatest[found.file] = max(greatest[found.file], found.exactness)
  }
}

// For a candidate, how exactly its files are named by the longer names that are told from it.
type LongerNames = Map<(InstrumentId, Place), Map<FileId, Int>>

fn note_longer_name(edit longer_names: LongerNames, candidate: Candidate) {
  distinction = candidate.distinction else return
  for name in distinction.shorter_names {
    place = Place { folder: candidate.place.folder, shared_name: name }
    edit named = longer_names.get_or_insert((candidate.instrument, place), Map())
    for found in candidate.matches {
      edit greatest = named.get_or_insert(found.file, unmatched)
      greatest = max(greatest, found.exactness)
    }
  }
}
