// Corrects the nesting of runs, once claims are settled and it's known which candidates are runs.
//
// A candidate may have given way to a guest that's no run after all. Then it takes its files back.
//
// And a dropped folder may not have counted as a guest: it may have only one member left, which
// elsewhere would be taken for a stray, or be a run though it was accounted for. It keeps its files
// too, unless the outer run shows the folder to be its own.
import ./candidates { Candidate, Nesting, all_sound }
import ./drive { Drive, FileId, FolderId }
import ./hosts { Hosts }
import ./instruments { Instrument }

// Returns false if there's nothing to correct. Otherwise the claims have to be settled again.
pub fn reconsider(
  edit all: List<Candidate>,
  winners: [Candidate],
  hosts: Hosts,
  seen: Drive,
  lab: [Instrument],
) -> Bool {
  proved require all_sound(all, seen, lab)
  claim all_sound(all, seen, lab)

  var heirs = find_heirs(all, winners, hosts, seen), drops = find_drops(winners, hosts, seen)

  // What's inside is settled first, since it may turn out to be a run that has the files itself.
  waiting = folders_around(seen, heirs.map((_, heir) => heir.0) + drops.map(drop => drop.into))
  heirs.retain((_, heir) => not waiting.has(heir.0))
  drops.retain(drop => not waiting.has(drop.into))
  if not heirs.is_empty() {
    take_back(edit all, heirs, seen, lab)
  } else if not drops.is_empty() {
    give_way_to_dropped_folders(edit all, Set.of(drops.map(drop => drop.folder)), seen, lab)
  }

  not heirs.is_empty() or not drops.is_empty()
}

fn folders_around(seen: Drive, folders: [FolderId]) -> Set<FolderId> {
  var around = Set<FolderId>()
  for start in folders {
    var folder = start
    while seen.folders[folder].parent is some(parent) and around.add(parent) { folder = parent }
  }

  around
}

// Taking files back

// For each file that goes back, the nesting of the candidates that get it.
type Heirs = Map<FileId, Nesting>

// A candidate gives way to a guest before it's known whether the guest is a run. So a file that no
// run came for goes back to the innermost candidates that gave it up.
fn find_heirs(all: [Candidate], winners: [Candidate], hosts: Hosts, seen: Drive) -> Heirs {
  var is_taken = List.filled(seen.files.size, false)
  for winner in winners {
    for found in winner.matches { is_taken[found.file] = true }
  }

  var heirs = Map<FileId, Nesting>()
  for candidate in all {
    nesting = candidate.place.nesting()
    for found in candidate.ceded {
      is_in_guest = hosts[seen.files[found.file].folder] is some(host)
        and winners[host].place.folder > candidate.place.folder
      if is_in_guest or is_taken[found.file] { continue }
      edit innermost = heirs.get_or_insert(found.file, nesting)
      if nesting > innermost { innermost = nesting }
    }
  }

  heirs
}

fn take_back(edit all: List<Candidate>, heirs: Heirs, seen: Drive, lab: [Instrument]) {
  proved require all_sound(all, seen, lab)
  claim all_sound(all, seen, lab)

  for edit candidate in all {
    nesting = candidate.place.nesting()
    candidate.take_back_where(found => heirs.get(found.file) == nesting)
  }
}

// Dropped folders

// A folder, and that of the innermost run which would otherwise have files in it.
data Drop { folder: FolderId, into: FolderId }

fn find_drops(winners: [Candidate], hosts: Hosts, seen: Drive) -> List<Drop> {
  reach = outer_reach(winners, seen)
  var drops = List<Drop>()
  for winner in winners {
    if not winner.place.is_folder() { continue }
    folder = winner.place.folder
    hosted_from = hosts[folder].map(run => winners[run].place.folder)
    host = if hosted_from == folder { none } else { hosted_from }
    into = match reach[folder] {
      :no_member => host else continue
      :by_place(outer) => max(outer, host else outer)
      :by_name => continue
    }

    drops.push(Drop { folder, into })
  }

  drops
}

// What the runs around a folder have in it.
type Reach =
  | no_member
  // Members, but only by patterns such as `pdata/`, which would fit any folder there. It holds the
  // folder of the innermost run that has some.
  | by_place(FolderId)
  // A member whose pattern spells out some of this folder's name, or of one below it.
  | by_name

// The winners are in the order of their places.
fn outer_reach(winners: [Candidate], seen: Drive) -> List<Reach> {
  var reach = List.filled(seen.folders.size, Reach.no_member)
  for winner in winners {
    for found in winner.matches {
      var folder = seen.files[found.file].folder
      while folder != winner.place.folder {
        if seen.folders[folder].depth <= found.naming.depth {
          reach[folder] = :by_name
        } else if reach[folder] is not :by_name {
          reach[folder] = :by_place(winner.place.folder)
        }

        folder = seen.folders[folder].parent else panic("a run's members are below its folder")
      }
    }
  }

  reach
}

// Marks the candidates in dropped folders, and removes the outer candidates' matches there.
fn give_way_to_dropped_folders(
  edit all: List<Candidate>,
  dropped: Set<FolderId>,
  seen: Drive,
  lab: [Instrument],
) {
  proved require all_sound(all, seen, lab)
  claim all_sound(all, seen, lab)

  // For each folder, the innermost dropped folder that it's in.
  var innermost: List<FolderId?> = List.filled(seen.folders.size, none)
  for folder in dropped { innermost[folder] = folder }
  seen.inherit(edit innermost)
  for edit candidate in all {
    home = candidate.place.folder
    if dropped.has(home) { candidate.is_dropped = true }
    candidate.cede_where(found => (innermost[seen.files[found.file].folder] else home) > home)
  }
}
