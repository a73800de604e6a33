// Chooses the runs that pieces are looked for, and the members that each of them lacks.
import ./candidates { Match }
import ./drive { Drive, FileId }
import ./instruments { Instrument, InstrumentId, MemberId }
import ./inventory { Inventory }
import ./naming { Naming }
import ./pieces
import ./settle { RunId }

// A run as it stands, or as it would if it were a rival's.
pub data Seeker {
  run: RunId,
  instrument: InstrumentId,
  missing: List<MemberId>,
  name_key: Text?,
  written: Int?,                                  // when its last member was, if it has any
  supposed_members: Map<FileId, Naming> = Map(),  // those of its files that the rival lists
}

pub fn incomplete_runs(seen: Drive, listed: Inventory) -> List<Seeker> {
  var seekers = List<Seeker>()
  for id, run in listed.runs {
    if listed.is_complete(id) { continue }
    members = listed.files[id].filter(file => listed.holdings[file]?.member() is not none)
    seekers.push(Seeker {
      run: id,
      instrument: run.instrument,
      missing: listed.missing[id],
      name_key: pieces.run_name_key(seen, run.place),
      written: last_written(seen, members),
    })
  }

  seekers
}

// If a folder's run has no required member or companion, its instrument is a guess, so it may be
// its rivals' members that it lacks.
pub fn rivals_of_guesses(seen: Drive, lab: [Instrument], listed: Inventory) -> List<Seeker> {
  var seekers = List<Seeker>()
  for id, run in listed.runs {
    if not run.place.is_folder() or listed.missing[id] != lab[run.instrument].needed() { continue }
    for rival in run.rivals {
      if lab[rival.instrument].layout is :folder(_, _) {
        seekers.push(as_rival(id, rival.instrument, seen, lab, listed))
      }
    }
  }

  seekers
}

fn as_rival(
  run: RunId,
  rival: InstrumentId,
  seen: Drive,
  lab: [Instrument],
  listed: Inventory,
) -> Seeker {
  place = listed.runs[run].place
  members = candidates.matches_in(seen, place.folder, lab, rival)
    .filter(found => listed.holdings[found.file]?.run == run)
    .filter(found => found.fills_its_member(seen, lab[rival]))
  Seeker {
    run,
    instrument: rival,
    missing: lacked_by_rival(lab[rival], members, run, listed),
    name_key: pieces.run_name_key(seen, place),
    written: last_written(seen, members.map(found => found.file)),
    supposed_members: Map.of(members, found => (found.file, found.naming)),
  }
}

// A rival that lost to a run with no needed member had none left to compete with, so it lacks them
// all. But empty files can win a folder from a rival that does have some there.
fn lacked_by_rival(
  rival: Instrument,
  members: [Match],
  run: RunId,
  listed: Inventory,
) -> List<MemberId> {
  if listed.empty_members(run).is_empty() { return rival.needed() }
  rival.needed().filter(member => not members.any(found => found.member == member))
}

fn last_written(seen: Drive, files: [FileId]) -> Int? {
  files.map(file => seen.files[file].modified).max()
}

// The positions of the seekers that lack each member.
pub fn by_member(seekers: [Seeker]) -> Map<(InstrumentId, MemberId), List<Size>> {
  var wanted = Map<(InstrumentId, MemberId), List<Size>>()
  for at, seeker in seekers {
    for member in seeker.missing {
      wanted.get_or_insert((seeker.instrument, member), []).push(at)
    }
  }

  wanted
}
