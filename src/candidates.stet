// Finds every place on the drive that one of the descriptions fits, at least in part. Candidates
// may overlap, and it's for the settle module to choose among them.
import ./drive { Drive, FileId, FolderId }
import ./fitting {
  fits_a_name, fits_a_path, fits_member, has_name, is_at_path, leads_to, leads_to_or_above,
}
import ./instruments { Choice, Instrument, InstrumentId, Member, MemberId }
import ./longer_names
import ./naming { Naming }
import ./patterns { Glob, NamePattern, PathPattern }

// Where a run is: a folder, or the files in that folder that share a name.
pub data Place { folder: FolderId, shared_name: List<u8>? }

pub fn Place.is_folder(self) -> Bool { @shared_name is none }

// Of two places that have a file in common, the inner one has the greater nesting. A folder's id is
// above those of the folders that it's in, and a longer shared name singles out fewer files.
pub type Nesting = (FolderId, Size)

pub fn Place.nesting(self) -> Nesting { (@folder, @shared_name?.size else 0) }

// A file that fits one of a description's members. Deeply nested runs have one for each file and
// each run around it, so it's kept small.
pub data Match {
  file: FileId,
  member: MemberId,
  is_telling: Bool,  // whether the file is a sign of a run by itself, as a required one is
  naming: Naming,
  spelled: Int,      // the characters that the pattern spells out, in all of its names
  fixed_depth: u32,  // the depth in the drive of the last folder that it gets to with no wildcard
}

// An empty file counts like any other while candidates compete, but only fills an optional member.
pub fn Match.fills_its_member(self, seen: Drive, instrument: Instrument) -> Bool {
  not (instrument.members[@member].role.is_needed and seen.files[@file].is_empty())
}

pub data Candidate {
  instrument: InstrumentId,
  place: Place,
  folder_spelled: Int = 0,   // the characters that the description's folder line spells out
  matches: List<Match>,      // one for each file
  ceded: List<Match> = [],   // those that it gave up to guests
  is_dropped: Bool = false,  // whether its folder was found to be a run inside another
  is_second: Bool = false,   // whether it can only be the second of two runs in its folder
  turn: Size = 0,            // if it's a winner, how many won before it
  // The shorter names that give way to it. Only the longer_names module uses this.
  told_from: Frozen<Set<List<u8>>>? = none,
}

// Whether the folder's name is a sign of a run by itself, as with `*.d` and not with `*`.
pub fn Candidate.has_telling_name(self) -> Bool { @folder_spelled > 0 }

pub fn Candidate.has_telling_file(self) -> Bool { @matches.any(found => found.is_telling) }

pub fn Candidate.shows_a_run(self) -> Bool { @has_telling_name() or @has_telling_file() }

// Whether one is for a folder's first run and the other for its second. Those two don't compete.
pub fn Candidate.shares_folder_with(self, other: Candidate) -> Bool {
  @is_second != other.is_second and @place == other.place
}

// Whether the files that the description doesn't list are the run's too. If all that speaks for a
// folder is one member of several, that's likely a stray, in a folder of unrelated things,
// unless the hindsight module has found it inside another run.
pub fn Candidate.takes_whole_folder(self, instrument: Instrument) -> Bool {
  if not @place.is_folder() or @is_second { return false }
  if @is_dropped { return true }
  members_found = Set.of(@matches.map(found => found.member)).size
  needed = instrument.members.count(member => member.role.is_needed)
  @has_telling_name() or (@shows_a_run() and members_found >= min(2, needed))
}

// Whether each file that it has or gave up is in its place, and fits the member that it's listed
// for.
pub spec fn Candidate.is_sound(self, seen: Drive, lab: [Instrument]) -> Bool {
  @instrument < lab.size
    and all_fit(@matches, seen, @place, lab[@instrument])
    and all_fit(@ceded, seen, @place, lab[@instrument])
}

pub spec fn all_sound(all: [Candidate], seen: Drive, lab: [Instrument]) -> Bool {
  every candidate in all { candidate.is_sound(seen, lab) }
}

pub spec fn all_fit(matches: [Match], seen: Drive, place: Place, instrument: Instrument) -> Bool {
  every found in matches {
    fits_member(seen, found.file, place, instrument, found.member)
  }
}

pub fn Candidate.cede_where(edit self, is_a_guests: fn(Match) -> Bool) {
  claim @instrument == old @instrument and @place == old @place
  claim every found in @matches { (old @matches).has(found) }
  claim every found in @ceded { (old @matches).has(found) or (old @ceded).has(found) }

  for found in @matches {
    if is_a_guests(found) { @ceded.push(found) }
  }

  @matches.retain(found => not is_a_guests(found))
}

pub fn Candidate.take_back_where(edit self, is_unclaimed: fn(Match) -> Bool) {
  claim @instrument == old @instrument and @place == old @place
  claim every found in @matches { (old @matches).has(found) or (old @ceded).has(found) }
  claim every found in @ceded { (old @ceded).has(found) }

  for found in @ceded {
    if is_unclaimed(found) { @matches.push(found) }
  }

  @ceded.retain(found => not is_unclaimed(found))
}

pub fn find(seen: Drive, lab: [Instrument]) -> List<Candidate> {
  claim all_sound(result, seen, lab)

  var all = List<Candidate>()
  for folder in 0..seen.folders.size {
    invariant all_sound(all, seen, lab)

    for id, instrument in lab {
      invariant all_sound(all, seen, lab)

      found = match instrument.layout {
        :folder(name, choices) => as_folder(seen, folder, id, instrument.members, name, choices)
        :shared_name(choices) => by_shared_name(seen, folder, id, instrument.members, choices)
      }

      prove every candidate in found {
        candidate.is_sound(seen, lab) and candidate.instrument == id
      }

      for candidate in take found {
        invariant all_sound(all, seen, lab)

        var best = with_best_matches(candidate, instrument)
        longer_names.tell_apart(edit best, seen, instrument)
        if best.shows_a_run() { all.push(best) }
      }
    }
  }

  all
}

// The files that would fill the instrument's members, if the folder were its run.
pub fn matches_in(
  seen: Drive,
  folder: FolderId,
  lab: [Instrument],
  id: InstrumentId,
) -> List<Match> {
  :folder(name, choices) = lab[id].layout else return []
  as_folder(seen, folder, id, lab[id].members, name, choices)
    .flat_map(each => with_best_matches(each, lab[id]).matches)
}

fn as_folder(
  seen: Drive,
  folder: FolderId,
  instrument: InstrumentId,
  members: [Member],
  name: Glob,
  choices: [Choice<PathPattern>],
) -> List<Candidate> {
  claim every candidate in result {
    candidate.instrument == instrument
      and candidate.place == Place { folder, shared_name: none }
      and candidate.ceded.is_empty()
      and has_name(seen, folder, name)
      and every found in candidate.matches {
        fits_a_path(seen, found.file, folder, choices, found.member)
      }
  }

  if not name.matches(seen.folders[folder].name) { return [] }
  depth = seen.folders[folder].depth
  var matches = List<Match>()
  for choice in choices {
    pattern = choice.pattern
    for file in files_matching(seen, folder, pattern) {
      matches.push(Match {
        file,
        member: choice.member,
        is_telling: members[choice.member].role.marks_a_run,
        naming: pattern.naming(depth),
        spelled: pattern.spelled(),
        fixed_depth: u32(depth + pattern.named_folders()),
      })
    }
  }

  place = Place { folder, shared_name: none }
  [Candidate { instrument, place, folder_spelled: name.spelled, matches }]
}

pub fn files_matching(seen: Drive, start: FolderId, pattern: PathPattern) -> List<FileId> {
  claim every file in result { is_at_path(seen, file, start, pattern) }

  var folders: List<FolderId> = [start]
  for done, step in pattern.folders {
    invariant every folder in folders { leads_to(seen, start, pattern.folders[..done], folder) }

    folders = folders.flat_map(folder => {
      seen.folders[folder].folders.filter(inner => step.matches(seen.folders[inner].name))
    })
  }

  var files = List<FileId>()
  while folders.pop() is some(folder) {
    invariant every next in folders {
      if pattern.file is none {
        leads_to_or_above(seen, start, pattern.folders, next)
      } else {
        leads_to(seen, start, pattern.folders, next)
      }
    }

    for id in seen.folders[folder].files {
      file = seen.files[id]
      fits = if pattern.file is some(name) {
        name.matches(file.name)
      } else {
        not file.name.is_hidden()
      }

      if fits and file.can_be_in_a_run() { files.push(id) }
    }

    if pattern.file is none {
      folders.append(
        seen.folders[folder].folders.filter(inner => not seen.folders[inner].name.is_hidden())
      )
    }
  }

  files
}

fn by_shared_name(
  seen: Drive,
  folder: FolderId,
  instrument: InstrumentId,
  members: [Member],
  choices: [Choice<NamePattern>],
) -> List<Candidate> {
  claim every candidate in result {
    candidate.instrument == instrument
      and candidate.place.folder == folder
      and candidate.ceded.is_empty()
      and candidate.place.shared_name is some(name)
      and every found in candidate.matches {
        fits_a_name(seen, found.file, folder, name, choices, found.member)
      }
  }

  depth = seen.folders[folder].depth
  var by_name = Map<List<u8>, List<Match>>()
  for file in seen.folders[folder].files {
    if not seen.files[file].can_be_in_a_run() { continue }
    for choice in choices {
      for name in choice.pattern.run_names(seen.files[file].name) {
        found = Match {
          file,
          member: choice.member,
          is_telling: members[choice.member].role.marks_a_run,
          naming: choice.pattern.naming(depth),
          spelled: choice.pattern.spelled(),
          fixed_depth: u32(depth),
        }

        by_name.get_or_insert(name, []).push(found)
      }
    }
  }

  by_name.map((name, matches) => {
    Candidate { instrument, place: Place { folder, shared_name: name }, matches }
  })
}

// A file fills only the member that names it most exactly. Otherwise header.dat alone would
// complete a run that requires both `header.dat` and `*.dat`.
fn with_best_matches(take candidate: Candidate, instrument: Instrument) -> Candidate {
  claim result.instrument == old candidate.instrument and result.place == old candidate.place
  claim result.ceded == old candidate.ceded
  claim every found in result.matches { (old candidate.matches).has(found) }

  candidate.matches.sort_by(found => {
    role = Int(instrument.members[found.member].role)
    (found.file, -found.naming.exactness, -found.spelled, role, found.member)
  })

  candidate.matches.dedup_by(found => found.file)
  candidate
}
