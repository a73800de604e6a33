// The rule for a run whose name begins with another's. `{name}_*.tif` fits gel_2_001.tif as well
// for gel as for gel_2, so that file can't show which runs there are. A gel_2.xml can, if it's a
// companion of gel_2 and none of gel's patterns fits it.
//
// Such a companion does two things. It's a telling file, as a required one is. And the shorter name
// gives way to the longer, even if a third description accounts for the companion.
import ./candidates { Candidate, Place, all_fit }
import ./drive { Drive, FileId }
import ./instruments { Choice, Instrument, InstrumentId }
import ./patterns { NamePattern }

// Marks the companions that some shorter name doesn't fit, and notes those names.
pub fn tell_apart(edit candidate: Candidate, seen: Drive, instrument: Instrument) {
  claim candidate.instrument == old candidate.instrument and candidate.place == old candidate.place
  claim candidate.ceded == old candidate.ceded
  claim if all_fit(old candidate.matches, seen, candidate.place, instrument) {
    all_fit(candidate.matches, seen, candidate.place, instrument)
  }

  :shared_name(choices) = instrument.layout else return
  shorter = shorter_names(candidate, choices, seen, instrument)
  if shorter.is_empty() { return }
  var unfitting = Set<List<u8>>()
  for edit found in candidate.matches {
    if instrument.members[found.member].role is not :companion { continue }
    fitting = choices.flat_map(choice => choice.pattern.run_names(seen.files[found.file].name))
    for name in shorter.difference(Set.of(fitting)) {
      found.is_telling = true
      unfitting.add(name)
    }
  }

  if not unfitting.is_empty() { candidate.told_from = Frozen.of(unfitting) }
}

// The shorter names under which one required pattern fits a file that it fits under this one.
fn shorter_names(
  candidate: Candidate,
  choices: [Choice<NamePattern>],
  seen: Drive,
  instrument: Instrument,
) -> Set<List<u8>> {
  name = candidate.place.shared_name else panic("this instrument's runs have a shared name")
  var shorter = Set<List<u8>>()
  for choice in choices {
    if instrument.members[choice.member].role is not :required { continue }
    if choice.pattern.names_one_file() { continue }
    for found in candidate.matches {
      names = choice.pattern.run_names(seen.files[found.file].name)
      if names.has(name) {
        shorter.extend(names.filter(other => other.size < name.size))
      }
    }
  }

  shorter
}

// For a shorter name, the positions of the candidates that are told from it.
pub type LongerNames { by_shorter: Map<(InstrumentId, Place), List<Size>> = Map() }

pub fn LongerNames.new(all: [Candidate]) -> LongerNames {
  var names = LongerNames {}
  for index, longer in all {
    told_from = longer.told_from else continue
    for name in told_from {
      place = Place { folder: longer.place.folder, shared_name: name }
      names.by_shorter.get_or_insert((longer.instrument, place), []).push(index)
    }
  }

  names
}

// The files that a candidate has to give up, since a longer name names them as exactly. The longer
// names have to have given up their own files first, as that may leave them no run.
pub fn LongerNames.files_kept_from(self, shorter: Candidate, all: [Candidate]) -> Set<FileId> {
  var kept = Set<FileId>()
  positions = @by_shorter.get((shorter.instrument, shorter.place)) else return kept
  own = Map.of(shorter.matches, found => (found.file, found.naming.exactness))
  for index in positions {
    if not all[index].shows_a_run() { continue }
    for found in all[index].matches {
      if own.get(found.file) is some(exactness) and exactness <= found.naming.exactness {
        kept.add(found.file)
      }
    }
  }

  kept
}
