// Tells a run from a neighbor whose name begins its own. `{name}_*.tif` fits gel_2_001.tif as well
// for gel as for gel_2, so that file can't show which runs there are. A gel_2.xml can, if it's a
// companion of gel_2 and none of gel's patterns fits it.
import ./candidates { Candidate }
import ./drive { Drive, FileId }
import ./instruments { Instrument }

// A candidate's companions that some shorter names don't fit, and those names.
pub data Distinction { companions: Set<FileId> = Set(), shorter_names: Set<List<u8>> = Set() }

pub fn distinguish(candidate: Candidate, seen: Drive, instrument: Instrument) -> Distinction? {
  :shared_name(choices) = instrument.layout else return none
  name = try candidate.place.shared_name

  // The shorter names under which one required pattern fits a file that it fits under this one.
  var shorter = Set<List<u8>>()
  for choice in choices {
    if instrument.members[choice.member].role is not :required { continue }
    if choice.pattern.names_one_file() { continue }
    for found in candidate.matches {
      names = choice.pattern.run_names(seen.files[found.file].name)
      if names.has(name) {
        shorter.extend(names.filter(other => other.size < name.size))
      }
    }
  }

  if shorter.is_empty() { return none }
  var distinction = Distinction {}
  for found in candidate.matches {
    if instrument.members[found.member].role is not :companion { continue }
    fitting = choices.flat_map(choice => choice.pattern.run_names(seen.files[found.file].name))
    for other in shorter.difference(Set.of(fitting)) {
      distinction.companions.add(found.file)
      distinction.shorter_names.add(other)
    }
  }

  if distinction.companions.is_empty() { none } else { distinction }
}
