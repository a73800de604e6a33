// Finds the folders that hold two runs, because a whole run was emptied into another's. The first
// is that of the most specific description that fits the folder by a telling name. Descriptions
// with no telling name compete for the second, among the files that the first doesn't list.
//
// A more specific run from another place may still win a file that one of the two needs. So a
// folder is only shared on trial, until the claims have been settled and bear it out.
import ./candidates { Candidate }
import ./drive { Drive, FileId, FolderId }
import ./instruments { Instrument, InstrumentId }
import ./specificity

data First { instrument: InstrumentId, listed: Set<FileId> }

pub type Sharing {
  firsts: Map<FolderId, First> = Map(),
  tried: Set<(FolderId, InstrumentId)> = Set(),
}

// The candidates are in the order of their folders, and then of their instruments.
pub fn Sharing.new(all: [Candidate], seen: Drive, lab: [Instrument]) -> Sharing {
  var sharing = Sharing {}
  for in_folder in all.chunks_by(candidate => candidate.place.folder) {
    first = in_folder[most_specific_telling(in_folder, lab) else continue]
    others = in_folder.filter(each => each.place.is_folder() and not each.has_telling_name())
    if others.is_empty() or not first.has_telling_file() { continue }
    sharing.try_first(first, seen, lab)
    if not others.any(other => is_whole(sharing.contender(other), lab)) {
      _ = sharing.firsts.swap_remove(first.place.folder)
    }
  }

  sharing
}

fn most_specific_telling(in_folder: [Candidate], lab: [Instrument]) -> Size? {
  var best: Size? = none
  for at, candidate in in_folder {
    if not candidate.has_telling_name() { continue }
    if best is not some(leader) or weigh(candidate, lab).exceeds(weigh(in_folder[leader], lab)) {
      best = at
    }
  }

  best
}

fn weigh(candidate: Candidate, lab: [Instrument]) -> specificity.Specificity {
  specificity.of(candidate, lab[candidate.instrument])
}

fn Sharing.try_first(edit self, first: Candidate, seen: Drive, lab: [Instrument]) {
  (folder, instrument) = (first.place.folder, first.instrument)
  listed = candidates.matches_in(seen, folder, lab, instrument).map(found => found.file)
  @firsts[folder] = First { instrument, listed: Set.of(listed) }
  _ = @tried.add((folder, instrument))
}

// Returns the candidate as it enters the contest.
pub fn Sharing.contender(self, take candidate: Candidate) -> Candidate {
  claim result.instrument == old candidate.instrument and result.place == old candidate.place
  claim result.ceded == old candidate.ceded
  claim every found in result.matches { (old candidate.matches).has(found) }

  if not candidate.place.is_folder() or candidate.has_telling_name() { return candidate }
  first = @firsts.get(candidate.place.folder) else return candidate
  candidate.matches.retain(found => not first.listed.has(found.file))
  candidate.is_second = true
  candidate
}

// Whether it has all that it requires, and not just by bare wildcards, as a second run has to.
pub fn is_whole(candidate: Candidate, lab: [Instrument]) -> Bool {
  weight = weigh(candidate, lab)
  weight.missing == 0 and weight.spelled > 0
}

// Returns false if each shared folder came out with its two runs. Otherwise the claims have to be
// settled again: with another first if that one won the folder, or else with one run there. No
// first is tried twice, so this ends.
pub fn Sharing.correct(edit self, winners: [Candidate], seen: Drive, lab: [Instrument]) -> Bool {
  with_seconds = Set.of(winners.filter(each => each.is_second).map(each => each.place.folder))
  var has_changed = false
  for winner in winners {
    if not winner.has_telling_name() { continue }
    folder = winner.place.folder
    expected = @firsts.get(folder)?.instrument else continue
    is_borne_out =
      winner.instrument == expected and winner.has_telling_file() and with_seconds.has(folder)
    if is_borne_out { continue }
    has_changed = true
    if @tried.has((folder, winner.instrument)) {
      _ = @firsts.swap_remove(folder)
    } else {
      @try_first(winner, seen, lab)
    }
  }

  has_changed
}
