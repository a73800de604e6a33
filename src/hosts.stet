// A folder's *host* is the innermost run that takes the whole of it, or of a folder around it.
import ./candidates { Candidate, Place }
import ./drive { Drive }
import ./instruments { Instrument }

// For each folder, its host's position among the winners.
pub type Hosts = List<Size?>

pub spec fn are_around(hosts: Hosts, winners: [Candidate], seen: Drive) -> Bool {
  every folder, host in hosts {
    if host is some(id) {
      id < winners.size
        and winners[id].place.shared_name is none
        and seen.is_within(folder, winners[id].place.folder)
    }
  }
}

pub fn find(winners: [Candidate], seen: Drive, lab: [Instrument]) -> Hosts {
  claim are_around(result, winners, seen)

  var hosts: Hosts = List.filled(seen.folders.size, none)
  for run, winner in winners {
    // So far a folder only has its own run, which `inherit` then hands down.
    invariant every folder, host in hosts {
      if host is some(id) {
        id < winners.size and winners[id].place == Place { folder, shared_name: none }
      }
    }

    if winner.takes_whole_folder(lab[winner.instrument]) { hosts[winner.place.folder] = run }
  }

  seen.inherit(edit hosts)
  hosts
}
