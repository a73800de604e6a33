// Gives the planner every file that would be suggested to a run, if there were no limit. That may
// be every piece for every run, so they come a shelf at a time.
import ./drive { Drive, FileId }
import ./instruments { Instrument, MemberId }
import ./inventory { Inventory }
import ./labels { Search, Standing }
import ./seekers { by_member, incomplete_runs }
import ./settle { RunId }
import ./shelves { Opening, Shelves }

// Each of the files would be suggested to each of the runs.
pub data Offer {
  member: MemberId,
  runs: List<RunId>,
  files: List<FileId>,
  standing: Standing,
  is_other_part: Bool,
  by_name: Bool,  // if not, a pair that does have the same name is in another offer too
}

pub fn each_offer(seen: Drive, lab: [Instrument], listed: Inventory, visit: fn(Offer)) {
  seekers = incomplete_runs(seen, listed)
  for (instrument, member), positions in by_member(seekers) {
    search = Search { seen, lab, listed, instrument, member }
    shelves = Shelves(search)
    var askers = Map<Opening, List<RunId>>()
    for at in positions {
      for opening in shelves.open_to(seekers[at], lab[instrument]) {
        askers.get_or_insert(opening, []).push(seekers[at].run)
      }
    }

    for opening, runs in askers {
      shelf = shelves.all[opening.shelf]
      visit(Offer {
        member,
        runs,
        files: shelf.by_time.filter(item => item.piece.folder is none).map(item => item.piece.file),
        standing: shelf.label.standing,
        is_other_part: opening.is_other_part,
        by_name: opening.is_by_name,
      })
    }
  }
}
