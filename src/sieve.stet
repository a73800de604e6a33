// Lets runs make their moves, earliest first, and catches each one whose moves would harm a zone
// along with those that were let through before it.
//
// Nearly all moves are harmless, so they're tried in batches, and only a batch that does harm is
// halved. Catching a run takes one rehearsal for each halving, of just the zones that the half
// touches.
import ./rehearsal { Stage }
import ./settle { RunId }
import ./zones { Zone }

pub type Sieve {
  stage: read Stage,
  zones: [Zone],
  touched: Map<RunId, List<Size>>,  // for each run, the positions of the zones that it moves in
  admitted: Set<RunId> = Set(),
  untried: List<List<RunId>>,  // batches of runs, with the earliest last
}

pub fn Sieve.new(stage: Stage, watched: [Zone]) -> Sieve {
  var touched = Map<RunId, List<Size>>()
  for at, zone in watched {
    for run in zone.movers { touched.get_or_insert(run, []).push(at) }
  }

  untried: List<List<RunId>> = [touched.keys().sorted()]
  Sieve { stage, zones: watched, touched, untried }
}

// Gives the runs that are caught, in order.
pub Sieve is Iterator {
  fn next(edit self) -> RunId? {
    while @untried.pop() is some(batch) {
      if not @admit(batch) { return @catch_one_of(batch) }
    }

    none
  }
}

// The batch is known to do harm. So if its first half does none, its second half does.
fn Sieve.catch_one_of(edit self, take harmful: List<RunId>) -> RunId {
  while harmful.size > 1 {
    later = harmful.split_off(harmful.size / 2)
    if @admit(harmful) { harmful = later } else { @untried.push(later) }
  }

  harmful[0]
}

// Admits the whole batch, unless that does harm.
fn Sieve.admit(edit self, batch: [RunId]) -> Bool {
  @admitted.extend(batch)
  affected = Set.of(batch.flat_map(run => @touched[run]))
  if not affected.any(at => @zones[at].is_harmed_by(@admitted, @stage)) { return true }
  for run in batch { _ = @admitted.swap_remove(run) }
  false
}
