// Chooses which runs get the moves that were matched up for them, so that the plan as a whole does
// no harm.
//
// All of the moves are rehearsed on the whole drive, and only that accepts a plan. If they harm any
// run, some runs are blamed and blocked, and the rest are rehearsed again. A run is blamed if its
// moves do harm along with those of the runs before it, which a sieve finds by halving.
//
// Halving on the whole drive would survey it several times for each blocked run. So the sieve is
// given zones, which are just the files around the harmed runs, and we try the smallest first.
import ./matching { Bulk }
import ./rehearsal { Move, Stage }
import ./settle { RunId }
import ./sieve { Sieve }
import ./survey { Survey }
import ./zones { Zone }

pub fn runs_to_move(found: Survey, moves: [Move]) -> Set<RunId> {
  stage = Stage(found, moves)
  gifts = moves
    .filter_map(move => Gift {
      giver: try move.giver,
      taker: move.run,
      taker_bulk: matching.bulk_of(found, move.run),
    })
    .sorted_by(gift => gift.taker_bulk)
  var able = Set.of(moves.map(move => move.run)).difference(stage.obstructed)
  loop {
    moving = without_givers(copy able, gifts)
    if moving.is_empty() { return moving }
    harmed = stage.harmed(stage.all_files(), moving)
    if harmed.is_empty() { return moving }
    able = able.difference(to_blame(stage, moving, harmed))
  }
}

data Gift { giver: RunId, taker: RunId, taker_bulk: Bulk }

// A run that gives gets no moves, so the runs that would have given to it may get theirs. A giver
// is smaller than its taker, so going from the largest down settles each taker before its givers.
fn without_givers(take runs: Set<RunId>, smallest_first: [Gift]) -> Set<RunId> {
  for gift in reverse smallest_first {
    if runs.has(gift.taker) { _ = runs.swap_remove(gift.giver) }
  }

  runs
}

// Returns at least one of the moving runs, by the quickest step that finds any.
fn to_blame(stage: Stage, moving: Set<RunId>, harmed: Set<RunId>) -> Set<RunId> {
  // Most harm shows among a few files, as when a run would lose the last file of a member.
  nearby = sift_together(zones.small(harmed, moving, stage), stage)
  if not nearby.is_empty() { return nearby }

  // A run that its own moves don't complete needs no search, whatever crowded run is in its way.
  in_vain = moving.intersection(harmed)
  if not in_vain.is_empty() { return in_vain }

  // The harmed runs have no moves, and it takes a crowd to harm them, as by emptying a `Results/`.
  in_crowds = sift_in_turn(zones.crowded(harmed, moving, stage), stage)
  if not in_crowds.is_empty() { return in_crowds }

  // A zone can miss harm that a run around it has a say in, but the whole stage can't.
  sift_together([Zone(stage.all_files(), moving, stage)], stage)
}

// Zones that have no file in common can share one sieve. It never goes back on a batch that it has
// let through, so it keeps moves that are harmless only together, which `sift_in_turn` may not.
fn sift_together(watched: [Zone], stage: Stage) -> Set<RunId> {
  var blamed = Set<RunId>()
  for run in Sieve(stage, watched) { blamed.add(run) }
  blamed
}

// A shared sieve would survey a large zone again for each run that's caught in those inside it. So
// each zone is sifted alone, up to the first run that it catches, and waits for that run's turn.
fn sift_in_turn(take watched: List<Zone>, stage: Stage) -> Set<RunId> {
  var waiting = Heap<(RunId, Size)>()
  for at in 0..watched.size {
    if first_caught(watched[at..=at], stage) is some(run) { waiting.push((run, at), is_earlier) }
  }

  var blamed = Set<RunId>()
  while waiting.pop(is_earlier) is some((run, at)) {
    // If one of its movers has been blamed for another zone since, this run may be harmless now.
    if not watched[at].movers.any(mover => blamed.has(mover)) { blamed.add(run) }
    watched[at].movers.retain(mover => not blamed.has(mover))
    if first_caught(watched[at..=at], stage) is some(next) { waiting.push((next, at), is_earlier) }
  }

  blamed
}

fn first_caught(watched: [Zone], stage: Stage) -> RunId? {
  var sieve = Sieve(stage, watched)
  sieve.next()
}

fn is_earlier(a: (RunId, Size), b: (RunId, Size)) -> Bool { a < b }
