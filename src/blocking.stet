// Chooses which runs get the moves that were matched up for them, so that the plan as a whole does
// no harm. A search proposes whom to block, and only a rehearsal on the whole drive accepts a plan.
import ./crowds
import ./drive { FileId }
import ./matching { Bulk }
import ./rehearsal { Move, Stage }
import ./settle { RunId }
import ./survey { Survey }
import ./zones

// A candidate is crowded if the moves of more runs than this touch it, as with a `pdata/` that a
// whole drive was copied into. It's too slow to survey all its files again for each of those runs.
const crowd = 16

pub fn runs_to_move(found: Survey, moves: [Move]) -> Set<RunId> {
  stage = Stage(found, moves)
  gifts = moves
    .filter_map(move => Gift {
      giver: try move.giver,
      taker: move.run,
      taker_bulk: matching.bulk_of(found, move.run),
    })
    .sorted_by(gift => gift.taker_bulk)
  var able = Set.of(moves.map(move => move.run)).difference(stage.obstructed)
  loop {
    moving = without_givers(copy able, gifts)
    if moving.is_empty() { return moving }
    harmed = stage.harmed(stage.all_files(), moving)
    if harmed.is_empty() { return moving }
    able = able.difference(to_blame(stage, moving, harmed))
  }
}

data Gift { giver: RunId, taker: RunId, taker_bulk: Bulk }

// A run that gives gets no moves, so the runs that would have given to it may get theirs. A giver
// is smaller than its taker, so going from the largest down settles each taker before its givers.
fn without_givers(take runs: Set<RunId>, smallest_first: [Gift]) -> Set<RunId> {
  for gift in reverse smallest_first {
    if runs.has(gift.taker) { _ = runs.swap_remove(gift.giver) }
  }

  runs
}

// Returns at least one of the moving runs, by the quickest search that finds any.
fn to_blame(stage: Stage, moving: Set<RunId>, harmed: Set<RunId>) -> Set<RunId> {
  var blamed = sift(stage, moving, zones.around(harmed, stage, crowd))
  if blamed.is_empty() { blamed = moving.intersection(harmed) }
  if blamed.is_empty() { blamed = crowds.to_blame(stage, moving, harmed, crowd) }
  if blamed.is_empty() { blamed = sift(stage, moving, [stage.all_files()]) }
  blamed
}

// Some zones, and for each run whose moves touch any of them, the positions of those.
data Watch { stage: read Stage, zones: [List<FileId>], touched: Map<RunId, List<Size>> }

// Returns the runs that have to be left out, for no harm to be done in those zones.
fn sift(stage: Stage, moving: Set<RunId>, watched: [List<FileId>]) -> Set<RunId> {
  var touched = Map<RunId, List<Size>>()
  for zone, files in watched {
    for file in files {
      if stage.movers.get(file) is some(run) and moving.has(run) {
        touched.get_or_insert(run, []).push(zone)
      }
    }
  }

  suspects = touched.keys().sorted()
  var admitted = moving.difference(Set.of(suspects))
  Watch { stage, zones: watched, touched }.admit(edit admitted, suspects)
  moving.difference(admitted)
}

// Adds those of the runs that do no harm, earliest first.
fn Watch.admit(self, edit admitted: Set<RunId>, runs: [RunId]) {
  admitted.extend(runs)
  affected = Set.of(runs.flat_map(run => @touched[run]))
  if affected.all(zone => @stage.harmed(@zones[zone], admitted).is_empty()) { return }
  for run in runs { _ = admitted.swap_remove(run) }
  if runs.size > 1 {
    @admit(edit admitted, runs[..runs.size / 2])
    @admit(edit admitted, runs[runs.size / 2..])
  }
}
