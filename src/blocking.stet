// Chooses which runs get the moves that were matched up for them, so that the plan as a whole does
// no harm. A search proposes whom to block, and only a rehearsal on the whole drive accepts a plan.
import ./rehearsal { Move, Stage }
import ./settle { RunId }
import ./survey { Survey }

// The moves are in the order of their runs.
pub fn runs_to_move(found: Survey, moves: [Move]) -> Set<RunId> {
  stage = Stage(found, moves)
  var able = Set.of(moves.map(move => move.run)).difference(stage.obstructed)
  loop {
    moving = without_givers(able, moves)
    if moving.is_empty() or stage.harmed(stage.all_files(), moving).is_empty() { return moving }
    var admitted = Set<RunId>()
    admit(edit admitted, moving.keys(), stage)
    able = able.difference(moving.difference(admitted))
  }
}

// A run that gives gets no moves, so the runs that would have given to it may get theirs. A giver
// is smaller than the run that it gives to, so this settles from the largest down.
fn without_givers(able: Set<RunId>, moves: [Move]) -> Set<RunId> {
  var moving = copy able
  loop {
    givers = moves.filter(move => moving.has(move.run)).filter_map(move => move.giver)
    next = able.difference(Set.of(givers))
    if next == moving { return next }
    moving = next
  }
}

// Adds those of the runs that do no harm, earliest first.
fn admit(edit admitted: Set<RunId>, runs: [RunId], stage: Stage) {
  admitted.extend(runs)
  if stage.harmed(stage.all_files(), admitted).is_empty() { return }
  for run in runs { _ = admitted.swap_remove(run) }
  if runs.size > 1 {
    admit(edit admitted, runs[..runs.size / 2], stage)
    admit(edit admitted, runs[runs.size / 2..], stage)
  }
}
