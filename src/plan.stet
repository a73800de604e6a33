// Says for each incomplete run which moves would complete it, or why it gets none.
import ./blocking
import ./destinations
import ./drive { FileId }
import ./instruments { MemberId }
import ./matching { Matching, Want }
import ./rehearsal { Move }
import ./settle { RunId }
import ./survey { Survey }

pub type Reason = too_little | gives_to(RunId) | undecided(MemberId) | no_spare(MemberId) | blocked

// It has either moves or reasons.
pub data RunPlan { run: RunId, moves: List<Move> = [], reasons: List<Reason> = [] }

pub fn make(found: Survey) -> List<RunPlan> {
  // No move breaks a run that may be incomplete only because it wasn't all read.
  claim every plan in result {
    every move in plan.moves { not may_be_needed(move.file, found) }
  }

  matched = Matching(found)
  var plans = List<RunPlan>()
  for run, missing in found.inventory.missing {
    if not missing.is_empty() { plans.push(propose(run, found, matched)) }
  }

  proposed = plans.flat_map(plan => plan.moves)
  moving = blocking.runs_to_move(found, proposed)
  gifts = proposed.filter(move => moving.has(move.run)).group_by(move => move.giver)
  for edit plan in plans {
    if moving.has(plan.run) or plan.reasons == [:too_little] { continue }
    plan.moves.clear()
    if gifts.get(plan.run) is some(given) {
      plan.reasons = Set.of(given.map(move => move.run)).map(run => Reason.gives_to(run))
    } else if plan.reasons.is_empty() {
      plan.reasons = [:blocked]
    }
  }

  plans
}

// Whether it fills a required member or companion of an incomplete run that wasn't all read.
spec fn may_be_needed(file: Int, found: Survey) -> Bool {
  found.inventory.holdings.get(file) is some(some(held))
    and found.inventory.runs.get(held.run) is some(run)
    and held.kind is :member(member, _)
    and found.lab.get(run.instrument)?.members.get(member)?.role != :optional
    and found.inventory.missing.get(held.run)?.size != 0
    and found.drive.folders.get(run.place.folder) is some(folder)
    and if run.place.shared_name is none { folder.has_gap_below } else { folder.has_gap }
}

// The run's plan, before the other runs' moves are taken into account.
fn propose(run: RunId, found: Survey, matched: Matching) -> RunPlan {
  if found.needed_files(run).is_empty() { return RunPlan { run, reasons: [:too_little] } }
  (instrument, place) = (found.instrument_of(run), found.inventory.runs[run].place)
  var moves = List<Move>(), reasons = List<Reason>()
  for member in found.inventory.missing[run] {
    want = Want { run, member }
    if not instrument.names_one_file(member) {
      reasons.push(:undecided(member))
    } else if matched.pick(want) is some(pick) {
      (file, giver) = (pick.piece.file, pick.piece.giver)
      to = destinations.of(found.drive.files[file].name, place, instrument, member, found.drive)
      moves.push(Move { run, file, to, minutes: pick.minutes, giver })
    } else {
      reasons.push(if matched.has_spare(want) { :undecided(member) } else { :no_spare(member) })
    }
  }

  if not reasons.is_empty() { return RunPlan { run, reasons } }
  if found.is_partly_unread(run) or moves.any(move => has_to_stay(move.file, found)) {
    RunPlan { run, reasons: [:blocked] }
  } else {
    RunPlan { run, moves }
  }
}

// A rehearsal only protects the runs that are known to be complete, and one that wasn't all read
// may be. This goes by the file, since a stray has no giver but may fill a member such as
// `Frames/`.
fn has_to_stay(file: FileId, found: Survey) -> Bool {
  held = found.inventory.holdings[file] else return false
  found.inventory.is_needed(file, found.lab)
    and not found.inventory.is_complete(held.run)
    and found.is_partly_unread(held.run)
}

// The reasons, as both reports give them.
pub fn RunPlan.reason_lines(self, found: Survey) -> List<Text> {
  instrument = found.inventory.runs[@run].instrument
  @reasons.map(reason => match reason {
    :too_little => "too little to go on"
    :gives_to(run) => "gives to run {survey.number(run)}"
    :undecided(member) => "undecided for {found.member_text(@run, instrument, member)}"
    :no_spare(member) => "no spare piece for {found.member_text(@run, instrument, member)}"
    :blocked => "blocked"
  })
}
