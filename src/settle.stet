// Chooses which candidates are runs, and which run holds each file.
import ./candidates { Candidate, Match, Nesting, Place, all_sound }
import ./drive { Drive, FolderId }
import ./fitting { can_be_extra, can_fill, is_empty_member }
import ./guests
import ./hindsight
import ./hosts { Hosts, are_around }
import ./instruments { Instrument, InstrumentId, MemberId }
import ./naming { Naming }
import ./sharing { Sharing }
import ./specificity { Specificity }

pub type RunId = Size  // a position in the list of runs

// Which run has a file, and what the file is to it.
pub data Holding { run: RunId, kind: HoldingKind }

pub type HoldingKind =
  | member(MemberId, Naming)  // it fills that member, whose pattern names it that exactly
  | empty_member              // it would fill a required member or companion, but it's empty
  | extra                     // it's only in the run's folder

// The member that the file fills.
pub fn Holding.member(self) -> MemberId? {
  if @kind is :member(id, _) { id } else { none }
}

// Another instrument that was still in the running for the run's folder, or for one of its members.
pub data Rival { instrument: InstrumentId, is_tie: Bool }

pub data Run {
  instrument: InstrumentId,
  place: Place,
  inside: RunId? = none,  // the innermost run whose folder this one is in
  rivals: List<Rival> = [],
}

pub data Settlement {
  runs: List<Run>,           // in the order of their places
  holdings: List<Holding?>,  // one for each file of the drive, and none if it's loose
}

// Whether each file of the drive has a holding, and no run holds one that can't be its own.
pub spec fn is_faithful(runs: [Run], holdings: [Holding?], seen: Drive, lab: [Instrument]) -> Bool {
  holdings.size == seen.files.size and every file, holding in holdings {
    if holding is some(held) {
      held.run < runs.size and runs[held.run].can_hold(file, held, seen, lab)
    }
  }
}

pub spec fn Run.can_hold(self, file: Int, held: Holding, seen: Drive, lab: [Instrument]) -> Bool {
  match held.kind {
    :member(id, _) => @instrument < lab.size and can_fill(seen, file, @place, lab[@instrument], id)
    :empty_member =>
      @instrument < lab.size and is_empty_member(seen, file, @place, lab[@instrument])
    :extra => can_be_extra(seen, file, @place)
  }
}

spec fn are_runs_of(runs: [Run], winners: [Candidate]) -> Bool {
  runs.size == winners.size and every id, run in runs {
    run.instrument == winners[id].instrument and run.place == winners[id].place
  }
}

pub fn settle(seen: Drive, lab: [Instrument]) -> Settlement {
  claim is_faithful(result.runs, result.holdings, seen, lab)

  var all = candidates.find(seen, lab)
  guests.give_way(edit all, seen, lab)
  Outcome { winners, hosts, shared } = find_runs(edit all, seen, lab)
  var settlement = Settlement { runs: [], holdings: List.filled(seen.files.size, none) }
  for run, winner in winners {
    invariant is_faithful(settlement.runs, settlement.holdings, seen, lab)

    settlement.runs.push(Run { instrument: winner.instrument, place: winner.place })
    for found in winner.matches {
      settlement.holdings[found.file] = if found.fills_its_member(seen, lab[winner.instrument]) {
        Holding { run, kind: :member(found.member, found.naming) }
      } else {
        Holding { run, kind: :empty_member }
      }
    }
  }

  settlement.note_rivals(all, shared, winners, lab)
  settlement.fill_folders(hosts, winners, seen, lab)
  settlement
}

data Outcome { winners: List<Candidate>, hosts: Hosts, shared: Sharing }

// Each round but the last gives files back or finds dropped folders, and most drives need only one.
// The rounds end from the inside out: once the runs within a dropped folder are settled, either
// it's a run and none of its files go back, or it's none and isn't found again.
fn find_runs(edit all: List<Candidate>, seen: Drive, lab: [Instrument]) -> Outcome {
  proved require all_sound(all, seen, lab)
  claim all_sound(result.winners, seen, lab) and are_around(result.hosts, result.winners, seen)

  loop {
    var shared = Sharing(all, seen, lab), winners = choose_winners(all, shared, seen, lab)
    while shared.correct(winners, seen, lab) { winners = choose_winners(all, shared, seen, lab) }
    outcome = Outcome { hosts: hosts.find(winners, seen, lab), winners, shared }
    if not hindsight.reconsider(edit all, outcome.winners, outcome.hosts, seen, lab) {
      return outcome
    }
  }
}

data Bid { specificity: Specificity, nesting: Nesting, candidate: Size }

// A tie goes to the inner place, and then to the candidate that was found first, which in one
// folder is that of the instrument that's described first.
fn Bid.comes_before(self, other: Bid) -> Bool {
  if @specificity != other.specificity { return @specificity.exceeds(other.specificity) }
  if @nesting != other.nesting { return @nesting > other.nesting }
  @candidate < other.candidate
}

// The most specific candidate takes its files, and the rest are weighed again by what's left to
// them. Losing files never raises a bid, so it's enough to weigh one again when it comes to the
// top. Returns the winners in the order of their places, each with just the matches that it won.
fn choose_winners(
  all: [Candidate],
  shared: Sharing,
  seen: Drive,
  lab: [Instrument],
) -> List<Candidate> {
  proved require all_sound(all, seen, lab)
  claim all_sound(result, seen, lab)

  var bids = Heap<Bid>()
  for index, candidate in all {
    weight = specificity.of(candidate, lab[candidate.instrument])
    bids.push(
      Bid { specificity: weight, nesting: candidate.place.nesting(), candidate: index },
      Bid.comes_before,
    )
  }

  var winners = List<Candidate>()
  var takers: List<Size?> = List.filled(seen.files.size, none)
  var run_folders = Set<(FolderId, Bool)>()
  while bids.pop(Bid.comes_before) is some(bid) {
    invariant all_sound(winners, seen, lab)

    contender = shared.contender(all[bid.candidate])
    var left = copy contender
    left.matches.retain(found => {
      takers[found.file] is not some(taker) or winners[taker].shares_folder_with(contender)
    })

    if not left.shows_a_run() { continue }
    weight = specificity.of(left, lab[left.instrument])
    if weight != bid.specificity {
      bids.push(Bid { ..bid, specificity: weight }, Bid.comes_before)
      continue
    }

    // A folder is one run at most, apart from a whole second one.
    if left.is_second and not sharing.is_whole(left, lab) { continue }
    if left.place.is_folder() and not run_folders.add((left.place.folder, left.is_second)) {
      continue
    }

    for found in left.matches { takers[found.file] = winners.size }
    left.turn = winners.size
    winners.push(left)
  }

  winners.sort_by(
    winner => (
      winner.place.folder,
      winner.place.shared_name else [],
      winner.is_second,
      winner.instrument,
    )
  )
  winners
}

// Gives each file that's left to its folder's host, if there is one, and says which run is in
// which.
fn Settlement.fill_folders(
  edit self,
  hosts: Hosts,
  winners: [Candidate],
  seen: Drive,
  lab: [Instrument],
) {
  proved require are_runs_of(@runs, winners) and is_faithful(@runs, @holdings, seen, lab)
  proved require are_around(hosts, winners, seen)
  claim are_runs_of(@runs, winners) and is_faithful(@runs, @holdings, seen, lab)

  for id, file in seen.files {
    if @holdings[id] is none and file.can_be_in_a_run() and hosts[file.folder] is some(run) {
      @holdings[id] = Holding { run, kind: :extra }
    }
  }

  for id, edit run in @runs {
    folder = run.place.folder
    around = if run.place.is_folder() and not winners[id].is_second {
      seen.folders[folder].parent
    } else {
      some(folder)
    }

    run.inside = hosts[around else continue]
  }
}

// This comes before the extras are given out, since nothing competes for those.
fn Settlement.note_rivals(
  edit self,
  all: [Candidate],
  shared: Sharing,
  winners: [Candidate],
  lab: [Instrument],
) {
  proved require are_runs_of(@runs, winners)
  claim are_runs_of(@runs, winners) and @holdings == old @holdings

  var folder_runs = Map<(FolderId, Bool), RunId>()
  for run, winner in winners {
    if winner.place.is_folder() { folder_runs[(winner.place.folder, winner.is_second)] = run }
  }

  weights = winners.map(winner => specificity.of(winner, lab[winner.instrument]))
  for each in all {
    candidate = shared.contender(each)
    var contested = Set.of(candidate.matches.filter_map(found => @taker(found, candidate, winners)))
    if candidate.place.is_folder()
        and folder_runs.get((candidate.place.folder, candidate.is_second)) is some(run) {
      // Once its folder is taken, it's out of the running.
      contested.add(run)
      contested.retain(other => winners[other].turn <= winners[run].turn)
    }

    contested.retain(run => winners[run].instrument != candidate.instrument)
    if contested.is_empty() { continue }

    // It's weighed as it stood when each run beat it. Of matches that weigh alike, only the last to
    // be taken matters, and keeping just those is quick even if it lost to very many runs.
    var lasting = candidate.matches.map(found => {
      (found, @taker(found, candidate, winners).map(run => winners[run].turn) else winners.size)
    })

    lasting.sort_by(((found, turn)) => (found.member, found.spelled, -turn))
    lasting.dedup_by(((found, _)) => (found.member, found.spelled))
    instrument = lab[candidate.instrument]
    for run in contested {
      matches = lasting.filter(((_, turn)) => turn >= winners[run].turn).map(((found, _)) => found)
      left = Candidate { ..candidate, matches, ceded: [] }
      if not left.shows_a_run() { continue }

      // If it's the more specific, it only lost by not being a whole second run.
      weight = specificity.of(left, instrument)
      if weight.exceeds(weights[run]) { continue }
      @runs[run].add_rival(Rival {
        instrument: candidate.instrument,
        is_tie: weight == weights[run],
      })
    }
  }
}

// The run that took a file from the candidate.
fn Settlement.taker(self, found: Match, candidate: Candidate, winners: [Candidate]) -> RunId? {
  run = try @holdings[found.file]?.run
  if winners[run].shares_folder_with(candidate) { none } else { run }
}

fn Run.add_rival(edit self, rival: Rival) {
  if edit @rivals.first_where(known => known.instrument == rival.instrument) is some(known) {
    known.is_tie = known.is_tie or rival.is_tie
  } else {
    @rivals.push(rival)
  }
}
