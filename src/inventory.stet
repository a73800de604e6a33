// The survey's result: each run with its files and what it lacks, and the loose files. Once it's
// made, no other module can change it, so nothing that's suggested later can complete a run.
import ./drive { FileId }
import ./instruments { Instrument, Member, MemberId }
import ./settle { Holding, Run, RunId, Settlement }

pub type Inventory {
  pub readonly runs: List<Run>,
  pub readonly holdings: List<Holding?>,       // for each file
  pub readonly files: List<List<FileId>>,      // for each run
  pub readonly missing: List<List<MemberId>>,  // for each run
  pub readonly loose: List<FileId>,
}

pub fn Inventory.new(take settlement: Settlement, lab: [Instrument]) -> Inventory {
  claim result.holdings == old settlement.holdings and result.runs == old settlement.runs
  claim result.files.size == result.runs.size and result.missing.size == result.runs.size

  // Every file is listed exactly once, either in one run or as loose.
  claim every file in 0..result.holdings.size {
    times_in(result.loose, file) + result.files.sum(own => times_in(own, file)) == 1
  }

  // A run lists just the files that it was given.
  claim every run, own in result.files {
    every file in own {
      file < result.holdings.size and result.holdings[file]?.run == run
    }
  }

  // Only a file that no run was given is loose.
  claim every file in result.loose {
    file < result.holdings.size and result.holdings[file] is none
  }

  // A run is missing just those needed members that none of its own files fills.
  claim every run, own in result.files {
    is_all_that_is_missing(
      result.missing[run],
      lab[result.runs[run].instrument].members,
      own,
      result.holdings,
    )
  }

  Settlement { runs, holdings } = take settlement
  (files, loose) = share_out(holdings, runs.size)
  var missing = List<List<MemberId>>()
  for id, run in runs {
    missing.push(find_missing(lab[run.instrument].members, files[id], holdings))
  }

  Inventory { runs, holdings, files, missing, loose }
}

pub fn Inventory.is_complete(self, run: RunId) -> Bool {
  claim result == (@missing[run].size == 0)

  @missing[run].is_empty()
}

// Whether the file fills a required member or companion of its run.
pub fn Inventory.is_needed(self, file: FileId, lab: [Instrument]) -> Bool {
  claim result
    == (@holdings[file] is some(held)
      and held.kind is :member(member, _)
      and lab[@runs[held.run].instrument].members[member].role != :optional)

  held = @holdings[file] else return false
  member = held.member() else return false
  lab[@runs[held.run].instrument].members[member].role.is_needed
}

// The files that would fill its required members and companions, if they weren't empty.
pub fn Inventory.empty_members(self, run: RunId) -> List<FileId> {
  @files[run].filter(file => @holdings[file]?.kind == :empty_member)
}

pub spec fn times_in(files: [FileId], file: Int) -> Int { files.count(each => each == file) }

spec fn is_all_that_is_missing(
  missing: [MemberId],
  members: [Member],
  own: [FileId],
  holdings: [Holding?],
) -> Bool {
  missing.all(id => id < members.size) and every id, member in members {
    missing.has(id)
      == (member.role != :optional and not own.any(file => member_filled(holdings, file) == id))
  }
}

pub spec fn member_filled(holdings: [Holding?], file: Int) -> Int? {
  if holdings.get(file) is some(some(holding)) and holding.kind is :member(id, _) {
    id
  } else {
    none
  }
}

// Returns each run's files, and the loose ones.
fn share_out(holdings: [Holding?], run_count: Size) -> (List<List<FileId>>, List<FileId>) {
  claim result.0.size == run_count
  claim every file in 0..holdings.size {
    times_in(result.1, file) + result.0.sum(own => times_in(own, file)) == 1
  }

  claim every run, own in result.0 {
    every file in own { file < holdings.size and holdings[file]?.run == run }
  }

  claim every file in result.1 { file < holdings.size and holdings[file] is none }

  var files = List.filled(run_count, List<FileId>()), loose = List<FileId>()
  for file, holding in holdings {
    invariant every other: Int {
      times_in(loose, other) + files.sum(own => times_in(own, other)) == Int(0 <= other < file)
    }

    if holding is some(held) { files[held.run].push(file) } else { loose.push(file) }
  }

  (files, loose)
}

fn find_missing(members: [Member], own: [FileId], holdings: [Holding?]) -> List<MemberId> {
  claim is_all_that_is_missing(result, members, own, holdings)

  var missing = List<MemberId>()
  for id, member in members {
    if member.role.is_needed and not own.any(file => holdings[file]?.member() == id) {
      missing.push(id)
    }
  }

  missing
}
