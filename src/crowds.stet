// Finds whom to block for harm that only shows in a crowded zone. Such zones may be of any size,
// and inside each other. So each harmed run is watched in about the smallest zone that shows its
// harm, and a zone is only searched for its own runs' sake, however many others are harmed in it.
import ./drive { FileId }
import ./rehearsal { Stage }
import ./settle { RunId }
import ./zones

data Site {
  files: List<FileId>,
  watched: Set<RunId>,  // none of these is harmed if nothing moves
  movers: List<RunId>,  // the runs whose moves touch it, in order
}

// Of the moves that harm those runs together, the later are blamed. Zones with a crowd of
// `searched` or fewer are known to show no harm.
pub fn to_blame(
  stage: Stage,
  moving: Set<RunId>,
  harmed: Set<RunId>,
  searched: Size,
) -> Set<RunId> {
  var sites = find_sites(stage, moving, harmed, searched), suspects = Heap<(RunId, Size)>()
  for at, site in sites {
    if site.first_to_harm(stage) is some(run) { suspects.push((run, at), is_earlier) }
  }

  var blamed = Set<RunId>()
  while suspects.pop(is_earlier) is some((run, at)) {
    // If one of its movers has been blamed for another site since, this run may be harmless now.
    edit site = sites[at]
    if not site.movers.any(mover => blamed.has(mover)) { blamed.add(run) }
    site.movers.retain(mover => not blamed.has(mover))
    if site.first_to_harm(stage) is some(next) { suspects.push((next, at), is_earlier) }
  }

  blamed
}

fn is_earlier(a: (RunId, Size), b: (RunId, Size)) -> Bool { a < b }

fn find_sites(
  stage: Stage,
  moving: Set<RunId>,
  take harmed: Set<RunId>,
  searched: Size,
) -> List<Site> {
  var sites = List<Site>(), crowd = searched
  while not harmed.is_empty() and crowd < stage.movers.size {
    crowd *= 4
    for files in zones.around(harmed, stage, crowd) {
      var watched = stage.harmed(files, moving)
      watched.retain(run => harmed.has(run))
      if watched.is_empty() { continue }
      watched = watched.difference(stage.harmed(files, Set()))
      for run in watched { _ = harmed.swap_remove(run) }
      movers = files.filter_map(file => stage.movers.get(file)).filter(run => moving.has(run))
      sites.push(Site { files, watched, movers: Set.of(movers).keys().sorted() })
    }
  }

  sites
}

// A mover whose moves do harm here, along with those before it, though theirs alone do none.
fn Site.first_to_harm(self, stage: Stage) -> RunId? {
  var harmless = 0, harmful = @movers.size
  if not @is_harmed_by(@movers, stage) { return none }
  while harmful - harmless > 1 {
    count = (harmless + harmful) / 2
    if @is_harmed_by(@movers[..count], stage) { harmful = count } else { harmless = count }
  }

  @movers[harmless]
}

fn Site.is_harmed_by(self, runs: [RunId], stage: Stage) -> Bool {
  stage.harmed(@files, Set.of(runs)).has_any(@watched)
}
