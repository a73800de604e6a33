// Cuts the stage into zones, which are sets of files that the same candidates compete for. A zone
// can be surveyed by itself, to find quickly which move harms a run there. That's only a guide,
// since a run around the zone may have a say in it too.
import graph { UnionFind }
import ./candidates
import ./drive { FileId }
import ./rehearsal { Stage }
import ./settle { RunId }

pub data Zone {
  files: List<FileId>,
  movers: List<RunId>,  // the moving runs whose moves touch it
  watched: Set<RunId>,  // the runs whose harm counts here
}

// It watches every run that has a member among the files.
pub fn Zone.new(take files: List<FileId>, moving: Set<RunId>, stage: Stage) -> Zone {
  movers = files.filter_map(file => stage.movers.get(file)).filter(run => moving.has(run))
  watched = Set.of(files.filter_map(file => stage.owner(file)))
  Zone { files, movers: Set.of(movers).keys(), watched }
}

pub fn Zone.is_harmed_by(self, moving: Set<RunId>, stage: Stage) -> Bool {
  stage.harmed(@files, moving).any(run => @watched.has(run))
}

// A candidate's *crowd* is the runs whose moves touch it. One with a large crowd, such as a
// `pdata/` that a whole drive was copied into, would join all their zones into one. So a small zone
// leaves out the candidates with a larger crowd than this.
const small_crowd = 16

// Each step to wider zones cuts the whole stage again. Growing by a factor keeps the steps few, and
// a small factor keeps each zone near the size that shows its harm.
const crowd_growth = 4

// The small zones of the harmed runs.
pub fn small(harmed: Set<RunId>, moving: Set<RunId>, stage: Stage) -> List<Zone> {
  around(harmed, stage, small_crowd).map(files => Zone(files, moving, stage))
}

// For each harmed run, about the smallest of the wider zones that shows its harm. These may be
// inside each other, so each watches only the runs that it was the first to show as harmed.
pub fn crowded(take harmed: Set<RunId>, moving: Set<RunId>, stage: Stage) -> List<Zone> {
  var found = List<Zone>(), max_crowd: Size = small_crowd
  while not harmed.is_empty() and max_crowd < stage.movers.size {
    max_crowd *= crowd_growth
    for files in around(harmed, stage, max_crowd) {
      var watched = stage.harmed(files, moving)
      watched.retain(run => harmed.has(run))
      if watched.is_empty() { continue }

      // If a run is harmed here when nothing moves, this zone is too small to judge it by.
      watched = watched.difference(stage.harmed(files, Set()))
      for run in watched { _ = harmed.swap_remove(run) }
      found.push(Zone { ..Zone(files, moving, stage), watched })
    }
  }

  found
}

// Returns the files of those runs' zones, going by the candidates with no larger a crowd than that.
fn around(runs: Set<RunId>, stage: Stage, max_crowd: Size) -> List<List<FileId>> {
  labels = label_files(stage, max_crowd)
  wanted = Set.of(runs.map(run => labels[stage.found.needed_files(run)[0]]))
  stage.all_files().filter(file => wanted.has(labels[file])).group_by(file => labels[file]).values()
}

fn label_files(stage: Stage, max_crowd: Size) -> List<Size> {
  seen = stage.drive
  first_folder = seen.files.size  // The folders are numbered after the files.
  var links = UnionFind()
  for candidate in candidates.find(seen, stage.found.lab) {
    files = candidate.matches.map(found => found.file)
    crowd = Set.of(files.filter_map(file => stage.movers.get(file)))
    if crowd.size > max_crowd { continue }
    for file in files { _ = links.union(file, files[0]) }
    if not candidate.place.is_folder() { continue }

    // It competes for its folder too, and gives way to runs in the folders that it reaches into.
    var reached = Set.of([candidate.place.folder])
    for file in files {
      var folder = seen.files[file].folder
      while reached.add(folder) {
        folder = seen.folders[folder].parent else panic("a run's members are below its folder")
      }
    }

    for folder in reached {
      _ = links.union(first_folder + folder, files.first() else break)
    }
  }

  links.labels(seen.files.size)
}
