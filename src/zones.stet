// Cuts the stage into zones, which are sets of files that the same candidates compete for. A zone
// can be surveyed by itself, to find quickly which move harms a run there. That's only a guide,
// since a run around the zone may have a say in it too.
import graph { UnionFind }
import ./candidates
import ./drive { FileId }
import ./rehearsal { Stage }
import ./settle { RunId }

// Returns the zones of those runs. Candidates that the moves of more than `crowd` runs touch are
// left out.
pub fn around(runs: Set<RunId>, stage: Stage, crowd: Size) -> List<List<FileId>> {
  labels = label_files(stage, crowd)
  wanted = Set.of(runs.map(run => labels[stage.found.needed_files(run)[0]]))
  stage.all_files().filter(file => wanted.has(labels[file])).group_by(file => labels[file]).values()
}

fn label_files(stage: Stage, crowd: Size) -> List<Size> {
  seen = stage.drive
  first_folder = seen.files.size  // The folders are numbered after the files.
  var links = UnionFind()
  for candidate in candidates.find(seen, stage.found.lab) {
    files = candidate.matches.map(found => found.file)
    movers = Set.of(files.filter_map(file => stage.movers.get(file)))
    if movers.size > crowd { continue }
    for file in files { _ = links.union(file, files[0]) }
    if not candidate.place.is_folder() { continue }

    // It competes for its folder too, and gives way to runs in the folders that it reaches into.
    var reached = Set.of([candidate.place.folder])
    for file in files {
      var folder = seen.files[file].folder
      while reached.add(folder) {
        folder = seen.folders[folder].parent else panic("a run's members are below its folder")
      }
    }

    for folder in reached {
      _ = links.union(first_folder + folder, files.first() else break)
    }
  }

  links.labels(seen.files.size)
}
