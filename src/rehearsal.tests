import ./samples { bruker, epr, sciex, survey_of, thermo }

// Each move is FILE>RUN, and is for the first of that run's missing members that has no move yet.
// Returns the paths of the runs that are obstructed, or else of those that are harmed.
fn rehearsed(descriptions: Str, paths: Str, wanted: Str) -> Text {
  found = survey_of(descriptions, paths, limit: 1)
  files = List.filled_by(found.drive.files.size, id => found.file_path(id))
  runs = List.filled_by(found.inventory.runs.size, id => found.run_path(id))
  var moves = List<Move>()
  for word in wanted.words() {
    (from, to) = word.cut('>')
    file = files.find(from) else panic("there's no file at {from}")
    run = runs.find(to else "") else panic("there's no run for {word}")
    member = found.inventory.missing[run][moves.count(move => move.run == run)]
    (name, place) = (found.drive.files[file].name, found.inventory.runs[run].place)
    destination = destinations.of(name, place, found.instrument_of(run), member, found.drive)
    moves.push(Move { run, file, to: destination, minutes: 0 })
  }

  stage = Stage(found, moves)
  if not stage.obstructed.is_empty() {
    return "obstructed {stage.obstructed.map(run => runs[run]).join(" ")}"
  }

  stage.harmed(stage.all_files(), Set.of(moves.map(move => move.run)))
    .map(run => runs[run])
    .join(" ")
}

test "a move that completes its run harms none" {
  expect rehearsed(sciex + thermo, "a/s.wiff b/S.wiff.scan b/t.raw", "b/S.wiff.scan>a/s") == ""
  expect rehearsed(
    "[A];folder *.d;required a;required in/b;required in/c",
    "s.d/a b c",
    "b>s.d/ c>s.d/",
  ) == ""
}

test "a name is taken by a file, a link or a folder" {
  expect rehearsed(bruker, "1/acqus 1/{each("fid~", "fid/")} x/fid", "x/fid>1/") == "obstructed 1/"
  lab = "[A];folder *.d;required a;required in/b"
  expect rehearsed(lab, "s.d/a s.d/{each("in", "in~")} b", "b>s.d/") == "obstructed s.d/"
  expect rehearsed(lab, "s.d/a s.d/IN b", "b>s.d/") == ""
}

test "two pieces can't have one name, and nor can a piece and a new folder" {
  lab = "[A];folder *.d;required a;required in/b;[B];folder in;required c;required b"
  expect rehearsed(lab, "s.d/a s.d/in/c x/b y/b", "x/b>s.d/ y/b>s.d/in/") == "s.d/ s.d/in/"
  expect rehearsed(
    "[A];folder *.d;required a;required in;required in/b",
    "s.d/a b in",
    "in>s.d/ b>s.d/",
  ) == "s.d/"
}

test "a complete run is harmed if it loses the last file of a member" {
  lab = epr + "[Report];folder *.rep;required Results/"
  paths = "a.spc b.spc q.rep/Results/a.par q.rep/Results/b.par"
  expect rehearsed(lab, paths, "q.rep/Results/a.par>a") == ""
  expect rehearsed(lab, paths, "q.rep/Results/a.par>a q.rep/Results/b.par>b") == "q.rep/"
}

test "a run is harmed if another instrument would have it" {
  lab = epr + `[Longer];required {name}.par;companion {name}.longer`
  expect rehearsed(lab, "s.spc s.longer x/s.par", "x/s.par>s") == "s"
}

test "a complete run is harmed if a piece that lands takes one of its files" {
  lab = `[A];required {name}.a;companion {name}.b;optional {name}.raw;` + thermo
  expect rehearsed(lab, "s.a s.raw x/s.b", "x/s.b>s") == "s"
}
