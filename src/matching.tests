import ./samples { bruker, epr, sciex, survey_of, thermo, varian }

const triple = "[Triple];folder *;required a;required b;required c;"

// Says what's picked for the first missing member of the run at that path.
fn picked(descriptions: Str, paths: Str, run_path: Str) -> Text {
  found = survey_of(descriptions, paths, limit: 1)
  run = List.filled_by(found.inventory.runs.size, id => found.run_path(id)).find(run_path)
    else panic("there's no run at {run_path}")
  want = Want { run, member: found.inventory.missing[run][0] }
  matching = Matching(found)
  pick = matching.pick(want) else return if matching.has_spare(want) { "undecided" } else { "none" }
  "{found.file_path(pick.piece.file)} {pick.minutes}"
}

test "a piece is spare for an hour either way" {
  sign = each(1, -1)
  expect picked(epr, "s.spc x/s.par@{sign * 3600}", "s") == "x/s.par 60"
  expect picked(epr, "s.spc x/s.par@{sign * 3601}", "s") == "none"
  expect picked(epr, "s.spc@{Int.min_value()} x/s.par@{Int.max_value()}", "s") == "none"
}

test "the gap is to the nearest required member, and never to an optional one" {
  expect picked(triple, "1/a@0 1/b@9000 2/c@130", "1/") == "2/c 2"
  expect picked(triple, "1/a@0 1/b@9000 2/c@9059", "1/") == "2/c 0"
  expect picked(epr, "s.spc s.log@9000 x/s.par@9000", "s") == "none"
  expect picked(varian, "a.fid/notes a.fid/log x/fid", "a.fid/") == "none"
}

test "a stray or a misplaced piece is spare, and a complete run's member isn't" {
  expect picked(epr + bruker, "s.spc 1/acqus 1/fid 1/pdata/s.par", "s") == "1/pdata/s.par 0"
  expect picked("[A];folder *.d;required *.xml;required in/c.xml", "a.d/c.xml", "a.d/")
    == "a.d/c.xml 0"
  expect picked(epr, "s.spc s.log x/s.spc x/s.par", "s") == "none"
  expect picked(epr + thermo + `optional {name}.par`, "s.spc s.log x/s.raw x/s.par", "s") == "none"
}

test "the smaller part of a split run is spare for the larger" {
  expect picked(sciex, "a/s.wiff b/s.wiff.scan", "a/s") == "b/s.wiff.scan 0"
  expect picked(sciex, "a/s.wiff b/s.wiff.scan", "b/s") == "none"
  expect picked(sciex, "a/s.wiff b/s.wiff.scan b/s.log", "a/s") == "none"
  expect picked(sciex, "a/s.wiff b/s.wiff.scan b/s.log", "b/s") == "a/s.wiff 0"
}

test "any other incomplete run has to be just that file, and smaller" {
  expect picked(bruker + varian, "a.fid/procpar a.fid/log x/fid", "a.fid/") == "x/fid 0"
  expect picked(bruker + varian, "a.fid/procpar x/fid", "a.fid/") == "none"
  expect picked(bruker + varian, "a.fid/procpar a.fid/1 a.fid/2 x/fid x/pdata/1", "a.fid/")
    == "none"
  expect picked(triple, "s/a s/b s/notes x/s/b x/s/c", "s/") == "none"
}

test "the run's name counts first, and then whole minutes" {
  expect picked(bruker, "s/acqus x/s/fid@3000 y/fid", "s/") == "x/s/fid 50"
  expect picked(bruker, "s/acqus x/fid@59 y/fid@60", "s/") == "x/fid 0"
  expect picked(bruker, "s/acqus x/fid@{each(0, 1, -1)} y/fid@59", "s/") == "undecided"
}

test "a piece goes to the member that it fits best, and there's no second round" {
  paths = "1/acqus@0 2/acqus@200 x/fid@60 y/fid@900"
  expect picked(bruker, paths, "1/") == "x/fid 1"
  expect picked(bruker, paths, "2/") == "undecided"
  expect picked(bruker, "1/acqus@0 2/acqus@170 x/fid@60", "1/") == "undecided"
}

test "a run's other times hide no tie, and make none" {
  expect picked(triple, "1/a@10 1/b@20 x/c", "1/") == "x/c 0"
  expect picked(triple, "1/a@10 1/b@20 2/a@30 2/b@900 x/c", "1/") == "undecided"
}

test "a member with a wildcard competes for a piece, and a folder doesn't" {
  lab = epr + "[A];folder *;required log;companion "
  expect picked(lab + "*.par", "s.spc t/log x/s.par", "s") == "x/s.par 0"
  expect picked(lab + "*.par", "s.spc s/log x/s/s.par", "s") == "undecided"
  expect picked(lab + "in/", "s.spc s/log x/s/in/s.par", "s") == "x/s/in/s.par 0"
}
