// Tests the planner's rules, on drives in memory. What --plan prints is tested in
// plan_command.tests.
import random
import ./drive { Drive, Gap }
import ./samples { bruker, drive_of, epr, lab_of, report, sciex, survey_of }

// Has each incomplete run with its moves, or with its reasons, which count runs and members from 0.
fn outline(descriptions: Str, seen: Drive) -> Text {
  found = Survey(seen, lab_of(descriptions), 1)
  make(found)
    .map(plan => {
      moves =
        plan.moves.map(move => "{found.file_path(move.file)}>{move.to.path(seen).utf8_lossy()}")
      "{found.run_path(plan.run)} {(moves + plan.reasons.map(reason => "{reason}")).join(" ")}"
    })
    .join(", ")
}

fn planned(descriptions: Str, paths: Str) -> Text { outline(descriptions, drive_of(paths)) }

test "a run gets moves only if all of its missing members are settled" {
  lab = `[A];required {name}.a;companion {name}.b;companion {name}.c;`
  expect planned(lab, "s.a x/s.c y/s.b") == "s y/s.b>s.b x/s.c>s.c"
  expect planned(lab, "s.a x/s.c") == "s no_spare(1)"
  expect planned(lab, "s.a x/s.b y/s.b") == "s undecided(1) no_spare(2)"
}

test "a member with a wildcard, or that's a folder, is undecided with or without a piece" {
  lab = "[A];folder *.d;required log;required {each("b | *.ch", "b | in/", "*/b")}"
  expect planned(lab, "s.d/log {each("", "x/b")}") == "s.d/ undecided(1)"
}

test "a run gives once to each run that gets its members" {
  lab = "[A];folder *;required a;required b;required c;required d"
  expect planned(lab, "1/a 1/b x/c x/d") == "1/ x/c>1/c x/d>1/d, x/ gives_to(0)"
  paths = "1/a 1/b 1/notes 2/a@9000 2/b@9000 2/notes x/c x/d@9000 y/c@9000 z/d"
  expect planned(lab, paths)
    == "1/ x/c>1/c z/d>1/d, 2/ y/c>2/c x/d>2/d, x/ gives_to(0) gives_to(1), y/ gives_to(1),"
      + " z/ gives_to(0)"
}

test "a run that gives gets no moves, unless the run that it would give to is blocked" {
  lab = "[A];folder *;required a;required b;optional log"
  paths = "1/a 1/log 1/notes 2/b@3000 2/log 3/a@5000"
  expect planned(lab, paths) == "1/ 2/b>1/b, 2/ gives_to(0), 3/ no_spare(1)"
  expect planned(lab, "{paths} 1/b~") == "1/ blocked, 2/ 3/a>2/a, 3/ gives_to(1)"
}

test "nor does it take, so a smaller run can get its own" {
  lab = "[A];folder *;required a;required b;optional log"
  expect planned(lab, "1/a 1/log 1/notes 2/b@3000 2/log 3/a@5000 4/b@8000")
    == "1/ 2/b>1/b, 2/ gives_to(0), 3/ 4/b>3/b, 4/ gives_to(2)"
}

test "a run that only holds a stray doesn't give, and gets its own moves" {
  expect planned(bruker + epr, "s.spc 1/acqus 1/pdata/s.par x/fid")
    == "s 1/pdata/s.par>s.par, 1/ x/fid>1/fid, x/ gives_to(1)"
}

test "a run that gives may still have too little to go on" {
  lab = "[A];folder *.d;required log;optional notes;[B];folder *.b;required run;required notes"
  expect planned(lab, "1.b/run 1.b/extra x.d/notes") == "1.b/ x.d/notes>1.b/notes, x.d/ too_little"
}

test "a run is blocked if its own piece is needed where it is" {
  expect planned("[A];folder *.d;required *.xml;required in/c.xml", "a.d/c.xml") == "a.d/ blocked"
  expect planned(
    "[A];folder *.d;required log;optional *.xml;required in/c.xml",
    "a.d/log a.d/c.xml",
  ) == "a.d/ a.d/c.xml>a.d/in/c.xml"
}

test "a run is blocked if part of its folder wasn't read" {
  var seen = drive_of("a/s.wiff a/t.wiff b/u.wiff x/s.wiff.scan x/u.wiff.scan")
  seen.add_gap(Gap { folder: 1, name: none, cause: :other_file_system })
  expect outline(sciex, seen)
    == "a/s blocked, a/t no_spare(1), b/u x/u.wiff.scan>b/u.wiff.scan, x/s no_spare(0), x/u gives_to(2)"
}

// The last folder of the drive can't be listed.
fn planned_unread(descriptions: Str, paths: Str) -> Text {
  var seen = drive_of(paths)
  seen.add_gap(Gap { folder: seen.folders.size - 1, name: none, cause: :unreadable(:denied) })
  outline(descriptions, seen)
}

test "an incomplete run that wasn't all read keeps even a stray that fills a required member" {
  lab = epr + "[A];folder *.d;required log;{each("required", "companion")} out/"
  expect planned_unread(lab, "s.spc x.d/out/s.par x.d/z/") == "s blocked, x.d/ no_spare(0)"
}

test "but it gives up an extra or an optional file, and a complete run what it can spare" {
  lab = epr + "[A];folder *.d;required log;required table;optional out/;" + report
  piece = each("x.d/s.par", "x.d/out/s.par")
  expect planned_unread(lab, "s.spc x.d/log {piece} x.d/z/") == "s {piece}>s.par, x.d/ no_spare(1)"
  expect planned_unread(lab, "s.spc q.rep/Results/s.par q.rep/Results/table q.rep/z/")
    == "s q.rep/Results/s.par>s.par"
}

test "of two runs whose moves only do harm together, the later is blocked" {
  expect planned(epr + report, "a.spc b.spc c.spc q.rep/Results/a.par q.rep/Results/b.par x/c.par")
    == "a q.rep/Results/a.par>a.par, b blocked, c x/c.par>c.par"
}

test "a run that's blocked anyway doesn't block another" {
  lab = epr + report + `[Longer];required {name}.longer;companion {name}.par`
  expect planned(lab, "a.spc a.longer@9000 b.spc q.rep/Results/a.par q.rep/Results/b.par")
    == "a blocked, a no_spare(1), b q.rep/Results/b.par>b.par"
}

// The paths of the runs that are blocked.
fn blocked(descriptions: Str, paths: Str) -> Text {
  found = survey_of(descriptions, paths, limit: 1)
  make(found)
    .filter(plan => plan.reasons == [:blocked])
    .map(plan => found.run_path(plan.run))
    .join(" ")
}

// Longer would take each piece that lands beside its file, but a.longer is moved to b/a.
test "moves that are harmless only together are let through, though later ones are blocked" {
  lab = epr
    + report
    + `[Longer];required {name}.longer;companion {name}.par;`
    + `[Taker];required {name}.x;required {name}.y;companion {name}.longer`
  files = "table a.spc a.longer@9000 b/a.x@9000 b/a.y@9000 c/c.spc c/c.longer@9000 c/d.spc"
    + " c/d.longer@9000"
  paths = files.words().map(file => "q.rep/Results/{file}").join(" ")
  expect blocked(lab, "{paths} x/a.par x/c.par x/d.par") == "q.rep/Results/c/c q.rep/Results/c/d"
}

// The paths for each of a crowd of runs, with its number in place of %.
fn many(paths: Str) -> Text {
  List.filled_by(40, n => paths.replace("%", n.zero_pad(2))).join(" ")
}

test "a folder that holds a crowd's pieces keeps just the last" {
  expect blocked(epr + report, many("%.spc q.rep/Results/%.par")) == "39"
}

test "the right runs are blocked where a crowd of them is inside one member" {
  paths = many("q.rep/Results/a%.spc q.rep/Results/b%.spc q.rep/Results/%.rep/Results/a%.par")
    + " "
    + many("q.rep/Results/%.rep/Results/b%.par")
  expect blocked(epr + report, "q.rep/Results/table {paths}") == many("q.rep/Results/b%")
}

// Each report has a crowd's pieces, and each run has pieces in two reports. So whether a run may
// have a report's last piece depends on who was blocked for the others.
test "among crowds of any sizes, a run is blocked just if it would empty a report" (seed: u64) {
  set_time_limit(120s)
  var rng = random.new(seed), paths = "all.rep/Results/table"
  count = rng.between(90, 110)
  var reports = List.filled(count, List<Text>()), left = Map<Text, Int>()
  for (kind, size) in [("a", rng.between(17, 25)), ("b", rng.between(17, 80))] {
    var runs = List.filled_by(count, run => run)
    rng.shuffle(edit runs)
    for at, run in runs {
      folder = "all.rep/Results/{kind}{min(at, count - 17) / size}.rep/Results"
      paths.add(" {folder}/{run.zero_pad(3)}.{kind}")
      reports[run].push(folder)
      left.increment(folder)
    }
  }

  var expected = List<Text>()
  for run, own in reports {
    name = "all.rep/Results/{run.zero_pad(3)}"
    paths.add(" {name}.x")
    if own.any(folder => left[folder] == 1) {
      expected.push(name)
    } else {
      for folder in own { left[folder] -= 1 }
    }
  }

  lab = `[X];required {name}.x;companion {name}.a;companion {name}.b;` + report
  expect blocked(lab, paths) == expected.join(" ")
}

test "a crowd is blocked if the run around it would take their pieces" {
  lab = epr + "[A];folder *.d;required log;required table;optional run??.par"
  expect blocked(lab, "a.d/log a.d/table a.d/s.spc x/s.par {many("a.d/run%.spc x/run%.par")}")
    == many("a.d/run%")
}

test "a piece can't have the name of a folder that another run's move makes" {
  lab = `[A];folder *.d;required log;required s.par/b;` + epr
  expect blocked(lab, "a.d/log a.d/s.spc x/b x/s.par") == "a.d/s"
}

test "no move overwrites an empty file, but a piece can go beside it" {
  expect planned(bruker, "1/acqus 1/fid! x/fid") == "1/ blocked, x/ no_spare(0)"
  expect planned(bruker, "1/acqus 1/fid! x/ser") == "1/ x/ser>1/ser, x/ gives_to(0)"
}

test "a gap isn't measured from an empty file" {
  expect planned(bruker, "1/acqus 1/fid!@9000 x/ser@9000") == "1/ no_spare(1), x/ no_spare(0)"
}

test "a complete run can't give up a piece and be left with only an empty file" {
  expect planned(epr + report, "a.spc q.rep/Results/a.par q.rep/Results/table!") == "a blocked"
}

// A is crowded, and without its empty file it would lose its folder to Twin. Vague only puts s and
// t in one zone with A's other files.
test "a zone that lacks a run's empty file blocks nobody for that run's sake" {
  lab = epr
    + "[Twin];folder *.d;required log;required table;"
    + "[Vague];folder *.d;required log;optional ?.par;"
    + "[A];folder *.d;required log;required table | summary;optional run??.par | t.par"
  paths = "a.d/log a.d/table a.d/summary! a.d/s.spc a.d/t.spc x/s.par x/t.par"
  expect blocked(lab, "{paths} {many("a.d/run%.spc x/run%.par")}") == "{many("a.d/run%")} a.d/t"
}
