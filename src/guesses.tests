// A folder that has lost all of its required members could be a run of any instrument that its name
// fits, so the survey looks for the pieces of each.
import ./marks { bare }
import ./model { looks_like }
import ./samples { chemstation, masshunter, masshunter_files, printed, text_of }
import ./survey { Survey }
import ./worlds { Description, Line, World }

test "an emptied folder is offered the pieces of its rival" {
  expect printed(masshunter + chemstation, "a.d/notes.txt {masshunter_files("Desktop")}") == """
    Run 1: a.d/
      ChemStation; incomplete, perhaps split; 1 file (1 extra), 1 B
      also claimed by MassHunter (less specific)
      missing data.ms | *.ch
      if MassHunter, missing AcqData/Contents.xml
        perhaps Desktop/AcqData/Contents.xml (loose)
      if MassHunter, missing AcqData/MSScan.bin
        perhaps Desktop/AcqData/MSScan.bin (loose)
      if MassHunter, missing AcqData/MSPeak.bin | AcqData/MSProfile.bin
        perhaps Desktop/AcqData/MSPeak.bin (loose)

    Loose files
      Desktop/AcqData/Contents.xml
      Desktop/AcqData/MSPeak.bin
      Desktop/AcqData/MSScan.bin

    1 run (0 complete, 1 incomplete), 3 loose files

    """
}

test "it's still stripped if a complete run needs those pieces" {
  expect printed(masshunter + chemstation, "backup/a.d/notes.txt {masshunter_files("lab/a.d")}")
    == """
      Run 1: backup/a.d/
        ChemStation; incomplete, stripped; 1 file (1 extra), 1 B
        also claimed by MassHunter (less specific)
        missing data.ms | *.ch
        if MassHunter, missing AcqData/Contents.xml
          perhaps lab/a.d/AcqData/Contents.xml (complete run 2 needs it too, same name)
        if MassHunter, missing AcqData/MSScan.bin
          perhaps lab/a.d/AcqData/MSScan.bin (complete run 2 needs it too, same name)
        if MassHunter, missing AcqData/MSPeak.bin | AcqData/MSProfile.bin
          perhaps lab/a.d/AcqData/MSPeak.bin (complete run 2 needs it too, same name)

      Run 2: lab/a.d/
        MassHunter; complete; 3 files, 3 B
        also claimed by ChemStation (less specific)

      2 runs (1 complete, 1 incomplete), 0 loose files

      """
}

test "a rival's member is left out if nothing turned up, or if the run is no guess" {
  expect printed(masshunter + chemstation, "a.d/notes.txt m.d/AcqData/MSScan.bin old/dad1.ch")
    == """
      Run 1: a.d/
        ChemStation; incomplete, perhaps split; 1 file (1 extra), 1 B
        also claimed by MassHunter (less specific)
        missing data.ms | *.ch
          perhaps old/dad1.ch (loose)
        if MassHunter, missing AcqData/MSScan.bin
          perhaps m.d/AcqData/MSScan.bin (run 2 may be another part of this one)

      Run 2: m.d/
        MassHunter; incomplete, stripped; 1 file, 1 B
        also claimed by ChemStation (less specific)
        missing AcqData/Contents.xml
        missing AcqData/MSPeak.bin | AcqData/MSProfile.bin

      Loose files
        old/dad1.ch

      2 runs (0 complete, 2 incomplete), 1 loose file

      """
}

test "a folder that has a companion is no guess, and one that has an optional member still is" {
  lab = "[A];folder *.d;required log;companion par;optional notes;[B];folder *.d;required table"
  expect not printed(lab, "a.d/par x/table").contains("if B")
  expect printed(lab, "a.d/notes x/table")
    .contains("if B, missing table\n    perhaps x/table (loose)")
}

test "a rival's pieces are timed from the rival's own members" {
  paths = "a.d/Results/r@100 a.d/x.m/method@900 x/MSScan.bin@130 x/data.ms@905"
  text = printed(masshunter + chemstation, paths)
  expect text.contains("perhaps x/data.ms (loose, written 5 s apart)")
  expect text.contains("perhaps x/MSScan.bin (loose, written 30 s apart)")
}

test "a rival isn't offered its own optional members, and they don't hide a real piece" {
  lab = "[A];folder a*.d;required log;[B];folder *.d;required *.dat;optional notes?.dat"
  notes = List.filled_by(9, n => "a.d/notes{n}.dat").join(" ")
  expect printed(lab, notes).contains("A; incomplete, stripped")
  expect printed(lab, "{notes} x/s.dat")
    .contains("if B, missing *.dat\n    perhaps x/s.dat (loose, written 0 s apart)\n\n")
}

test "rivals' members come in the order described, even if a rival is from further out" {
  lab = "[A];folder in*.d;required a;optional note?;[B];folder *.d;required b;"
    + "[C];folder *.c;required c;optional in.d/notes"
  text = printed(lab, "o.c/in.d/notes x/b x/c")
  expect text.contains("perhaps x/b (loose)\n  if C, missing c\n")
}

test "a folder whose required files are all empty is a guess too" {
  expect printed(masshunter + chemstation, "a.d/data.ms! x/MSScan.bin y/MSPeak.bin!")
    .starts_with("""
      Run 1: a.d/
        ChemStation; incomplete, perhaps split; 1 file (1 extra), 0 B
        also claimed by MassHunter (less specific)
        empty a.d/data.ms
        missing data.ms | *.ch
        if MassHunter, missing AcqData/MSScan.bin
          perhaps x/MSScan.bin (loose)

      """)
}

test "a rival isn't timed from an empty file, unless that's optional for it" {
  lab =
    "[A];folder a*.d;required log;[B];folder *.d;required run;{each("required", "optional")} log"
  clues = if lab.contains("optional") { "loose, written 5 s apart" } else { "loose" }
  expect printed(lab, "a.d/log!@5 x/run").contains("if B, missing run\n    perhaps x/run ({clues})")
}

test "a rival doesn't lack what it has in a folder that empty files won" {
  lab = "[A];folder *.d;required a;required b;[B];folder *.d;required c;required d"
  text = printed(lab, "s.d/a! s.d/b! s.d/c@5 x/c x/d")
  expect text.contains("missing b\n  if B, missing d\n    perhaps x/d (loose, written 5 s apart)\n")
  expect not text.contains("missing c")
}

// B gives notes.dat up to G's run, which then loses its sign to H's.
test "in any other folder it lacks even a member that it gave up to a guest" {
  lab = "[A];folder a*.d;required log;optional notes.dat;[B];folder *.d;required *.dat;"
    + `[G];required {name}.raw;optional {name}.dat;[H];required {name}.raw;required {name}.index`
  expect printed(lab, "a.d/notes.dat a.d/notes.raw a.d/notes.index x/s.dat")
    .contains("if B, missing *.dat\n    perhaps x/s.dat (loose, written 0 s apart)\n")
}

test "only a folder is a guess, and only among the instruments that write folders" {
  lab = `[A];required {name}.raw;[B];required {name}.raw;companion {name}.idx;`
    + "[C];folder *.d;required *.raw;[D];folder *;required *.raw;companion log"
  for paths in ["s.raw! x/s.idx x/log", "s.d/s.raw! x/s.idx"] {
    text = printed(lab, paths)
    expect text.contains("also claimed by B") and text.contains("also claimed by D")
    expect not text.contains("  if ")
  }
}

// Every folder's description now fits e.z/, which is empty and is the first run.
fn with_emptied_folder(drawn: World) -> World {
  lab = drawn.lab.map(each => Description { ..each, folder: each.folder.map(_ => "*.z") })
  World { lab, paths: drawn.paths.map(path => "x/{path}") + ["e.z/"] }
}

test "a loose file that an emptied folder may have lost is offered, whoever's the folder is" (
  seed: u64,
) {
  for world in worlds.draw(seed, 16).map(with_emptied_folder) {
    found = world.survey()
    needed = world.lab
      .filter(each => each.folder is not none)
      .flat_map(each => each.lines.filter(line => line.role.is_needed))
      .flat_map(line => line.patterns)
    with_data = world.files_with_data()
    pieces = found.inventory.loose
      .map(file => found.file_path(file))
      .filter(path => with_data.has(path))
      .filter(path => needed.any(pattern => looks_like(pattern, "", path)))
    if pieces.is_empty() { continue }
    about = text_of(found).cut_text("\n\n").0
    overlooked = pieces.filter(path => not about.contains("perhaps {path} (loose"))
    expect world.with_result("{overlooked}") == world.with_result("[]")
    expect found.run_path(0) == "e.z/" and found.condition(0) is :split
  }
}

// What the report says of the first run's missing members, on the lines that begin with the prefix.
fn missing_lines(found: Survey, prefix: Str) -> List<Text> {
  text_of(found)
    .cut_text("\n\n").0
    .replace("\n    ", " / ")
    .lines()
    .filter_map(line => line.strip_prefix("  {prefix}missing ").map(rest => "{rest}"))
    .filter(line => line.contains(" / "))
}

test "a rival is offered just what it would be if it had won the folder" (seed: u64) {
  for drawn in worlds.draw(seed, 16) {
    if drawn.lab.all(each => each.folder is none) { continue }

    // Some files stay in the folder. The guess wins it by its longer folder line.
    emptied = with_emptied_folder(drawn)
    kept = drawn.paths.first_items(3).map(path => "e.z/{bare(path)}@60")
    world = World { ..emptied, paths: emptied.paths + kept }
    guess = Description { folder: "e.z", lines: [Line { role: :required, patterns: ["none"] }] }
    found = World { ..world, lab: world.lab + [guess] }.survey()
    alone = world.survey()
    if found.inventory.runs[0].instrument != world.lab.size { continue }
    expect found.inventory.files == alone.inventory.files
    prefix = "if {alone.instrument_of(0).name}, "
    expect world.with_result("{missing_lines(found, prefix)}")
      == world.with_result("{missing_lines(alone, "")}")
  }
}
