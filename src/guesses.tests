// A folder that has lost all of its required members could be a run of any instrument that its name
// fits, so the survey looks for the pieces of each.
import ./model { looks_like }
import ./samples { chemstation, drive_of, lab_of, masshunter, masshunter_files }
import ./survey { Survey }
import ./text_report
import ./worlds { Description, World }

fn text_of(found: Survey) -> Text {
  var out = List<u8>()
  text_report.write(found, false, piece => out.extend(piece))
  out.utf8_lossy()
}

fn report(descriptions: Str, paths: Str) -> Text {
  text_of(Survey(drive_of(paths), lab_of(descriptions), 3))
}

test "an emptied folder is offered the pieces of its rival" {
  expect report(masshunter + chemstation, "a.d/notes.txt {masshunter_files("Desktop")}") == """
    Run 1: a.d/
      ChemStation; incomplete, perhaps split; 1 file (1 extra), 0 B
      also claimed by MassHunter (less specific)
      missing data.ms | *.ch
      if MassHunter, missing AcqData/Contents.xml
        perhaps Desktop/AcqData/Contents.xml (loose)
      if MassHunter, missing AcqData/MSScan.bin
        perhaps Desktop/AcqData/MSScan.bin (loose)
      if MassHunter, missing AcqData/MSPeak.bin | AcqData/MSProfile.bin
        perhaps Desktop/AcqData/MSPeak.bin (loose)

    Loose files
      Desktop/AcqData/Contents.xml
      Desktop/AcqData/MSPeak.bin
      Desktop/AcqData/MSScan.bin

    1 run (0 complete, 1 incomplete), 3 loose files

    """
}

test "it's still stripped if a complete run needs those pieces" {
  expect report(masshunter + chemstation, "backup/a.d/notes.txt {masshunter_files("lab/a.d")}")
    == """
      Run 1: backup/a.d/
        ChemStation; incomplete, stripped; 1 file (1 extra), 0 B
        also claimed by MassHunter (less specific)
        missing data.ms | *.ch
        if MassHunter, missing AcqData/Contents.xml
          perhaps lab/a.d/AcqData/Contents.xml (complete run 2 needs it too, same name)
        if MassHunter, missing AcqData/MSScan.bin
          perhaps lab/a.d/AcqData/MSScan.bin (complete run 2 needs it too, same name)
        if MassHunter, missing AcqData/MSPeak.bin | AcqData/MSProfile.bin
          perhaps lab/a.d/AcqData/MSPeak.bin (complete run 2 needs it too, same name)

      Run 2: lab/a.d/
        MassHunter; complete; 3 files, 0 B
        also claimed by ChemStation (less specific)

      2 runs (1 complete, 1 incomplete), 0 loose files

      """
}

test "a rival's member is left out if nothing turned up, or if the run is no guess" {
  expect report(masshunter + chemstation, "a.d/notes.txt m.d/AcqData/MSScan.bin old/dad1.ch") == """
    Run 1: a.d/
      ChemStation; incomplete, perhaps split; 1 file (1 extra), 0 B
      also claimed by MassHunter (less specific)
      missing data.ms | *.ch
        perhaps old/dad1.ch (loose)
      if MassHunter, missing AcqData/MSScan.bin
        perhaps m.d/AcqData/MSScan.bin (run 2 may be another part of this one)

    Run 2: m.d/
      MassHunter; incomplete, stripped; 1 file, 0 B
      also claimed by ChemStation (less specific)
      missing AcqData/Contents.xml
      missing AcqData/MSPeak.bin | AcqData/MSProfile.bin

    Loose files
      old/dad1.ch

    2 runs (0 complete, 2 incomplete), 1 loose file

    """
}

// Every folder's description now fits e.z/, which is empty and is the first run.
fn with_emptied_folder(drawn: World) -> World {
  lab = drawn.lab.map(each => Description { ..each, folder: each.folder.map(_ => "*.z") })
  World { lab, paths: drawn.paths.map(path => "x/{path}") + ["e.z/"] }
}

fn survey_of(world: World) -> Survey {
  Survey(drive_of(world.paths.join(" ")), lab_of(world.descriptions()), 99)
}

test "a loose file that an emptied folder may have lost is offered, whoever's the folder is" (
  seed: u64,
) {
  for world in worlds.draw(seed, 16).map(with_emptied_folder) {
    found = survey_of(world)
    needed = world.lab
      .filter(each => each.folder is not none)
      .flat_map(each => each.lines.filter(line => line.role.is_required))
      .flat_map(line => line.patterns)
    pieces = found.inventory.loose
      .map(file => found.file_path(file))
      .filter(path => world.paths.has(path))  // A link is no piece.
      .filter(path => needed.any(pattern => looks_like(pattern, "", path)))
    if pieces.is_empty() { continue }
    about = text_of(found).cut_text("\n\n").0
    overlooked = pieces.filter(path => not about.contains("perhaps {path} (loose"))
    expect world.with_result("{overlooked}") == world.with_result("[]")
    expect found.run_path(0) == "e.z/" and found.condition(0) is :split
  }
}
