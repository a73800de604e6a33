// A copy that's cut off leaves an empty file, which mustn't pass for a member or for a piece. In
// these tests, a path that ends in ! is an empty file's.
import server/scenarios { CommandResult, run_command }
import ./machines { with_drive }
import ./marks { with_emptiness }
import ./samples { bruker, epr, imager, indexed, sciex, thermo, waters }
import ./survey { Survey }
import ./worlds { World }

test "an empty file fills an optional member, but no required one" with scenarios {
  paths = "nmr/10/acqus nmr/10/fid! nmr/11/acqus nmr/11/fid nmr/11/notes.txt! nmr/11/pulseprogram!"
  with_drive(bruker + "optional pulseprogram", paths, () => {
    expect run_command("--files lab drive") == CommandResult {
      stdout: """
        Run 1: nmr/10/
          Bruker; incomplete, stripped; 2 files (1 extra), 1 B
          empty nmr/10/fid
          missing fid | ser
          member nmr/10/acqus
          extra  nmr/10/fid

        Run 2: nmr/11/
          Bruker; complete; 4 files (1 extra), 2 B
          member nmr/11/acqus
          member nmr/11/fid
          extra  nmr/11/notes.txt
          member nmr/11/pulseprogram

        2 runs (1 complete, 1 incomplete), 0 loose files

        """,
    }
  })
}

test "an empty file is an extra even among files that share a name" with scenarios {
  paths = "epr/cu.par! epr/cu.spc epr/old.par! lc/qc.wiff! lc/qc.wiff.scan!"
  with_drive(sciex + epr, paths, () => {
    expect run_command("--files lab drive") == CommandResult {
      stdout: """
        Run 1: epr/cu
          EPR; incomplete, stripped; 2 files (1 extra), 1 B
          empty epr/cu.par
          missing cu.par
          extra  epr/cu.par
          member epr/cu.spc

        Run 2: lc/qc
          Sciex; incomplete, stripped; 2 files (2 extra), 0 B
          empty lc/qc.wiff
          empty lc/qc.wiff.scan
          missing qc.wiff
          missing qc.wiff.scan
          extra  lc/qc.wiff
          extra  lc/qc.wiff.scan

        Loose files
          epr/old.par

        2 runs (0 complete, 2 incomplete), 1 loose file

        """,
    }
  })
}

test "the member that it leaves missing is looked for" with scenarios {
  paths = "backup/std.raw! lc/std.raw"
  with_drive(thermo, paths, () => {
    expect run_command("lab drive") == CommandResult {
      stdout: """
        Run 1: backup/std
          Thermo; incomplete, stripped; 1 file (1 extra), 0 B
          empty backup/std.raw
          missing std.raw
            perhaps lc/std.raw (complete run 2 needs it too, same name)

        Run 2: lc/std
          Thermo; complete; 1 file, 1 B

        2 runs (1 complete, 1 incomplete), 0 loose files

        """,
    }
  })
}

test "a run is complete if another file fills the member" with scenarios {
  paths = "ms/a.raw/_FUNC001.DAT ms/a.raw/_FUNC002.DAT! ms/a.raw/_HEADER.TXT nmr/10/acqus"
    + " nmr/10/fid! nmr/10/ser"
  with_drive(waters + bruker, paths, () => {
    expect run_command("lab drive") == CommandResult {
      stdout: """
        Run 1: ms/a.raw/
          Waters; complete; 3 files (1 extra), 2 B
          empty ms/a.raw/_FUNC002.DAT

        Run 2: nmr/10/
          Bruker; complete; 3 files (1 extra), 2 B
          empty nmr/10/fid

        2 runs (2 complete, 0 incomplete), 0 loose files

        """,
    }
  })
}

test "an empty file still counts when descriptions compete" with scenarios {
  paths = "lc/s.idx! lc/s.raw"
  with_drive(thermo + indexed, paths, () => {
    expect run_command("lab drive") == CommandResult {
      stdout: """
        Run 1: lc/s
          Indexed; incomplete, stripped; 2 files (1 extra), 1 B
          also claimed by Thermo (less specific)
          empty lc/s.idx
          missing s.idx

        1 run (0 complete, 1 incomplete), 0 loose files

        """,
    }
  })
}

test "an empty file is no piece, and doesn't make its folder one" with scenarios {
  paths = "Desktop/Frames/1.tif! Desktop/cu.par! epr/cu.spc gel.img/scan.ini"
  with_drive(epr + imager, paths, () => {
    expect run_command("lab drive") == CommandResult {
      stdout: """
        Run 1: epr/cu
          EPR; incomplete, stripped; 1 file, 1 B
          missing cu.par

        Run 2: gel.img/
          Imager; incomplete, stripped; 1 file, 1 B
          missing Frames/

        Loose files
          Desktop/Frames/1.tif
          Desktop/cu.par

        2 runs (0 complete, 2 incomplete), 2 loose files

        """,
    }
  })
}

test "an empty file is never spare, and alone is too little to go on" with scenarios {
  paths = "Desktop/blank.wiff.scan lc/blank.wiff usb/blank.wiff.scan!"
  with_drive(sciex, paths, () => {
    expect run_command("--plan lab drive") == CommandResult {
      stdout: """
        Run 1: Desktop/blank
          gives to run 2

        Run 2: lc/blank
          move Desktop/blank.wiff.scan (0 min apart)
            to lc/blank.wiff.scan

        Run 3: usb/blank
          too little to go on

        1 move would complete 1 of 3 incomplete runs

        """,
    }
  })
}

test "a plan looks for the member that an empty file leaves missing" with scenarios {
  paths = "Desktop/cu.par! epr/cu.spc nmr/10/acqus nmr/10/fid!"
  with_drive(bruker + epr, paths, () => {
    expect run_command("--plan lab drive") == CommandResult {
      stdout: """
        Run 1: epr/cu
          no spare piece for cu.par

        Run 2: nmr/10/
          no spare piece for fid | ser

        0 moves would complete 0 of 2 incomplete runs

        """,
    }
  })
}

// The rest go by none of the survey's rules, on drawn drives.

fn draw(seed: u64) -> List<World> {
  drawn = worlds.draw(seed, 16) + worlds.draw_crowded(seed, 12) + worlds.draw_split(seed, 8)
  worlds.with_empty_files(seed, drawn)
}

fn runs_and_files(found: Survey) -> Text {
  "{found.inventory.runs} {found.inventory.files} {found.inventory.loose}"
}

test "every run has the instrument, the rivals and the files that it would if none were empty" (
  seed: u64,
) {
  for world in draw(seed) {
    filled = World { ..world, paths: world.paths.map(path => with_emptiness(path, false)) }
    expect world.with_result(runs_and_files(world.survey()))
      == world.with_result(runs_and_files(filled.survey()))
  }
}

test "whatever is suggested, for a run or for a rival, has some data in it" (seed: u64) {
  for world in draw(seed) {
    found = world.survey()
    with_data = world.files_with_data()
    hollow = (found.searches + found.rival_searches)
      .flat_map(searches => searches.flat_map(search => search.suggestions))
      .map(suggestion => found.piece_path(suggestion.piece))
      .filter(piece => {
        not with_data.any(
          path => path == piece or (piece.ends_with("/") and path.starts_with(piece))
        )
      })

    expect world.with_result("{hollow}") == world.with_result("[]")
  }
}
