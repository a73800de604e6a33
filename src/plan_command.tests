// Runs the real main with --plan, on a simulated machine, and checks all that it prints. The
// planner's rules are tested in plan.tests.
import server/scenarios { CommandResult, main_host, run_command }
import ./machines { with_drive }
import ./samples { bruker, epr, imager, masshunter, report, sciex, varian, waters }

test "a plan says which piece should go where" with scenarios {
  paths = "Desktop/blank.wiff.scan Desktop/cu.PAR Desktop/thesis.doc epr/Cu.spc lc/blank.wiff"
    + " lc/qc.wiff lc/std.wiff lc/std.wiff.scan"
  with_drive(sciex + epr, paths, () => {
    expect run_command("--plan lab drive") == CommandResult {
      stdout: """
        Run 1: Desktop/blank
          gives to run 3

        Run 2: epr/Cu
          move Desktop/cu.PAR (0 min apart)
            to epr/Cu.PAR

        Run 3: lc/blank
          move Desktop/blank.wiff.scan (0 min apart)
            to lc/blank.wiff.scan

        Run 4: lc/qc
          no spare piece for qc.wiff.scan

        2 moves would complete 2 of 4 incomplete runs

        """,
    }
  })
}

test "a piece goes into a folder that's already there, whatever its case" with scenarios {
  paths = "a.d/acqdata/Contents.xml a.d/MSScan.bin Desktop/MSProfile.bin"
  with_drive(masshunter, paths, () => {
    expect run_command("--plan lab drive") == CommandResult {
      stdout: """
        Run 1: a.d/
          move a.d/MSScan.bin (0 min apart)
            to a.d/acqdata/MSScan.bin
          move Desktop/MSProfile.bin (0 min apart)
            to a.d/acqdata/MSProfile.bin

        2 moves would complete 1 of 1 incomplete run

        """,
    }
  })
}

test "the rest of a piece's folders are made as the pattern spells them" with scenarios {
  paths = "a.uv/log a.uv/RAW/notes.txt Desktop/DATA.BIN"
  with_drive("[UV];folder *.uv;required log;required Raw/Scans/data.bin", paths, () => {
    expect run_command("--plan lab drive") == CommandResult {
      stdout: """
        Run 1: a.uv/
          move Desktop/DATA.BIN (0 min apart)
            to a.uv/RAW/Scans/DATA.BIN

        1 move would complete 1 of 1 incomplete run

        """,
    }
  })
}

test "a piece goes to the run whose name it has, whatever the limit on suggestions" with scenarios {
  paths = "Desktop/b.d/AcqData/MSScan.bin lab/a.d/AcqData/Contents.xml"
    + " lab/a.d/AcqData/MSPeak.bin lab/b.d/AcqData/Contents.xml lab/b.d/AcqData/MSPeak.bin"
  with_drive(masshunter, paths, () => {
    expect run_command("--plan --suggestions 1 lab drive") == CommandResult {
      stdout: """
        Run 1: Desktop/b.d/
          gives to run 3

        Run 2: lab/a.d/
          undecided for AcqData/MSScan.bin

        Run 3: lab/b.d/
          move Desktop/b.d/AcqData/MSScan.bin (0 min apart)
            to lab/b.d/AcqData/MSScan.bin

        1 move would complete 1 of 3 incomplete runs

        """,
    }
  })
}

test "a piece that fits two runs alike goes to neither" with scenarios {
  paths = "Desktop/fid nmr/10/acqus nmr/10/pulseprogram nmr/11/acqus nmr/11/pulseprogram"
  with_drive(bruker + "optional pulseprogram", paths, () => {
    expect run_command("--plan lab drive") == CommandResult {
      stdout: """
        Run 1: Desktop/
          no spare piece for acqus

        Run 2: nmr/10/
          undecided for fid | ser

        Run 3: nmr/11/
          undecided for fid | ser

        0 moves would complete 0 of 3 incomplete runs

        """,
    }
  })
}

test "a run that gets no moves has the reason" with scenarios {
  paths = "Desktop/MSScan.bin a.d/AcqData/Contents.xml backup/qc.wiff e.d/notes.txt lc/qc.wiff"
    + " lc/qc.wiff.scan"
  with_drive(masshunter + sciex, paths, () => {
    expect run_command("--plan lab drive") == CommandResult {
      stdout: """
        Run 1: a.d/
          no spare piece for AcqData/MSPeak.bin | AcqData/MSProfile.bin

        Run 2: backup/qc
          no spare piece for qc.wiff.scan

        Run 3: e.d/
          too little to go on

        0 moves would complete 0 of 3 incomplete runs

        """,
    }
  })
}

test "a run that's blocked doesn't hold up the others" with scenarios {
  paths = "Desktop/b.par Desktop/fid epr/a.spc epr/b.spc nmr/10/acqus nmr/10/fid/notes.txt"
    + " q.rep/Results/a.par"
  with_drive(bruker + epr + report, paths, () => {
    expect run_command("--plan lab drive") == CommandResult {
      stdout: """
        Run 1: Desktop/
          no spare piece for acqus

        Run 2: epr/a
          blocked

        Run 3: epr/b
          move Desktop/b.par (0 min apart)
            to epr/b.par

        Run 4: nmr/10/
          blocked

        1 move would complete 1 of 4 incomplete runs

        """,
    }
  })
}

test "a large report and a small one each keep their last piece" with scenarios {
  top = "all.rep/Results"
  var paths = "{top}/table", expected = ""
  for n in 0..20 {
    name = "s{n.zero_pad(2)}"
    (run, piece) = ("{top}/epr/{name}", "{top}/{n / 18}.rep/Results/{name}.par")
    paths.add(" {run}.spc {piece}")
    verdict = if n is 17 | 19 { "blocked" } else { "move {piece} (0 min apart)\n    to {run}.par" }
    expected.add("Run {n + 4}: {run}\n  {verdict}\n\n")
  }

  with_drive(epr + report, paths, () => {
    expect run_command("--plan lab drive")
      == CommandResult { stdout: "{expected}18 moves would complete 18 of 20 incomplete runs\n" }
  })
}

test "a longer name that has only its companion is an incomplete run" with scenarios {
  paths = "gel.xml gel_2.xml gel_2_b.xml gel_2_b_001.tif"
  with_drive(`[Camera];required {name}_*.tif;companion {name}.xml`, paths, () => {
    expect run_command("--plan lab drive") == CommandResult {
      stdout: """
        Run 1: gel_2
          undecided for gel_2_*.tif

        0 moves would complete 0 of 1 incomplete run

        """,
    }
  })
}

test "a lone piece is spare though it passes for another instrument's run" with scenarios {
  paths = "Desktop/_FUNC001.DAT Desktop/fid a.fid/log a.fid/procpar w.raw/_HEADER.TXT"
  with_drive(bruker + varian + waters, paths, () => {
    expect run_command("--plan --files lab drive") == CommandResult {
      stdout: """
        Run 1: Desktop/
          gives to run 2

        Run 2: a.fid/
          move Desktop/fid (0 min apart)
            to a.fid/fid

        Run 3: w.raw/
          undecided for _FUNC*.DAT

        1 move would complete 1 of 3 incomplete runs

        """,
    }
  })
}

test "a plan can be written as JSON" with scenarios {
  paths = "Desktop/blank.wiff.scan lc/blank.wiff lc/qc.wiff"
  with_drive(sciex, paths, () => {
    expect run_command("--plan --json lab drive") == CommandResult {
      stdout: """
        \{"moves":[
        \{"run":2,"from":"Desktop/blank.wiff.scan","to":"lc/blank.wiff.scan","minutes":0}
        ],"left":[
        \{"run":1,"path":"Desktop/blank","reasons":["gives to run 2"]},
        \{"run":3,"path":"lc/qc","reasons":["no spare piece for qc.wiff.scan"]}
        ],"not_read":[
        ]}

        """,
    }
  })
}

test "a plan lists what wasn't read, and exits as the survey does" with scenarios {
  with_drive(masshunter, "a.d/AcqData/Contents.xml a.d/old/1 MSScan.bin MSPeak.bin", () => {
    main_host().edit_disk(disk => { disk.denied = ["drive/a.d/old"] })
    expect run_command("--plan lab drive") == CommandResult {
      exit_code: 1,
      stderr: "runsurvey: part of the drive couldn't be read\n",
      stdout: """
        Run 1: a.d/
          blocked

        Not read
          a.d/old: access is denied

        0 moves would complete 0 of 1 incomplete run

        """,
    }

    expect run_command("--plan --json lab drive").stdout.replace("\n", "")
      == `{"moves":[],"left":[{"run":1,"path":"a.d/","reasons":["blocked"]}],`
        + `"not_read":[{"path":"a.d/old","reason":"access is denied"}]}`
  })
}

test "a run that may be whole, though it wasn't all read, keeps its members" with scenarios {
  with_drive(imager, "a.img/Frames/1 a.img/Frames/2 b.img/Frames/1 b.img/scan.ini", () => {
    main_host().edit_disk(disk => { disk.denied = ["drive/b.img/Frames"] })
    expect run_command("--plan lab drive").stdout == """
      Run 1: a.img/
        blocked

      Run 2: b.img/
        undecided for Frames/

      Not read
        b.img/Frames: access is denied

      0 moves would complete 0 of 2 incomplete runs

      """
  })
}

test "a drive with no incomplete run has an empty plan" with scenarios {
  with_drive(sciex, "a.wiff a.wiff.scan", () => {
    expect run_command("--plan lab drive")
      == CommandResult { stdout: "0 moves would complete 0 of 0 incomplete runs\n" }
  })
}

test "a plan's paths are written as the inventory's are" with scenarios {
  with_drive(epr, `a\b.spc x/A\B.par`, () => {
    expect run_command("--plan lab drive").stdout.starts_with(
      [`Run 1: a\x5cb`, `  move x/A\x5cB.par (0 min apart)`, `    to a\x5cb.par`].join("\n")
    )
  })
}
