// These tests run the real main on a simulated machine.
import json
import server/scenarios { CommandResult, main_host, run_command, start_command }
import ./machines { with_drive }
import ./samples { agilent, bruker, gc, imager, sciex, thermo }

const lab = agilent + bruker + sciex + thermo

test "the inventory has each run, and the loose files" with scenarios {
  paths = "a.d/1.ch a.d/Acq/scan.bin a.d/notes a.d/s.raw lc/b.wiff thesis.doc"
  with_drive(lab, paths, size: 3, () => {
    expect run_command("lab drive") == CommandResult {
      stdout: """
        Run 1: a.d/
          Agilent; complete; 3 files (1 extra), 9 B

        Run 2: a.d/s
          Thermo; complete; 1 file, 3 B
          inside run 1

        Run 3: lc/b
          Sciex; incomplete, stripped; 1 file, 3 B
          missing b.wiff.scan

        Loose files
          thesis.doc

        3 runs (2 complete, 1 incomplete), 1 loose file

        """,
    }
  })
}

test "the drive may be a run itself, and its files can be listed" with scenarios {
  with_drive(lab, "a.d/1.ch a.d/Acq/scan.bin a.d/notes", size: 3, () => {
    expect run_command("--files lab drive/a.d").stdout == """
      Run 1: ./
        Agilent; complete; 3 files (1 extra), 9 B
        member 1.ch
        member Acq/scan.bin
        extra  notes

      1 run (1 complete, 0 incomplete), 0 loose files

      """
  })
}

test "a dropped folder with one member left doesn't complete the run around it" with scenarios {
  paths = "x.gc/log x.gc/Results/10/acqus x.gc/Results/10/audita.txt"
  with_drive(gc + bruker, paths, () => {
    expect run_command("--files lab drive") == CommandResult {
      stdout: """
        Run 1: x.gc/
          GC; incomplete, stripped; 1 file, 1 B
          missing Results/
          member x.gc/log

        Run 2: x.gc/Results/10/
          Bruker; incomplete, stripped; 2 files (1 extra), 2 B
          inside run 1
          missing fid | ser
          member x.gc/Results/10/acqus
          extra  x.gc/Results/10/audita.txt

        2 runs (0 complete, 2 incomplete), 0 loose files

        """,
    }
  })
}

test "a hidden folder is surveyed, and a hidden file is in no run" with scenarios {
  paths = "lc/._a.wiff lc/a.WIFF lc/a.wiff.scan .Trash/t.wiff .Trash/t.wiff.scan"
  with_drive(sciex, paths, () => {
    expect run_command("--files lab drive") == CommandResult {
      stdout: """
        Run 1: .Trash/t
          Sciex; complete; 2 files, 2 B
          member .Trash/t.wiff
          member .Trash/t.wiff.scan

        Run 2: lc/a
          Sciex; complete; 2 files, 2 B
          member lc/a.WIFF
          member lc/a.wiff.scan

        Loose files
          lc/._a.wiff

        2 runs (2 complete, 0 incomplete), 1 loose file

        """,
    }
  })
}

test "a split run stays two incomplete runs, which point at each other" with scenarios {
  with_drive(lab, "Desktop/b.wiff.scan lc/b.wiff", size: 3, () => {
    expect run_command("lab drive").stdout == """
      Run 1: Desktop/b
        Sciex; incomplete, perhaps split; 1 file, 3 B
        missing b.wiff
          perhaps lc/b.wiff (run 2 may be another part of this one, same name, written 0 s apart)

      Run 2: lc/b
        Sciex; incomplete, perhaps split; 1 file, 3 B
        missing b.wiff.scan
          perhaps Desktop/b.wiff.scan (run 1 may be another part of this one, same name, written 0 s apart)

      2 runs (0 complete, 2 incomplete), 0 loose files

      """
  })
}

test "a suggestion says what the piece is doing where it is" with scenarios {
  paths = "a.d/1.ch a.d/scan.bin b.d/1.ch b.d/Acq/scan.bin b.d/scan.bin old/a.d/1.ch"
    + " old/a.d/Acq/scan.bin scan.bin"
  with_drive(lab, paths, size: 3, () => {
    expect run_command("--suggestions 4 lab drive").stdout.starts_with("""
      Run 1: a.d/
        Agilent; incomplete, perhaps split; 2 files (1 extra), 6 B
        missing Acq/scan.bin
          perhaps a.d/scan.bin (misplaced in this run, same name, written 0 s apart)
          perhaps b.d/scan.bin (a stray in run 2, written 0 s apart)
          perhaps scan.bin (loose, written 0 s apart)
          perhaps old/a.d/Acq/scan.bin (complete run 3 needs it too, same name, written 0 s apart)

      Run 2
      """)
    expect run_command("lab drive").stdout.contains("(loose, written 0 s apart)\n    and more that")
    expect run_command("--suggestions 0 lab drive").exit_code == 2
  })
}

test "the limit on suggestions is for each missing member" with scenarios {
  paths = "lab/gel.img/notes.txt Desktop/Frames/1.tif Desktop/scan.ini lab/old/scan.ini"
  with_drive(imager, paths, () => {
    expect run_command("--suggestions 1 lab drive") == CommandResult {
      stdout: """
        Run 1: lab/gel.img/
          Imager; incomplete, perhaps split; 1 file (1 extra), 1 B
          missing scan.ini
            perhaps lab/old/scan.ini (loose)
            and more that are less likely
          missing Frames/
            perhaps Desktop/Frames/ (loose)

        Loose files
          Desktop/Frames/1.tif
          Desktop/scan.ini
          lab/old/scan.ini

        1 run (0 complete, 1 incomplete), 3 loose files

        """,
    }
  })
}

test "a partial copy of a complete run is stripped, and not split" with scenarios {
  with_drive(lab, "a/s.wiff b/s.wiff b/s.wiff.scan", () => {
    expect run_command("lab drive").stdout.starts_with("Run 1: a/s\n  Sciex; incomplete, stripped;")
  })
}

test "a complete run doesn't need a piece that's optional in it" with scenarios {
  with_drive(lab, "a.d/1.ch a.d/Acq/scan.bin a.d/s.csv s.uv", size: 3, () => {
    scenarios.write_file(
      "more",
      (agilent + `[UV];required {name}.uv;companion {name}.csv`).replace(";", "\n"),
    )
    expect run_command("more drive").stdout.starts_with("""
      Run 1: s
        UV; incomplete, perhaps split; 1 file, 3 B
        missing s.csv
          perhaps a.d/s.csv (optional in complete run 2, same name, written 0 s apart)

      """)
  })
}

test "the inventory can be written as JSON" with scenarios {
  with_drive(lab, "s.raw", size: 3, () => {
    doc = json.parse(run_command("--json lab drive").stdout)
    expect doc.at("runs").item(0).at("files").item(0).at("size").int() == 3
  })
}

test "an empty drive has no runs" with scenarios {
  with_drive(lab, "", () => {
    expect run_command("lab drive")
      == CommandResult { stdout: "0 runs (0 complete, 0 incomplete), 0 loose files\n" }
  })
}

test "the descriptions that lost are named" with scenarios {
  with_drive(lab, "s.raw", () => {
    rivals = `[Twin];required {name}.raw;[Indexed];required {name}.raw;required {name}.idx`
    scenarios.write_file("more", (thermo + rivals).replace(";", "\n"))
    expect run_command("more drive").stdout.contains(
      "  also claimed by Twin (just as specific)\n  also claimed by Indexed (less specific)\n"
    )
  })
}

test "each run has its own rivals, whichever description wins it" with scenarios {
  others = `[Twin];required {name}.raw;[Indexed];required {name}.raw;required {name}.idx`
  paths = "a.raw b.raw b.idx"
  with_drive(thermo + others, paths, () => {
    expect run_command("lab drive") == CommandResult {
      stdout: """
        Run 1: a
          Thermo; complete; 1 file, 1 B
          also claimed by Twin (just as specific)
          also claimed by Indexed (less specific)

        Run 2: b
          Indexed; complete; 2 files, 2 B
          also claimed by Thermo (less specific)
          also claimed by Twin (less specific)

        2 runs (2 complete, 0 incomplete), 0 loose files

        """,
    }
  })
}

test "what can't be read is reported, and the survey goes on" with scenarios {
  with_drive(lab, "a.d/1.ch a.d/Acq/scan.bin s.raw", size: 3, () => {
    main_host().edit_disk(disk => { disk.denied = ["drive/a.d/Acq"] })
    expect run_command("lab drive") == CommandResult {
      exit_code: 1,
      stderr: "runsurvey: part of the drive couldn't be read\n",
      stdout: """
        Run 1: s
          Thermo; complete; 1 file, 3 B

        Run 2: a.d/
          Agilent; incomplete; 1 file, 3 B
          part of its folder wasn't read
          missing Acq/scan.bin

        Not read
          a.d/Acq: access is denied

        2 runs (1 complete, 1 incomplete), 0 loose files, 1 place not read

        """,
    }
  })
}

test "a mount that's left out on request is listed, and is no failure" with scenarios {
  with_drive(lab, "usb/s.raw", () => {
    main_host().edit_disk(disk => disk.mount("drive/usb"))
    result = run_command("-x lab drive")
    expect result.exit_code == 0
      and result.stdout.starts_with("Not read\n  usb/: on another file system\n")
  })
}

test "a survey that can't start says why" with scenarios {
  with_drive(lab, "s.raw", () => {
    scenarios.write_file("bad", "[A]\nneeds fid\n")
    expect run_command("bad drive")
      == refusal("bad:2: expected folder, required, companion or optional")
    expect run_command("none drive") == refusal(`"none": no such file or folder`)
    expect run_command("lab none") == refusal(`"none": no such file or folder`)
    expect run_command("lab").exit_code == 2
    expect run_command("--help").stdout.contains("usage")
  })
}

test "a description with no required line is refused" with scenarios {
  with_drive(thermo + `[Notes];companion {name}.xml`, "a.raw a.xml", () => {
    expect run_command("lab drive") == refusal("lab:3: this instrument has no required line")
  })
}

test "a comment after a pattern is refused, and any other # is part of the name" with scenarios {
  with_drive(lab, "a.raw", () => {
    scenarios.write_file("bad", "[Thermo]\nrequired \{name}.raw # the data\n")
    expect run_command("bad drive") == refusal("bad:2: a comment needs a line of its own")

    scenarios.write_file("good", "# Exports\n[Lab #2]\nrequired \{name} #*.csv\n")
    for name in ["a #1.csv", "a #2.csv", "b.csv"] { scenarios.write_file("drive/{name}", "x") }
    expect run_command("good drive").stdout == """
      Run 1: a
        Lab #2; complete; 2 files, 2 B

      Loose files
        a.raw
        b.csv

      1 run (1 complete, 0 incomplete), 2 loose files

      """
  })
}

test "a pattern with an invisible space at either end is refused" with scenarios {
  with_drive(lab, "a.spc a.par", () => {
    scenarios.write_file("bad", "[Bruker EPR]\nrequired \{name}.spc\ncompanion \{name}.par\u{a0}\n")
    expect run_command("bad drive") == refusal("bad:3: a pattern ends with an invisible U+00A0")
    scenarios.write_file(
      "bad",
      "[Bruker NMR]\nfolder *\nrequired acqus\nrequired fid | \u{200b}ser\n",
    )
    expect run_command("bad drive") == refusal("bad:4: a pattern begins with an invisible U+200B")
  })
}

test "one is allowed inside a pattern, a comment or an instrument's name" with scenarios {
  with_drive(lab, "a\u{a0}ms.raw", size: 3, () => {
    scenarios.write_file(
      "good",
      "# from the web\u{a0}\n[Thermo\u{a0}MS]\nrequired \{name}\u{a0}ms.raw\n",
    )
    expect run_command("good drive").stdout
      == "Run 1: a\n  Thermo\u{a0}MS; complete; 1 file, 3 B\n\n"
        + "1 run (1 complete, 0 incomplete), 0 loose files\n"
  })
}

fn refusal(message: Str) -> CommandResult {
  CommandResult { exit_code: 2, stderr: "runsurvey: {message}\n" }
}

test "a reader that goes away ends the tool with 141" with scenarios {
  with_drive(lab, "s.raw", () => {
    process = start_command("lab drive")
    process.close_output()
    expect process.wait_for_exit(1m) == 141
  })
}
