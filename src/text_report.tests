import ./drive { Drive, File, Gap }
import ./patterns { Name }
import ./samples { agilent, drive_of, lab_of, printed, sciex, text_of }

test "a run that was emptied has no time to compare a piece's with" {
  expect printed(agilent, "a.d/ x/1.ch").contains("    perhaps x/1.ch (loose)\n")
}

test "a piece that another incomplete run holds isn't always its other part" {
  lab = `[A];required {name}.a;required {name}.b;required {name}.c`
  expect printed(lab, "s.a x/s.a x/s.b").contains("perhaps x/s.b (a member of incomplete run 2,")
}

test "a piece in the run's own folder is misplaced, even if it fills some other member there" {
  lab = "[A];folder *.d;required *.xml;required Acq/Contents.xml"
  expect printed(lab, "a.d/Contents.xml")
    .contains("perhaps a.d/Contents.xml (misplaced in this run,")
}

test "a rival is named once, as a tie if any of its readings tied" {
  lab = `[A];required {name}_b.csv;[B];required {name}.csv | a{name}b.csv`
  text = printed(lab, "a_b.csv")
  expect text.count("also claimed by") == 1 and text.contains("by B (just as specific)")
}

test "sparse files may be too large to add up" {
  var seen = Drive("drive")
  for name in ["s.wiff", "s.wiff.scan"] {
    seen.add_file(File { name: Name(name), folder: drive.top, size: Int.max_value() })
  }

  expect text_of(Survey(seen, lab_of(sciex), 3)).contains("2 files, over 9 EB")
}

test "an empty file's time isn't used, unless it fills an optional member" {
  expect printed(sciex, "s.wiff@10 s.wiff.scan!@900 x/s.wiff.scan")
    .contains("same name, written 10 s apart)\n\nRun 2")
  expect printed(sciex, "s.wiff@10 s.log!@20 x/s.wiff.scan")
    .contains("same name, written 20 s apart)\n\nRun 2")
}

test "an empty file goes by the member that names it most exactly" {
  lab = "[A];folder *.d;required *.ch;optional blank.ch;optional *"
  expect printed(lab, "a.d/1.ch! a.d/blank.ch! a.d/notes!")
    .contains("3 files (1 extra), 0 B\n  empty a.d/1.ch\n  missing *.ch\n")
}

test "the last line groups the digits of all its numbers" {
  var seen =
    drive_of(List.filled_by(1001, n => "{n}.wiff {n}.wiff.scan x{n}.wiff {n}.doc").join(" "))
  for n in 0..1001 {
    seen.add_gap(Gap { folder: drive.top, name: Name("{n}"), cause: :gone })
  }

  expect text_of(Survey(seen, lab_of(sciex), 3)).lines().last()
    == "2,002 runs (1,001 complete, 1,001 incomplete), 1,001 loose files, 1,001 places not read"
}
