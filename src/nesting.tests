// Runs that were dropped inside others, which the guests and hindsight modules keep apart.
import ./samples { agilent, bruker, drive_of, lab_of, sciex, settled, thermo, waters }
import ./settle

test "a run that was dropped where no pattern reaches is counted separately" {
  expect settled(agilent + sciex, "a.d/1.ch a.d/Acq/scan.bin a.d/s.wiff a.d/s.wiff.scan")
    == "Agilent(a.d/1.ch a.d/Acq/scan.bin) Sciex(a.d/s.wiff a.d/s.wiff.scan)"
}

test "a run that was dropped under a catch-all is counted separately" {
  expect settled(bruker + thermo, "1/acqus 1/fid 1/pdata/procs 1/pdata/s.raw")
    == "Bruker(1/acqus 1/fid 1/pdata/procs) Thermo(1/pdata/s.raw)"
}

test "a dropped folder keeps even the files that only the outer description covers" {
  expect settled(bruker, "1/acqus 1/fid 1/pdata/2/acqus 1/pdata/2/fid 1/pdata/2/notes")
    == "Bruker(1/acqus 1/fid) Bruker(1/pdata/2/acqus 1/pdata/2/fid 1/pdata/2/notes)"
}

test "a dropped run whose members are all folders is told by their names" {
  lab = "[A];folder *.d;required log;required Results/;[B];folder *;required raw/;required meta/"
  expect settled(lab, "x.d/log x.d/Results/2/meta/1 x.d/Results/2/raw/1")
    == "A(x.d/log) B(x.d/Results/2/meta/1 x.d/Results/2/raw/1)"
  expect settled("[A];folder *.d;required out/raw/;[B];folder *;required raw/", "x.d/out/raw/1")
    == "A(x.d/out/raw/1)"
}

test "a dropped run's files don't stand in for the outer run's" {
  pair = `[Pair];required {name}.ch;required {name}.hdr`
  expect settled(agilent + pair, "a.d/Acq/scan.bin a.d/s.ch a.d/s.hdr")
    == "Agilent(a.d/Acq/scan.bin) Pair(a.d/s.ch a.d/s.hdr)"
  expect settled("[A];folder *.d;required log;required */*.ch", "a.d/log a.d/b.d/1.ch")
    == "A(a.d/log) A(a.d/b.d/1.ch)"
}

test "files that the outer description names as exactly stay with it" {
  lab = waters + `required *.IDX;[Pair];required {name}.dat;required {name}.idx`
  expect settled(lab, "a.raw/_FUNC1.DAT a.raw/_FUNC1.IDX a.raw/_HEADER.TXT")
    == "Waters(a.raw/_FUNC1.DAT a.raw/_FUNC1.IDX a.raw/_HEADER.TXT)"
}

test "a third description that fits a dropped run's sign doesn't cost it its other files" {
  lab = "[A];folder *.d;required log;required Results/;"
  uv = `[UV];required {name}.csv;companion {name}.x;[C];folder *;required *.csv;required index`
  expect settled(lab + uv, "x.d/log x.d/Results/s.csv x.d/Results/s.x")
    == "A(x.d/log) UV(x.d/Results/s.csv x.d/Results/s.x)"
  folder = "[B];folder *;required fid;companion par;[C];folder *;required */fid;required index"
  expect settled(lab + folder, "x.d/log x.d/Results/1/fid x.d/Results/1/notes x.d/Results/1/par")
    == "A(x.d/log) B(x.d/Results/1/fid x.d/Results/1/notes x.d/Results/1/par)"
}

test "the outer run's members are still its own if the guest turns out to be no run" {
  lab = "[A];folder {each("*.d", "*")};required log;required Results/;[B];folder *;required *.ch;"
  pair = `[Pair];required {name}.ch;required {name}.hdr`
  seen = drive_of("x.d/log x.d/Results/1/s.ch x.d/Results/1/s.hdr x.d/Results/1/table")
  holdings = settle.settle(seen, lab_of(lab + pair)).holdings
  expect holdings.map(holding => (holding?.run, holding?.member()))
    == [(1, 0), (1, 1), (0, 1), (0, 0)]
}

test "a guest that's no run doesn't stop the outer run from being one, or from winning its folder" {
  false_guest = `[B];folder *;required *.ch;[Pair];required {name}.ch;required {name}.hdr;`
  pair = "x.d/Results/1/s.ch x.d/Results/1/s.hdr"
  outer = each(
    "[A];folder *;required Results/;companion log",
    "[A];folder *.d;required Results/;required log;[Plain];folder *.d;required log",
  )

  expect settled(false_guest + outer, "x.d/log x.d/Results/1/table {pair}")
    == "A(x.d/Results/1/table x.d/log) Pair({pair})"
}

test "a run that only shows once its guests are settled keeps its own folders from the outer run" {
  lab = "[Outer];folder *.d;required Results/;[Mid];folder *;required raw*/;optional out/*;"
    + "[Inner];folder *;required log;required data;optional pdata/;"
    + bruker
  files = "raw1/log raw1/table raw1/pdata/1/acqus raw1/pdata/1/notes out/fid out/report out/x/notes"
  paths = files.words().map(file => "x.d/Results/in/{file}").join(" ")
  expect settled(lab, paths).replace("x.d/Results/in/", "")
    == "Outer() Mid(out/report out/x/notes raw1/table) Bruker(out/fid) Inner(raw1/log)"
      + " Bruker(raw1/pdata/1/acqus raw1/pdata/1/notes)"
}

test "a folder that stops being a run, once its own guests have their files, goes back too" {
  seen = drive_of("a/1 b/2 b/c/3 b/c/d/4 b/c/e/f/5 b/c/e/f/6")
  holdings = settle.settle(seen, lab_of("[A];folder *;required */")).holdings
  expect holdings[1]?.run == 0 and holdings[1]?.member() == 0
}

test "a guest doesn't take a file that the outer description names more exactly" {
  expect settled(
    agilent + `[A];required {name}.raw;optional {name}.bin`,
    "a.d/1.ch a.d/Acq/scan.bin a.d/Acq/scan.raw",
  ) == "Agilent(a.d/1.ch a.d/Acq/scan.bin) A(a.d/Acq/scan.raw)"
}

test "a folder that the outer description names keeps its members when a run is emptied into it" {
  expect settled(agilent + bruker, "a.d/1.ch a.d/Acq/acqus a.d/Acq/fid a.d/Acq/scan.bin")
    == "Agilent(a.d/1.ch a.d/Acq/scan.bin) Bruker(a.d/Acq/acqus a.d/Acq/fid)"
}

test "a wildcard after a shared name doesn't swallow a run with a longer name" {
  expect settled(`[A];required {name}.raw;optional {name}.*`, "s.1.raw s.1.txt s.raw s.txt")
    == "A(s.raw s.txt) A(s.1.raw s.1.txt)"
}

const remnant_in_results = "x.d/Results/10/acqus x.d/Results/10/audita.txt"

test "a dropped folder with one member left keeps its files, and they don't complete the outer run" {
  lab = "[A];folder {each("*.d", "*")};required log;required Results/;" + bruker
  expect settled(lab, "x.d/log {remnant_in_results}") == "A(x.d/log) Bruker({remnant_in_results})"
  expect settled(lab, remnant_in_results).ends_with("Bruker({remnant_in_results})")
  expect settled(agilent + bruker, "a.d/1/acqus a.d/1/notes")
    == "Agilent() Bruker(a.d/1/acqus a.d/1/notes)"
}

test "such a folder's files don't make the outer description the more specific" {
  lab = "[A];folder *.d;required log;required Results/;[Plain];folder *.d;required log;" + bruker
  expect settled(lab, "x.d/log {remnant_in_results}")
    == "Plain(x.d/log) Bruker({remnant_in_results})"
}

test "a stray piece doesn't take a folder whose files the outer description names" {
  expect settled(agilent + bruker, "a.d/Acq/fid a.d/Acq/notes a.d/Acq/scan.bin")
    == "Agilent(a.d/Acq/notes a.d/Acq/scan.bin) Bruker(a.d/Acq/fid)"
  member = each("out/m1/", "out/m*/", "*/*/*.txt")
  expect settled("[A];folder *.d;required {member};" + bruker, "a.d/out/m1/a.txt a.d/out/m1/fid")
    == "A(a.d/out/m1/a.txt) Bruker(a.d/out/m1/fid)"
}

test "one stray piece inside another is still no reason to take a folder" {
  expect settled(bruker, "Desktop/fid Desktop/x/acqus Desktop/x/thesis.doc")
    == "Bruker(Desktop/fid) Bruker(Desktop/x/acqus) Desktop/x/thesis.doc"
}
