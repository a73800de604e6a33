import ./samples { agilent, bruker, drive_of, indexed, lab_of, sciex, settled, thermo }

fn rivals_of_first_run(descriptions: Str, paths: Str) -> List<Rival> {
  settle(drive_of(paths), lab_of(descriptions)).runs[0].rivals
}

test "files that no run holds are loose" {
  expect settled(sciex + bruker, "a.wiff a.wiff.scan b.log 1/acqus 1/fid")
    == "Sciex(a.wiff a.wiff.scan) Bruker(1/acqus 1/fid) b.log"
}

test "the description with more of its required members wins, wherever it's listed" {
  lab = each(thermo + indexed, indexed + thermo)
  expect settled(lab, "a.raw a.idx") == "Indexed(a.idx a.raw)"
  expect settled(lab, "a.raw") == "Thermo(a.raw)"
}

test "an optional member shows whose run was stripped" {
  expect settled(each(thermo + indexed, indexed + thermo), "a.raw a.meth")
    == "Indexed(a.meth a.raw)"
}

test "the pattern that spells out more wins" {
  expect settled(thermo + `[QC];required QC_{name}.raw`, "qc_1.raw s.raw")
    == "QC(qc_1.raw) Thermo(s.raw)"
  expect settled(`[Scanner];required {name}.scan;` + sciex, "a.wiff.scan") == "Sciex(a.wiff.scan)"
  expect settled(
    bruker + "[Assay];folder assay*;required acqus;required fid",
    "assay1/acqus assay1/fid",
  ) == "Assay(assay1/acqus assay1/fid)"
}

test "a file that can be read under two names joins the fuller run" {
  expect settled(`[A];required {name}.dat;required {name}_ref.dat`, "s.dat s_ref.dat")
    == "A(s.dat s_ref.dat)"
}

test "a run's own members aren't runs of their own" {
  expect settled(
    `[Bin];required {name}.bin;[UV];required {name}.csv;` + agilent,
    "a.d/1.ch a.d/Acq/scan.bin a.d/peaks.csv",
  ) == "Agilent(a.d/1.ch a.d/Acq/scan.bin a.d/peaks.csv)"
}

test "a beaten description is weighed again by what's left to it" {
  lab = `[A];required {name}.raw;required {name}.header;` + indexed
  expect settled(lab, "s.raw s.header s.idx") == "A(s.header s.raw) Indexed(s.idx)"
  expect settled(lab + `[C];required {name}.idx`, "s.raw s.header s.idx")
    == "A(s.header s.raw) C(s.idx)"
}

test "a folder is one run, though two descriptions fit its name" {
  expect settled(agilent + "[GC];folder *.d;required data.ms", "a.d/data.ms") == "GC(a.d/data.ms)"
}

test "the losers are named, and a tie goes to the instrument that's described first" {
  twin = `[Twin];required {name}.raw;`
  expect settled(thermo + twin, "a.raw") == "Thermo(a.raw)"
  expect settled(twin + thermo, "a.raw") == "Twin(a.raw)"
  expect rivals_of_first_run(thermo + twin + indexed + sciex, "a.raw")
    == [Rival { instrument: 1, is_tie: true }, Rival { instrument: 2, is_tie: false }]
  expect rivals_of_first_run(agilent + "[GC];folder *.d;required data.ms", "a.d/data.ms")
    == [Rival { instrument: 0, is_tie: false }]
}

test "a tie is named when it arises from what's left, or is over a companion" {
  header = `[A];required {name}.raw;required {name}.header;`
  twin = `[Twin];required {name}.idx;required {name}.foo;`
  runs = settle(drive_of("s.raw s.header s.idx"), lab_of(header + twin + indexed)).runs
  expect runs[1].rivals == [Rival { instrument: 2, is_tie: true }]

  lab = `[A];required {name}.spc;companion {name}.par;[B];required {name}.dta;companion {name}.par`
  expect rivals_of_first_run(lab, "s.spc s.dta s.par") == [Rival { instrument: 1, is_tie: true }]
}

test "a folder's run takes the whole folder, apart from links" {
  expect settled(bruker, "1/acqus 1/fid 1/link~ 1/x/notes b")
    == "Bruker(1/acqus 1/fid 1/x/notes) 1/link b"
  expect settled(bruker, "1/acqus 1/notes 1/pdata/procs") == "Bruker(1/acqus 1/notes 1/pdata/procs)"
  expect settled(agilent, "a.d/notes") == "Agilent(a.d/notes)"
  expect settled("[A];folder *;required fid", "1/fid 1/notes") == "A(1/fid 1/notes)"
}

test "one stray piece doesn't make a run of all that's around it" {
  expect settled(bruker, "Desktop/fid Desktop/thesis.doc")
    == "Bruker(Desktop/fid) Desktop/thesis.doc"
}

test "a run knows which run it's inside" {
  seen = drive_of("a.d/b.d/s.raw a.d/x/t.raw u.raw")
  runs = settle(seen, lab_of(agilent + thermo)).runs
  expect runs.map(run => run.inside) == [none, none, 1, 2, 1]
}
