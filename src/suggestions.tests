import ./samples { agilent, bruker, drive_of, gc, lab_of, sciex, thermo }
import ./settle

// Returns what's suggested for the first missing member of the run at that path.
fn missing_from(
  descriptions: Str,
  paths: Str,
  run_path: Str,
  limit: Limit = 3,
) -> (Text, MissingMember) {
  (seen, lab) = (drive_of(paths), lab_of(descriptions))
  listed = Inventory(settle.settle(seen, lab), lab)
  run = listed.runs.find_where(each => {
    seen.folder_path(each.place.folder) + (each.place.shared_name else []) == run_path.bytes
  }) else panic("there's no run at {run_path}")

  missing = suggest(seen, lab, listed, limit)[run][0]
  (missing.suggestions.map(each => each.piece.path(seen).utf8_lossy()).join(" "), missing)
}

fn suggested(descriptions: Str, paths: Str, run_path: Str) -> Text {
  missing_from(descriptions, paths, run_path).0
}

test "the two parts of a split run point at each other" {
  paths = "lc/a.wiff Desktop/A.wiff.scan Desktop/b.wiff.scan"
  expect suggested(sciex, paths, "Desktop/A") == "lc/a.wiff"
  (text, missing) = missing_from(sciex, paths, "lc/a")
  expect text == "Desktop/A.wiff.scan"
  expect missing.suggestions[0].is_other_part and missing.suggestions[0].has_same_name
}

test "a piece is found when it's loose, in another run's folder, or misplaced in its own" {
  lab = `[A];required {name}.spc;companion {name}.xml;` + agilent + bruker
  expect suggested(lab, "s.spc x/s.xml", "s") == "x/s.xml"
  expect missing_from(lab, "s.spc 1/acqus 1/fid 1/pdata/s.xml", "s").1.suggestions[0].standing
    is :stray
  expect suggested(lab, "a.d/1.ch b.d/1.ch b.d/Acq/scan.bin b.d/scan.bin", "a.d/") == "b.d/scan.bin"
  expect suggested(lab, "a.d/1.ch a.d/scan.bin", "a.d/") == "a.d/scan.bin"
}

test "a subfolder that was dragged out is suggested whole" {
  lab = "[A];folder *.d;required log;required Acq/"
  expect suggested(lab, "a.d/log b.d/log b.d/Acq/1 Desktop/Acq/1 Desktop/Acq/2", "a.d/")
    == "Desktop/Acq/"
}

test "a complete run's member is suggested only to a run of the same name, and last" {
  expect suggested(bruker, "a/1/acqus b/1/acqus b/1/fid", "a/1/") == ""
  expect suggested(agilent, "a.d/1.ch old/a.d/1.ch old/a.d/Acq/scan.bin x/scan.bin", "a.d/")
    == "x/scan.bin old/a.d/Acq/scan.bin"
  expect suggested(thermo + `[A];required {name}.raw;required {name}.idx`, "s.idx x/s.raw", "s")
    == "x/s.raw"
}

test "another incomplete run's own member isn't suggested" {
  lab = "[A];folder *;required acqus;required fid;required audit"
  expect suggested(lab, "1/acqus 1/audit 2/acqus 2/fid 3/fid", "1/") == "3/fid"
}

test "nothing that a run already holds as a member is suggested to it" {
  expect suggested("[A];folder *.d;required a/data;required b/data", "s.d/a/data", "s.d/") == ""
}

test "the same name comes first, then the nearest time, and then the nearest place" {
  expect suggested(bruker, "x/s/acqus@0 x/t/fid@0 y/s/fid@900000", "x/s/") == "y/s/fid x/t/fid"
  expect suggested(bruker, "x/1/acqus@1000 x/2/fid@5000 y/3/fid@900", "x/1/") == "y/3/fid x/2/fid"
  expect suggested(bruker, "x/1/acqus@0 x/2/fid@900000 a/3/fid@800000", "x/1/") == "x/2/fid a/3/fid"
}

test "the likeliest is found among many" {
  strays = List.filled_by(60, n => "{n}/fid@{n * 600}").join(" ")
  (text, missing) = missing_from(bruker, "z/acqus@18100 {strays}", "z/")
  expect text == "30/fid 31/fid 29/fid" and missing.has_more
  expect not missing_from(
    bruker,
    "z/acqus {strays}",
    "z/",
    limit: each(60, Int.max_value()),
  ).1.has_more
}

test "any two times can be compared" {
  expect suggested(bruker, "1/acqus@{Int.min_value()} 2/fid@{Int.max_value()}", "1/") == "2/fid"
}

test "a piece that fits two of a member's patterns counts once" {
  lab = "[A];folder *.d;required log;required *.ch | DAD*"
  (text, missing) = missing_from(lab, "a.d/log x/DAD1.ch x/DAD2.ch x/DAD3.ch x/DAD4.ch", "a.d/")
  expect text == "x/DAD1.ch x/DAD2.ch x/DAD3.ch" and missing.has_more
}

test "a folder and the first file in it are both suggested, if either would do" {
  lab = "[A];folder *.d;required log;required out/ | *.ch"
  expect suggested(lab, "a.d/log x/out/1.ch", "a.d/").words().list().sorted()
    == ["x/out/", "x/out/1.ch"]
}

test "a dragged folder is suggested, whichever file comes first in it" {
  raw = each("Desktop/Results/a.raw", "Desktop/Results/z.raw")
  expect suggested(gc + thermo, "x.gc/log {raw} Desktop/Results/table", "x.gc/")
    == "Desktop/Results/"
  expect suggested(gc + "optional Results/a", "x.gc/log y.gc/Results/a y.gc/Results/b", "x.gc/")
    == "y.gc/Results/"
}

test "a run that was dropped in a folder doesn't make that folder a piece" {
  expect suggested(gc + bruker, "x.gc/log x.gc/Results/10/acqus", "x.gc/") == ""
  expect suggested(gc + sciex, "x.gc/log y.gc/log y.gc/Results/a.wiff y.gc/Results/b", "x.gc/")
    == ""
}

test "a folder that's a member where it is isn't called a stray" {
  lc = "[LC];folder *.lc;required run;required {each("Results/", "Results/*")};"
  expect suggested(gc + lc, "x.gc/log y.lc/run y.lc/Results/1", "x.gc/") == ""
  expect suggested("[A];folder *.d;required raw/data/;required ref/data/", "x.d/raw/data/1", "x.d/")
    == ""
}

test "nor is a member that's looked for with a pattern that says no more" {
  lab = `[A];required {name}.log;companion {name};[B];folder *.d;required *`
  expect missing_from(lab, "s.log x.d/s", "s").1.suggestions[0].standing is :in_complete
}

test "a piece is found though it passes for another member where it landed" {
  lab = `[A];required {name}.csv;companion {name}_meta.csv`
  expect suggested(lab, "lc/s.csv Desktop/s_meta.csv", "lc/s") == "Desktop/s_meta.csv"
  folder = "[A];folder *.d;required log;required Acq/Contents.xml;"
  expect suggested(
    folder + "{each("optional", "required")} *.xml",
    "a.d/log a.d/Contents.xml",
    "a.d/",
  ) == "a.d/Contents.xml"
  other = "b.d/log b.d/Acq/Contents.xml b.d/Contents.xml"
  expect suggested(folder + "optional *.xml", "a.d/log {other}", "a.d/") == "b.d/Contents.xml"
}

test "a folder's empty files don't say what it's doing there, or when it was written" {
  paths = "x.gc/log@100 y.gc/log y.gc/Results/a!@900 y.gc/Results/b!"
  expect suggested(gc + "optional Results/a", paths, "x.gc/") == ""
  (text, missing) = missing_from(gc, "x.gc/log@100 z/Results/a!@900 z/Results/b@130", "x.gc/")
  expect text == "z/Results/" and missing.suggestions[0].seconds_apart == 30
}
