import ./samples { agilent, bruker, drive_of, lab_of, sciex }

// Lists each candidate's place, and its files with the numbers of the members that they fill.
fn found(descriptions: Str, paths: Str) -> Text {
  seen = drive_of(paths)
  find(seen, lab_of(descriptions))
    .map(candidate => {
      place = seen.folder_path(candidate.place.folder) + (candidate.place.shared_name else [])
      files =
        candidate.matches.map(each => "{seen.file_path(each.file).utf8_lossy()}={each.member}")
      "{place.utf8_lossy()}({files.join(" ")})"
    })
    .join(" ")
}

test "files are grouped by their folder and their exact name" {
  expect found(sciex, "a.wiff a.WIFF.scan a.log A.wiff x/a.wiff.scan")
    == "A(A.wiff=0) a(a.WIFF.scan=1 a.log=2 a.wiff=0) x/a(x/a.wiff.scan=1)"
}

test "an optional file or a companion is no sign of a run" {
  expect found(sciex, "a.log") == ""
  expect found(bruker, "1/pdata/1/procs") == ""
  expect found(`[A];required {name}.spc;companion {name}.xml`, "a.xml b.spc b.xml")
    == "b(b.spc=0 b.xml=1)"
}

test "a folder's members are found along their paths" {
  expect found(bruker, "1/acqus 1/ser 1/pdata/1/procs 1/notes")
    == "1/(1/acqus=0 1/pdata/1/procs=2 1/ser=1)"
  expect found(agilent, "a.D/acq/scan.bin a.D/scan.bin a.D/x/1.ch b/1.ch")
    == "a.D/(a.D/acq/scan.bin=0)"
}

test "a telling name is a sign of a run, even on an empty folder" {
  expect found(agilent, "a.d/") == "a.d/()"
  expect found(bruker, "1/") == ""
}

test "links and hidden files fill no member" {
  expect found(sciex, "a.wiff a.wiff.scan~ ._a.wiff") == "a(a.wiff=0)"
  expect found(bruker, "acqus fid~ pdata/.DS_Store pdata/.trash/procs") == "(acqus=0)"
}

test "a file fills only the member that names it most exactly" {
  expect found("[A];folder *;required *.dat;required header.dat", "header.dat") == "(header.dat=1)"
  expect found("[A];folder *;required *.dat;optional notes.dat", "notes.dat") == ""
}
