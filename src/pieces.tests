import ./samples { agilent, bruker, drive_of, lab_of, sciex }

// Lists the pieces, each with the name of the run that it seems to come from.
fn found(description: Str, member: MemberId, paths: Str) -> Text {
  seen = drive_of(paths)
  listed = find(seen, lab_of(description)[0], member)
  listed.map(piece => "{piece.path(seen).utf8_lossy()}={piece.name_key else "?"}").join(" ")
}

test "a file that shares a name says which run it's from" {
  expect found(sciex, 1, "a.wiff x/Blank.wiff.scan x/link.wiff.scan~") == "x/Blank.wiff.scan=blank"
  expect shared_name_key("E\u{301}") == shared_name_key("é")
}

test "a folder's piece is found with or without the folders that were around it" {
  expect found(agilent, 0, "old/a.d/Acq/scan.bin old/b.d/scan.bin scan.bin")
    == "old/a.d/Acq/scan.bin=a.d old/b.d/scan.bin=b.d scan.bin=drive"
}

test "a numbered folder names no run" {
  expect found(bruker, 1, "10/fid Desktop/ser") == "10/fid=? Desktop/ser=desktop"
}

test "a member that's a folder is found as one, unless it's empty" {
  expect found(bruker, 2, "a/pdata/1/procs b/pdata/ c/pdata/.DS_Store") == "a/pdata/=a"
}

test "a bare wildcard doesn't make a piece of everything" {
  expect found("[A];folder *.x;required data/*", 0, "a/data/1 b/2") == "a/data/1=a"
  expect found("[A];folder *.x;required data/*/", 0, "a/data/1/f b/2/f") == "a/data/1/=a"
}

test "nor do several bare wildcards in a row" {
  expect found("[A];folder *.x;required data/*/*", 0, "a/data/1/f Documents/thesis.doc")
    == "a/data/1/f=a"
  expect found("[A];folder *.x;required data/*/*/", 0, "a/data/1/2/f b/c/d/f") == "a/data/1/2/=a"
  expect found("[A];folder *.x;required */*", 0, "Documents/thesis.doc") == ""
}
