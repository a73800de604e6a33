import ./samples { bruker, drive_of, lab_of, sciex }

fn inventory_of(descriptions: Str, paths: Str) -> Inventory {
  lab = lab_of(descriptions)
  Inventory(settle.settle(drive_of(paths), lab), lab)
}

test "each run has its own files, and the rest are loose" {
  listed = inventory_of(sciex, "a.wiff a.wiff.scan b.log c.wiff")
  expect listed.files == [[0, 1], [3]] and listed.loose == [2]
}

test "a run needs its required members and its companions, and no others" {
  lab = `[A];required {name}.spc;companion {name}.xml;optional {name}.log`
  listed = inventory_of(lab, "a.spc a.xml b.log b.spc")
  expect listed.missing == [[], [1]]
  expect listed.is_complete(0) and not listed.is_complete(1)
}

test "any one of a member's patterns will do" {
  expect inventory_of(bruker, "1/acqus 1/fid 2/acqus 2/ser 3/acqus").missing == [[], [], [1]]
}

test "a piece that's elsewhere, even in a subfolder or behind a link, completes nothing" {
  expect inventory_of(sciex, "a.wiff a.wiff.scan~ x/a.wiff.scan").missing == [[1], [0]]
  expect inventory_of(bruker, "1/acqus 1/2/acqus 1/2/fid").missing == [[1], []]
}
