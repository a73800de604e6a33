import ./samples { drive_of, lab_of }

// Where the piece goes, for the run lc/Cu.
fn beside(patterns: Str, piece: Str) -> Text {
  (seen, lab) = (drive_of("lc/"), lab_of("[A];required {patterns}"))
  place = Place { folder: 1, shared_name: copy "Cu".bytes }
  of(Name(piece), place, lab[0], 0, seen).path(seen).utf8_lossy()
}

test beside {
  `{name}.par`, "cu.PAR"                  => "lc/Cu.PAR"
  `QC_{name}.par`, "qc_CU.par"            => "lc/qc_Cu.par"
  `{name}.par`, "cu .par"                 => "lc/Cu.par"
  `{name}.par | {name}_1.par`, "cu_1.par" => "lc/Cu_1.par"
}

// Where the piece goes, for the run in the drive's first folder.
fn inside(patterns: Str, paths: Str, piece: Str) -> Text {
  (seen, lab) = (drive_of(paths), lab_of("[A];folder *;required {patterns}"))
  place = Place { folder: 1, shared_name: none }
  of(Name(piece), place, lab[0], 0, seen).path(seen).utf8_lossy()
}

test inside {
  "fid | ser", "r/", "SER"              => "r/SER"
  "A/x | B/y | C/y", "r/C/", "y"        => "r/B/y"
  "Acq/Raw/x", "r/", "x"                => "r/Acq/Raw/x"
  "Acq/Raw/x", "r/ACQ/", "x"            => "r/ACQ/Raw/x"
  "Acq/Raw/x", "r/ACQ/ r/acq/", "x"     => "r/ACQ/Raw/x"
  "Acq/Raw/x", "r/ACQ/ r/Acq/", "x"     => "r/Acq/Raw/x"
  "Acq/Raw/x", "r/Acq/ r/acq/raw/", "x" => "r/acq/raw/x"
}

fn names_one_file(lines: Str) -> Bool { lab_of("[A];{lines}")[0].names_one_file(0) }

test names_one_file {
  `required {name}.a | q{name};optional {name}.*` => true
  `required {name}.a | {name}.?`                  => false
  "folder *.d;required a | b/c;optional *"        => true
  "folder *;required data.ms | *.ch"              => false
  "folder *;required a/*/b"                       => false
  "folder *;required a | b/"                      => false
}
