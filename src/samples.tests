// Drives, descriptions and their surveys, for the other modules' tests.
import ./drive { Drive, File }
import ./instruments { Instrument }
import ./marks { read_marks }
import ./patterns { Name }
import ./settle { RunId, Settlement }
import ./suggestions { Limit }
import ./survey { Survey }
import ./text_report

// Each ; in the text stands for a line break.
pub fn lab_of(text: Str) -> List<Instrument> {
  instruments.parse(text.replace(";", "\n")) catch e { panic("line {e.line}: {e.message}") }
}

pub const sciex = `[Sciex];required {name}.wiff;required {name}.wiff.scan;optional {name}.log;`
pub const thermo = `[Thermo];required {name}.raw;`
pub const indexed = `[Indexed];required {name}.raw;required {name}.idx;optional {name}.meth;`
pub const epr = `[EPR];required {name}.spc;companion {name}.par;optional {name}.log;`
pub const bruker = "[Bruker];folder *;required acqus;required fid | ser;optional pdata/;"
pub const agilent = "[Agilent];folder *.d;required Acq/scan.bin;required *.ch;optional *.csv;"
pub const varian = "[Varian];folder *.fid;required procpar;required fid;"
pub const waters = "[Waters];folder *.raw;required _HEADER.TXT;required _FUNC*.DAT;"
pub const imager = "[Imager];folder *.img;required scan.ini;required Frames/;"
pub const gc = "[GC];folder *.gc;required log;required Results/;"
pub const report = "[Report];folder *.rep;required Results/;"

// Two instruments that name their folders alike, as in example/instruments.txt.
pub const masshunter = "[MassHunter];folder *.d;required AcqData/Contents.xml;"
  + "required AcqData/MSScan.bin;required AcqData/MSPeak.bin | AcqData/MSProfile.bin;"
  + "optional Results/;"

pub const chemstation = "[ChemStation];folder *.d;required data.ms | *.ch;optional *.m/;"

pub fn masshunter_files(folder: Str) -> Text {
  "{folder}/AcqData/Contents.xml {folder}/AcqData/MSPeak.bin {folder}/AcqData/MSScan.bin"
}

// Takes marked paths with spaces between them. A file that isn't empty has one byte.
pub fn drive_of(paths: Str) -> Drive {
  var seen = Drive("drive")
  for file in paths.words().map(read_marks).sorted_by(file => file.path.replace("/", " ")) {
    parts = file.path.split('/').list()
    var folder = drive.top
    for part in parts[..parts.size - 1] {
      known = seen.folders[folder].folders.filter(id => seen.folders[id].name.bytes == part.bytes)
      folder = known.first() else seen.add_folder(folder, part)
    }

    name = parts[parts.size - 1]
    if name.is_empty() { continue }
    seen.add_file(File {
      name: Name(name),
      folder,
      kind: if file.is_link { :link } else { :file },
      size: if file.is_empty { 0 } else { 1 },
      modified: file.modified else 0,
    })
  }

  seen
}

// Unless there's a limit, every piece is suggested.
pub fn survey_of(descriptions: Str, paths: Str, limit: Limit = Int.max_value()) -> Survey {
  Survey(drive_of(paths), lab_of(descriptions), limit)
}

// All that a report writes.
pub fn output_of(write: fn(fn([u8]))) -> Text {
  var out = List<u8>()
  write(piece => out.extend(piece))
  out.utf8_lossy()
}

pub fn text_of(found: Survey, lists_files: Bool = false) -> Text {
  output_of(add => text_report.write(found, lists_files, add))
}

// The inventory as the program prints it, with its usual limit on suggestions.
pub fn printed(descriptions: Str, paths: Str, lists_files: Bool = false) -> Text {
  text_of(survey_of(descriptions, paths, limit: 3), lists_files)
}

// Lists each run as its instrument and its files, and then the loose files.
pub fn settled(descriptions: Str, paths: Str) -> Text {
  (seen, lab) = (drive_of(paths), lab_of(descriptions))
  settlement = settle.settle(seen, lab)
  var parts = List<Text>()
  for id, run in settlement.runs {
    parts.push("{lab[run.instrument].name}({files_held(seen, settlement, id)})")
  }

  parts.push(files_held(seen, settlement, none))
  parts.join(" ").trim()
}

fn files_held(seen: Drive, settlement: Settlement, run: RunId?) -> Text {
  var paths = List<Text>()
  for file, holding in settlement.holdings {
    if holding?.run == run { paths.push(seen.file_path(file).utf8_lossy()) }
  }

  paths.join(" ")
}
