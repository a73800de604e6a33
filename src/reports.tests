// Runs the real main on drawn drives, reads both reports back, and compares them with the disk.
import json
import server/scenarios { main_host, run_command }
import ./main
import ./marks { bare }
import ./worlds { World }

// Each of these has to be printed as one line, and unlike the others.
const odd_names: List<Text> = [
  "s\n  fid",
  `s\x0a  fid`,
  "Loose files",
  "é \"1\".dat",
  "\u{1b}[2J.ch",
]

data Printed { runs: List<PrintedRun> = [], loose: List<Text> = [], not_read: List<Text> = [] }

data PrintedRun {
  path: Text,
  instrument: Text = "",
  is_complete: Bool = false,
  missing: List<Text> = [],
  members: List<Text> = [],
  extras: List<Text> = [],
}

fn Printed.files(self) -> List<Text> { @runs.flat_map(run => run.members + run.extras) + @loose }

fn unescaped(path: Str) -> Text {
  var text = ""
  for index, part in path.split_text(`\x`).list() {
    if index == 0 {
      text.add(part)
    } else {
      text.push(u8(part[..2].parse_digits(16) else panic("a bad escape in {path}")))
      text.add(part[2..])
    }
  }

  text
}

fn read_text(report: Str) -> Printed {
  var printed = Printed {}
  for block in report.split_text("\n\n") {
    lines = block.lines()
    items = lines[1..].map(line => line.trim_prefix("  "))
    if lines[0] == "Loose files" {
      printed.loose = items.map(unescaped)
    } else if lines[0] == "Not read" {
      printed.not_read = items.map(item => unescaped(item.cut_text(": ").0))
    } else if lines[0].strip_prefix("Run {printed.runs.size + 1}: ") is some(path) {
      facts = items[0].split_text("; ").list()
      printed.runs.push(PrintedRun {
        path: unescaped(path),
        instrument: facts[0],
        is_complete: facts[1] == "complete",
        missing: labeled(items, "missing "),
        members: labeled(items, "member "),
        extras: labeled(items, "extra  "),
      })
    }
  }

  printed
}

fn labeled(items: [Str], label: Str) -> List<Text> {
  items.filter(item => item.starts_with(label)).map(item => unescaped(item[label.size..]))
}

data JsonReport { runs: List<JsonRun>, loose: List<JsonPath>, not_read: List<JsonPath> }
data JsonPath { path: Text, member: Text? = none }
data JsonMissing { member: Text }

data JsonRun {
  path: Text,
  instrument: Text,
  is_complete: Bool,
  missing: List<JsonMissing>,
  files: List<JsonPath>,
}

JsonReport is json.Json

fn read_json(report: Str) -> Printed {
  doc = json.decode<JsonReport>(report)
  Printed {
    runs: doc.runs.map(run => PrintedRun {
      path: unescaped(run.path),
      instrument: run.instrument,
      is_complete: run.is_complete,
      missing: run.missing.map(missing => unescaped(missing.member)),
      members: paths_of(run.files.filter(file => file.member is not none)),
      extras: paths_of(run.files.filter(file => file.member is none)),
    }),
    loose: paths_of(doc.loose),
    not_read: paths_of(doc.not_read),
  }
}

fn paths_of(items: [JsonPath]) -> List<Text> { items.map(item => unescaped(item.path)) }

test "both reports print each file once, or else the place that hid it" (
  seed: u64,
  locked: u8?,
  is_empty: [Bool; 5],
) with scenarios {
  world = worlds.draw(seed, 14)[13]
  folders = world.paths.map(path => path[..(path.find_last('/') else -1) + 1])
  var paths = world.paths.map(bare)  // Links are in test/run.sh.
  for index, name in odd_names { paths.push(folders[index % folders.size] + name) }

  // The folder that can't be read, which is never the top.
  hidden = locked.map(n => folders[Int(n) % folders.size]) else ""
  is_hiding = not hidden.is_empty()
  lab = world.descriptions().replace(";", "\n")
  scenarios.run(main.main, autostart: false, files: [("lab", lab)], () => {
    main_host().edit_disk(disk => {
      for at, path in paths {
        disk.write_file("drive/{path}", if is_empty[at % 5] { "" } else { "x" })
      }

      if is_hiding { disk.denied = ["drive/{hidden.trim_suffix("/")}"] }
    })

    (text, as_json) = (run_command("--files lab drive"), run_command("--json lab drive"))
    expect text.exit_code == Int(is_hiding) and as_json.exit_code == Int(is_hiding)
    printed = read_text(text.stdout)
    expect printed == read_json(as_json.stdout)
    expect printed.files().sorted()
      == paths.filter(path => not (is_hiding and path.starts_with(hidden))).sorted()
    expect printed.not_read == if is_hiding { [hidden.trim_suffix("/")] } else { [] }
    expect printed.runs.all(run => run.is_complete == run.missing.is_empty())
    if is_hiding {
      expect not (text.stdout + as_json.stdout).contains("stripped")
    }
  })
}
