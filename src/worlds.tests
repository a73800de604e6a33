// Draws a lab and a drive together, for the tests that should hold for any of them. Names and
// patterns come from short lists, so that descriptions often compete and runs often nest.
import random { Rng }
import ./instruments { Role }
import ./marks { Marked, bare, read_marks, with_emptiness }
import ./samples { survey_of }
import ./survey { Survey }

pub data Line { role: Role, patterns: List<Text> }
pub data Description { folder: Text?, lines: List<Line> }

pub data World {
  lab: List<Description>,
  paths: List<Text>,  // with their marks
}

const folder_lines: List<Text> = ["*", "*", "*", "*.d", "r?", "out"]
const folder_names: List<Text> = ["a.d", "B.D", "out", "out", "r1", "r2", ".x"]

const path_patterns = `log fid s.dat *.ch *.dat ?.ch .* * */fid */*.dat out/log out/*.ch`
  + ` out/*/log out/* out/*/* out/ r?/ *.d/ out/r1/ */`

const name_patterns = `{name}.ch {name}.dat {name}.log {name}_1.dat {name}_*.dat {name}.?.ch`
  + ` {name}.* q{name}.dat {name}`

const file_names = "log fid notes s.ch s.CH s.dat S.dat s.log s_1.dat s.1.ch t.ch Qs.dat .s.ch"

// Returns worlds with ever more files, so the first one that fails a test is a small one.
pub fn draw(seed: u64, count: Size) -> List<World> {
  var rng = random.new(seed), worlds = List<World>()
  for size in 1..=count {
    var lab = List<Description>()
    for _ in 0..rng.between(1, 4) { lab.push(draw_description(edit rng)) }
    worlds.push(World { lab, paths: draw_paths(edit rng, lab, size) })
  }

  worlds
}

// The same, but the files are all in a.d/, and most of the descriptions fit that folder.
pub fn draw_crowded(seed: u64, count: Size) -> List<World> {
  var rng = random.new(seed), worlds = List<World>()
  for size in 1..=count {
    var lab = List<Description>()
    for _ in 0..rng.between(3, 7) {
      drawn = draw_description(edit rng)
      folder = pick(edit rng, ["*", "*.d"])
      lab.push(Description { ..drawn, folder: drawn.folder.map(_ => folder) })
    }

    worlds.push(World { lab, paths: draw_paths(edit rng, lab, size).map(path => "a.d/{path}") })
  }

  worlds
}

const longer_name_patterns =
  `{name}_*.dat {name}_* {name}_*.log {name}_1_*.dat {name}_1.dat {name}.log`
    + ` {name}.par {name}.ch q{name}.par q{name}_*.ch`

const longer_name_paths = "*.par *.ch *.log *.dat *_*.dat s_1.* log *"

// The same, but the files are all in a.d/, and are those of runs whose names begin each other.
pub fn draw_longer_names(seed: u64, count: Size) -> List<World> {
  var rng = random.new(seed), worlds = List<World>()
  for size in 1..=count {
    var lab = List<Description>(), paths = Set<Text>()
    for _ in 0..rng.between(1, 4) {
      lab.push(draw_description(edit rng, longer_name_patterns, longer_name_paths))
    }

    patterns = lab.flat_map(description => description.lines.flat_map(line => line.patterns))
    for _ in 0..size {
      name = pick(edit rng, ["s", "s_1", "s_1_1", "s_2"])
      paths.add("a.d/{pick(edit rng, patterns).replace(`{name}`, name).replace("*", "1")}")
    }

    worlds.push(World { lab, paths: paths.keys() })
  }

  worlds
}

const plain_paths = "log fid s.dat s.ch out out/log out/fid Out/r1/s.ch r1/log *.ch out/ *"

const plain_names =
  `{name}.ch {name}.dat {name}.log {name}.par {name}_1.dat q{name}.dat {name} {name}.*`

const seconds: List<Int> = [0, 0, 0, 59, 60, 130, 700, 3600, 3601, 7000]

// The same, but most patterns name one file, and the files are those of whole runs, some of which
// were dragged away. Each path ends in the time at which it was written.
pub fn draw_split(seed: u64, count: Size) -> List<World> {
  var rng = random.new(seed), worlds = List<World>()
  for size in 1..=count {
    var lab = List<Description>()
    for _ in 0..rng.between(1, 4) {
      lab.push(draw_description(edit rng, plain_names, plain_paths))
    }

    worlds.push(World { lab, paths: draw_split_runs(edit rng, lab, size) })
  }

  worlds
}

fn draw_split_runs(edit rng: Rng, lab: [Description], count: Size) -> List<Text> {
  var folders: List<Text> = ["", "x/", "y/"], made = List<Text>(), paths = List<Text>()
  for _ in 0..count {
    description = lab[rng.below(lab.size)]
    var home = pick(edit rng, folders)
    if description.folder is some(pattern) {
      home.add("{pattern.replace("*", pick(edit rng, folder_names)).replace("?", "1")}/")
      folders.extend([home, "{home}out/"])
    }

    (name, written) = (pick(edit rng, ["s", "S", "t", "u"]), seconds[rng.below(seconds.size)])
    for line in description.lines {
      own = example_of(pick(edit rng, line.patterns).replace(`{name}`, name))
      var path = home + if own.ends_with("/") { "{own}notes" } else { own }
      if rng.chance(0.3) {
        path = pick(edit rng, folders) + (path.cut_last('/').1 else path)
      }

      if made.any(other => is_in_the_way(other, path)) { continue }
      made.push(path)
      time = if rng.chance(0.8) { written } else { seconds[rng.below(seconds.size)] }
      paths.push("{path}{if rng.chance(0.03) { "~" } else { "" }}@{time}")
    }
  }

  paths
}

// The same worlds, with some of their files empty.
pub fn with_empty_files(seed: u64, drawn: [World]) -> List<World> {
  var rng = random.new(~seed), worlds = copy drawn
  for edit world in worlds {
    share = [0.1, 0.3, 0.7][rng.below(3)]
    for edit path in world.paths {
      if not read_marks(path).is_link { path = with_emptiness(path, rng.chance(share)) }
    }
  }

  worlds
}

// Fills the wildcards with what no run is looking for.
fn filled(pattern: Str) -> Text {
  pattern.replace(`{name}`, "nn").replace("*", "zz").replace("?", "z")
}

// The path of a run of this description, if it's made in the parent folder.
pub fn place_for(description: Description, parent: Str) -> Text {
  if description.folder is some(name) { "{parent}/{filled(name)}/" } else { "{parent}/nn" }
}

// A file for each of that run's required members and companions.
pub fn needed_files(description: Description, parent: Str) -> List<Text> {
  folder = if description.folder is none { "{parent}/" } else { place_for(description, parent) }
  description.lines.filter(line => line.role.is_needed).map(line => {
    pattern = line.patterns[0]
    folder + filled(if pattern.ends_with("/") { "{pattern}*" } else { pattern })
  })
}

// Whether a drive can't have files at both paths.
pub fn is_in_the_way(a: Str, b: Str) -> Bool {
  a == b or a.starts_with("{b}/") or b.starts_with("{a}/")
}

// The instruments are named I0, I1 and so on.
pub fn World.descriptions(self) -> Text {
  var text = ""
  for index, description in @lab {
    text.add("[I{index}];")
    if description.folder is some(name) { text.add("folder {name};") }
    for line in description.lines { text.add("{line.role.name} {line.patterns.join(" | ")};") }
  }

  text
}

// Its paths without their marks, for the files that are wanted.
pub fn World.files_where(self, is_wanted: fn(Marked) -> Bool) -> List<Text> {
  @paths.map(read_marks).filter(is_wanted).map(file => file.path)
}

// A link or an empty file is no piece.
pub fn World.files_with_data(self) -> List<Text> {
  @files_where(file => not file.is_link and not file.is_empty)
}

pub fn World.survey(self) -> Survey { survey_of(@descriptions(), @paths.join(" ")) }

// Puts the world in front of a result, so that a comparison that fails shows it.
pub fn World.with_result(self, result: Str) -> Text {
  "{@descriptions()} on {@paths.join(" ")} gives {result}"
}

fn pick(edit rng: Rng, choices: [Text]) -> Text { choices[rng.below(choices.size)] }

fn listed(words: Str) -> List<Text> { words.words().map(word => "{word}") }

fn draw_description(
  edit rng: Rng,
  names: Str = name_patterns,
  paths: Str = path_patterns,
) -> Description {
  folder = if rng.chance(0.6) { some(pick(edit rng, folder_lines)) } else { none }
  var unused = listed(if folder is none { names } else { paths })
  rng.shuffle(edit unused)
  var lines = List<Line>()
  for at in 0..rng.between(1, 4) {
    // The program refuses a description with no required line, or with a pattern twice.
    role = if at == 0 or rng.chance(0.3) { Role.required } else { Role.all[rng.below(3)] }
    count = if rng.chance(0.25) { 2 } else { 1 }
    lines.push(Line { role, patterns: unused.split_off(unused.size - count) })
  }

  rng.shuffle(edit lines)
  Description { folder, lines }
}

// Half of the files are named after one of the lab's patterns.
fn draw_paths(edit rng: Rng, lab: [Description], count: Size) -> List<Text> {
  patterns = lab.flat_map(description => description.lines.flat_map(line => line.patterns))
  var folders: List<Text> = [""], paths = List<Text>()
  for _ in 0..count {
    var path = pick(edit rng, folders.last_items(3))
    if rng.chance(0.25) {
      path.add("{pick(edit rng, folder_names)}/")
      folders.push(path)
    }

    if rng.chance(0.5) { path.add(example_of(pick(edit rng, patterns))) }
    if path.is_empty() or path.ends_with("/") { path.add(pick(edit rng, listed(file_names))) }
    if paths.any(other => bare(other) == path) { continue }
    paths.push(if rng.chance(0.05) { "{path}~" } else { path })
  }

  paths
}

fn example_of(pattern: Str) -> Text {
  in_folders = pattern.replace("*.d/", "a.d/").replace("*/", "r2/")
  in_folders.replace(`{name}`, "s").replace("*", "s").replace("?", "1")
}
