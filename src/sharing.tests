// A whole run that's emptied into a folder with a telling name is a second run there.
import ./model { letters }
import ./samples {
  bruker, chemstation, masshunter, masshunter_files, printed, settled, thermo, varian,
}
import ./worlds { Description, World, needed_files }

test "a run that's emptied into another's folder is counted, and the other keeps its files" {
  paths = "a.d/data.ms a.d/acqus a.d/fid a.d/notes.txt a.d/pdata/1/1r"
  expect printed(masshunter + chemstation + bruker, paths, lists_files: true) == """
    Run 1: a.d/
      ChemStation; complete; 2 files (1 extra), 2 B
      also claimed by MassHunter (less specific)
      member a.d/data.ms
      extra  a.d/notes.txt

    Run 2: a.d/
      Bruker; complete; 3 files, 3 B
      inside run 1
      member a.d/acqus
      member a.d/fid
      member a.d/pdata/1/1r

    2 runs (2 complete, 0 incomplete), 0 loose files

    """
}

test "so it is when the other is the more specific" {
  expect settled(masshunter + bruker, "{masshunter_files("m.d")} m.d/acqus m.d/fid")
    == "MassHunter({masshunter_files("m.d")}) Bruker(m.d/acqus m.d/fid)"
}

test "the telling run comes first, even if it's incomplete, and has the runs further in" {
  paths = "m.d/AcqData/Contents.xml m.d/acqus m.d/fid m.d/pdata/std.raw"
  expect printed(bruker + masshunter + thermo, paths, lists_files: true) == """
    Run 1: m.d/
      MassHunter; incomplete, stripped; 1 file, 1 B
      missing AcqData/MSScan.bin
      missing AcqData/MSPeak.bin | AcqData/MSProfile.bin
      member m.d/AcqData/Contents.xml

    Run 2: m.d/
      Bruker; complete; 2 files, 2 B
      inside run 1
      member m.d/acqus
      member m.d/fid

    Run 3: m.d/pdata/std
      Thermo; complete; 1 file, 1 B
      inside run 1
      member m.d/pdata/std.raw

    3 runs (2 complete, 1 incomplete), 0 loose files

    """
}

test "the second run has to be whole without the files that the first lists" {
  paths = "x.fid/procpar x.fid/fid x.fid/acqus x.fid/ser y.fid/procpar y.fid/fid y.fid/acqus"
  expect printed(bruker + varian, paths, lists_files: true) == """
    Run 1: x.fid/
      Varian; complete; 2 files, 2 B
      member x.fid/fid
      member x.fid/procpar

    Run 2: x.fid/
      Bruker; complete; 2 files, 2 B
      inside run 1
      member x.fid/acqus
      member x.fid/ser

    Run 3: y.fid/
      Varian; complete; 3 files (1 extra), 3 B
      also claimed by Bruker (less specific)
      extra  y.fid/acqus
      member y.fid/fid
      member y.fid/procpar

    3 runs (3 complete, 0 incomplete), 0 loose files

    """
}

test "in every other case a folder is one run" {
  lab = masshunter + chemstation + bruker
  expect settled(lab, "a.d/data.ms a.d/fid") == "ChemStation(a.d/data.ms a.d/fid)"
  expect settled(lab, "{masshunter_files("m.d")} m.d/data.ms")
    == "MassHunter({masshunter_files("m.d")} m.d/data.ms)"
  expect settled(lab, "a.d/acqus a.d/fid a.d/x.m/1") == "Bruker(a.d/acqus a.d/fid a.d/x.m/1)"
  expect settled("[A];folder *.d;required log;companion par;" + bruker, "a.d/acqus a.d/fid a.d/par")
    == "Bruker(a.d/acqus a.d/fid a.d/par)"
  expect settled("[A];folder *;required log;" + bruker, "1/acqus 1/fid 1/log")
    == "Bruker(1/acqus 1/fid 1/log)"
}

test "bare wildcards make no second run" {
  bare = "[Any];folder ???;required {each("*", "* | fid", "?????;optional table")}"
  expect settled(chemstation + bare, "a.d/data.ms a.d/notes a.d/table")
    == "ChemStation(a.d/data.ms a.d/notes a.d/table)"
}

fn rivals(descriptions: Str, paths: Str) -> List<Text> {
  printed(descriptions, paths, lists_files: true).lines().filter_map(line => {
    if line.starts_with("Run ") { return some("{line}") }
    line.strip_prefix("  also claimed by ").map(rival => "{rival}")
  })
}

test "each of the two runs has its own rivals" {
  twin = "[Twin];folder *;required acqus;required fid;"
  lacking = "[Lacking];folder *;required fid;required log;"
  expect rivals(chemstation + bruker + twin + lacking + masshunter, "a.d/data.ms a.d/acqus a.d/fid")
    == [
      "Run 1: a.d/",
      "MassHunter (less specific)",
      "Run 2: a.d/",
      "Twin (just as specific)",
      "Lacking (less specific)",
    ]
}

test "a tie for the first run is named, though the second has the loser's file" {
  lab = "[A];folder *.d;required log;[B];folder *.d;required fid;" + bruker
  expect rivals(lab, "a.d/acqus a.d/fid a.d/log")
    == ["Run 1: a.d/", "B (just as specific)", "Run 2: a.d/"]
}

test "a description that isn't whole is no second run, however specific" {
  lab = chemstation + bruker + "[Big];folder *;required acqus;required fid;required log;required x"
  paths = "a.d/acqus a.d/data.ms a.d/fid a.d/log"
  expect settled(lab, paths) == "ChemStation(a.d/data.ms a.d/log) Bruker(a.d/acqus a.d/fid)"
  expect rivals(lab, paths) == ["Run 1: a.d/", "Run 2: a.d/"]
}

test "such a description is a rival if it was the less specific by the time that it lost" {
  big = "[Big];folder *;required *;companion *.dat;required table;"
  lab = chemstation + big + `[Log];folder *;required log;[Data];required {name}.dat`
  expect rivals(lab, "a.d/1.ch a.d/log a.d/s.dat")[..3]
    == ["Run 1: a.d/", "Run 2: a.d/", "Big (less specific)"]
}

test "a more specific run from another place still wins a file that one of the two needs" {
  pair = `[Pair];required {name}.ms;required {name}.index;`
  expect settled(chemstation + bruker + pair, "a.d/acqus a.d/data.index a.d/data.ms a.d/fid")
    == "Bruker(a.d/acqus a.d/fid) Pair(a.d/data.index a.d/data.ms)"
  guest = "[MS];folder *;required scan.ms;"
  expect settled(chemstation + guest + pair, "a.d/1.ch a.d/scan.index a.d/scan.ms")
    == "ChemStation(a.d/1.ch) Pair(a.d/scan.index a.d/scan.ms)"

  // The folder then goes by what's left.
  lab = chemstation + "[GC];folder *.d;required log;" + bruker + pair
  expect settled(lab, "a.d/acqus a.d/data.index a.d/data.ms a.d/fid a.d/log")
    == "GC(a.d/log) Bruker(a.d/acqus a.d/fid) Pair(a.d/data.index a.d/data.ms)"
}

data Found {
  instrument: Int,
  path: Text,
  inside: Size?,
  is_complete: Bool,
  members: List<Text>,
  extras: List<Text>,
}

fn runs_in(world: World) -> List<Found> {
  found = world.survey()
  listed = found.inventory
  List.filled_by(listed.runs.size, id => {
    members = listed.files[id].filter(file => listed.holdings[file]?.member() is not none)
    extras = listed.files[id].filter(file => not members.has(file))
    Found {
      instrument: listed.runs[id].instrument,
      path: found.run_path(id),
      inside: listed.runs[id].inside,
      is_complete: listed.is_complete(id),
      members: members.map(file => found.file_path(file)),
      extras: extras.map(file => found.file_path(file)),
    }
  })
}

test "two whole runs that are put in one folder are both found, each with its own files" (
  seed: u64,
) {
  for drawn in worlds.draw(seed, 16) {
    folder_lab = drawn.lab.filter(each => each.folder is not none)
    for outer in folder_lab {
      for inner in folder_lab {
        (host, guest) =
          (Description { ..outer, folder: "e.z" }, Description { ..inner, folder: "???" })
        if guest.lines.all(line => line.role is :optional or letters(line.patterns[0]) == 0) {
          continue
        }

        own = Set.of(needed_files(host, "in") + ["in/e.z/thesis"]).keys()
        emptied = needed_files(guest, "in").map(path => path.replace("in/zzz/", "in/e.z/"))

        // Each has to be just one run before, and the host's description can't list the other's
        // files.
        [first] = runs_in(World { lab: [host], paths: own }) else continue
        [second] = runs_in(World { lab: [guest], paths: emptied }) else continue
        if not first.is_complete or not second.is_complete { continue }
        if emptied.any(path => own.has(path)) { continue }
        paths = own + emptied
        if runs_in(World { lab: [host], paths })[0].members != first.members { continue }
        if runs_in(World { lab: [guest], paths }).size > 1 { continue }

        world = World { lab: [guest, host], paths }
        runs = runs_in(world)
        expect world.with_result(
          "{runs.map(run => (run.instrument, run.path, run.inside else -1))}"
        ) == world.with_result("{[(1, "in/e.z/", -1), (0, "in/e.z/", 0)]}")
        expect runs[0].members == first.members
        expect Set.of(runs[1].members).has_all(Set.of(second.members))
      }
    }
  }
}
