// Checks the harms that nesting could do, on drawn labs, without going by the rules of nesting.
import ./samples { survey_of }
import ./survey { Survey }
import ./worlds { Description, World }

// Each run's place and instrument, with the files that fill its members.
fn members_of_runs(found: Survey) -> List<Text> {
  List.filled_by(found.inventory.runs.size, run => {
    members = found.inventory.files[run]
      .filter(file => found.inventory.holdings[file]?.member() is not none)
      .map(file => found.file_path(file))
    "{found.instrument_of(run).name} at {found.run_path(run)} has {members}"
  })
}

// Nothing tells such a run from the outer run's own files, so the README lets the two compete.
fn has_a_nameless_sign(description: Description) -> Bool {
  description.lines.any(line => {
    line.role is :required and line.patterns.any(pattern => pattern is "*" | "*/" | `{name}`)
  })
}

const host = "[Host];folder *.host;required Results/;"

test "runs that are dropped in another's folder keep their members and their extras" (seed: u64) {
  for drawn in worlds.draw(seed, 16) + worlds.draw_crowded(seed, 16) {
    if drawn.lab.any(has_a_nameless_sign) { continue }
    world = World { ..drawn, paths: drawn.paths.map(path => "x.host/Results/in/{path}") }

    // Without the outer instrument's description, the same files are in no run's folder.
    alone = world.survey()
    places = List.filled_by(alone.inventory.runs.size, run => alone.run_path(run))
    if not places.all(place => place.starts_with("x.host/Results/in/")) { continue }
    dropped = survey_of(world.descriptions() + host, world.paths.join(" "))
    expect world.with_result("{members_of_runs(dropped)[1..]}")
      == world.with_result("{members_of_runs(alone)}")
    for run, files in alone.inventory.files {
      lost = files.filter(file => not dropped.inventory.files[run + 1].has(file))
      expect world.with_result("{lost.map(file => alone.file_path(file))}")
        == world.with_result("[]")
    }
  }
}
