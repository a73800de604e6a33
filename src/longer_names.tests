// Runs of one instrument in one folder, where one's name begins the other's.
import random
import ./plan
import ./samples { output_of, settled, survey_of }
import ./text_report

const camera = `[Camera];required {name}_*.tif;companion {name}.xml;optional {name}.log;`
const gel_2 = "gel_2.xml gel_2_001.tif"

test "a run with a companion of its own isn't swallowed by a shorter name" {
  expect settled(camera, "gel.xml gel.log gel_001.tif {gel_2}")
    == "Camera(gel.log gel.xml gel_001.tif) Camera({gel_2})"
}

test "nor does its image stand in for the shorter name's" {
  expect settled(camera, "gel.xml gel.log {gel_2}") == "Camera({gel_2}) gel.log gel.xml"

  found = survey_of(camera, "gel.xml gel.log gel_001.tif! {gel_2}", limit: 1)
  expect output_of(add => text_report.write_plan(found, plan.make(found), add))
    == "Run 1: gel\n  undecided for gel_*.tif\n\n0 moves would complete 0 of 1 incomplete run\n"
}

test "one companion is enough, and a name with none is no run" {
  lab = `[Camera];required {name}_*.tif;companion {name}.xml;companion {name}.cal`
  expect settled(lab, "gel.xml gel.cal gel_001.tif {gel_2} gel_3_001.tif")
    == "Camera(gel.cal gel.xml gel_001.tif gel_3_001.tif) Camera({gel_2})"
}

test "a companion that the shorter name's patterns fit tells nothing apart" {
  lab = camera + each(`optional {name}_*.xml`, `optional {name}_*`)
  paths = "gel.log gel.xml gel_001.tif {gel_2}"
  expect settled(lab, paths) == "Camera({paths})"
}

test "nor does one, if it takes two patterns to fit the file under both names" {
  lab = `[Camera];required {name}.tif | {name}_*.tif;companion {name}.xml;optional {name}.log`
  expect settled(lab, "gel.log gel.tif gel.xml gel_2.tif gel_2.xml")
    == "Camera(gel.log gel.tif gel.xml gel_2.tif) gel_2.xml"
}

test "such a companion is a sign of a run, though the image goes to a name that's longer still" {
  expect settled(camera, "{gel_2} gel_2_b.xml gel_2_b_001.tif")
    == "Camera({gel_2}) Camera(gel_2_b.xml gel_2_b_001.tif)"
  expect settled(camera, "gel_2.xml gel_2_b.xml gel_2_b_001.tif")
    == "Camera(gel_2.xml) Camera(gel_2_b.xml gel_2_b_001.tif)"
}

test "a run around both keeps the files that it names as exactly" {
  lab = camera + "[Host];folder *.d;required *_*.tif;required *.xml"
  paths = "x.d/gel.log x.d/gel.xml x.d/gel_001.tif x.d/gel_2.xml x.d/gel_2_001.tif"
  expect settled(lab, paths) == "Host({paths})"
}

// What else the lab describes. Each of these names the companions as exactly as the camera does.
const bystanders: List<Text> = [
  "",
  "[Host];folder *.d;required index;optional *.xml;",
  "[Notes];folder *;required *.xml;required absent;",
]

// This goes by how the files were made, and by none of the rules for nesting or competing.
test "a run that has an image and its companion keeps its files, and gets no other's" (seed: u64) {
  var rng = random.new(seed)
  for _ in 0..20 {
    (before, gap) = (["", "img"][rng.below(2)], ["_", "-", "."][rng.below(3)])
    (image, log) = ("{before}\{name}{gap}*.tif", `{name}.log`)
    lab = "[Camera];required {image};companion \{name}.xml;"
      + "{["optional", "companion"][rng.below(2)]} {log};{bystanders[rng.below(bystanders.size)]}"

    // For each file, the name of the run that wrote it.
    var makers = Map<Text, Text>(), with_images = List<Text>()
    for name in ["a", "a_b", "a_b_c", "a_b_c_d", "a_e"].map(each => each.replace("_", gap)) {
      if rng.chance(0.3) { continue }
      images = List.filled_by(rng.below(3), n => image.replace("*", "{n}"))
      if not images.is_empty() { with_images.push(name) }
      for pattern in images + [`{name}.xml`] + if rng.chance(0.5) { [log] } else { [] } {
        makers["x.d/{pattern.replace(`{name}`, name)}"] = name
      }
    }

    paths = makers.keys().map(path => if rng.chance(0.15) { "{path}!" } else { path }).join(" ")
    found = survey_of(lab, "x.d/index {paths}", limit: 1)
    for file, holding in found.inventory.holdings {
      path = found.file_path(file)
      maker = makers.get(path) else continue
      holder = holding.map(held => found.run_path(held.run)) else "x.d/"
      if holder != "x.d/" or with_images.has(maker) {
        expect "{lab} on {paths}: {path} is in {holder}"
          == "{lab} on {paths}: {path} is in x.d/{maker}"
      }
    }
  }
}
