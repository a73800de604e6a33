// Runs of one instrument in one folder, where one's name begins the other's.
import ./plan
import ./samples { drive_of, lab_of, settled }
import ./survey { Survey }
import ./text_report

const camera = `[Camera];required {name}_*.tif;companion {name}.xml;optional {name}.log;`
const gel_2 = "gel_2.xml gel_2_001.tif"

test "a run with a companion of its own isn't swallowed by a shorter name" {
  expect settled(camera, "gel.xml gel.log gel_001.tif {gel_2}")
    == "Camera(gel.log gel.xml gel_001.tif) Camera({gel_2})"
}

test "nor does its image stand in for the shorter name's" {
  expect settled(camera, "gel.xml gel.log {gel_2}") == "Camera({gel_2}) gel.log gel.xml"

  found = Survey(drive_of("gel.xml gel.log gel_001.tif! {gel_2}"), lab_of(camera), 1)
  var out = List<u8>()
  text_report.write_plan(found, plan.make(found), piece => out.extend(piece))
  expect out.utf8_lossy()
    == "Run 1: gel\n  undecided for gel_*.tif\n\n0 moves would complete 0 of 1 incomplete run\n"
}

test "one companion is enough, and a name with none is no run" {
  lab = `[Camera];required {name}_*.tif;companion {name}.xml;companion {name}.cal`
  expect settled(lab, "gel.xml gel.cal gel_001.tif {gel_2} gel_3_001.tif")
    == "Camera(gel.cal gel.xml gel_001.tif gel_3_001.tif) Camera({gel_2})"
}

test "a companion that the shorter name's patterns fit tells nothing apart" {
  lab = camera + each(`optional {name}_*.xml`, `optional {name}_*`)
  paths = "gel.log gel.xml gel_001.tif {gel_2}"
  expect settled(lab, paths) == "Camera({paths})"
}
