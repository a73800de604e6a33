import ./patterns { NamePattern, PathPattern }

// How a pattern of the run in a.d/ names its file.
fn in_run(pattern: Str) -> Naming { PathPattern.read(pattern).naming(1) }

test "patterns that start from different folders name a file alike" {
  expect in_run("out/*.xml") == PathPattern.read("*.xml").naming(2)
  expect in_run("out/*.xml") == NamePattern.read(`{name}.xml`).naming(2)
}

// Says how much the first pattern says about a.d/out/s.xml, beside the second.
fn compared(pattern: Str, other: Str) -> Str {
  if in_run(pattern).covers(in_run(other)) { return "covers" }
  if in_run(pattern).reaches(in_run(other)) { "reaches" } else { "neither" }
}

test compared {
  "out/s.xml", "*/*.xml" => "covers"
  "*/*.xml", "out/*.xml" => "covers"
  "*/*.xml", "out/s.xml" => "reaches"
  "out/", "*/*.xml"      => "neither"
  "out/*", "out/"        => "covers"
  "*/", "out/"           => "neither"
}
