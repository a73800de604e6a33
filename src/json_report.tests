import ./drive { Drive, Gap }
import ./samples { agilent, chemstation, drive_of, lab_of, masshunter, output_of, sciex, survey_of }

const lab = agilent + sciex

fn json_of(found: Survey) -> Text { output_of(add => write(found, add)) }

test "an empty drive has three empty lists" {
  expect json_of(survey_of(lab, "")).replace("\n", "") == `{"runs":[],"loose":[],"not_read":[]}`
}

test "a run has its files, what it lacks and where that may be" {
  doc = json.parse(json_of(survey_of(lab, "a.d/1.ch@7 a.d/notes a.d/s.wiff x/scan.bin")))
  expect doc.at("runs").item(0).json()
    == `{"run":1,"path":"a.d/","instrument":"Agilent",`
      + `"is_complete":false,"condition":"split","is_partly_unread":false,"rivals":[],`
      + `"missing":[{"member":"Acq/scan.bin","suggestions":[{"path":"x/scan.bin",`
      + `"standing":"stray","has_same_name":false,"is_other_part":false}],"has_more":false}],`
      + `"files":[{"path":"a.d/1.ch","kind":"file","size":1,"modified":7,"member":"*.ch"},`
      + `{"path":"a.d/notes","kind":"file","size":1,"modified":0}]}`
  expect doc.at("runs").item(1).at("inside").int() == 1
  expect doc.at("loose").item(0).at("path").text() == "x/scan.bin"
}

test "a rival has what turned up for it, or else an empty list" {
  rivals = masshunter + chemstation + "[GC];folder *.d;required log;required table"
  found = survey_of(rivals, "a.d/ x/MSScan.bin y/MSScan.bin", limit: 1)
  expect json.parse(json_of(found)).at("runs").item(0).at("rivals").json()
    == `[{"instrument":"MassHunter","is_tie":false,"missing":[{"member":"AcqData/MSScan.bin",`
      + `"suggestions":[{"path":"x/MSScan.bin","standing":"stray","has_same_name":false,`
      + `"is_other_part":false}],"has_more":true}]},{"instrument":"GC","is_tie":false,"missing":[]}]`
}

test "what wasn't read is listed" {
  var seen = drive_of("a.d/")
  seen.add_gap(Gap { folder: 1, name: none, cause: :unreadable(:denied) })
  doc = json.parse(json_of(Survey(seen, lab_of(lab), 3)))
  expect doc.at("not_read").json() == `[{"path":"a.d/","reason":"access is denied"}]`
  expect doc.at("runs").item(0).at("condition").text() == "unresolved"
  expect doc.at("runs").item(0).at("is_partly_unread").bool()
}

test "an empty file has no member, unless that's optional" {
  doc = json.parse(json_of(survey_of(lab, "s.log! s.wiff! s.wiff.scan")))
  expect doc.at("runs").item(0).at("files").json()
    == `[{"path":"s.log","kind":"file","size":0,"modified":0,"member":"s.log"},`
      + `{"path":"s.wiff","kind":"file","size":0,"modified":0},`
      + `{"path":"s.wiff.scan","kind":"file","size":1,"modified":0,"member":"s.wiff.scan"}]`
  expect doc.at("runs").item(0).at("missing").item(0).at("member").text() == "s.wiff"
}
