// Surveys generated drives, and compares the results with answers that are worked out another way.
import ./samples { agilent, bruker, gc, sciex, settled, survey_of, thermo }

// First, a chemist makes runs and drags them around, and the survey has to find what she made.

// In these paths, % stands for the run's name. The first file is never dragged away.
table Kind | instrument: Str | required: Str               | optional: Str     | extras: Str   | drop_in: Str? {
  agilent  | "Agilent"       | "%.d/1.ch %.d/Acq/scan.bin" | "%.d/peaks.csv"   | "%.d/x/notes" | "%.d/"
  bruker   | "Bruker"        | "%/acqus %/fid"             | "%/pdata/1/procs" | "%/notes"     | "%/"
  sciex    | "Sciex"         | "%.wiff %.wiff.scan"        | "%.log"           | ""            | none
  thermo   | "Thermo"        | "%.raw"                     | ""                | ""            | none
  pair     | "Pair"          | "%.hdr %.ch"                | ""                | ""            | none
  gc       | "GC"            | "%.gc/log %.gc/Results/1"   | ""                | "%.gc/notes"  | "%.gc/"
}

table Spot  | path: Str {
  top       | ""
  catch_all | "pdata/"
  needed    | "Results/"  // a catch-all that's required
  named     | "Acq/"
}

type Mishap = intact | deleted | dragged
data Step { kind: Kind, host: u8?, spot: Spot, mishap: Mishap, has_optional: Bool }
type Steps = List<Step> where it.size <= 8

data Made {
  step: Step,
  folder: Text?,
  host: Size?,
  files: List<Text>,
  loose: List<Text>,
  lost: Text?,  // where its dragged piece went
}

fn make(step: Step, earlier: [Made]) -> Made {
  name = "r{earlier.size}"
  var host: Size? = none, parent = ""
  if step.host is some(n) and not earlier.is_empty() {
    index = Int(n) % earlier.size
    if earlier[index].folder is some(folder) { (host, parent) = (index, folder + step.spot.path) }
  }

  var files = step.kind.required.words().map(path => parent + path.replace("%", name))
  var lost: Text? = none
  if step.mishap is not :intact and files.size > 1 {
    piece = files.remove(1)
    if step.mishap is :dragged {
      last = if step.kind is :gc { "Results/1" } else { piece.cut_last('/').1 else piece }
      lost = "away/{earlier.size}/{last}"
    }
  }

  if step.has_optional {
    files.append(step.kind.optional.words().map(path => parent + path.replace("%", name)))
  }

  extras = step.kind.extras.words().map(path => parent + path.replace("%", name))

  // Outside any run, a folder with one member and no telling name is taken for a stray's.
  if step.kind is :bruker and files.size == 1 and host is none {
    return Made { step, folder: none, host, files, loose: extras, lost }
  }

  folder = step.kind.drop_in.map(path => parent + path.replace("%", name))
  Made { step, folder, host, files: files + extras, loose: [], lost }
}

test "runs are found as they were made, however they're nested, stripped or split" (steps: Steps) {
  var made = List<Made>(), paths = "thesis.doc"
  for index, step in steps {
    next = make(step, made)
    for path in next.files + next.loose { paths.add(" {path}@{index * 3600}") }
    if next.lost is some(path) { paths.add(" {path}@{index * 3600}") }
    made.push(next)
  }

  pair = `[Pair];required {name}.hdr;required {name}.ch`
  found = survey_of(agilent + bruker + sciex + thermo + gc + pair, paths, limit: 3)
  ids = Map.of_pairs(List.filled_by(found.drive.files.size, file => (found.file_path(file), file)))
  runs = made.map(
    each => found.inventory.holdings[ids[each.files[0]]]?.run else panic("a run's file is loose")
  )
  for index, each in made {
    run = runs[index]
    expect found.instrument_of(run).name == each.step.kind.instrument
    expect found.inventory.files[run].map(file => found.file_path(file)).sorted()
      == each.files.sorted()
    expect found.inventory.is_complete(run)
      == (each.step.mishap is :intact or each.step.kind is :thermo)
    expect found.inventory.runs[run].inside == each.host.map(host => runs[host])
    if each.lost is some(path) {
      suggested = found.piece_path(found.searches[run][0].suggestions[0].piece)
      expect suggested == if each.step.kind is :gc { path.trim_suffix("1") } else { path }
      expect found.condition(run) is :split
    }
  }

  expect found.inventory.loose.has(ids["thesis.doc"])
}

// Second, a slow model settles the claims of arbitrary descriptions on files that share a name.

type Use = unused | required | companion | optional
type Descriptions = List<[Use; 4]> where 1 <= it.size <= 4

const extensions: List<Text> = ["a", "b", "cc", "ddd"]

// Returns none if none of the files that are left marks a run of this description.
fn model_rank(uses: [Use; 4], left: Set<Int>) -> (Int, Int, Int, Int)? {
  if not left.any(at => uses[at] is :required) { return none }
  needed = [0, 1, 2, 3].filter(at => uses[at] is :required | :companion)
  there = needed.filter(at => left.has(at))
  optional = left.count(at => uses[at] is :optional)
  (there.size, there.sum(at => 1 + extensions[at].size), optional, there.size - needed.size)
}

fn model(lab: [[Use; 4]], present: [Bool; 4]) -> Text {
  var left = Set.of([0, 1, 2, 3].filter(at => present[at])), runs = List<Text>()
  loop {
    var best: (Size, (Int, Int, Int, Int))? = none
    for index, uses in lab {
      rank = model_rank(uses, left) else continue
      if best is not some((_, leader)) or rank > leader { best = (index, rank) }
    }

    (winner, _) = best else break
    won = left.filter(at => lab[winner][at] is not :unused)
    runs.push("I{winner}({won.map(at => "s.{extensions[at]}").join(" ")})")
    left.retain(at => not won.has(at))
  }

  (runs.sorted() + left.map(at => "s.{extensions[at]}")).join(" ")
}

test "competing claims are settled as a slow model settles them" (
  drawn: Descriptions,
  present: [Bool; 4],
) {
  var lab = copy drawn, text = ""
  for index, edit uses in lab {
    if not uses.has(:required) { uses[index] = :required }  // The program refuses one without.
    text.add("[I{index}];")
    for at, use in uses {
      if use is not :unused { text.add("{use.name} \{name}.{extensions[at]};") }
    }
  }

  paths = [0, 1, 2, 3].filter(at => present[at]).map(at => "s.{extensions[at]}")
  expect settled(text, paths.join(" ")) == model(lab, present)
}
