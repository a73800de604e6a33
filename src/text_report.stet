// The inventory, for people to read.
import printf
import ./drive { FileId }
import ./settle { RunId }
import ./survey { Survey, printable }

pub fn write<E>(found: Survey, lists_files: Bool, add: fn([u8]) fails E) {
  for run in 0..found.inventory.runs.size {
    add(describe_run(found, run))
    if lists_files { add(list_files(found, run)) }
    add("\n")
  }

  if not found.inventory.loose.is_empty() {
    add("Loose files\n")
    for file in found.inventory.loose {
      kind = found.drive.files[file].kind
      add("  {found.file_path(file)}{if kind is :file { "" } else { " ({kind.name})" }}\n")
    }

    add("\n")
  }

  if not found.drive.gaps.is_empty() {
    add("Not read\n")
    for gap in found.drive.gaps { add("  {found.gap_path(gap)}: {gap.cause.text()}\n") }
    add("\n")
  }

  add(summary(found))
}

fn describe_run(found: Survey, id: RunId) -> Text {
  run = found.inventory.runs[id]
  var text = "Run {survey.number(id)}: {found.run_path(id)}\n"
  status = if found.inventory.is_complete(id) { "complete" } else { "incomplete" }
  text.add("  {printable(found.instrument_of(id).name)}, {status}, {contents(found, id)}\n")
  if run.inside is some(host) { text.add("  inside run {survey.number(host)}\n") }
  if found.is_partly_unread(id) { text.add("  part of its folder wasn't read\n") }
  for rival in run.rivals {
    verdict = if rival.is_tie { "just as specific" } else { "less specific" }
    text.add("  also claimed by {printable(found.lab[rival.instrument].name)} ({verdict})\n")
  }

  for member in found.inventory.missing[id] {
    text.add("  missing {found.member_text(id, member)}\n")
  }

  text
}

fn contents(found: Survey, run: RunId) -> Text {
  files = found.inventory.files[run]
  extras = files.count(file => found.inventory.holdings[file]?.member is none)
  count = files.size.with_noun("file", "files")
  "{count}{if extras > 0 { " ({extras} extra)" } else { "" }}, {total_size(found, files)}"
}

// A sparse file can be as large as an Int allows, so two of them needn't fit in one.
fn total_size(found: Survey, files: [FileId]) -> Text {
  var total = 0
  for file in files {
    total = total.checked_add(found.drive.files[file].size) else return "over 9 EB"
  }

  printf.format_size(total, :decimal)
}

fn list_files(found: Survey, run: RunId) -> Text {
  var text = ""
  for file in found.inventory.files[run] {
    label = if found.inventory.holdings[file]?.member is none { "extra " } else { "member" }
    text.add("  {label} {found.file_path(file)}\n")
  }

  text
}

fn summary(found: Survey) -> Text {
  listed = found.inventory
  complete = listed.missing.count(members => members.is_empty())
  runs = "{listed.runs.size.with_noun("run", "runs")} ({complete} complete, {listed.runs.size - complete} incomplete)"
  var text = "{runs}, {listed.loose.size.with_noun("loose file", "loose files")}"
  gaps = found.drive.gaps.size
  if gaps > 0 { text.add(", {gaps.with_noun("place", "places")} not read") }
  text + "\n"
}
