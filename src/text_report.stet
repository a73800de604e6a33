// The inventory or the plan, for people to read.
import printf
import ./drive { FileId }
import ./plan { RunPlan }
import ./settle { RunId }
import ./suggestions { MissingMember, Suggestion }
import ./survey { Survey, printable }

pub fn write<E>(found: Survey, lists_files: Bool, add: fn([u8]) fails E) {
  for run in 0..found.inventory.runs.size {
    add(describe_run(found, run))
    if lists_files { add(list_files(found, run)) }
    add("\n")
  }

  if not found.inventory.loose.is_empty() {
    add("Loose files\n")
    for file in found.inventory.loose {
      kind = found.drive.files[file].kind
      add("  {found.file_path(file)}{if kind is :file { "" } else { " ({kind.name})" }}\n")
    }

    add("\n")
  }

  write_gaps(found, add)
  add(summary(found))
}

pub fn write_plan<E>(found: Survey, plans: [RunPlan], add: fn([u8]) fails E) {
  for each in plans {
    add(heading(found, each.run))
    for line in each.reason_lines(found) { add("  {line}\n") }
    for move in each.moves {
      add("  move {found.file_path(move.file)} ({move.minutes} min apart)\n")
      add("    to {found.destination_path(move.to)}\n")
    }

    add("\n")
  }

  write_gaps(found, add)
  moves = plans.sum(each => each.moves.size).with_noun("move", "moves")
  completed = plans.count(each => not each.moves.is_empty()).with_commas()
  runs = plans.size.with_noun("incomplete run", "incomplete runs")
  add("{moves} would complete {completed} of {runs}\n")
}

fn write_gaps<E>(found: Survey, add: fn([u8]) fails E) {
  if found.drive.gaps.is_empty() { return }
  add("Not read\n")
  for gap in found.drive.gaps { add("  {found.gap_path(gap)}: {gap.cause.text()}\n") }
  add("\n")
}

fn heading(found: Survey, run: RunId) -> Text {
  "Run {survey.number(run)}: {found.run_path(run)}\n"
}

fn describe_run(found: Survey, id: RunId) -> Text {
  run = found.inventory.runs[id]
  var text = heading(found, id)
  status = found.condition(id).text
  text.add("  {printable(found.instrument_of(id).name)}; {status}; {contents(found, id)}\n")
  if run.inside is some(host) { text.add("  inside run {survey.number(host)}\n") }
  if found.is_partly_unread(id) { text.add("  part of its folder wasn't read\n") }
  for rival in run.rivals {
    verdict = if rival.is_tie { "just as specific" } else { "less specific" }
    text.add("  also claimed by {printable(found.lab[rival.instrument].name)} ({verdict})\n")
  }

  for file in found.inventory.empty_members(id) { text.add("  empty {found.file_path(file)}\n") }
  for missing in found.searches[id] { text.add("  {describe_missing(found, id, missing)}") }
  for missing in found.rival_searches[id] {
    name = printable(found.lab[missing.instrument].name)
    text.add("  if {name}, {describe_missing(found, id, missing)}")
  }

  text
}

fn describe_missing(found: Survey, run: RunId, missing: MissingMember) -> Text {
  var text = "missing {found.member_text(run, missing.instrument, missing.member)}\n"
  for suggestion in missing.suggestions {
    text.add("    perhaps {found.piece_path(suggestion.piece)} ({clues(found, run, suggestion)})\n")
  }

  if missing.has_more { text.add("    and more that are less likely\n") }
  text
}

fn clues(found: Survey, run: RunId, suggestion: Suggestion) -> Text {
  var parts: List<Text> = [whereabouts(found, run, suggestion)]
  if suggestion.has_same_name { parts.push("same name") }
  if suggestion.seconds_apart is some(seconds) { parts.push("written {rough_time(seconds)} apart") }
  parts.join(", ")
}

fn whereabouts(found: Survey, run: RunId, suggestion: Suggestion) -> Text {
  holding = found.inventory.holdings[suggestion.piece.file] else return "loose"
  if holding.run == run { return "misplaced in this run" }
  holder = survey.number(holding.run)
  match suggestion.standing {
    :optional => "optional in complete run {holder}"
    :stray => "a stray in run {holder}"
    :in_incomplete if suggestion.is_other_part => "run {holder} may be another part of this one"
    :in_incomplete => "a member of incomplete run {holder}"
    :in_complete => "complete run {holder} needs it too"
  }
}

fn rough_time(seconds: i128) -> Text {
  if seconds < 120 { return "{seconds} s" }
  if seconds < 2 * 3600 { return "{seconds / 60} min" }
  if seconds < 2 * 86_400 { "{seconds / 3600} h" } else { "{seconds / 86_400} days" }
}

test rough_time {
  119     => "119 s"
  120     => "2 min"
  7200    => "2 h"
  172_800 => "2 days"
}

fn contents(found: Survey, run: RunId) -> Text {
  files = found.inventory.files[run]
  extras = files.count(file => found.inventory.holdings[file]?.member() is none)
  count = files.size.with_noun("file", "files")
  "{count}{if extras > 0 { " ({extras} extra)" } else { "" }}, {total_size(found, files)}"
}

// A sparse file can be as large as an Int allows, so two of them needn't fit in one.
fn total_size(found: Survey, files: [FileId]) -> Text {
  var total = 0
  for file in files {
    total = total.checked_add(found.drive.files[file].size) else return "over 9 EB"
  }

  printf.format_size(total, :decimal)
}

fn list_files(found: Survey, run: RunId) -> Text {
  var text = ""
  for file in found.inventory.files[run] {
    label = if found.inventory.holdings[file]?.member() is none { "extra " } else { "member" }
    text.add("  {label} {found.file_path(file)}\n")
  }

  text
}

fn summary(found: Survey) -> Text {
  listed = found.inventory
  complete = listed.missing.count(members => members.is_empty())
  incomplete = listed.runs.size - complete
  var text = listed.runs.size.with_noun("run", "runs")
  text.add(" ({complete.with_commas()} complete, {incomplete.with_commas()} incomplete)")
  text.add(", {listed.loose.size.with_noun("loose file", "loose files")}")
  gaps = found.drive.gaps.size
  if gaps > 0 { text.add(", {gaps.with_noun("place", "places")} not read") }
  text + "\n"
}
