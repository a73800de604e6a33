// The inventory or the plan, for programs to read. It's one JSON object, with a line for each item
// of a list.
import json { Json }
import ./drive { FileId }
import ./labels { Standing }
import ./plan { RunPlan }
import ./settle { RunId }
import ./suggestions { MissingMember, Suggestion }
import ./survey { Condition, Survey }

data RunItem {
  run: Int,
  path: Text,
  instrument: Text,
  is_complete: Bool,
  condition: Condition,
  is_partly_unread: Bool,
  inside: Int?,
  rivals: List<RivalItem>,
  missing: List<MissingItem>,
  files: List<FileItem>,
}

data RivalItem { instrument: Text, is_tie: Bool, missing: List<MissingItem> }
data MissingItem { member: Text, suggestions: List<SuggestionItem>, has_more: Bool }

data SuggestionItem {
  path: Text,
  run: Int?,
  standing: Standing,
  has_same_name: Bool,
  is_other_part: Bool,
}

data FileItem { path: Text, kind: Text, size: Int, modified: Int, member: Text? }
data GapItem { path: Text, reason: Text }
data MoveItem { run: Int, from: Text, to: Text, minutes: Int }
data LeftItem { run: Int, path: Text, reasons: List<Text> }

RunItem is Json
FileItem is Json
GapItem is Json
MoveItem is Json
LeftItem is Json

pub fn write<E>(found: Survey, add: fn([u8]) fails E) {
  listed = found.inventory
  add(`{"runs":`)
  write_list(listed.runs.size, add, run => json.encode(run_item(found, run)))
  add(`,"loose":`)
  write_list(listed.loose.size, add, at => json.encode(file_item(found, listed.loose[at])))
  end_with_gaps(found, add)
}

pub fn write_plan<E>(found: Survey, plans: [RunPlan], add: fn([u8]) fails E) {
  moves = plans.flat_map(each => each.moves)
  add(`{"moves":`)
  write_list(moves.size, add, at => json.encode(MoveItem {
    run: survey.number(moves[at].run),
    from: found.file_path(moves[at].file),
    to: found.destination_path(moves[at].to),
    minutes: moves[at].minutes,
  }))

  left = plans.filter(each => each.moves.is_empty())
  add(`,"left":`)
  write_list(left.size, add, at => json.encode(LeftItem {
    run: survey.number(left[at].run),
    path: found.run_path(left[at].run),
    reasons: left[at].reason_lines(found),
  }))

  end_with_gaps(found, add)
}

fn end_with_gaps<E>(found: Survey, add: fn([u8]) fails E) {
  add(`,"not_read":`)
  write_list(found.drive.gaps.size, add, at => {
    gap = found.drive.gaps[at]
    json.encode(GapItem { path: found.gap_path(gap), reason: gap.cause.text() })
  })

  add("}\n")
}

fn write_list<E>(count: Size, add: fn([u8]) fails E, item: fn(Size) -> Text) {
  add("[")
  for at in 0..count {
    add(if at == 0 { "\n" } else { ",\n" })
    add(item(at))
  }

  add("\n]")
}

fn run_item(found: Survey, id: RunId) -> RunItem {
  run = found.inventory.runs[id]
  RunItem {
    run: survey.number(id),
    path: found.run_path(id),
    instrument: found.instrument_of(id).name,
    is_complete: found.inventory.is_complete(id),
    condition: found.condition(id),
    is_partly_unread: found.is_partly_unread(id),
    inside: run.inside.map(survey.number),
    rivals: run.rivals.map(rival => RivalItem {
      instrument: found.lab[rival.instrument].name,
      is_tie: rival.is_tie,
      missing: found.rival_searches[id]
        .filter(missing => missing.instrument == rival.instrument)
        .map(missing => missing_item(found, id, missing)),
    }),
    missing: found.searches[id].map(missing => missing_item(found, id, missing)),
    files: found.inventory.files[id].map(file => file_item(found, file)),
  }
}

fn missing_item(found: Survey, run: RunId, missing: MissingMember) -> MissingItem {
  MissingItem {
    member: found.member_text(run, missing.instrument, missing.member),
    suggestions: missing.suggestions.map(suggestion => suggestion_item(found, suggestion)),
    has_more: missing.has_more,
  }
}

fn suggestion_item(found: Survey, suggestion: Suggestion) -> SuggestionItem {
  SuggestionItem {
    path: found.piece_path(suggestion.piece),
    run: found.inventory.holdings[suggestion.piece.file].map(holding => survey.number(holding.run)),
    standing: suggestion.standing,
    has_same_name: suggestion.has_same_name,
    is_other_part: suggestion.is_other_part,
  }
}

fn file_item(found: Survey, id: FileId) -> FileItem {
  file = found.drive.files[id]
  FileItem {
    path: found.file_path(id),
    kind: file.kind.name,
    size: file.size,
    modified: file.modified,
    member: member_filled(found, id),
  }
}

fn member_filled(found: Survey, file: FileId) -> Text? {
  holding = try found.inventory.holdings[file]
  found.member_text(holding.run, found.inventory.runs[holding.run].instrument, try holding.member())
}
