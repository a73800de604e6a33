// A slow model of README's "How a plan decides", on drawn drives of split runs. It starts from the
// inventory and all of its suggestions, tries every piece against every member, and makes moves by
// changing paths as text. It shares no code with the planner.
import random
import ./drive { Gap }
import ./marks { bare }
import ./model { name_fits }
import ./patterns { Name }
import ./plan
import ./samples { drive_of, lab_of }
import ./suggestions { Suggestion }
import ./survey { Survey }
import ./worlds { World, is_in_the_way }

// The world without some of its files, and a survey that couldn't read those.
fn partly_read(world: World, seed: u64) -> (World, Survey) {
  var rng = random.new(seed), paths = List<Text>(), unread = List<Text>()
  for path in world.paths {
    if rng.chance(0.2) { unread.push(bare(path)) } else { paths.push(path) }
  }

  paths.extend(unread.map(path => "{folder_of(path)}"))
  var seen = drive_of(paths.join(" "))
  folders = List.filled_by(seen.folders.size, id => seen.folder_path(id).utf8_lossy())
  for path in unread {
    folder = folders.find(folder_of(path)) else panic("its folder was kept")
    name = Name(path[folders[folder].size..])
    seen.add_gap(Gap { folder, name, cause: :unreadable(:denied) })
  }

  (World { ..world, paths }, Survey(seen, lab_of(world.descriptions()), Int.max_value()))
}

fn folder_of(path: Str) -> Str { path[..(path.find_last('/') else -1) + 1] }

// Spare pieces

// A piece that's spare for a member.
data Pair { run: Int, member: Int, file: Int, is_nameless: Bool, minutes: Int, giver: Int? }

// The required members and companions that the run has, each with a file that fills it.
fn needed(world: World, found: Survey, run: Int) -> List<(Int, Int)> {
  lines = world.lab[found.inventory.runs[run].instrument].lines
  found.inventory.files[run].filter_map(file => {
    member = try found.inventory.holdings[file]?.member()
    if lines[member].role is :optional { none } else { (Int(member), Int(file)) }
  })
}

fn can_give(world: World, found: Survey, giver: Int, run: Int, suggestion: Suggestion) -> Bool {
  (size, own_size) = (found.inventory.files[giver].size, found.inventory.files[run].size)
  if suggestion.standing is not :in_incomplete { return false }
  if suggestion.is_other_part and size == own_size {
    return needed(world, found, giver).sorted()[0] > needed(world, found, run).sorted()[0]
  }

  size < own_size and (size == 1 or suggestion.is_other_part)
}

fn spare_pairs(world: World, found: Survey) -> List<Pair> {
  var pairs = List<Pair>()
  for run, searches in found.searches {
    for search in searches {
      for suggestion in search.suggestions.filter(each => each.piece.folder is none) {
        file = suggestion.piece.file
        gap = needed(world, found, run)
            .map(
              ((_, own)) => (
                found.drive.files[own].modified - found.drive.files[file].modified
              ).abs()
            )
            .min()
          else continue
        holder = found.inventory.holdings[file]?.run else run
        is_free = holder == run or suggestion.standing is :stray
        if gap > 3600 or not (is_free or can_give(world, found, holder, run, suggestion)) {
          continue
        }

        pairs.push(Pair {
          run,
          member: search.member,
          file,
          is_nameless: not suggestion.has_same_name,
          minutes: gap / 60,
          giver: if is_free { none } else { Int(holder) },
        })
      }
    }
  }

  pairs
}

// Matching

fn Pair.is_best(self, pairs: [Pair]) -> Bool {
  pairs.all(other => {
    is_rival = other.file == @file or (other.run, other.member) == (@run, @member)
    other == self or not is_rival or (@is_nameless, @minutes) < (other.is_nameless, other.minutes)
  })
}

fn is_vague(pattern: Str) -> Bool {
  pattern.has('*') or pattern.has('?') or pattern.ends_with("/")
}

fn patterns_for(world: World, found: Survey, run: Int, member: Int) -> List<Text> {
  world.lab[found.inventory.runs[run].instrument].lines[member].patterns
}

// Where a piece goes

fn destination(world: World, found: Survey, pair: Pair) -> Text {
  (path, place) = (found.file_path(pair.file), found.inventory.runs[pair.run].place)
  (own, home) = (path.cut_last('/').1 else path, found.drive.folder_path(place.folder).utf8_lossy())
  name = (place.shared_name else []).utf8_lossy()
  for pattern in patterns_for(world, found, pair.run, pair.member) {
    if not name_fits((pattern.cut_last('/').1 else pattern).replace(`{name}`, name), own) {
      continue
    }

    if pattern.cut_text(`{name}`) is (before, some(after)) {
      return home + own[..before.size] + name + own[own.size - after.size..]
    }

    wanted = pattern[..(pattern.find_last('/') else -1) + 1]
    there = List
      .filled_by(found.drive.folders.size, id => found.drive.folder_path(id).utf8_lossy())
      .filter_map(folder => folder.strip_prefix(home).map(below => "{below}"))
      .filter(below => wanted.lower_ascii().starts_with(below.lower_ascii()))
    best = there.max_by(below => (below.size, same_spelling(below, wanted)))
      else panic("the run's own folder is there")
    return home + best + wanted[best.size..] + own
  }

  panic("{path} fits none of the patterns")
}

// Whether each of the folders is spelled as it's wanted, from the last up.
fn same_spelling(folders: Str, wanted: Str) -> List<Bool> {
  names = folders.split('/').list()
  List.filled_by(names.size - 1, at => wanted.split('/').get(at) == names[at]).reversed()
}

// Carrying moves out

data Step { run: Int, from: Text, to: Text, minutes: Int, giver: Int? }

fn title(found: Survey, run: Int) -> Text {
  "{found.instrument_of(run).name} {found.run_path(run)}"
}

fn complete_titles(found: Survey) -> List<Text> {
  runs = List.filled_by(found.inventory.runs.size, run => run)
  runs.filter(run => found.inventory.is_complete(run)).map(run => title(found, run))
}

// Says how the steps would break the rule that a plan does no harm.
fn harm(world: World, found: Survey, steps: [Step]) -> Text? {
  var paths = copy world.paths
  empty = world.files_where(file => file.is_empty)
  for at, step in steps {
    if steps[..at].any(earlier => earlier.from == step.from) { return "{step.from} moves twice" }
    if empty.has(step.from) { return "{step.from} is empty" }
    if paths.any(path => is_in_the_way(bare(path), step.to)) { return "{step.to} is taken" }
    paths.push(step.to)
  }

  // A folder stays, though its last file leaves.
  left = paths.map(path => {
    if steps.any(step => step.from == bare(path)) {
      path[..(path.find_last('/') else -1) + 1]
    } else {
      path
    }
  })

  complete = complete_titles(World { ..world, paths: left.map(path => copy path) }.survey())
  expected = complete_titles(found) + steps.map(step => title(found, step.run))
  expected.first_where(run => not complete.has(run)).map(run => "{run} isn't complete")
}

// The plan

// The run's steps, or else a line for each of its unsettled members.
fn settled(world: World, found: Survey, pairs: [Pair], run: Int) -> (List<Step>, List<Text>) {
  var steps = List<Step>(), lines = List<Text>()
  for member in found.inventory.missing[run] {
    is_never = patterns_for(world, found, run, member).any(is_vague)
    own = pairs.filter(pair => pair.run == run and pair.member == member)
    if not is_never and own.first_where(pair => pair.is_best(pairs)) is some(pair) {
      (from, to) = (found.file_path(pair.file), destination(world, found, pair))
      steps.push(Step { run, from, to, minutes: pair.minutes, giver: pair.giver })
    } else {
      verdict = if is_never or not own.is_empty() { "undecided" } else { "no spare piece" }
      text = found.member_text(run, found.inventory.runs[run].instrument, member)
      lines.push("{verdict} for {text}")
    }
  }

  if lines.is_empty() { (steps, []) } else { ([], lines) }
}

// Whether the step takes a required member or companion from an incomplete run that wasn't all
// read.
fn Step.is_a_gamble(self, world: World, found: Survey) -> Bool {
  any run in 0..found.inventory.runs.size {
    not found.inventory.is_complete(run)
      and found.is_partly_unread(run)
      and needed(world, found, run).any(((_, file)) => found.file_path(file) == @from)
  }
}

// Moves may be harmless apart and not together, so the model is told which runs got theirs. It
// accepts that another is blocked only if its moves would do harm along with those.
fn modeled(world: World, found: Survey, moving: [Int]) -> List<Text> {
  pairs = spare_pairs(world, found)
  made = moving.flat_map(run => settled(world, found, pairs, run).0)
  var report = List<Text>()
  for run, missing in found.inventory.missing {
    if missing.is_empty() { continue }
    report.push("Run {run + 1}")
    (steps, unsettled) = settled(world, found, pairs, run)
    takers = Set.of(made.filter(step => step.giver == run).map(step => step.run))
    others =
      made.filter(other => other.run != run and not steps.any(step => step.giver == other.run))
    report.append(
      if needed(world, found, run).is_empty() {
        ["too little to go on"]
      } else if not takers.is_empty() {
        takers.map(taker => "gives to run {taker + 1}")
      } else if not unsettled.is_empty() {
        unsettled
      } else if found.is_partly_unread(run) or steps.any(step => step.is_a_gamble(world, found)) {
        ["blocked"]
      } else if harm(world, found, others + steps) is not none {
        ["blocked"]
      } else {
        steps.map(step => "{step.from} to {step.to} {step.minutes}")
      }
    )
  }

  report
}

fn steps_of(found: Survey, each: plan.RunPlan) -> List<Step> {
  each.moves.map(move => Step {
    run: each.run,
    from: found.file_path(move.file),
    to: found.destination_path(move.to),
    minutes: move.minutes,
    giver: none,
  })
}

fn expect_as_modeled(world: World, found: Survey) {
  plans = plan.make(found)
  report = plans.flat_map(each => {
    moves = steps_of(found, each).map(step => "{step.from} to {step.to} {step.minutes}")
    ["Run {each.run + 1}"] + each.reason_lines(found) + moves
  })

  moving = plans.filter(each => not each.moves.is_empty()).map(each => Int(each.run))
  expect world.with_result("{report}") == world.with_result("{modeled(world, found, moving)}")
}

test "a plan is what a slow model makes it" (seed: u64) {
  drawn = worlds.draw_split(seed, 10)
  for world in drawn + worlds.with_empty_files(seed, drawn) {
    expect_as_modeled(world, world.survey())
  }
}

test "so is it where some files couldn't be read" (seed: u64) {
  for drawn in worlds.draw_split(seed, 10) {
    (world, found) = partly_read(drawn, seed)
    expect_as_modeled(world, found)
  }
}

// This goes by none of the rules for planning.
test "a plan overwrites nothing, completes its runs and breaks no other" (seed: u64) {
  drawn = worlds.draw_split(seed, 10) + worlds.draw(seed, 16) + worlds.draw_longer_names(seed, 10)
  for world in drawn + worlds.with_empty_files(seed, drawn) {
    found = world.survey()
    steps = plan.make(found).flat_map(each => steps_of(found, each))
    expect world.with_result(harm(world, found, steps) else "") == world.with_result("")
  }
}

test "the drawn drives have moves, and every kind of reason" {
  var words = Set<Text>()
  for seed in 0..10 {
    for world in worlds.draw_split(u64(seed), 10) {
      found = world.survey()
      for each in plan.make(found) {
        words.add((each.reason_lines(found).first() else "move").cut(' ').0)
      }
    }
  }

  expect words.keys().sorted() == ["blocked", "gives", "move", "no", "too", "undecided"]
}
