// A slow model of README's "How a survey decides", for any descriptions. It works on paths as text,
// tries every place against every file, and shares no code with the survey, not even for wildcards.
import ./worlds { Description, World }

// A file and the member that it would fill.
data Fit {
  file: Text,
  member: Int,
  steps: List<Text> = [],  // the pattern, cut at each slash
  exactness: Int,
  spelled: Int,
  named_folders: Int = 0,
}

data Contender {
  instrument: Int,
  description: Description,
  folder: Text,  // with a slash after each name
  name: Text,    // empty for a folder's run
  fits: List<Fit> = [],
  told_apart: List<(Text, Text)> = [],  // a companion, and a shorter name that doesn't fit it
  is_dropped: Bool = false,
  is_second: Bool = false,         // whether it could only be its folder's second run
  rivals: List<(Int, Bool)> = [],  // the other instruments that it beat, and whether by a tie
}

// Matching

fn wildcard(pattern: Str, name: Str) -> Bool {
  if pattern.starts_with("*") {
    return any skipped in 0..=name.size { wildcard(pattern[1..], name[skipped..]) }
  }

  if pattern.is_empty() or name.is_empty() { return pattern == name }
  (pattern[0] == '?' or pattern[0].lower_ascii() == name[0].lower_ascii())
    and wildcard(pattern[1..], name[1..])
}

pub fn name_fits(pattern: Str, name: Str) -> Bool {
  wildcard(pattern, name) and (pattern.starts_with(".") or not name.starts_with("."))
}

pub fn letters(pattern: Str) -> Int {
  pattern.replace(`{name}`, "").bytes.count(byte => byte is not '*' | '?' | '/')
}

fn depth(folder: Str) -> Int { folder.count("/") }

fn Contender.fit(self, member: Int, pattern: Str, file: Str) -> Fit? {
  below = try file.strip_prefix(@folder)
  spelled = letters(pattern)
  if pattern.cut_text(`{name}`) is (before, some(after)) {
    is_fit = not below.has('/')
      and not below.starts_with(".")
      and below.lower_ascii().starts_with(before)
      and below[before.size..].strip_prefix(@name) is some(rest)
      and wildcard(after, rest)
    return if is_fit { Fit { file, member, exactness: spelled, spelled } } else { none }
  }

  (steps, names) = (pattern.split('/').list(), below.split('/').list())
  last = steps[steps.size - 1]
  if names.size < steps.size or (names.size > steps.size and not last.is_empty()) { return none }
  for at, name in names {
    step = if last.is_empty() and at >= steps.size - 1 { "*" } else { steps[at] }
    if not name_fits(step, name) { return none }
  }

  named_folders = steps.find_where(step => step.has('*') or step.has('?')) else steps.size
  Fit {
    file,
    member,
    steps: steps.map(step => "{step}"),
    exactness: letters(last),
    spelled,
    named_folders: min(named_folders, steps.size - 1),
  }
}

fn Contender.best_fit(self, file: Str) -> Fit? {
  var fits = List<Fit>()
  for member, line in @description.lines {
    for pattern in line.patterns {
      if @fit(member, pattern, file) is some(fit) { fits.push(fit) }
    }
  }

  fits.min_by(fit => (-fit.exactness, -fit.spelled, Int(@description.lines[fit.member].role)))
}

// The shorter names under which a required pattern fits a file that it also fits under this one.
fn Contender.shorter_names(self) -> List<Text> {
  patterns =
    @description.lines.filter(line => line.role is :required).flat_map(line => line.patterns)
  List.filled_by(@name.size, size => "{@name[..size]}").filter(name => {
    shorter = Contender { ..self, name }
    name != "" and patterns.any(pattern => @fits.any(fit => {
      @fit(0, pattern, fit.file) is not none and shorter.fit(0, pattern, fit.file) is not none
    }))
  })
}

fn Contender.own_companions(self) -> List<(Text, Text)> {
  @fits.filter(fit => @description.lines[fit.member].role is :companion).flat_map(fit => {
    @shorter_names()
      .filter(name => Contender { ..self, name }.best_fit(fit.file) is none)
      .map(name => (fit.file, name))
  })
}

fn contenders(lab: [Description], folders: [Text], files: [Text]) -> List<Contender> {
  var all = List<Contender>()
  for folder in folders {
    own_name = "drive/{folder}".split('/').list()[depth(folder)]
    for instrument, description in lab {
      var names = Set<Text>()
      if description.folder is some(pattern) {
        if name_fits(pattern, own_name) { names.add("") }
      } else {
        for file in files.filter(
          file => file.starts_with(folder) and depth(file) == depth(folder)
        ) {
          for start in folder.size..=folder.size + 1 {
            for end in start + 1..=file.size { names.add(file[start..end]) }
          }
        }
      }

      for name in names {
        var next = Contender { instrument, description, folder, name }
        next.fits = files.filter_map(file => next.best_fit(file))
        next.told_apart = next.own_companions()
        if next.is_a_run() { all.push(next) }
      }
    }
  }

  all
}

// Runs

fn Contender.is_telling(self) -> Bool { letters(@description.folder else "") > 0 }

fn Contender.is_sign(self, fit: Fit) -> Bool {
  @description.lines[fit.member].role is :required
    or @told_apart.any(((file, _)) => file == fit.file)
}

fn Contender.is_a_run(self) -> Bool { @is_telling() or @fits.any(fit => @is_sign(fit)) }

// The members that are or aren't optional, and that it has or hasn't.
fn Contender.members(self, is_optional: Bool, is_found: Bool) -> List<Int> {
  List.filled_by(@description.lines.size, member => Int(member)).filter(member => {
    (@description.lines[member].role is :optional) == is_optional
      and @fits.any(fit => fit.member == member) == is_found
  })
}

fn Contender.missing(self) -> List<Int> { @members(false, false) }

fn Contender.takes_extras(self) -> Bool {
  found = @members(false, true).size + @members(true, true).size
  @name.is_empty() and (@is_telling() or @is_dropped or @missing().is_empty() or found >= 2)
}

// Nested runs

// Only for two contenders that have a file in common.
fn Contender.is_inside(self, other: Contender) -> Bool {
  (depth(@folder), @name.size) > (depth(other.folder), other.name.size)
}

fn Contender.names_as_exactly(self, other: Fit) -> Bool {
  @fits.any(fit => fit.file == other.file and fit.exactness >= other.exactness)
}

// The depth in the drive of the last name that the pattern spells out any of.
fn Contender.depth_named(self, fit: Fit) -> Int {
  step = fit.steps.find_last_where(step => letters(step) > 0) else return 0
  depth(@folder) + step + 1
}

fn Contender.accounts_for(self, inner: Contender, sign: Fit) -> Bool {
  if sign.exactness > 0 { return @names_as_exactly(sign) }
  @fits.any(fit => {
    fit.file == sign.file and (fit.exactness > 0 or @depth_named(fit) >= inner.depth_named(sign))
  })
}

// Whether it has a sign of a run that no contender accounts for, from the outermost in to `host`.
fn Contender.is_guest_of(self, host: Contender, all: [Contender]) -> Bool {
  @is_telling() or @fits.any(fit => {
    @is_sign(fit) and not all.any(outer => {
      @is_inside(outer) and not outer.is_inside(host) and outer.accounts_for(self, fit)
    })
  })
}

fn Contender.is_told_from(self, shorter: Contender) -> Bool {
  (@instrument, @folder) == (shorter.instrument, shorter.folder)
    and @told_apart.any(((_, name)) => name == shorter.name)
}

fn Contender.after_giving_way(self, all: [Contender]) -> Contender {
  guests = all.filter(each => {
    each.folder.starts_with(@folder)
      and each.is_inside(self)
      and (each.is_guest_of(self, all) or each.is_told_from(self))
  })

  fits = @fits.filter(fit => not guests.any(guest => {
    is_in_its_folder = guest.takes_extras()
      and fit.file.starts_with(guest.folder)
      and depth(guest.folder) > depth(@folder) + fit.named_folders
      and guest.is_guest_of(guest, all)
    is_in_its_folder or (guest.names_as_exactly(fit) and guest.keeps(fit.file, all))
  }))

  Contender { ..self, fits }
}

fn Contender.keeps(self, file: Str, all: [Contender]) -> Bool {
  left = @after_giving_way(all)
  left.is_a_run() and left.has(file)
}

// If it's newly found to be dropped, returns the innermost folder of a run that it was dropped in.
fn Contender.dropped_into(self, runs: [Contender]) -> Text? {
  if @name != "" { return none }
  var around = List<Text>()
  for outer in runs.filter(run => @folder.starts_with(run.folder) and run.folder != @folder) {
    reaching = outer.fits.filter(fit => fit.file.starts_with(@folder))
    step = depth(@folder) - depth(outer.folder) - 1
    if reaching.any(fit => letters(fit.steps[min(step, fit.steps.size)..].join("")) > 0) {
      return none
    }

    if not reaching.is_empty() or (outer.takes_extras() and not @takes_extras()) {
      around.push(outer.folder)
    }
  }

  around.max_by(folder => folder.size)
}

fn Contender.around_dropped(self, folder: Str) -> Contender {
  if @folder == folder { return Contender { ..self, is_dropped: true } }
  if not folder.starts_with(@folder) { return self }
  Contender { ..self, fits: @fits.filter(fit => not fit.file.starts_with(folder)) }
}

// Competing claims

fn Contender.score(self) -> (Int, Int, Int, Int) {
  needed = @members(false, true)
  spelled = letters(@description.folder else "") + needed.sum(member => {
    @fits.filter(fit => fit.member == member).map(fit => fit.spelled).max() else panic("it's found")
  })

  optional = @members(true, true).size
  (needed.size, spelled, optional, -@missing().size)
}

fn Contender.rank(self) -> ((Int, Int, Int, Int), Int, Int, Int) {
  (@score(), depth(@folder), @name.size, -@instrument)
}

fn Contender.has_same_folder(self, other: Contender) -> Bool {
  @folder == other.folder and @name == "" and other.name == ""
}

fn Contender.contests(self, other: Contender) -> Bool {
  if @has_same_folder(other) { return @is_second == other.is_second }
  @fits.any(fit => other.has(fit.file))
}

fn compete(take left: List<Contender>) -> List<Contender> {
  var runs = List<Contender>()
  loop {
    left.retain(each => each.is_a_run())
    able = left.filter(each => not each.is_second or each.is_whole())
    best = able.max_by(each => each.rank()) else break
    left.retain(each => each != best)
    beaten = left.filter(each => {
      each.instrument != best.instrument and each.contests(best) and each.score() <= best.score()
    })

    rivals = Set.of(beaten.map(each => each.instrument)).map(instrument => {
      (
        instrument,
        beaten.any(each => each.instrument == instrument and each.score() == best.score()),
      )
    })

    left.retain(each => not (each.has_same_folder(best) and each.contests(best)))
    for edit each in left {
      if not each.has_same_folder(best) { each.fits.retain(fit => not best.has(fit.file)) }
    }

    runs.push(Contender { ..best, rivals })
  }

  runs
}

// Two runs in one folder

fn Contender.is_whole(self) -> Bool {
  @missing().is_empty()
    and @fits.any(fit => @description.lines[fit.member].role is not :optional and fit.spelled > 0)
}

// What's left to it, if those are the first runs of their folders.
fn Contender.after_firsts(self, firsts: [Contender]) -> Contender {
  if @is_telling() { return self }
  first = firsts.first_where(each => each.has_same_folder(self)) else return self
  fits = @fits.filter(fit => first.best_fit(fit.file) is none)
  Contender { ..self, fits, is_second: true }
}

fn Contender.has_a_second(self, among: [Contender]) -> Bool {
  @fits.any(fit => @is_sign(fit))
    and among.map(each => each.after_firsts([self])).any(each => each.is_second and each.is_whole())
}

// A folder that doesn't come out with its two runs is tried with the telling description that won
// it, if that's a new one, and otherwise is one run.
fn compete_for_two(all: [Contender]) -> List<Contender> {
  telling = all.filter(each => each.is_telling())
  var firsts = telling.filter(each => {
    not telling.any(other => other.has_same_folder(each) and other.rank() > each.rank())
      and each.has_a_second(all)
  })

  var tried = firsts.map(first => (first.folder, first.instrument))
  loop {
    runs = compete(all.map(each => each.after_firsts(firsts)))
    next = runs.filter(run => {
      run.is_telling()
        and firsts.first_where(each => each.has_same_folder(run)) is some(first)
        and if first.instrument == run.instrument {
          run.has_a_second(runs)
        } else {
          not tried.has((run.folder, run.instrument))
        }
    })

    places = next.map(first => (first.folder, first.instrument))
    if places.sorted() == firsts.map(first => (first.folder, first.instrument)).sorted() {
      return runs
    }

    tried.append(places)
    firsts = next
  }
}

// Gives each file that no run holds back to the innermost contenders that gave it up, unless it's
// an inner run's extra.
fn with_unclaimed(left: [Contender], runs: [Contender], files: [Text]) -> List<Contender> {
  hosts = runs.filter(run => run.takes_extras()).map(run => run.folder)
  unclaimed = files.filter(file => not runs.any(run => run.has(file)))
  left.map(each => {
    returned = unclaimed.filter(file => {
      each.gave_up(file)
        and depth(host_of(file, hosts) else "") <= depth(each.folder)
        and not left.any(other => other.gave_up(file) and other.is_inside(each))
    })

    Contender { ..each, fits: each.fits + returned.filter_map(file => each.best_fit(file)) }
  })
}

fn Contender.has(self, file: Str) -> Bool { @fits.any(fit => fit.file == file) }

fn Contender.gave_up(self, file: Str) -> Bool { not @has(file) and @best_fit(file) is not none }

fn runs_among(all: [Contender], files: [Text]) -> List<Contender> {
  var left = all.map(each => each.after_giving_way(all))
  loop {
    runs = compete_for_two(left)
    returned = with_unclaimed(left, runs, files)
    heirs = returned.filter(each => not left.has(each)).map(each => each.folder)
    unsettled = heirs + runs.filter_map(run => run.dropped_into(runs))
    if unsettled.is_empty() { return runs }
    ready = unsettled.filter(outer => {
      not unsettled.any(inner => inner != outer and inner.starts_with(outer))
    })

    if heirs.any(folder => ready.has(folder)) {
      for at, each in returned {
        if ready.has(each.folder) { left[at] = each }
      }
    } else {
      for run in runs.filter(run => run.dropped_into(runs) is some(host) and ready.has(host)) {
        left = left.map(each => each.around_dropped(run.folder))
      }
    }
  }
}

// The inventory

data Listed {
  place: Text,
  instrument: Int,
  files: List<(Text, Int)>,  // each with its member, or with -1 if it's an extra
  empty: List<Text>,
  missing: List<Int>,
  inside: Text?,
  rivals: List<(Int, Bool)>,
}

fn in_order(runs: [Listed], loose: [Text]) -> Text {
  lines = runs.map(run => {
    "I{run.instrument} at {run.place} in {run.inside else "none"} has {run.files.sorted()}"
      + " with {run.empty.sorted()} empty, and lacks {run.missing}, and beat {run.rivals.sorted()}"
  })

  (lines.sorted() + loose.sorted()).join("\n")
}

fn folders_of(world: World) -> List<Text> {
  var folders = Set<Text>()
  for path in world.paths {
    for end in 0..path.size {
      if end == 0 or path[end - 1] == '/' { folders.add(path[..end]) }
    }
  }

  folders.keys()
}

// Once the runs have their files, an empty one only goes on filling an optional member.
fn Contender.without_empty_files(self, empty: [Text]) -> Contender {
  fits = @fits.filter(fit => {
    @description.lines[fit.member].role is :optional or not empty.has(fit.file)
  })

  Contender { ..self, fits }
}

fn modeled(world: World) -> Text {
  files = world.files_where(file => not file.is_link).sorted()
  runs = runs_among(contenders(world.lab, folders_of(world), files), files)
  firsts = runs.filter(run => run.takes_extras() and not run.is_second)
  hosts = firsts.map(run => run.folder)
  left = files.filter(file => not runs.any(run => run.has(file)))
  listed = runs.map(run => {
    extras = left.filter(file => firsts.has(run) and host_of(file, hosts) == run.folder)
    host = if run.is_second { some(run.folder) } else { host_of(run.folder + run.name, hosts) }
    filled = run.without_empty_files(world.files_where(file => file.is_empty))
    empty = run.fits.map(fit => fit.file).filter(file => not filled.has(file))
    Listed {
      place: "/{run.folder}{run.name}",
      instrument: run.instrument,
      files: filled.fits.map(fit => (fit.file, fit.member))
        + (extras + empty).map(file => (file, -1)),
      empty,
      missing: filled.missing(),
      inside: firsts
        .first_where(each => each.folder == host)
        .map(each => "I{each.instrument} at /{each.folder}"),
      rivals: run.rivals,
    }
  })

  links = world.files_where(file => file.is_link)
  in_order(listed, left.filter(file => host_of(file, hosts) is none) + links)
}

fn host_of(path: Str, hosts: [Text]) -> Text? {
  hosts.filter(host => host != path and path.starts_with(host)).max_by(host => host.size)
}

fn surveyed(world: World) -> Text {
  found = world.survey()
  inventory = found.inventory
  places = List.filled_by(inventory.runs.size, id => "/{found.run_path(id).trim_prefix("./")}")
  listed = List.filled_by(inventory.runs.size, id => Listed {
    place: places[id],
    instrument: inventory.runs[id].instrument,
    files: inventory.files[id].map(file => {
      (found.file_path(file), Int(inventory.holdings[file]?.member() else -1))
    }),
    empty: inventory.empty_members(id).map(file => found.file_path(file)),
    missing: inventory.missing[id].map(member => Int(member)),
    inside: inventory.runs[id].inside.map(
      host => "I{inventory.runs[host].instrument} at {places[host]}"
    ),
    rivals: inventory.runs[id].rivals.map(rival => (Int(rival.instrument), rival.is_tie)),
  })

  in_order(listed, inventory.loose.map(file => found.file_path(file)))
}

test "any lab's runs are found as a slow model finds them" (seed: u64) {
  for world in worlds.draw(seed, 16) {
    expect world.with_result(surveyed(world)) == world.with_result(modeled(world))
  }
}

test "so are they where many descriptions fit one folder" (seed: u64) {
  set_time_limit(120s)
  for world in worlds.draw_crowded(seed, 16) {
    expect world.with_result(surveyed(world)) == world.with_result(modeled(world))
  }
}

test "and where one run's name begins another's" (seed: u64) {
  set_time_limit(120s)
  drawn = worlds.draw_longer_names(seed, 14)
  for world in drawn + worlds.with_empty_files(seed, drawn[8..]) {
    expect world.with_result(surveyed(world)) == world.with_result(modeled(world))
  }
}

test "and where some files are empty" (seed: u64) {
  set_time_limit(120s)
  drawn = worlds.draw(seed, 12) + worlds.draw_crowded(seed, 10)
  for world in worlds.with_empty_files(seed, drawn) {
    expect world.with_result(surveyed(world)) == world.with_result(modeled(world))
  }
}

// This uses the model's matching, but none of its rules for nesting or competing.
test "the loose files have no run among them, unless its folder is another run's" (seed: u64) {
  for world in worlds.draw(seed, 16) {
    found = world.survey()
    places =
      List.filled_by(found.inventory.runs.size, id => "/{found.run_path(id).trim_prefix("./")}")
    files = world.files_where(file => not file.is_link)  // A link is in no run.
    loose = found.inventory.loose.map(file => found.file_path(file)).filter(path => files.has(path))
    overlooked = contenders(world.lab, folders_of(world), loose)
      .filter(each => each.name != "" or not places.has("/{each.folder}"))
      .map(each => "I{each.instrument} at /{each.folder}{each.name}")
    expect world.with_result("{overlooked}") == world.with_result("[]")
  }
}

// Whether the file's name alone shows that it could fill the pattern, in a run of that name.
pub fn looks_like(pattern: Str, run_name: Str, path: Str) -> Bool {
  last = pattern.cut_last('/').1 else pattern
  letters(last) > 0 and name_fits(last.replace(`{name}`, run_name), path.cut_last('/').1 else path)
}

test "a loose file that looks like a missing member is suggested, so the run isn't stripped" (
  seed: u64,
) {
  drawn = worlds.draw(seed, 16)
  for world in drawn + worlds.with_empty_files(seed, drawn) {
    found = world.survey()
    files = world.files_with_data()
    loose = found.inventory.loose.map(file => found.file_path(file)).filter(path => files.has(path))
    for id, run in found.inventory.runs {
      name = (run.place.shared_name else []).utf8_lossy()
      expect found.searches[id].map(search => search.member) == found.inventory.missing[id]
      for search in found.searches[id] {
        patterns = world.lab[run.instrument].lines[search.member].patterns
        pieces = loose.filter(path => patterns.any(pattern => looks_like(pattern, name, path)))
        suggested = search.suggestions.map(suggestion => found.piece_path(suggestion.piece))
        overlooked = pieces.filter(path => not suggested.has(path))
        expect world.with_result("{overlooked}") == world.with_result("[]")
        if not pieces.is_empty() { expect found.condition(id) is :split }
      }
    }
  }
}
