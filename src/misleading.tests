// Checks on drawn labs that the search for pieces doesn't mislead, by leaving out a real piece or
// by offering a false one. It doesn't go by the rules of the search.
import ./model { letters, looks_like, name_fits }
import ./suggestions { Suggestion }
import ./survey { Survey }
import ./worlds { World, place_for, needed_files }

// A member that a run lacks.
data Want { run: Size, patterns: List<Text>, suggestions: List<Suggestion> }

fn wants(world: World, found: Survey) -> List<Want> {
  var all = List<Want>()
  for id, run in found.inventory.runs {
    for search in found.searches[id] {
      patterns = world.lab[run.instrument].lines[search.member].patterns
      all.push(Want { run: id, patterns, suggestions: search.suggestions })
    }
  }

  all
}

fn names_in(path: Str) -> List<Str> { path.trim_suffix("/").split('/').list() }

fn last_name(path: Str) -> Str { names_in(path).last() else panic("a split has a part") }

// Whether the path has a name that the pattern spells out some of, as far from its end.
fn shares_a_name(pattern: Str, path: Str) -> Bool {
  (steps, names) = (names_in(pattern).reversed(), names_in(path).reversed())
  any at, step in steps {
    letters(step) > 0 and at < names.size and name_fits(step, names[at])
  }
}

test "a folder's run is only offered what has a name that it's looking for" (seed: u64) {
  for world in worlds.draw(seed, 16) {
    found = world.survey()
    for want in wants(world, found) {
      if not found.inventory.runs[want.run].place.is_folder() { continue }
      unrelated = want.suggestions
        .map(suggestion => found.piece_path(suggestion.piece))
        .filter(path => not want.patterns.any(pattern => shares_a_name(pattern, path)))
      expect world.with_result("{unrelated}") == world.with_result("[]")
    }
  }
}

// Whether a run has the file by its full name, or is complete and has it as a required member.
fn is_spoken_for(world: World, found: Survey, file: Int) -> Bool {
  held = found.inventory.holdings[file] else return false
  line = world.lab[found.inventory.runs[held.run].instrument].lines[held.member() else return false]
  line.patterns.any(pattern => last_name(pattern) == last_name(found.file_path(file)))
    or (line.role.is_needed and found.inventory.is_complete(held.run))
}

// Whether its name leaves no doubt that the file could be the member that's wanted.
fn is_a_sure_piece(world: World, found: Survey, want: Want, file: Int) -> Bool {
  (run, path) = (found.inventory.runs[want.run], found.file_path(file))
  if run.place.shared_name is some(name) {
    lines = world.lab[run.instrument].lines.filter(line => {
      line.patterns.any(pattern => looks_like(pattern, name.utf8_lossy(), path))
    })

    return lines.map(line => line.patterns) == [want.patterns]
  }

  want.patterns.any(pattern => not pattern.ends_with("/") and last_name(pattern) == last_name(path))
    and not is_spoken_for(world, found, file)
}

test "a file with just the name that's missing is offered, whatever it passes for" (seed: u64) {
  for world in worlds.draw(seed, 16) {
    found = world.survey()
    for want in wants(world, found) {
      offered = want.suggestions.map(suggestion => found.piece_path(suggestion.piece))
      overlooked = List
        .filled_by(found.drive.files.size, file => file)
        .filter(file => found.drive.files[file].kind is :file)
        .filter(file => is_a_sure_piece(world, found, want, file))
        .map(file => found.file_path(file))
        .filter(path => not offered.has(path))
      expect world.with_result("{overlooked}") == world.with_result("[]")
    }
  }
}

// The plain files below a folder, apart from hidden ones.
fn files_below(found: Survey, folder: Str) -> List<Int> {
  List.filled_by(found.drive.files.size, file => file).filter(file => {
    found.drive.files[file].kind is :file
      and found.file_path(file).strip_prefix(folder) is some(rest)
      and not "/{rest}".contains("/.")
  })
}

fn is_in_a_run_within(found: Survey, file: Int, folder: Str) -> Bool {
  found.inventory.holdings[file] is some(held) and found.run_path(held.run).starts_with(folder)
}

test "a folder that's offered has more in it than runs of their own" (seed: u64) {
  for world in worlds.draw(seed, 16) {
    found = world.survey()
    hollow = wants(world, found)
      .flat_map(want => want.suggestions.map(suggestion => found.piece_path(suggestion.piece)))
      .filter(path => path.ends_with("/"))
      .filter(path => files_below(found, path).all(file => is_in_a_run_within(found, file, path)))
    expect world.with_result("{hollow}") == world.with_result("[]")
  }
}

test "a folder with a missing member's name and a loose file in it is offered" (seed: u64) {
  for world in worlds.draw(seed, 16) {
    found = world.survey()
    folders = List
      .filled_by(found.drive.folders.size, id => found.drive.folder_path(id).utf8_lossy())
      .filter(path => not path.is_empty())
      .filter(path => files_below(found, path).any(file => found.inventory.loose.has(file)))
    for want in wants(world, found) {
      names = want.patterns.filter(pattern => pattern.ends_with("/") and letters(pattern) > 0)
      overlooked = folders.filter(path => {
        names.any(pattern => name_fits(last_name(pattern), last_name(path)))
          and not want.suggestions.any(suggestion => found.piece_path(suggestion.piece) == path)
      })

      expect world.with_result("{overlooked}") == world.with_result("[]")
    }
  }
}

test "runs that hold nothing but their own members have no strays to offer" (seed: u64) {
  for drawn in worlds.draw(seed, 16) {
    for first, whole in drawn.lab {
      for second, stripped in drawn.lab {
        paths = needed_files(whole, "1") + needed_files(stripped, "2")[1..]
        world = World { ..drawn, paths }
        found = world.survey()

        // If the files are read as some other runs, they may well be strays in those.
        runs = List.filled_by(found.inventory.runs.size, id => {
          (Int(found.inventory.runs[id].instrument), found.run_path(id))
        })

        if runs != [(first, place_for(whole, "1")), (second, place_for(stripped, "2"))] { continue }
        strays = wants(world, found)
          .flat_map(want => want.suggestions.filter(each => each.standing is :stray))
          .filter(each => found.inventory.holdings[each.piece.file]?.member() is not none)
          .map(each => found.piece_path(each.piece))
        expect world.with_result("{strays}") == world.with_result("[]")
      }
    }
  }
}
