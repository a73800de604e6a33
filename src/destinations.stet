// Says where a piece has to go, to be a run's member.
import ./candidates { Place }
import ./drive { Drive, FolderId }
import ./instruments { Instrument, MemberId, patterns_of }
import ./patterns { Glob, Name, NamePattern }
import ./pieces { shared_name_key }

pub data Destination {
  folder: FolderId,              // the last folder on the way that's already there
  new_folders: List<Name> = [],  // those that have to be made below it
  name: Name,
}

// The member has to name one file, and the piece has to be one that's suggested for it.
pub fn of(
  piece: Name,
  place: Place,
  instrument: Instrument,
  member: MemberId,
  seen: Drive,
) -> Destination {
  match instrument.layout {
    :shared_name(choices) => {
      run_name = place.shared_name else panic("this instrument's runs have a shared name")
      name = renamed(piece, patterns_of(choices, member), run_name)
      Destination { folder: place.folder, name }
    }
    :folder(_, choices) => {
      paths = patterns_of(choices, member)
      path = paths.first_where(each => each.file is some(name) and name.matches(piece))
        else panic("a piece fits one of its member's patterns")
      (folder, depth) = follow(seen, place.folder, path.folders)
      new_folders = path.folders[depth..].map(step => Name(step.text))
      Destination { folder, new_folders, name: piece }
    }
  }
}

fn renamed(piece: Name, choices: [NamePattern], run_name: [u8]) -> Name {
  for pattern in choices {
    for own in pattern.run_names(piece) {
      if shared_name_key(own) == shared_name_key(run_name) {
        return pattern.renamed(piece, own, run_name)
      }
    }
  }

  panic("a piece fits one of its member's patterns, with the run's name")
}

// Goes as far down the path as there are folders, and returns the last with its depth in the path.
// Of those that differ only in case, one that's spelled as the path is comes first.
fn follow(seen: Drive, start: FolderId, path: [Glob]) -> (FolderId, Size) {
  var reached: List<FolderId> = [start]
  for depth, step in path {
    next = reached
      .flat_map(folder => seen.folders[folder].folders)
      .filter(inner => step.matches(seen.folders[inner].name))
    if next.is_empty() { return (reached[0], depth) }
    reached = next.sorted_by(inner => seen.folders[inner].name.bytes != step.text.bytes)
  }

  (reached[0], path.size)
}

pub fn Destination.path(self, seen: Drive) -> List<u8> {
  var path = seen.folder_path(@folder)
  for folder in @new_folders {
    path.extend(folder.bytes)
    path.push('/')
  }

  path + @name.bytes
}
