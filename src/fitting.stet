// What it means for a file to be in a run's place and to fit one of its members. Only claims use
// this. It goes up from the file, by the folders that the walk found around it.
import ./candidates { Place }
import ./drive { Drive }
import ./instruments { Choice, Instrument }
import ./patterns { Glob, NamePattern, PathPattern }

pub spec fn fits_member(
  seen: Drive,
  file: Int,
  place: Place,
  instrument: Instrument,
  member: Int,
) -> Bool {
  opaque
  match instrument.layout {
    :folder(name, choices) => {
      place.shared_name is none
        and has_name(seen, place.folder, name)
        and fits_a_path(seen, file, place.folder, choices, member)
    }
    :shared_name(choices) => {
      place.shared_name is some(name)
        and fits_a_name(seen, file, place.folder, name, choices, member)
    }
  }
}

// Only an optional member can be filled by an empty file.
pub spec fn can_fill(
  seen: Drive,
  file: Int,
  place: Place,
  instrument: Instrument,
  member: Int,
) -> Bool {
  fits_member(seen, file, place, instrument, member)
    and 0 <= file < seen.files.size
    and 0 <= member < instrument.members.size
    and (instrument.members[member].role == :optional or seen.files[file].size != 0)
}

// Whether it's empty, and fits a required member or companion.
pub spec fn is_empty_member(seen: Drive, file: Int, place: Place, instrument: Instrument) -> Bool {
  0 <= file < seen.files.size
    and seen.files[file].size == 0
    and any id, member in instrument.members {
      member.role != :optional and fits_member(seen, file, place, instrument, id)
    }
}

// Any other extra only has to be somewhere in the run's folder.
pub spec fn can_be_extra(seen: Drive, file: Int, place: Place) -> Bool {
  is_plain_file(seen, file)
    and place.shared_name is none
    and seen.is_within(seen.files[file].folder, place.folder)
}

pub spec fn fits_a_path(
  seen: Drive,
  file: Int,
  folder: Int,
  choices: [Choice<PathPattern>],
  member: Int,
) -> Bool {
  any choice in choices {
    choice.member == member and is_at_path(seen, file, folder, choice.pattern)
  }
}

pub spec fn fits_a_name(
  seen: Drive,
  file: Int,
  folder: Int,
  name: [u8],
  choices: [Choice<NamePattern>],
  member: Int,
) -> Bool {
  is_plain_file(seen, file) and seen.files[file].folder == folder and any choice in choices {
    choice.member == member and choice.pattern.spells(name, seen.files[file].name)
  }
}

pub spec fn is_plain_file(seen: Drive, file: Int) -> Bool {
  0 <= file < seen.files.size and seen.files[file].kind is :file
}

pub spec fn has_name(seen: Drive, folder: Int, name: Glob) -> Bool {
  0 <= folder < seen.folders.size and name.accepts(seen.folders[folder].name)
}

pub spec fn is_at_path(seen: Drive, file: Int, start: Int, pattern: PathPattern) -> Bool {
  is_plain_file(seen, file)
    and if pattern.file is some(name) {
      name.accepts(seen.files[file].name)
        and leads_to(seen, start, pattern.folders, seen.files[file].folder)
    } else {
      leads_to_or_above(seen, start, pattern.folders, seen.files[file].folder)
    }
}

// Whether going down from `start`, by one folder for each step, can end in `folder`.
pub spec fn leads_to(seen: Drive, start: Int, steps: [Glob], folder: Int) -> Bool {
  last = steps.last() else return folder == start
  has_name(seen, folder, last)
    and seen.folders[folder].parent is some(parent)
    and leads_to(seen, start, steps[..steps.size - 1], parent)
}

pub spec fn leads_to_or_above(seen: Drive, start: Int, steps: [Glob], folder: Int) -> Bool {
  decreases folder

  if leads_to(seen, start, steps, folder) { return true }
  0 <= folder < seen.folders.size
    and seen.folders[folder].parent is some(parent)
    and parent < folder
    and leads_to_or_above(seen, start, steps, parent)
}
