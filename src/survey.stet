// Puts the steps of a survey together, and names its parts for the reports.
import ./destinations { Destination }
import ./drive { Drive, FileId, Gap }
import ./fitting { fits_member }
import ./instruments { Instrument, InstrumentId, MemberId }
import ./inventory { Inventory, member_filled, times_in }
import ./pieces { Piece }
import ./settle { RunId, is_faithful }
import ./suggestions { Limit, MissingMember }

pub type Survey {
  pub readonly drive: Drive,
  pub readonly lab: List<Instrument>,
  pub readonly inventory: Inventory,
  pub readonly searches: List<List<MissingMember>>,        // for each run
  pub readonly rival_searches: List<List<MissingMember>>,  // the same, if its instrument is a guess
}
  claim @inventory.files.size == @inventory.runs.size
    and @inventory.missing.size == @inventory.runs.size
  claim is_faithful(@inventory.runs, @inventory.holdings, @drive, @lab)

  // Every file of the drive is listed exactly once, either in one run or as loose.
  claim every file in 0..@drive.files.size {
    times_in(@inventory.loose, file) + @inventory.files.sum(own => times_in(own, file)) == 1
  }

  // A run lists only files that are in its place, and that fit the members that they fill.
  claim every run, own in @inventory.files {
    every file in own {
      @inventory.holdings.get(file) is some(some(held))
        and @inventory.runs[run].can_hold(file, held, @drive, @lab)
    }
  }

  // Neither a piece from elsewhere nor an empty file stands in for a member: a run has each one
  // that it isn't said to lack.
  claim every id, run in @inventory.runs {
    run.instrument < @lab.size and every member, line in @lab[run.instrument].members {
      line.role == :optional
        or @inventory.missing[id].has(member)
        or any file in @inventory.files[id] {
          member_filled(@inventory.holdings, file) == member
            and fits_member(@drive, file, run.place, @lab[run.instrument], member)
            and file < @drive.files.size
            and @drive.files[file].size != 0
        }
    }
  }

pub fn Survey.new(take seen: Drive, take lab: List<Instrument>, limit: Limit) -> Survey {
  claim identical(result.drive, old seen) and identical(result.lab, old lab)

  // The runs and their files are as they were settled, whatever is suggested for them or for
  // rivals.
  claim identical(result.inventory, Inventory(settle.settle(old seen, old lab), old lab))

  listed = Inventory(settle.settle(seen, lab), lab)
  searches = suggestions.suggest(seen, lab, listed, limit)
  rival_searches = suggestions.suggest_for_rivals(seen, lab, listed, limit)
  Survey { drive: seen, lab, inventory: listed, searches, rival_searches }
}

pub table Condition | text: Str {
  complete          | "complete"
  split             | "incomplete, perhaps split"
  stripped          | "incomplete, stripped"
  unresolved        | "incomplete"  // no piece turned up, but part of the drive wasn't read
}

// A piece that a complete run needs too is no sign of a split.
pub fn Survey.condition(self, run: RunId) -> Condition {
  // No suggestion makes a run complete.
  claim (result == :complete) == (@inventory.missing[run].size == 0)

  // A piece is never said to be gone when it may be in a place that wasn't read.
  claim if result == :stripped { @drive.gaps.size == 0 }

  if @inventory.is_complete(run) { return :complete }
  if has_spare(@searches[run]) or has_spare(@rival_searches[run]) { return :split }
  if @drive.gaps.is_empty() { :stripped } else { :unresolved }
}

fn has_spare(searches: [MissingMember]) -> Bool {
  searches.any(missing => missing.suggestions.any(each => each.standing is not :in_complete))
}

// Reports count runs from 1.
pub fn number(run: RunId) -> Int { run + 1 }

pub fn Survey.instrument_of(self, run: RunId) -> read Instrument {
  @lab[@inventory.runs[run].instrument]
}

// The files that fill its required members and companions.
pub fn Survey.needed_files(self, run: RunId) -> List<FileId> {
  @inventory.files[run].filter(file => @inventory.is_needed(file, @lab))
}

// Whether files of this run may be among those that weren't read.
pub fn Survey.is_partly_unread(self, run: RunId) -> Bool {
  place = @inventory.runs[run].place
  folder = @drive.folders[place.folder]
  if place.is_folder() { folder.has_gap_below } else { folder.has_gap }
}

pub fn Survey.run_path(self, run: RunId) -> Text {
  place = @inventory.runs[run].place
  printable_path(@drive.folder_path(place.folder) + (place.shared_name else []))
}

pub fn Survey.file_path(self, file: FileId) -> Text { printable_path(@drive.file_path(file)) }

pub fn Survey.piece_path(self, piece: Piece) -> Text { printable_path(piece.path(@drive)) }

pub fn Survey.destination_path(self, to: Destination) -> Text { printable_path(to.path(@drive)) }

pub fn Survey.gap_path(self, gap: Gap) -> Text { printable_path(@drive.gap_path(gap)) }

// Returns the member's patterns, with the run's name filled in.
pub fn Survey.member_text(self, run: RunId, instrument: InstrumentId, member: MemberId) -> Text {
  text = printable(@lab[instrument].members[member].text)
  name = @inventory.runs[run].place.shared_name else return text
  text.replace(`{name}`, printable(name))
}

fn printable_path(path: [u8]) -> Text {
  if path.is_empty() { "./" } else { printable(path) }
}

// Writes as \xNN each byte that isn't UTF-8, or that could break a line or steer a terminal. A
// backslash is written that way too, so that no two names look the same.
pub fn printable(name: [u8]) -> Text {
  var text = "", at = 0
  while at < name.size {
    if name.decode_char(at) is some((c, size)) and c != '\\' and not c.is_unsafe_to_print() {
      text.push_char(c)
      at += size
    } else {
      text.add("\\x{Int(name[at]).hex(2)}")
      at += 1
    }
  }

  text
}

test printable {
  "Probe é 1.d".bytes     => "Probe é 1.d"
  "a\nb\t\u{1b}[2J".bytes => `a\x0ab\x09\x1b[2J`
  `a\x0a`.bytes           => `a\x5cx0a`
  "\u{202e}".bytes        => `\xe2\x80\xae`
  [0xe9, '.', 'd']        => `\xe9.d`
}
