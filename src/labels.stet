// Says what a piece is doing where it is, from the point of view of a run that lacks it.
import ./drive { Drive, FileId, FolderId }
import ./instruments { Instrument, InstrumentId, MemberId }
import ./inventory { Inventory }
import ./naming { Naming }
import ./pieces { Piece }
import ./seekers { Seeker }
import ./settle { RunId }

// What a piece is doing where it is. A folder with several kinds of file has the last that applies.
pub type Standing =
  | optional       // it's a member of a complete run that would still be complete without it
  | stray          // it's loose, or in a run only by where it is or by a vaguer pattern
  | in_incomplete  // it's a member of an incomplete run
  | in_complete    // a complete run requires it, and may be what this run was copied from

// The search for one member of one instrument.
pub data Search {
  seen: read Drive,
  lab: [Instrument],
  listed: read Inventory,
  instrument: InstrumentId,
  member: MemberId,
}

pub data Label {
  standing: Standing,
  // If the piece fills this very member in an incomplete run, the members that that run lacks.
  lacking: List<MemberId>? = none,
}

// Whether the piece is this very member of an incomplete run, which lacks all of the needed members
// that another run has.
pub fn Label.is_other_part_of(self, present: [MemberId]) -> Bool {
  @lacking is some(lacking) and present.all(member => lacking.has(member))
}

// Returns the piece's label, with the file that it's taken from.
pub fn Search.judge(self, piece: Piece) -> (FileId, Label)? {
  @files_of(piece)
    .filter_map(file => @label(piece, file).map(label => (file, label)))
    .max_by(((file, label)) => (Int(label.standing), label.lacking is not none, -file))
}

// Runs that are in a folder are no part of it, since they'd keep their files if it were put back.
fn Search.files_of(self, piece: Piece) -> List<FileId> {
  folder = piece.folder else return [piece.file]
  pieces.files_below(@seen, folder).filter(file => not @is_in_a_run_within(file, folder))
}

// Both folders are around the file, so the inner one has the greater id.
fn Search.is_in_a_run_within(self, file: FileId, folder: FolderId) -> Bool {
  @listed.holdings[file] is some(holding) and @listed.runs[holding.run].place.folder >= folder
}

// Labels a piece by one of its files. Returns none if that's known to be some other member of this
// instrument.
fn Search.label(self, piece: Piece, file: FileId) -> Label? {
  // A run is called stripped if complete runs need all the pieces, so that has to be true of them.
  claim if result?.standing == :in_complete {
    @listed.holdings[file] is some(held)
      and held.kind is :member(member, _)
      and @lab[@listed.runs[held.run].instrument].members[member].role != :optional
      and @listed.missing[held.run].size == 0
  }

  stray = Label { standing: :stray }
  holding = @listed.holdings[file] else return stray
  :member(member, naming) = holding.kind else return stray
  instrument = @listed.runs[holding.run].instrument
  is_needed = @listed.is_needed(file, @lab)
  is_the_member = instrument == @instrument and member == @member
  if not is_the_member {
    // A pattern such as `pdata/`, or an optional `*.xml`, takes in pieces that are dropped there.
    if not naming.reaches(piece.naming) { return stray }
    if not is_needed and not naming.covers(piece.naming) { return stray }
    if instrument == @instrument and @is_rightly_held(piece, holding.run, naming) { return none }
  }

  if @listed.is_complete(holding.run) {
    return Label { standing: if is_needed { :in_complete } else { :optional } }
  }

  lacking = if is_the_member { some(@listed.missing[holding.run]) } else { none }
  Label { standing: :in_incomplete, lacking }
}

// Whether a piece that fills another of this instrument's members is rightly taken for that one.
// s_meta.csv may be the `{name}.csv` of a run named s_meta, and yet the `{name}_meta.csv` of s.
fn Search.is_rightly_held(self, piece: Piece, run: RunId, naming: Naming) -> Bool {
  match @lab[@instrument].layout {
    :shared_name(_) => piece.name_key == pieces.run_name_key(@seen, @listed.runs[run].place)
    :folder(_, _) => naming.covers(piece.naming)
  }
}

// The same, for a piece that would fill another member if the seeker were this instrument's run.
pub fn Search.would_be_rightly_held(self, piece: Piece, seeker: Seeker) -> Bool {
  seeker.supposed_members.has(piece.file) and @files_of(piece).all(file => {
    seeker.supposed_members.get(file) is some(naming) and naming.covers(piece.naming)
  })
}
