// The lab's descriptions of its instruments, and the file that they're written in.
import ./patterns { Glob, NamePattern, PathPattern }

pub type InstrumentId = Size  // a position in the list of instruments
pub type MemberId = Size      // a position in an instrument's members

// A run is complete if it has each *needed* member. A companion is needed as a required member is,
// but it's too common a kind of file to be a sign of a run.
pub table Role | is_needed: Bool | marks_a_run: Bool {
  required     | true            | true
  companion    | true            | false
  optional     | false           | false
}

pub data Member {
  role: Role,
  text: Text,  // the patterns as the lab wrote them
}

// One of the patterns that a member may match.
pub data Choice<P> { member: MemberId, pattern: P }

pub type Layout =
  | folder(name: Glob, choices: List<Choice<PathPattern>>)
  | shared_name(choices: List<Choice<NamePattern>>)

pub data Instrument { name: Text, members: List<Member>, layout: Layout }

// Its required members and its companions.
pub fn Instrument.needed(self) -> List<MemberId> {
  var needed = List<MemberId>()
  for id, member in @members {
    if member.role.is_needed { needed.push(id) }
  }

  needed
}

// Whether none of the member's patterns has a wildcard or is a folder.
pub fn Instrument.names_one_file(self, member: MemberId) -> Bool {
  match @layout {
    :folder(_, choices) => patterns_of(choices, member).all(pattern => pattern.names_one_file())
    :shared_name(choices) => patterns_of(choices, member).all(pattern => pattern.names_one_file())
  }
}

pub fn patterns_of<P: Copy>(choices: [Choice<P>], member: MemberId) -> List<P> {
  choices.filter(choice => choice.member == member).map(choice => choice.pattern)
}

pub data Mistake { line: Int, message: Text }

data Line { number: Int, keyword: Str, value: Str }
data Section { number: Int, name: Str, lines: List<Line> }

// Reads sections such as this one.
//
//     [Bruker NMR]
//     folder   *
//     required acqus
//     required fid | ser
pub fn parse(text: Str) -> List<Instrument> {
  var instruments = List<Instrument>(), names = Set<Text>()
  for section in split_sections(text) {
    if not names.add(section.name) {
      fail Mistake { line: section.number, message: "there's already an instrument of this name" }
    }

    instruments.push(parse_section(section))
  }

  if instruments.is_empty() {
    fail Mistake { line: 1, message: "no instrument is described" }
  }

  instruments
}

fn split_sections(text: Str) -> List<Section> {
  var sections = List<Section>()
  for index, untrimmed in text.trim_prefix("\u{feff}").lines() {
    number = index + 1
    line = untrimmed.trim()
    if line.is_empty() or line.starts_with("#") { continue }
    if line.strip_prefix("[")?.strip_suffix("]") is some(name) and not name.is_blank() {
      sections.push(Section { number, name: name.trim(), lines: [] })
      continue
    }

    edit section = sections.last()
      else fail Mistake { line: number, message: "expected an instrument's name, as in [Thermo]" }
    end = line.find_in(blanks) else line.size
    next = Line { number, keyword: line[..end], value: line[end..].trim() }
    if next.keyword == "folder" or Role.from_name(next.keyword) is not none {
      if has_comment(line) { fail next.mistake("a comment needs a line of its own") }
      next.refuse_invisible_ends()
    }

    section.lines.push(next)
  }

  sections
}

const blanks = ascii_set(" \t")

// Any other # is part of a name, as in `{name} #*.csv`.
fn has_comment(line: Str) -> Bool {
  any at in 1..line.size {
    line[at] == '#'
      and blanks.has(line[at - 1])
      and (line.get(at + 1) is not some(next)
        or blanks.has(next)
        or next.is_letter()
        or next == '#')
  }
}

// Text that's pasted from a web page may have spaces that `trim` leaves, and that no name has.
fn Line.refuse_invisible_ends(self) {
  for pattern in @value.split('|') {
    chars = pattern.trim().char_list()
    for (side, end) in [("begins", chars.first()), ("ends", chars.last())] {
      if end is some(c) and is_invisible(c) {
        fail @mistake("a pattern {side} with an invisible U+{Int(c).hex(4).upper_ascii()}")
      }
    }
  }
}

fn is_invisible(c: Char) -> Bool {
  (c.is_space() and Int(c) > 0x7f) or c is '\u{200b}' | '\u{feff}'
}

fn parse_section(section: Section) -> Instrument {
  var instrument = Instrument { name: section.name, members: [], layout: parse_layout(section) }
  var seen = Set<Text>()
  for line in section.lines {
    if line.keyword == "folder" { continue }
    role = Role.from_name(line.keyword)
      else fail line.mistake("expected folder, required, companion or optional")
    choices = line.value.split('|').map(choice => choice.trim())
    for choice in choices {
      // A file fills only one member, so the second of two that are alike would always be missing.
      if not seen.add(choice.lower_ascii()) { fail line.mistake("this pattern is listed twice") }
      instrument.layout.add(instrument.members.size, choice) catch problem {
        fail line.mistake(problem.message)
      }
    }

    instrument.members.push(Member { role, text: choices.join(" | ") })
  }

  if not instrument.members.any(member => member.role.marks_a_run) {
    fail Mistake { line: section.number, message: "this instrument has no required line" }
  }

  instrument
}

// Returns the section's layout, with no choices in it yet.
fn parse_layout(section: Section) -> Layout {
  lines = section.lines.filter(line => line.keyword == "folder")
  if lines.get(1) is some(second) {
    fail second.mistake("an instrument has only one folder line")
  }

  line = lines.first() else return :shared_name([])
  if line.value.has('|') { fail line.mistake("a folder line has only one pattern") }
  name = Glob.read(line.value.trim_suffix("/")) catch problem { fail line.mistake(problem.message) }
  :folder(name, [])
}

fn Layout.add(edit self, member: MemberId, text: Str) {
  match edit self {
    :folder(_, choices) => choices.push(Choice { member, pattern: PathPattern.read(text) })
    :shared_name(choices) => choices.push(Choice { member, pattern: NamePattern.read(text) })
  }
}

fn Line.mistake(self, message: Str) -> Mistake { Mistake { line: @number, message } }
