// The patterns in an instrument's description. They're matched against names as Linux has them,
// which are bytes, and they ignore ASCII case, since most instruments write from Windows.
import glob
import ./naming { Naming }

pub table Problem | message: Str {
  empty           | "a pattern is empty"
  backslash       | "write / between folders, and not \\"
  bad_path        | "a path can't begin with /, or have //, . or .. in it"
  double_star     | "there's no **: end a folder's name with / to take all that's below it"
  misplaced_name  | "braces are only for one \{name}, in an instrument that has no folder line"
  no_name         | "without a folder line, each member needs \{name}, as in \{name}.raw"
  slash           | "only the members of a folder can have a / in them"
  unclear_name    | "a wildcard can't come before \{name} or straight after it"
}

const wildcards = ascii_set("*?")
const braces = ascii_set(`{}`)

// A pattern for one name, in which * is any text and ? is any one character.
pub type Glob {
  pub readonly text: Text,  // as the lab wrote it
  lowered: Text,
  pub readonly spelled: Size,  // how many of its characters aren't wildcards
}

pub fn Glob.read(text: Str) -> Glob {
  if text.is_empty() { fail Problem.empty }
  Glob.read_part(text)
}

fn Glob.read_part(text: Str) -> Glob {
  if text.has('\\') { fail Problem.backslash }
  if text.has('/') { fail Problem.slash }
  if text.contains("**") { fail Problem.double_star }
  if text.find_in(braces) is not none { fail Problem.misplaced_name }
  spelled = text.char_list().count(c => c is not '*' | '?')
  Glob { text, lowered: text.lower_ascii(), spelled }
}

pub fn Glob.has_wildcard(self) -> Bool { @lowered.find_in(wildcards) is not none }

// As in a shell, only a dot matches a leading dot. That keeps out the ._NAME files that a Mac
// leaves beside each file that it touches.
pub fn Glob.matches(self, name: Name) -> Bool {
  claim if result { @accepts(name) }

  if name.is_hidden() and not @lowered.starts_with(".") { return false }
  glob.matches_wildcard(@lowered, name.lowered)
}

pub spec fn Glob.accepts(self, name: Name) -> Bool { glob.matches_wildcard(@lowered, name.lowered) }

// The name of a file or a folder.
pub type Name { pub readonly bytes: List<u8>, lowered: List<u8> }
  claim @lowered == @bytes.lower_ascii()

pub fn Name.new(bytes: [u8]) -> Name { Name { bytes, lowered: bytes.lower_ascii() } }

pub fn Name.is_hidden(self) -> Bool { @bytes.starts_with(".") }

// Where a member is in its run's folder, such as `pdata/*/procs`.
pub data PathPattern {
  folders: List<Glob>,
  file: Glob?,  // none if the pattern ends in a slash, and so takes every file below its folder
}

pub fn PathPattern.read(text: Str) -> PathPattern {
  if text.is_empty() { fail Problem.empty }
  var folders = List<Glob>()
  for part in text.trim_suffix("/").split('/') {
    if part is "" | "." | ".." { fail Problem.bad_path }
    folders.push(Glob.read(part))
  }

  file = if text.ends_with("/") { none } else { folders.pop() }
  PathPattern { folders, file }
}

// How many characters of a file's own name the pattern spells out.
fn PathPattern.exactness(self) -> Size { @file?.spelled else 0 }

pub fn PathPattern.spelled(self) -> Int { @folders.sum(folder => folder.spelled) + @exactness() }

// Whether it has no wildcard, and isn't a folder.
pub fn PathPattern.names_one_file(self) -> Bool {
  @file is some(name) and not name.has_wildcard() and @named_folders() == @folders.size
}

pub fn PathPattern.named_folders(self) -> Size {
  @folders.find_where(folder => folder.has_wildcard()) else @folders.size
}

// How many names down the path the last one is that the pattern spells out any of. That's 1 for
// `pdata/`, 3 for `pdata/*/proc?` and 0 for `*/`.
pub fn PathPattern.spelled_depth(self) -> Size {
  if @exactness() > 0 { return @folders.size + 1 }
  @folders.find_last_where(folder => folder.spelled > 0).map(at => at + 1) else 0
}

// How it names its files, if it starts from a folder at that depth in the drive.
pub fn PathPattern.naming(self, start_depth: Int) -> Naming {
  Naming { exactness: @exactness(), depth: start_depth + @spelled_depth() }
}

// One of several files that share a name, such as `{name}.wiff.scan`.
pub type NamePattern { before: Glob, after: Glob }

pub fn NamePattern.read(text: Str) -> NamePattern {
  if text.is_empty() { fail Problem.empty }
  (start, some(end)) = text.cut_text(`{name}`) else fail Problem.no_name
  pattern = NamePattern { before: Glob.read_part(start), after: Glob.read_part(end) }
  if pattern.before.has_wildcard() or end.find_in(wildcards) == 0 { fail Problem.unclear_name }
  pattern
}

pub fn NamePattern.spelled(self) -> Int { @before.spelled + @after.spelled }

pub fn NamePattern.names_one_file(self) -> Bool { not @after.has_wildcard() }

// The file's name with another run's name in it. `own` has to be one of its `run_names`.
pub fn NamePattern.renamed(self, file: Name, own: [u8], other: [u8]) -> Name {
  start = @before.lowered.size
  Name(concat([file.bytes[..start], other, file.bytes[start + own.size..]]))
}

// How it names its files, in a folder at that depth in the drive.
pub fn NamePattern.naming(self, folder_depth: Int) -> Naming {
  Naming { exactness: @spelled(), depth: folder_depth + Int(@spelled() > 0) }
}

// Whether the file's name is this pattern, with exactly that run name in place of {name}.
pub spec fn NamePattern.spells(self, run_name: [u8], file: Name) -> Bool {
  (start, end) = (@before.lowered.size, @before.lowered.size + run_name.size)
  start < end <= file.bytes.size
    and end <= file.lowered.size
    and file.lowered.starts_with(@before.lowered)
    and file.bytes[start..end] == run_name
    and glob.matches_wildcard(@after.lowered, file.lowered[end..])
}

// Returns each run name with which the pattern matches the file. There can be several, since
// `{name}_*.csv` reads a_b_c.csv as a member of a, or of a_b.
pub fn NamePattern.run_names(self, file: Name) -> List<List<u8>> {
  claim every name in result { @spells(name, file) }

  var names = List<List<u8>>()
  start = @before.lowered.size
  if (start == 0 and file.is_hidden()) or not file.lowered.starts_with(@before.lowered) {
    return names
  }

  after = @after.lowered
  for end in start + 1..=file.lowered.size {
    rest = file.lowered[end..]
    if rest.first() == after.bytes.first() and glob.matches_wildcard(after, rest) {
      names.push(file.bytes[start..end])
    }
  }

  names
}
