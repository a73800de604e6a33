// How exactly a pattern names a file. Patterns of different runs can be compared by it, since it
// goes by the drive, and not by the folder that each pattern starts from.

// Namings are in order of exactness, and then of depth.
pub data Naming {
  exactness: Int,  // how many characters of the file's own name the pattern spells out
  // The depth in the drive of the last name that it spells out any of. If it's all wildcards, this
  // is that of the folder that it starts from.
  depth: Int,
}

pub Naming is Ordered

// Whether it spells out something as far down the file's path as the other does. `pdata/` doesn't
// reach as far as `*.xml`, so it takes in whatever is dropped there.
pub fn Naming.reaches(self, other: Naming) -> Bool { @depth >= other.depth }

// Whether it says as much as the other, about the file's own name too.
pub fn Naming.covers(self, other: Naming) -> Bool {
  @reaches(other) and @exactness >= other.exactness
}
