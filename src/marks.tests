// The tests write a drive as paths with marks. After a path, ~ makes it a link, ! makes it empty,
// and then @N says that it was written at second N. A path that ends in / is a folder's.

pub data Marked { path: Text, is_link: Bool, is_empty: Bool, modified: Int? }

pub fn read_marks(word: Str) -> Marked {
  (rest, time) = word.cut('@')
  Marked {
    path: rest.trim_suffix("~").trim_suffix("!"),
    is_link: rest.ends_with("~"),
    is_empty: rest.ends_with("!"),
    modified: time?.to_int(),
  }
}

pub fn bare(word: Str) -> Text { read_marks(word).path }

// The same path, for a file that is or isn't empty. A link stays as it is.
pub fn with_emptiness(word: Str, is_empty: Bool) -> Text {
  file = read_marks(word)
  mark = if file.is_link { "~" } else if is_empty { "!" } else { "" }
  "{file.path}{mark}{file.modified.map(time => "@{time}") else ""}"
}

test with_emptiness {
  "a/b", true     => "a/b!"
  "a/b@-7", true  => "a/b!@-7"
  "a/b!@7", false => "a/b@7"
  "a/b~@7", true  => "a/b~@7"
}
