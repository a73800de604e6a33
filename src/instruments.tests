test "both layouts are read, from a file that was saved on Windows" {
  text = "\u{feff}# The NMR room\r\n[ Bruker NMR ]\r\nrequired\tfid|ser\r\n\r\nfolder *\r\n"
    + "optional audit trail.txt\r\n[Sciex]\r\nrequired \{name}.wiff\r\ncompanion \{name}.xml"
  instruments = parse(text)
  expect instruments.map(instrument => instrument.name) == ["Bruker NMR", "Sciex"]
  expect instruments[0].members == [
    Member { role: :required, text: "fid | ser" },
    Member { role: :optional, text: "audit trail.txt" },
  ]
  expect instruments[0].layout is :folder(_, choices) and choices.map(c => c.member) == [0, 0, 1]
  expect instruments[1].members.map(member => member.role) == [:required, :companion]
  expect instruments[1].layout is :shared_name(_)
}

// Each ; in the text stands for a line break.
fn mistake_in(text: Str) -> Text {
  _ = parse(text.replace(";", "\n")) catch e { return "{e.line}: {e.message}" }
  "none"
}

test mistake_in {
  "# nothing"                               => "1: no instrument is described"
  "required fid"                            => "1: expected an instrument's name, as in [Thermo]"
  "[];required fid"                         => "1: expected an instrument's name, as in [Thermo]"
  "[A];folder *;needs fid"                  => "3: expected folder, required, companion or optional"
  "[A];folder *;required"                   => "3: a pattern is empty"
  "[A];folder *;required fid |"             => "3: a pattern is empty"
  "[A];folder;required fid"                 => "2: a pattern is empty"
  "[A];folder *;folder *.d"                 => "3: an instrument has only one folder line"
  "[A];folder *.d | *.raw"                  => "2: a folder line has only one pattern"
  "[A];folder *;companion fid;optional ser" => "1: this instrument has no required line"
  "[A];folder *;required fid;optional FID"  => "4: this pattern is listed twice"
  "[A];folder *;required fid;[A]"           => "4: there's already an instrument of this name"
  "[A];required fid"                        => `2: without a folder line, each member needs {name}, as in {name}.raw`
  "[A];folder *.d/;required fid"            => "none"
}

const commented: List<Text> = [
  "folder *.d",
  "required log | *.ch",
  "companion par",
  "optional out/",
]

fn mistake_with(at: Size, tail: Str) -> Text {
  var lines = copy commented
  lines[at].add(tail)
  mistake_in("[A #2 # b];{lines.join(";")}")
}

// Most of these would be mistakes of some other kind, if they were read as patterns.
const remarks: List<Text> = ["", "the data", "a | b", `{name}`, `C:\ or **`, "1 é"]

test "a comment after any kind of line is refused, whatever it says" {
  (at, space) = (each(0..commented.size), each(" ", "\t", "  "))
  remark = remarks[each(0..remarks.size)]
  expect mistake_with(at, "{space}#{each(" ", "\t", "#", "a", "Z")}{remark}")
    == "{at + 2}: a comment needs a line of its own"
  expect mistake_with(at, "{space}#{each("", "\r")}")
    == "{at + 2}: a comment needs a line of its own"
}

test "so is one in place of the pattern, or after a # that's part of the name" {
  expect mistake_in("[A];folder *;required {each("#log", "# log", "run #1 # log")}")
    == "3: a comment needs a line of its own"
}

test "any other # is part of the name" {
  tail = each("#", "#a", "# a", "## a", " #1", " #*", " #?", " #.a", " #_a", " #é", "|#a")
  expect mistake_with(each(1, 2), tail) == "none"
  expect mistake_in("[A];folder *;needs log # a")
    == "3: expected folder, required, companion or optional"
}

// Unicode's White_Space outside ASCII, and the two spaces that have no width.
const invisible_codes = "0085 00A0 1680 2000 2001 2002 2003 2004 2005 2006"
  + " 2007 2008 2009 200A 200B 2028 2029 202F 205F 3000 FEFF"

// Each % marks the start of a pattern, each $ the end of one, and each & a place that's neither.
const marked_lab =
  `# &a&;[&A&B&];folder %*&.d$;required %log$ | %in&/&*.ch$|%fid$;companion %p&ar$;`
    + `optional %out&/$;[C];required %{name}&.spc$;companion %q&{name}$;`
    + `[D];folder %*.e/$;required x`

test "an invisible space is refused at either end of every pattern, and nowhere else" {
  for code in invisible_codes.words() {
    space = Char.of(u32(code.parse_digits(16) else panic("{code}"))) else panic("{code}")
    for at, mark in marked_lab.bytes {
      if mark is not '%' | '$' | '&' { continue }
      text = "{marked_lab[..at]}{space}{marked_lab[at..]}"
        .replace("%", "")
        .replace("$", "")
        .replace("&", "")
      line = marked_lab[..at].count(";") + 1
      expect mistake_in(text) == match mark {
        '%' => "{line}: a pattern begins with an invisible U+{code}"
        '$' => "{line}: a pattern ends with an invisible U+{code}"
        else => "none"
      }
    }
  }
}

test "any other character outside ASCII may begin or end a pattern" {
  refused = invisible_codes.words().filter_map(code => code.parse_digits(16))
  for code in 0x80..=0xffff {
    other = Char.of(u32(code)) else continue
    if refused.has(code) { continue }
    expect mistake_in("[A];folder *;required {other}") == "none"
  }
}
