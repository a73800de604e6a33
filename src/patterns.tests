fn glob_matches(pattern: Str, name: Str) -> Bool { Glob.read(pattern).matches(Name(name)) }

test glob_matches {
  "*.d", "Caffeine.D"            => true
  "*.d", "caffeine.dx"           => false
  "_FUNC???.DAT", "_func001.dat" => true
  "_FUNC???.DAT", "_func01.dat"  => false
  "?.d", "é.d"                   => true
  "[a].d", "[a].d"               => true
  "*.d", "._caffeine.d"          => false
  ".lock*", ".lock1"             => true
}

fn names(pattern: Str, file: Str) -> Text {
  NamePattern.read(pattern).run_names(Name(file)).map(name => name.utf8_lossy()).join(",")
}

test names {
  `{name}.wiff`, "Blank.WIFF"      => "Blank"
  `{name}.wiff`, "blank.wiff.scan" => ""
  `{name}.wiff`, "a.wiff.wiff"     => "a.wiff"
  `{name}.wiff`, ".wiff"           => ""
  `{name}.wiff`, "._blank.wiff"    => ""
  `QC_{name}.raw`, "qc_7.raw"      => "7"
  `QC_{name}.raw`, "qc_.raw"       => ""
  `{name}_*.csv`, "a_b_c.csv"      => "a,a_b"
  `{name}`, "blank"                => "blank"
}

test "a name needn't be UTF-8" {
  file = Name([0xe9, '.', 'r', 'a', 'w'])
  expect NamePattern.read(`{name}.raw`).run_names(file) == [[0xe9]]
  expect Glob.read("*.raw").matches(file)
}

test "wildcards aren't counted as spelled out" {
  expect PathPattern.read("pdata/*/proc?").spelled() == 9
  expect PathPattern.read("pdata/*/proc?").exactness() == 4
  expect PathPattern.read("pdata/").spelled() == 5
  expect PathPattern.read("pdata/").exactness() == 0
  expect NamePattern.read(`é{name}_*.csv`).spelled() == 6
}

fn spelled_depth(pattern: Str) -> Int { PathPattern.read(pattern).spelled_depth() }

test spelled_depth {
  "pdata/"        => 1
  "pdata/*/*"     => 1
  "*/*.m/"        => 2
  "pdata/*/proc?" => 3
  "*/"            => 0
}

test "a pattern that would mislead is refused" {
  expect PathPattern.read(each("/fid", "a//b", "../fid", "./fid", "/", "a//")) fails :bad_path
  expect PathPattern.read(`AcqData\MSScan.bin`) fails :backslash
  expect PathPattern.read("pdata/**") fails :double_star
  expect PathPattern.read(each(`{name}.ms`, `*.{a,b}`)) fails :misplaced_name
  expect NamePattern.read("*.raw") fails :no_name
  expect NamePattern.read(`{name}.{name}`) fails :misplaced_name
  expect NamePattern.read(`{name}/fid`) fails :slash
  expect NamePattern.read(each(`*{name}.raw`, `{name}*.raw`)) fails :unclear_name
}
