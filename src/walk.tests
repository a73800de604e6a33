import system { FakeDisk }

fn disk() -> FakeDisk {
  var fake = FakeDisk.new()
  for path in ["lab/b.raw", "lab/a.d/acq/scan", "lab/a.d/log", "lab/c/fid", "outside/secret"] {
    fake.write_file(path, "12345")
  }

  fake
}

with Fs, Disk, FileInfo, FileControl = disk()

fn files_of(seen: Drive) -> Text {
  List.filled_by(seen.files.size, file => seen.file_path(file).utf8_lossy()).join(" ")
}

fn gaps_of(seen: Drive) -> List<(Text, drive.GapCause)> {
  seen.gaps.map(gap => (seen.gap_path(gap).utf8_lossy(), gap.cause))
}

test "every file is found, in the order of its path" {
  seen = read_drive("lab", false)
  expect files_of(seen) == "a.d/acq/scan a.d/log b.raw c/fid"
  expect seen.files.all(file => file.size == 5 and file.can_be_in_a_run())
  expect seen.gaps.is_empty()
}

test "the top folder has its real name, however it was reached" {
  file_details.make_symlink("lab/a.d", "shortcut")
  expect read_drive("shortcut", false).folders[drive.top].name.bytes == "a.d".bytes
  expect read_drive("lab/a.d/acq/..", false).folders[drive.top].name.bytes == "a.d".bytes
}

test "links and pipes are listed, and not followed" {
  file_details.make_symlink("../outside", "lab/link")
  file_details.make_pipe("lab/pipe", 0o644)
  seen = read_drive("lab", false)
  expect files_of(seen) == "a.d/acq/scan a.d/log b.raw c/fid link pipe"
  expect seen.files.filter(file => not file.can_be_in_a_run()).map(file => file.kind)
    == [:link, :pipe]
}

test "a folder that can't be listed is a gap, and the walk goes on" {
  file_details.chmod("lab/a.d/acq", 0)
  seen = read_drive("lab", false)
  expect files_of(seen) == "a.d/log b.raw c/fid"
  expect gaps_of(seen) == [("a.d/acq/", :unreadable(:denied))]
  expect seen.folders.map(folder => folder.has_gap) == [false, false, true, false]
  expect seen.folders.map(folder => folder.has_gap_below) == [true, true, true, false]
}

test "entries that can be listed but not examined are gaps" {
  file_details.chmod("lab/a.d", 0o444)
  seen = read_drive("lab", false)
  expect files_of(seen) == "b.raw c/fid"
  expect gaps_of(seen) == [("a.d/acq", :unreadable(:denied)), ("a.d/log", :unreadable(:denied))]
}

test "a mount is entered, unless the walk is kept to one file system" {
  Fs.mount("lab/c")
  expect files_of(read_drive("lab", false)) == "a.d/acq/scan a.d/log b.raw c/fid"
  seen = read_drive("lab", true)
  expect files_of(seen) == "a.d/acq/scan a.d/log b.raw"
  expect gaps_of(seen) == [("c/", :other_file_system)]
}

test "a top folder that can't be listed fails the walk" {
  expect read_drive("nowhere", false) fails io.Error { reason: :missing, .. }
  expect read_drive("lab/b.raw", false) fails io.Error { reason: :not_folder, .. }
  file_details.chmod("lab", 0)
  expect read_drive("lab", false) fails io.Error { reason: :denied, .. }
}

test "whichever call fails, no file goes unreported" {
  Fs.failing_calls = [each(0..40)]
  seen = read_drive("lab", false) catch _ { return }
  for path in ["a.d/acq/scan", "a.d/log", "b.raw", "c/fid"] {
    expect files_of(seen).contains(path) or gaps_of(seen).any(((gap, _)) => path.starts_with(gap))
  }
}

test "a top folder that opens but can't be listed isn't taken for an empty one" {
  FileInfo.read_names.answer_next(:failed(:other))
  expect read_drive("lab", false) fails io.Error { reason: :other, .. }
}

test "a file system needn't list the kinds of its entries" {
  names = ["c", "b.raw", "a.d"].map(name => Entry { name: name.bytes, kind: :unknown })
  FileInfo.read_names.answer_next(:ok(names))
  FileInfo.read_names.answer_next(:ok([]))
  seen = read_drive("lab", false)
  expect files_of(seen) == "a.d/acq/scan a.d/log b.raw c/fid"
  expect seen.gaps.is_empty()
}

test "a folder that has gone is a gap of its own, and not of the folder that it was in" {
  listed: List<Entry> = [
    Entry { name: "x".bytes, kind: :file },
    Entry { name: "y".bytes, kind: :folder },
  ]
  FileInfo.read_names.answer_next(:ok(listed))
  FileInfo.read_names.answer_next(:ok([]))
  seen = read_drive("lab", false)
  expect gaps_of(seen) == [("y/", :gone)]
  expect seen.folders.map(folder => folder.has_gap) == [false, true]
}
