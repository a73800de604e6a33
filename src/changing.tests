// Runs the real main while another program changes the drive.
import sim
import system { FakeDisk }
import server/scenarios { CommandResult, main_host, run_command }
import ./main
import ./samples { sciex }

// Surveys a new drive for each file operation of the survey, or for one in each `stride`, with the
// change made just before that one. The change gets the drive's path.
fn surveys_with(
  paths: [Text],
  stride: Int = 1,
  change: nonblocking fn(edit FakeDisk, Path),
) -> List<CommandResult> {
  var results = List<CommandResult>()
  scenarios.run(main.main, autostart: false, files: [("lab", sciex.replace(";", "\n"))], () => {
    loop {
      operation = results.size * stride + 1
      main_host().edit_disk(disk => {
        for path in paths { disk.write_file("d{operation}/{path}", "x") }
      })

      (result, changed) = sim.pause_at_file_operation(
        operation,
        1m,
        () => run_command("lab d{operation}"),
        _ => main_host().edit_disk(disk => change(edit disk, "./d{operation}")),
      )

      if changed is none { break }
      results.push(result)
    }
  })

  results
}

fn rename(edit disk: FakeDisk, top: Path, from: Str, to: Str) {
  (old_path, new_path) = (top.inside(from) else panic("{from}"), top.inside(to) else panic("{to}"))
  with Fs = edit disk {
    if Fs.rename(:path(old_path), :path(new_path)) is not :done { panic("can't rename {from}") }
  }
}

test "a folder that's renamed before its turn is listed as not read" with scenarios {
  results = surveys_with(
    ["a/x.wiff", "m/1", "z/x.wiff.scan"],
    (disk, top) => rename(edit disk, top, "z", "y"),
  )
  missed = results.filter(result => not result.stdout.contains("/x.wiff.scan"))
  expect not missed.is_empty()
  for result in missed {
    expect result == CommandResult {
      exit_code: 1,
      stderr: "runsurvey: part of the drive couldn't be read\n",
      stdout: """
        Run 1: a/x
          Sciex; incomplete; 1 file, 1 B
          missing x.wiff.scan

        Loose files
          m/1

        Not read
          z/: gone since it was listed, perhaps renamed or removed

        1 run (0 complete, 1 incomplete), 1 loose file, 1 place not read

        """,
    }
  }
}

test "a file that's renamed before its turn is left out" with scenarios {
  results = surveys_with(["m/1", "z"], (disk, top) => rename(edit disk, top, "z", "y"))
  expect results.all(result => result.exit_code == 0 and not result.stdout.contains("not read"))
  expect results.any(result => result.stdout.starts_with("Loose files\n  m/1\n\n"))
}

// Renames the folder where it is, so that its files are on the drive all along. A file may then
// take its name.
fn rename_folder(edit disk: FakeDisk, top: Path, folder: Str, is_replaced: Bool) {
  rename(edit disk, top, folder, "{folder}-moved")
  if is_replaced { rename(edit disk, top, "spare", folder) }
}

// This goes by none of the rules of the walk. No two of the files have the same name.
fn expect_nothing_passed_over(paths: [Text], result: CommandResult) {
  unread = (result.stdout.cut_text("Not read\n").1 else "").lines()
    .filter_map(line => line.strip_prefix("  ")?.cut_text(": ").0)
  expect result.exit_code == Int(not unread.is_empty())
  passed_over = paths.filter(path => {
    not result.stdout.contains("/{path.cut_last('/').1 else path}\n")
      and not unread.any(place => path.starts_with(place))
  })

  expect "{result.stdout}{passed_over}" == "{result.stdout}[]"
}

test "whenever any folder is renamed, each file is listed or is in a place that wasn't read"
    with scenarios {
  paths: List<Text> = ["a/1", "a/b/2", "a/b/c/3", "a/d/4", "a/e", "f/g/5", "h/6"]
  (folder, is_replaced) = (each("a", "a/b", "a/b/c", "a/d", "f", "f/g", "h"), each(false, true))
  results = surveys_with(
    paths + ["spare"],
    (disk, top) => rename_folder(edit disk, top, folder, is_replaced),
  )
  for result in results { expect_nothing_passed_over(paths, result) }
}

test "so it is where the walk is too deep to keep every folder open" with scenarios {
  paths = [3, 70].map(depth => "{"d/".repeat(depth)}file{depth}")
  is_replaced = each(false, true)
  results = surveys_with(
    paths + ["spare"],
    37,
    (disk, top) => rename_folder(edit disk, top, "d/d", is_replaced),
  )
  for result in results { expect_nothing_passed_over(paths, result) }
}
