// Runs the real main while another program changes the drive.
import sim
import system { FakeDisk }
import server/scenarios { CommandResult, main_host, run_command }
import ./main
import ./samples { sciex }

// Surveys a new drive for each file operation of the survey, with the change made just before that
// one. The change gets the drive's path.
fn surveys_with(paths: [Text], change: nonblocking fn(edit FakeDisk, Path)) -> List<CommandResult> {
  var results = List<CommandResult>()
  scenarios.run(main.main, autostart: false, files: [("lab", sciex.replace(";", "\n"))], () => {
    loop {
      operation = results.size + 1
      main_host().edit_disk(disk => {
        for path in paths { disk.write_file("d{operation}/{path}", "x") }
      })

      (result, changed) = sim.pause_at_file_operation(
        operation,
        1m,
        () => run_command("lab d{operation}"),
        _ => main_host().edit_disk(disk => change(edit disk, "./d{operation}")),
      )

      if changed is none { break }
      results.push(result)
    }
  })

  results
}

fn rename(edit disk: FakeDisk, top: Path, from: Str, to: Str) {
  (old_path, new_path) = (top.inside(from) else panic("{from}"), top.inside(to) else panic("{to}"))
  with Fs = edit disk {
    if Fs.rename(:path(old_path), :path(new_path)) is not :done { panic("can't rename {from}") }
  }
}

test "a folder that's renamed before its turn is listed as not read" with scenarios {
  results = surveys_with(
    ["a/x.wiff", "m/1", "z/x.wiff.scan"],
    (disk, top) => rename(edit disk, top, "z", "y"),
  )
  missed = results.filter(result => not result.stdout.contains("/x.wiff.scan"))
  expect not missed.is_empty()
  for result in missed {
    expect result == CommandResult {
      exit_code: 1,
      stderr: "runsurvey: part of the drive couldn't be read\n",
      stdout: """
        Run 1: a/x
          Sciex; incomplete; 1 file, 1 B
          missing x.wiff.scan

        Loose files
          m/1

        Not read
          z/: gone since it was listed, perhaps renamed or removed

        1 run (0 complete, 1 incomplete), 1 loose file, 1 place not read

        """,
    }
  }
}

test "a file that's renamed before its turn is left out" with scenarios {
  results = surveys_with(["m/1", "z"], (disk, top) => rename(edit disk, top, "z", "y"))
  expect results.all(result => result.exit_code == 0 and not result.stdout.contains("not read"))
  expect results.any(result => result.stdout.starts_with("Loose files\n  m/1\n\n"))
}
