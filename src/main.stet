// runsurvey INSTRUMENTS DRIVE
//
// Reads the lab's descriptions, walks the drive, and prints an inventory of the runs on it, or a
// plan to put its split runs back together.
import cli
import io
import system
import ./instruments { Instrument }
import ./json_report
import ./plan
import ./suggestions { Limit }
import ./survey { Survey }
import ./text_report
import ./walk

// Lists the instrument runs on a drive, the pieces that they lack, and the loose files.
data Options {
  instruments: cli.File,   // the file that describes the lab's instruments
  drive: cli.File,         // the folder to survey
  files: Bool,             // list the files of each run
  json: Bool,              // write JSON, which always has the files of each run
  plan: Bool,              // say which piece should go where, in place of the inventory
  suggestions: Limit = 3,  // the most places to suggest for one missing member
  one_file_system: Bool,   // don't enter other file systems that are mounted in the drive
}

Options is cli.Cli {
  instruments as "INSTRUMENTS",
  drive as "DRIVE",
  files as "-f --files",
  one_file_system as "-x --one-file-system"
}

table Trouble | exit_code: u8 {
  partly_read | 1
  not_started | 2
  output_lost | 3
}

data Failure { trouble: Trouble, message: Text }

fn read_lab(file: cli.File) -> List<Instrument> {
  text = io.read_text(file.path()) catch e {
    fail Failure { trouble: :not_started, message: "{e}" }
  }

  instruments.parse(text) catch e {
    fail Failure { trouble: :not_started, message: "{file.text()}:{e.line}: {e.message}" }
  }
}

fn run(options: Options) {
  claim never uses files except [files.read]

  lab = read_lab(options.instruments)
  seen = walk.read_drive(options.drive.path(), options.one_file_system) catch e {
    fail Failure { trouble: :not_started, message: "{e}" }
  }

  // A plan doesn't go by the survey's suggestions, so the fewest will do.
  found = Survey(seen, lab, if options.plan { 1 } else { options.suggestions })
  io.with_stdout(add => {
    if options.plan and options.json {
      json_report.write_plan(found, plan.make(found), add)
    } else if options.plan {
      text_report.write_plan(found, plan.make(found), add)
    } else if options.json {
      json_report.write(found, add)
    } else {
      text_report.write(found, options.files, add)
    }
  }) catch e {
    report = if options.plan { "plan" } else { "inventory" }
    fail Failure { trouble: :output_lost, message: "the {report} wasn't all written: {e}" }
  }

  if found.drive.gaps.any(gap => gap.cause is not :other_file_system) {
    fail Failure { trouble: :partly_read, message: "part of the drive couldn't be read" }
  }
}

fn main() -> u8 {
  options = cli.read<Options>("runsurvey") catch e { return cli.report(e) }
  run(options) catch e {
    return io.report(e.trouble.exit_code, "runsurvey: {system.unquoted_line(e.message)}")
  }

  0
}
