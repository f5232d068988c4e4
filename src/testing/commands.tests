// Runs the real main on a simulated machine, and checks what it prints.
import json
import server/scenarios { CommandResult, run_command }
import ../exceptions { Exception }
import ../jobs { Job }
import ../main

// The commands that read a file of jobs. Each takes `--explained` and `--site`.
pub const job_commands: List<Text> = ["solve", "replay", "audit"]

// Runs the scene on a machine that has the tool and these files.
pub fn with_files(files: [(Str, [u8])], scene: fn()) {
  scenarios.run(main.main, autostart: false, files: files, scene)
}

// Saves the jobs in the file `jobs`, and any entries, which are in JSON, in `why`.
pub fn with_jobs(saved: [Job], entries: [Text] = [], scene: fn()) {
  (source, why) = (json.encode(saved), "[{entries.join(", ")}]")
  with_files([("jobs", source), ("why", why)], scene)
}

// Checks that a command succeeds, and prints these lines.
pub fn expect_output(arguments: Str, lines: Str) {
  expect run_command(arguments) == CommandResult { stdout: "{lines}\n" }
}

pub fn expect_refusal(arguments: Str, message: Str) {
  expect run_command(arguments) == CommandResult { exit_code: 2, stderr: "pumps: {message}\n" }
}

// Checks all that an audit prints. `lines` leaves out each unused exception that has nothing under
// it, so any exception that it doesn't name has to be printed as unused, with just its summary.
pub fn expect_audit(arguments: Str, lines: Str) {
  paragraphs = lines.split_text("\n\n")
  end = paragraphs.find_where(one => one.starts_with("== Made unnecessary"))
    else panic("an audit has every group")

  var unused = List<Text>()
  for exception in Exception.all {
    start = "{exception.label()}: "
    if paragraphs.find_where(one => one.starts_with(start)) is some(at) {
      if at < end { unused.push(paragraphs[at]) }
    } else {
      unused.push(start + exception.summary)
    }
  }

  // The first two paragraphs are the first line and the heading of the unused.
  parts = [paragraphs[..2].join("\n\n"), unused.join("\n\n"), paragraphs[end..].join("\n\n")]
  expect_output(arguments, parts.join("\n\n"))
}
