// Runs the real main on a simulated machine, and checks what it prints.
import json
import server/scenarios { CommandResult, run_command }
import ../jobs { Job }
import ../main

// The commands that read a file of jobs. Each takes `--explained` and `--site`.
pub const job_commands: List<Text> = ["solve", "replay", "audit"]

// Runs the scene on a machine that has the tool and these files.
pub fn with_files(files: [(Str, [u8])], scene: fn()) {
  scenarios.run(main.main, autostart: false, files: files, scene)
}

// Saves the jobs in the file `jobs`, and any entries, which are in JSON, in `why`.
pub fn with_jobs(saved: [Job], entries: [Text] = [], scene: fn()) {
  (source, why) = (json.encode(saved), "[{entries.join(", ")}]")
  with_files([("jobs", source), ("why", why)], scene)
}

// Checks that a command succeeds, and prints these lines.
pub fn expect_output(arguments: Str, lines: Str) {
  expect run_command(arguments) == CommandResult { stdout: "{lines}\n" }
}

pub fn expect_refusal(arguments: Str, message: Str) {
  expect run_command(arguments) == CommandResult { exit_code: 2, stderr: "pumps: {message}\n" }
}

// Checks that an audit succeeds, says nothing under any unused exception, and prints these lines
// after that group.
pub fn expect_after_unused(arguments: Str, lines: Str) {
  ended = run_command(arguments)
  at = ended.stdout.find_bytes("== Made unnecessary") else panic("it prints every group")
  expect ended.exit_code == 0 and ended.stderr == "" and not ended.stdout[..at].contains("\n ")
  expect ended.stdout[at..] == "{lines}\n"
}
