// The command line. It reads a file of saved jobs, and prints one report about them.
import cli
import io
import json
import system
import ./audit { Audit }
import ./corrections { Answer, BeyondLimits }
import ./exceptions { Exception }
import ./excerpts
import ./explanations { Explanation }
import ./jobs { Job, Site }
import ./matching { Terms, Tolerance }
import ./report/audit_report
import ./report/exceptions_report
import ./report/replay_report
import ./report/solve_report
import ./trials { Trial }

// Finds which of the old pump routine's exceptions still carry knowledge worth keeping.
type Command =
  | audit(jobs: cli.File, AuditOptions)    // sort the exceptions by replaying the saved jobs
  | solve(jobs: cli.File, SolveOptions)    // find each job's flow with the new solver
  | replay(jobs: cli.File, ReplayOptions)  // run each job through the old routine too
  | exceptions                             // list the old routine's exceptions

data AuditOptions {
  tolerance: Tolerance = 2,  // how far the new flow may be from the old
  explained: cli.File?,      // show his explanations, and apply their corrections
  site: Site?,               // show only this site's jobs, under the whole file's groups
}

data SolveOptions {
  explained: cli.File?,  // apply the corrections in his explanations
  site: Site?,           // show only the jobs at this site
}

data ReplayOptions {
  off: List<Exception>,  // switch off this exception
  explained: cli.File?,  // apply the corrections in his explanations
  site: Site?,           // show only the jobs at this site
}

Command is cli.Cli

AuditOptions is cli.Cli {
  tolerance as "--tolerance PERCENT", explained as "--explained FILE", site as "--site NAME"
}

SolveOptions is cli.Cli { explained as "--explained FILE", site as "--site NAME" }

ReplayOptions is cli.Cli {
  off as "--off NAME", explained as "--explained FILE", site as "--site NAME"
}

// The ways that a run can fail. Each one holds the message for the user.
type Failure = bad_input(Text) | write_failed(Text)

fn read_json<T: Owned>(file: cli.File, parse: fn([u8]) -> T fails json.Error) -> T {
  source = io.read(file.path()) catch e { fail Failure.bad_input("{e}") }
  parse(source) catch e { fail Failure.bad_input("{file}: {e}") }
}

fn read_jobs(file: cli.File) -> List<Job> { read_json(file, jobs.parse) }

// Returns none if no file was named.
fn read_explanations(named: cli.File?) -> List<Explanation>? {
  claim if succeeds { (result is none) == (named is none) }

  read_json(try named, explanations.parse)
}

// A site that no job is at is most likely misspelled.
fn check_site(saved: [Job], site: Site?) {
  claim succeeds
    == if site is some(name) {
      any job in saved { job.site == name }
    }

  if site is some(name) and not saved.any(job => job.is_at(site)) {
    fail Failure.bad_input("no job is at the site \"{name}\"")
  }
}

// What a command does with the jobs.
type Task = audit(Tolerance) | solve | replay(switched_off: List<Exception>)

// What it finds for all the jobs, at every site.
type Results = audit(Audit) | answers(List<Answer>) | trials(List<Trial>)

fn work_out(task: Task, saved: [Job], given: List<Explanation>?) -> Results {
  entries = given else []
  match task {
    :audit(tolerance) => :audit(Audit.of(saved, Terms.of(tolerance, given)))
    :solve => :answers(corrections.solve_all(saved, entries))
    :replay(switched_off) => :trials(saved.map(job => Trial.of(job, switched_off, entries)))
  }
}

fn report_on(file: cli.File, explained: cli.File?, site: Site?, task: Task) -> Text {
  saved = read_jobs(file)
  results = work_out(task, saved, read_explanations(explained))

  // This comes after the solving, since only that finds a correction that's beyond a job's limits,
  // which is reported ahead of a site that no job is at. It comes before the report, which can only
  // print a site's name because some job has it, and so it has no control characters.
  check_site(saved, site)

  // A trial has its own copy of its job, so those reports free the jobs first, to save memory.
  match take results {
    :audit(findings) => {
      _ = take saved
      audit_report.render(excerpts.of_audit(findings, site))
    }
    :answers(answers) => solve_report.render(excerpts.of_answers(saved, answers, site))
    :trials(replayed) => {
      _ = take saved
      replay_report.render(excerpts.of_trials(replayed, site))
    }
  }
}

fn run(command: Command) {
  // All that `audit` prints is the report on the jobs and explanations that were read, at the
  // tolerance that was stated. **The site picks its rows, and has no say in its groups.**
  claim if succeeds and command is :audit(_, options) {
    any read_jobs(_) returned saved {
      any Audit.of(audited, terms) returned findings {
        audited == saved
          and (any read_explanations(named) returned entries {
            named == options.explained and terms == Terms.of(options.tolerance, entries)
          })
          and any audit_report.render(shown) returned text {
            shown.findings == findings
              and shown.site == options.site
              and io.printed() == text
              and audit_report.reports(text, findings, options.site)
          }
      }
    }
  }

  // All that `solve` prints is the solution of each job that it covers, in order.
  claim if succeeds and command is :solve(_, options) {
    any read_jobs(_) returned saved {
      any read_explanations(named) returned entries {
        named == options.explained
          and (every job in saved { corrections.is_within_limits(job, entries else []) })
          and any solve_report.render(shown) returned text {
            io.printed() == text
              and excerpts.are_solutions(shown, saved, entries else [], options.site)
          }
      }
    }
  }

  output = match command {
    :audit(file, options) =>
      report_on(file, options.explained, options.site, :audit(options.tolerance))
    :solve(file, options) => report_on(file, options.explained, options.site, :solve)
    :replay(file, options) => report_on(file, options.explained, options.site, :replay(options.off))
    :exceptions => exceptions_report.render()
  }

  io.with_stdout(add => add(output)) catch e {
    fail Failure.write_failed("the output is incomplete: {e.text()}")
  }
}

// Prints the message on standard error, with any control characters escaped, and returns the code.
fn report_error(exit_code: u8, message: Str) -> u8 {
  io.report(exit_code, "pumps: {system.unquoted_line(message)}")
}

pub fn main() -> u8 {
  command = cli.read<Command>("pumps") catch e { return cli.report(e) }
  run(command) catch failure {
    return match failure {
      Failure(:bad_input(message)) => report_error(2, message)
      Failure(:write_failed(message)) => report_error(3, message)
      BeyondLimits(beyond) => report_error(2, beyond.message())
    }
  }

  0
}
