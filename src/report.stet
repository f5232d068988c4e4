// The text that each command prints.
import unicode
import ./audit { Audit, Percent, Tolerance, is_close, matches }
import ./exceptions { Exception }
import ./fractions { Fraction }
import ./jobs { CubicMetersPerHour, Job, Meters }
import ./solver
import ./trials { Trial }

fn indented(text: Str) -> Text { text.lines().map(line => "  {line}\n").join("") }

// Lines up the columns, and indents the rows under their heading.
fn indented_table(rows: [List<Text>], alignments: [unicode.Align]) -> Text {
  indented(unicode.format_table(rows, alignments))
}

fn show_head(head: Fraction) -> Text { F64(Meters.units(Int(head.whole))).to_fixed(2) }

fn show_flow(flow: CubicMetersPerHour?) -> Text { flow.map(known => "{known}") else "-" }

fn show_labels(named: [Exception]) -> Text { named.map(exception => exception.label()).join(", ") }

pub fn exception_list() -> Text {
  unicode.format_table(Exception.all.map(each_one => [each_one.label(), each_one.summary]), [])
}

// Shows each job's flows side by side, with the exceptions that fired.
pub fn replay(replayed: [Trial]) -> Text {
  var rows: List<List<Text>> = [["job", "saved", "old", "new", "fired"]]
  for trial in replayed {
    rows.push([
      trial.job.name,
      show_flow(trial.job.saved_flow),
      show_flow(trial.old_run.flow),
      show_flow(trial.new_flow),
      show_labels(trial.old_run.fired),
    ])
  }

  unicode.format_table(rows, [:left, :right, :right, :right])
}

// Shows where a job's curves cross, and what each pump does there.
pub fn solution(job: Job) -> Text {
  crossing = solver.solve(job)
    else return "{job.name}: no answer, since a pump would run past the end of its curve\n"

  var rows = List<List<Text>>()
  for i, duty in crossing.duties {
    rows.push([
      "pump {i + 1}",
      job.pumps[i].model,
      "{duty.flow} m3/h",
      "{show_head(duty.head)} m",
      if duty.flow == 0 { "no flow" } else { "" },
    ])
  }

  "{job.name}: {crossing.flow} m3/h at {show_head(crossing.head)} m\n"
    + indented_table(rows, [:left, :left, :right, :right])
}

// Shows how far the new flow is from the old. It's rounded away from zero, so that a job that
// missed the tolerance never appears to be inside it.
fn show_gap(trial: Trial) -> Text {
  (some(old_flow), some(new_flow)) = (trial.old_run.flow, trial.new_flow) else return "-"
  if new_flow == old_flow { return "0.00%" }
  if old_flow == 0 { return "-" }

  gap = Percent.from_ratio((new_flow - old_flow).units * 100, old_flow.units.abs(), :up)
    else panic("a ratio of two flows fits")
  if gap > 0 { "+{gap}%" } else { "{gap}%" }
}

// Says whether a job matched, and if it didn't, whether this exception is the cause. `without` is
// the old routine's flow when the exception is switched off.
fn remark(
  trial: Trial,
  exception: Exception,
  without: CubicMetersPerHour?,
  tolerance: Tolerance,
) -> Text {
  if matches(trial, tolerance) { return "matches" }
  if trial.new_flow is none { return "past the end of a curve" }
  if trial.old_run.flow is none { return "the old routine gave up" }
  if is_close(trial.new_flow, trial.old_run.flow, tolerance) {
    return "differs from the saved flow"
  }

  if is_close(trial.new_flow, without, tolerance) { return "differs because of it" }

  others = trial.old_run.fired.filter(other => other != exception)
  if others.is_empty() { return "differs without it too" }
  "differs without it too (see {show_labels(others)})"
}

// Shows each job that triggers the exception, and what happens when it's switched off.
fn evidence(findings: Audit, exception: Exception) -> Text {
  triggering = findings.trials.filter(trial => trial.triggers(exception))
  if triggering.is_empty() { return "" }

  var rows: List<List<Text>> = [["job", "saved", "old", "without it", "new", "gap"]]
  for trial in triggering {
    without = trial.flow_without(exception)
    rows.push([
      trial.job.name,
      show_flow(trial.job.saved_flow),
      show_flow(trial.old_run.flow),
      show_flow(without),
      show_flow(trial.new_flow),
      show_gap(trial),
      remark(trial, exception, without, findings.tolerance),
    ])
  }

  indented_table(rows, [:left, :right, :right, :right, :right, :right])
}

fn group(findings: Audit, title: Str, members: [Exception]) -> Text {
  var text = "\n== {title} ({members.size}) ==\n"
  for exception in members {
    text.add("\n{exception.label()}: {exception.summary}\n{evidence(findings, exception)}")
  }

  text
}

// These jobs don't bear on any exception, but their answers would change with the solver.
fn other_differences(findings: Audit) -> Text {
  differing = findings.trials.filter(trial => {
    trial.old_run.fired.is_empty() and not matches(trial, findings.tolerance)
  })

  if differing.is_empty() { return "" }

  // It's indented so that no job's name can pass for a heading or an exception.
  "\nThese jobs trigger no exception, but the new solver doesn't match them:\n\n"
    + indented(replay(differing))
}

pub fn audit_report(findings: Audit) -> Text {
  job_count = findings.trials.size.with_noun("saved job", "saved jobs")
  tolerance = findings.tolerance.text().without_trailing_zeros()
  "Replayed {job_count}, with a tolerance of {tolerance}%. Flows are in m3/h.\n"
    + group(findings, "Unused", findings.unused)
    + group(findings, "Made unnecessary", findings.unnecessary)
    + group(findings, "Still needing his explanation", findings.unexplained)
    + other_differences(findings)
}
