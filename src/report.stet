// The text that each command prints.
import unicode
import ./audit {
  Audit, Tolerance, holds_back, is_close, is_holding_back, is_match, is_untested, matches,
}
import ./corrections
import ./exceptions { Exception }
import ./explanations { Explanation }
import ./fractions { Fraction }
import ./jobs { CubicMetersPerHour, Job, Meters, Percent, Site, is_covered }
import ./solver
import ./trials { Trial, is_in_table }

part proofs/report

type Line = Text where not it.has('\n')

// Of some lines, the ones that start at the margin.
spec fn outline(lines: [[u8]]) -> [[u8]] { lines.filter(line => line.size > 0 and line[0] != ' ') }

fn text_of(lines: [Line]) -> Text {
  claim result.parts('\n') == lines + [""]

  var text = ""
  for line in lines {
    proof one_more_line(text, line)
    text.add("{line}\n")
  }

  text
}

fn indented(text: Str) -> List<Line> {
  claim outline(result).is_empty()

  text.lines().map(line => Line("  {line}"))
}

// Lines up the columns, and indents the rows under their heading.
fn indented_table(rows: [List<Text>], alignments: [unicode.Align]) -> List<Line> {
  indented(unicode.format_table(rows, alignments))
}

type ShownMeters = Decimal(2)

fn show_head(head: Fraction) -> Text {
  centimeters = (Int(head.whole) + 5000).floor_div(10_000)
  ShownMeters.units(centimeters).text()
}

fn show_flow(flow: CubicMetersPerHour?) -> Text { flow.map(known => "{known}") else "-" }

fn show_labels(named: [Exception]) -> Text { named.map(exception => exception.label()).join(", ") }

pub fn exception_list() -> Text {
  unicode.format_table(Exception.all.map(each_one => [each_one.label(), each_one.summary]), [])
}

// Shows each job's flows side by side, with the exceptions that fired.
pub fn replay(replayed: [Trial]) -> Text {
  var rows: List<List<Text>> = [["job", "saved", "old", "new", "fired"]]
  for trial in replayed {
    rows.push([
      trial.job.name,
      show_flow(trial.job.saved_flow),
      show_flow(trial.old_run.flow),
      show_flow(trial.new_flow),
      show_labels(trial.old_run.fired),
    ])
  }

  unicode.format_table(rows, [:left, :right, :right, :right])
}

// Shows the answers of the jobs at the site. The others are solved too, since a correction that's
// beyond one's limits refuses the run.
pub fn solutions(saved: [Job], entries: [Explanation], site: Site?) -> Text {
  claim succeeds == every job in saved { corrections.is_within_limits(job, entries) }

  // It's the solution of each job that's covered, in order, and nothing else.
  claim if succeeds {
    result == saved.filter(job => is_covered(job, site)).map(job => solution(job, entries)).join("")
  }

  var text = ""
  for job in saved {
    solved = solution(job, entries)
    if job.is_at(site) { text.add(solved) }
  }

  text
}

// Shows a job's answer, and what it's corrected for.
pub fn solution(job: Job, entries: [Explanation]) -> Text {
  claim if succeeds {
    answer = corrections.solve(job, entries)
    result.starts_with(operating_point(job, answer.crossing))
  }

  answer = corrections.solve(job, entries)
  text = operating_point(job, answer.crossing)
  if answer.corrected_for.is_empty() { return text }
  text + "  corrected for {show_labels(answer.corrected_for)}\n"
}

// Shows the job's flow and head, and what each pump does there.
fn operating_point(job: Job, found: solver.Crossing?) -> Text {
  claim if found is some(crossing) {
    result.starts_with("{job.name}: {crossing.flow} m3/h at ")
  } else {
    result.starts_with("{job.name}: no answer")
  }

  claim before duty_rows(_, duties) { found?.duties == duties }

  crossing =
    found else return "{job.name}: no answer, since a pump would run past the end of its curve\n"

  "{job.name}: {crossing.flow} m3/h at {show_head(crossing.head)} m\n"
    + text_of(indented_table(duty_rows(job, crossing.duties), [:left, :left, :right, :right]))
}

fn duty_rows(job: Job, duties: [solver.Duty]) -> List<List<Text>> {
  // Each pump is shown with its own flow.
  claim result.size == duties.size
  claim every i, row in result {
    row.size == 5 and row[0] == "pump {i + 1}" and row[2] == "{duties[i].flow} m3/h"
  }

  List.filled_by(duties.size, i => [
    "pump {i + 1}",
    job.pumps[i].model,
    "{duties[i].flow} m3/h",
    "{show_head(duties[i].head)} m",
    if duties[i].flow == 0 { "no flow" } else { "" },
  ])
}

// Shows how far the new flow is from the old. It's rounded away from zero, so that a job that
// missed the tolerance never appears to be inside it.
fn show_gap(trial: Trial) -> Text {
  (some(old_flow), some(new_flow)) = (trial.old_run.flow, trial.new_flow) else return "-"
  if new_flow == old_flow { return "0.00%" }
  if old_flow == 0 { return "-" }

  gap = Percent.from_ratio((new_flow - old_flow).units * 100, old_flow.units.abs(), :up)
    else panic("a ratio of two flows fits")
  if gap > 0 { "+{gap}%" } else { "{gap}%" }
}

// Says whether a job matched, and if it didn't, whether this exception is the cause. `without` is
// the old routine's flow when the exception is switched off.
fn remark(
  trial: Trial,
  exception: Exception,
  without: CubicMetersPerHour?,
  tolerance: Tolerance,
  entries: [Explanation] = [],
) -> Text {
  // **A corrected job never puts the blame on an exception alone,** and never clears one that it's
  // corrected for, since the correction may be the wrong size.
  claim if not trial.corrected_for.is_empty() { result != "differs because of it" }
  claim if trial.corrected_for.has(exception) {
    not result.starts_with("differs because of it") and not result.starts_with("differs without it")
  }

  if matches(trial, tolerance) {
    is_masked = holds_back(trial, exception, tolerance, entries)
    return if is_masked { "matches only through another's correction" } else { "matches" }
  }

  if trial.new_flow is none { return "past the end of a curve" }
  if trial.old_run.flow is none { return "the old routine gave up" }

  stray = trial.stray_corrections()
  if not stray.is_empty() {
    return "corrected for {show_labels(stray)}, which it doesn't trigger"
  }

  if is_close(trial.new_flow, trial.old_run.flow, tolerance) {
    return "differs from the saved flow"
  }

  others = trial.old_run.fired.filter(other => other != exception)
  see_others = if others.is_empty() { "" } else { " (see {show_labels(others)})" }
  if trial.corrected_for.has(exception) { return "differs despite its correction{see_others}" }
  if not is_close(trial.new_flow, without, tolerance) {
    return "differs without it too{see_others}"
  }

  if trial.corrected_for.is_empty() { return "differs because of it" }
  "differs because of it, or the correction for {show_labels(trial.corrected_for)}"
}

// Shows what he has said about the exception, in the file's order.
fn reasons(findings: Audit, exception: Exception) -> List<Line> {
  claim outline(result).is_empty()

  said = (findings.entries else []).filter(one => one.exception == exception)
  said.map(one => Line("  why: {one.why}"))
}

// Says why an exception still needs his explanation, if no row of its table does.
fn held_back(findings: Audit, exception: Exception, site: Site?) -> List<Line> {
  claim outline(result).is_empty()

  // **Whenever he's still needed, a row or a line says why.** There's a line just if no row does.
  claim result.is_empty()
    == if findings.unexplained.has(exception) {
      any trial in findings.trials {
        is_covered(trial.job, site)
          and is_holding_back(trial, exception, findings.tolerance, findings.entries else [])
      }
    }

  // The line gives the true reason.
  claim every line in result {
    if any trial in findings.trials {
      is_holding_back(trial, exception, findings.tolerance, findings.entries else [])
    } {
      line == "  held back by a job outside this site"
    } else {
      line == "  held back, since no job's flow changes without it"
        and is_untested(exception, findings.trials)
    }
  }

  if not findings.unexplained.has(exception) { return [] }

  var is_held = false
  for trial in findings.trials {
    if not holds_back(trial, exception, findings.tolerance, findings.entries else []) { continue }
    if trial.job.is_at(site) { return [] }
    is_held = true
  }

  if is_held { return ["  held back by a job outside this site"] }
  ["  held back, since no job's flow changes without it"]
}

// Shows each job at the site that's in the exception's table, and what happens when it's switched
// off.
fn evidence(findings: Audit, exception: Exception, site: Site?) -> List<Line> {
  claim outline(result).is_empty()

  rows = evidence_rows(findings, exception, site)
  if rows.is_empty() { return [] }

  titles: List<Text> = ["job", "saved", "old", "without it", "new", "gap"]
  indented_table([titles] + rows, [:left, :right, :right, :right, :right, :right])
}

fn evidence_rows(findings: Audit, exception: Exception, site: Site?) -> List<List<Text>> {
  // There's a row for each of those jobs, in order, and for no other.
  spec bearing =
    findings.trials.filter(trial => is_in_table(trial, exception) and is_covered(trial.job, site))
  claim result.size == bearing.size
  claim every i, row in result { shows(row, bearing[i], exception, findings) }

  shown = findings.trials.filter(trial => trial.is_in_table(exception) and trial.job.is_at(site))
  shown.map(trial => {
    evidence_row(trial, exception, trial.flow_without(exception), findings)
  })
}

spec fn shows_flow(cell: [u8], flow: CubicMetersPerHour?) -> Bool {
  if flow is some(known) { cell == known.text() } else { cell == "-" }
}

// The row has the job's own flows in their columns. It says "matches" just if it does, and goes on
// just if the job holds the exception back all the same.
spec fn shows(row: [Text], trial: Trial, exception: Exception, findings: Audit) -> Bool {
  is_holding = is_holding_back(trial, exception, findings.tolerance, findings.entries else [])
  row.size == 7
    and row[0] == trial.job.name
    and shows_flow(row[1], trial.job.saved_flow)
    and shows_flow(row[2], trial.old_run.flow)
    and shows_flow(row[4], trial.new_flow)
    and (row[6] == "matches") == (is_match(trial, findings.tolerance) and not is_holding)
    and (row[6] == "matches only through another's correction")
      == (is_match(trial, findings.tolerance) and is_holding)
}

fn evidence_row(
  trial: Trial,
  exception: Exception,
  without: CubicMetersPerHour?,
  findings: Audit,
) -> List<Text> {
  claim shows(result, trial, exception, findings) and shows_flow(result[3], without)

  [
    trial.job.name,
    show_flow(trial.job.saved_flow),
    show_flow(trial.old_run.flow),
    show_flow(without),
    show_flow(trial.new_flow),
    show_gap(trial),
    remark(trial, exception, without, findings.tolerance, findings.entries else []),
  ]
}

fn exception_line(exception: Exception) -> Line { Line("{exception.label()}: {exception.summary}") }

// All that's printed under an exception.
fn details(findings: Audit, exception: Exception, site: Site?) -> List<Line> {
  claim outline(result).is_empty()

  reasons(findings, exception)
    + held_back(findings, exception, site)
    + evidence(findings, exception, site)
}

// A group's heading, and a line for each exception in it.
spec fn listing(title: Str, members: [Exception]) -> [[u8]] {
  heading: [u8] = "== " + title + " (" + signed_decimal(members.size) + ") =="
  [heading] + members.map(exception => exception_line(exception).bytes)
}

fn group(findings: Audit, title: Line, members: [Exception], site: Site?) -> List<Line> {
  claim outline(result) == listing(title, members)

  var lines: List<Line> = ["", Line("== {title} ({members.size}) ==")]
  for at, exception in members {
    invariant outline(lines) == listing(title, members)[..at + 1]

    proof exception_line_is_at_margin(exception)
    lines += ["", exception_line(exception)]
    lines += details(findings, exception, site)
  }

  lines
}

const others_heading: Line =
  "These jobs trigger no exception, but the new solver doesn't match them:"

// These jobs trigger no exception, but their answers would change with the solver.
fn other_differences(findings: Audit, site: Site? = none) -> List<Line> {
  claim outline(result) == if has_other_differences(findings, site) { [others_heading] } else { [] }

  differing = findings.trials.filter(trial => {
    trial.old_run.fired.is_empty()
      and not matches(trial, findings.tolerance)
      and trial.job.is_at(site)
  })

  if differing.is_empty() { return [] }

  // It's indented so that no job's name can pass for a heading or an exception.
  heading: List<Line> = ["", others_heading, ""]
  rows = indented(replay(differing))
  prove has_other_differences(findings, site) by { prove findings.trials.has(differing[0]) }
  prove outline(heading) == [others_heading]
  heading + rows
}

spec fn has_other_differences(findings: Audit, site: Site?) -> Bool {
  any trial in findings.trials {
    trial.old_run.fired.is_empty()
      and not is_match(trial, findings.tolerance)
      and is_covered(trial.job, site)
  }
}

fn introduction(findings: Audit, site: Site?) -> Line {
  job_count = findings.trials.size.with_noun("saved job", "saved jobs")
  tolerance = findings.tolerance.text().without_trailing_zeros()
  scope = if site is some(name) {
    shown = findings.trials.count(trial => trial.job.is_at(site))
    "Showing {shown.with_commas()} of {job_count}, at {name}"
  } else {
    "Replayed {job_count}"
  }

  Line("{scope}, with a tolerance of {tolerance}%. Flows are in m3/h.")
}

// After its first line, the text has these lines at the margin, and no others.
pub spec fn reports(text: [u8], findings: Audit, site: Site?) -> Bool {
  outline(text.parts('\n')[1..])
    == listing("Unused", findings.unused)
      + listing("Made unnecessary", findings.unnecessary)
      + (if findings.entries is none { [] } else { listing("Explained", findings.explained) })
      + listing("Still needing his explanation", findings.unexplained)
      + if has_other_differences(findings, site) { [others_heading] } else { [] }
}

// Only the site's jobs are shown, but the groups are the whole file's. By one site's jobs alone, an
// exception could be called unused or unnecessary while another site depends on it.
pub fn audit_report(findings: Audit, site: Site? = none) -> Text {
  // **Each exception is printed under its own group's heading, and nowhere else.**
  claim reports(result, findings, site)

  unused = group(findings, "Unused", findings.unused, site)
  unnecessary = group(findings, "Made unnecessary", findings.unnecessary, site)
  explained: List<Line> = if findings.entries is none {
    []
  } else {
    group(findings, "Explained", findings.explained, site)
  }

  unexplained = group(findings, "Still needing his explanation", findings.unexplained, site)
  others = other_differences(findings, site)
  proof outline_of_both(unused, unnecessary)
  proof outline_of_both(unused + unnecessary, explained)
  proof outline_of_both(unused + unnecessary + explained, unexplained)
  proof outline_of_both(unused + unnecessary + explained + unexplained, others)
  under(introduction(findings, site), unused + unnecessary + explained + unexplained + others)
}

fn under(first_line: Line, body: [Line]) -> Text {
  claim outline(result.parts('\n')[1..]) == outline(body)

  text = text_of([first_line] + body)
  prove text.parts('\n')[1..] == body + [""]
  text
}
