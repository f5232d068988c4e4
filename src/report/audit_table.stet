// The table of jobs that `audit` prints under an exception.
import ../audit { Audit }
import ../exceptions { Exception }
import ../jobs { CubicMetersPerHour, Percent, Site, is_covered }
import ../matching { Outcome, Tolerance, is_close, is_holding_back, is_match, outcome_of }
import ../reruns { AuditTrial }
import ../trials { Trial, is_in_table }
import ./cells { show_flow, show_labels, shows_flow }
import ./lines { Line, indented_table, outline }

// Shows each job at the site that's in the exception's table, and what happens when it's switched
// off.
pub fn render(findings: Audit, exception: Exception, site: Site?) -> List<Line> {
  claim outline(result).is_empty()

  rows = evidence_rows(findings, exception, site)
  if rows.is_empty() { return [] }

  titles: List<Text> = ["job", "saved", "old", "without it", "new", "gap"]
  indented_table([titles] + rows, [:left, :right, :right, :right, :right, :right])
}

fn evidence_rows(findings: Audit, exception: Exception, site: Site?) -> List<List<Text>> {
  // There's a row for each of those jobs, in order, and for no other.
  spec bearing = findings.trials.filter(
    audited => is_in_table(audited.trial, exception) and is_covered(audited.trial.job, site)
  )
  claim result.size == bearing.size
  claim every i, row in result { shows(row, bearing[i], exception, findings) }

  shown = findings.trials.filter(
    audited => audited.trial.is_in_table(exception) and audited.trial.job.is_at(site)
  )
  shown.map(audited => {
    evidence_row(audited, exception, audited.flow_without(exception), findings)
  })
}

// The row has the job's own flows in their columns. It says "matches" just if it does, and goes on
// just if the job holds the exception back all the same.
spec fn shows(row: [Text], audited: AuditTrial, exception: Exception, findings: Audit) -> Bool {
  is_holding = is_holding_back(audited, exception, findings.terms)
  row.size == 7
    and row[0] == audited.trial.job.name
    and shows_flow(row[1], audited.trial.job.saved_flow)
    and shows_flow(row[2], audited.trial.old_run.flow)
    and shows_flow(row[4], audited.trial.new_flow)
    and (row[6] == "matches")
      == (is_match(audited.trial, findings.terms.tolerance) and not is_holding)
    and (row[6] == "matches only through another's correction")
      == (is_match(audited.trial, findings.terms.tolerance) and is_holding)
}

fn evidence_row(
  audited: AuditTrial,
  exception: Exception,
  without: CubicMetersPerHour?,
  findings: Audit,
) -> List<Text> {
  claim shows(result, audited, exception, findings) and shows_flow(result[3], without)

  [
    audited.trial.job.name,
    show_flow(audited.trial.job.saved_flow),
    show_flow(audited.trial.old_run.flow),
    show_flow(without),
    show_flow(audited.trial.new_flow),
    show_gap(audited.trial),
    remark(
      audited.trial,
      exception,
      outcome_of(audited, exception, findings.terms),
      without,
      findings.terms.tolerance,
    ),
  ]
}

// Shows how far the new flow is from the old. It's rounded away from zero, so that a job that
// missed the tolerance never appears to be inside it.
fn show_gap(trial: Trial) -> Text {
  (some(old_flow), some(new_flow)) = (trial.old_run.flow, trial.new_flow) else return "-"
  if new_flow == old_flow { return "0.00%" }
  if old_flow == 0 { return "-" }

  gap = Percent.from_ratio((new_flow - old_flow).units * 100, old_flow.units.abs(), :up)
    else panic("a ratio of two flows fits")
  if gap > 0 { "+{gap}%" } else { "{gap}%" }
}

// Says whether a job matched, and if it didn't, whether this exception is the cause. `without` is
// the old routine's flow when the exception is switched off.
fn remark(
  trial: Trial,
  exception: Exception,
  outcome: Outcome,
  without: CubicMetersPerHour?,
  tolerance: Tolerance,
) -> Text {
  // **A corrected job never puts the blame on an exception alone,** and never clears one that it's
  // corrected for, since the correction may be the wrong size.
  claim if not trial.corrected_for.is_empty() { result != "differs because of it" }
  claim if trial.corrected_for.has(exception) {
    not result.starts_with("differs because of it") and not result.starts_with("differs without it")
  }

  if outcome is :matches { return "matches" }
  if outcome is :matches_through_another { return "matches only through another's correction" }
  if trial.new_flow is none { return "past the end of a curve" }
  if trial.old_run.flow is none { return "the old routine gave up" }

  stray = trial.stray_corrections()
  if not stray.is_empty() {
    return "corrected for {show_labels(stray)}, which it doesn't trigger"
  }

  if is_close(trial.new_flow, trial.old_run.flow, tolerance) {
    return "differs from the saved flow"
  }

  others = trial.old_run.fired.filter(other => other != exception)
  see_others = if others.is_empty() { "" } else { " (see {show_labels(others)})" }
  if trial.corrected_for.has(exception) { return "differs despite its correction{see_others}" }
  if not is_close(trial.new_flow, without, tolerance) {
    return "differs without it too{see_others}"
  }

  if trial.corrected_for.is_empty() { return "differs because of it" }
  "differs because of it, or the correction for {show_labels(trial.corrected_for)}"
}
