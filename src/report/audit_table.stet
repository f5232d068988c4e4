// The table of jobs that `audit` prints under an exception.
import ../exceptions { Exception }
import ../excerpts { AuditExcerpt, Row, is_row_of, table_jobs }
import ../jobs { Percent }
import ../matching { Terms, Tolerance, is_close, is_holding_back, is_match }
import ../reruns { AuditTrial }
import ../trials { Trial }
import ./cells { show_flow, show_labels, shows_flow }
import ./lines { Line, indented_table, outline }

// A table with no rows isn't printed, and nor are its titles.
pub fn render(shown: AuditExcerpt, exception: Exception) -> List<Line> {
  claim outline(result).is_empty()

  rows = table_cells(shown, exception)
  if rows.is_empty() { return [] }

  titles: List<Text> = ["job", "saved", "old", "without it", "new", "gap"]
  indented_table([titles] + rows, [:left, :right, :right, :right, :right, :right])
}

fn table_cells(shown: AuditExcerpt, exception: Exception) -> List<List<Text>> {
  // There's a row for each job at the site that's in the table, in order, and for no other.
  spec listed = table_jobs(shown.findings.trials, exception, shown.site)
  claim result.size == listed.size
  claim every i, cells in result { shows(cells, listed[i], exception, shown.findings.terms) }

  shown.rows(exception).map(row => row_cells(row, exception, shown.findings.terms.tolerance))
}

// The row has the job's own flows in their columns. It says "matches" just if it does, and goes on
// just if the job holds the exception back all the same.
spec fn shows(cells: [Text], audited: AuditTrial, exception: Exception, terms: Terms) -> Bool {
  trial = audited.trial
  is_holding = is_holding_back(audited, exception, terms)
  cells.size == 7
    and cells[0] == trial.job.name
    and shows_flow(cells[1], trial.job.saved_flow)
    and shows_flow(cells[2], trial.old_run.flow)
    and shows_flow(cells[4], trial.new_flow)
    and (cells[6] == "matches") == (is_match(trial, terms.tolerance) and not is_holding)
    and (cells[6] == "matches only through another's correction")
      == (is_match(trial, terms.tolerance) and is_holding)
}

fn row_cells(row: Row, exception: Exception, tolerance: Tolerance) -> List<Text> {
  claim result.size == 7 and shows_flow(result[3], row.without)
  claim every audited: AuditTrial, terms: Terms {
    if is_row_of(row, audited, exception, terms) { shows(result, audited, exception, terms) }
  }

  [
    row.trial.job.name,
    show_flow(row.trial.job.saved_flow),
    show_flow(row.trial.old_run.flow),
    show_flow(row.without),
    show_flow(row.trial.new_flow),
    show_gap(row.trial),
    remark(row, exception, tolerance),
  ]
}

// Shows how far the new flow is from the old. It's rounded away from zero, so that a job that
// missed the tolerance never appears to be inside it.
fn show_gap(trial: Trial) -> Text {
  (some(old_flow), some(new_flow)) = (trial.old_run.flow, trial.new_flow) else return "-"
  if new_flow == old_flow { return "0.00%" }
  if old_flow == 0 { return "-" }

  gap = Percent.from_ratio((new_flow - old_flow).units * 100, old_flow.units.abs(), :up)
    else panic("a ratio of two flows fits")
  if gap > 0 { "+{gap}%" } else { "{gap}%" }
}

// Says whether a job matched, and if it didn't, whether this exception is the cause.
fn remark(row: Row, exception: Exception, tolerance: Tolerance) -> Text {
  claim (result == "matches") == (row.outcome is :matches)
  claim (result == "matches only through another's correction")
    == (row.outcome is :matches_through_another)

  // **A corrected job never puts the blame on an exception alone,** and never clears one that it's
  // corrected for, since the correction may be the wrong size.
  claim if not row.trial.corrected_for.is_empty() { result != "differs because of it" }
  claim if row.trial.corrected_for.has(exception) {
    not result.starts_with("differs because of it") and not result.starts_with("differs without it")
  }

  if row.outcome is :matches { return "matches" }
  if row.outcome is :matches_through_another { return "matches only through another's correction" }

  trial = row.trial
  if trial.new_flow is none { return "past the end of a curve" }
  if trial.old_run.flow is none { return "the old routine gave up" }

  stray = trial.stray_corrections()
  if not stray.is_empty() {
    return "corrected for {show_labels(stray)}, which it doesn't trigger"
  }

  if is_close(trial.new_flow, trial.old_run.flow, tolerance) {
    return "differs from the saved flow"
  }

  others = trial.old_run.fired.filter(other => other != exception)
  see_others = if others.is_empty() { "" } else { " (see {show_labels(others)})" }
  if trial.corrected_for.has(exception) { return "differs despite its correction{see_others}" }
  if not is_close(trial.new_flow, row.without, tolerance) {
    return "differs without it too{see_others}"
  }

  if trial.corrected_for.is_empty() { return "differs because of it" }
  "differs because of it, or the correction for {show_labels(trial.corrected_for)}"
}
