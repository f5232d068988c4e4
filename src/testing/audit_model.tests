// A slow model of the audit, written from its rules. It shares no code with the audit, and takes
// its new flows from the solver's model. It asks the C routine again for each old flow that it
// needs.
import ../exceptions { Exception }
import ../explanations { Explanation }
import ../jobs { CubicMetersPerHour, Flow, Job }
import ../matching { Tolerance }
import ../old_routine { OldRoutine }
import ./audit_reader { Heading, PrintedRow, Section, read_audit }
import ./solver_model { Corrected, model_corrected }

fn corrected(job: Job, entries: [Explanation]) -> Corrected {
  model_corrected(job, entries) else panic("the run would have been refused")
}

fn is_near(found: Flow?, wanted: CubicMetersPerHour?, tolerance: Tolerance) -> Bool {
  (some(actual), some(flow)) = (found, wanted) else return false
  i128(actual.units - flow.units).abs() * 10_000 <= i128(flow.units).abs() * tolerance.units
}

fn agrees(job: Job, tolerance: Tolerance, entries: [Explanation]) -> Bool {
  old_run = OldRoutine.run(job, [])
  wanted = corrected(job, entries)
  if wanted.corrected_for.any(exception => not old_run.fired.has(exception)) { return false }

  is_near(wanted.flow, old_run.flow, tolerance)
    and (job.saved_flow is none or is_near(wanted.flow, job.saved_flow, tolerance))
}

fn cell(flow: CubicMetersPerHour?) -> Text {
  if flow is some(known) { known.text() } else { "-" }
}

const the_five: List<Exception> = [:old_pipe, :cold_glycol, :mill_lane, :hot_water, :kx200]

fn is_correction(entry: Explanation) -> Bool {
  entry != Explanation { exception: entry.exception, why: entry.why, when: entry.when }
}

fn listed(named: [Exception]) -> Text { named.map(one => one.name.replace("_", "-")).join(", ") }

fn expected_remark(
  exception: Exception,
  job: Job,
  tolerance: Tolerance,
  entries: [Explanation],
) -> Text {
  (old_run, wanted) = (OldRoutine.run(job, []), corrected(job, entries))
  is_near_without = is_near(wanted.flow, OldRoutine.run(job, [exception]).flow, tolerance)
  if agrees(job, tolerance, entries) {
    is_masked = the_five.has(exception)
      and not entries.any(entry => entry.exception == exception and is_correction(entry))
      and wanted.corrected_for.any(other => other != exception)
      and not is_near_without
    return if is_masked { "matches only through another's correction" } else { "matches" }
  }

  stray = wanted.corrected_for.filter(one => not old_run.fired.has(one))
  others = old_run.fired.filter(one => one != exception)
  see = if others.is_empty() { "" } else { " (see {listed(others)})" }
  if wanted.flow is none {
    "past the end of a curve"
  } else if old_run.flow is none {
    "the old routine gave up"
  } else if not stray.is_empty() {
    "corrected for {listed(stray)}, which it doesn't trigger"
  } else if is_near(wanted.flow, old_run.flow, tolerance) {
    "differs from the saved flow"
  } else if wanted.corrected_for.has(exception) {
    "differs despite its correction{see}"
  } else if not is_near_without {
    "differs without it too{see}"
  } else if wanted.corrected_for.is_empty() {
    "differs because of it"
  } else {
    "differs because of it, or the correction for {listed(wanted.corrected_for)}"
  }
}

// The exceptions that a job protects because the old routine gave up on it.
fn protected_by(job: Job, entries: [Explanation]) -> List<Exception> {
  if OldRoutine.run(job, []).flow is not none { return [] }

  var protected = List<Exception>()
  if job.fluid == :water and job.celsius > 79.9 { protected.push(:hot_water) }
  if job.pumps.count(one => one.model == "KX-200") > 0 { protected.push(:kx200) }
  if corrected(job, entries).flow is none { protected.push(:end_of_curve) }
  protected
}

fn expected_row(
  exception: Exception,
  job: Job,
  tolerance: Tolerance,
  entries: [Explanation],
) -> PrintedRow {
  PrintedRow {
    name: job.name,
    saved_flow: cell(job.saved_flow),
    old_flow: cell(OldRoutine.run(job, []).flow),
    without_it: cell(OldRoutine.run(job, [exception]).flow),
    new_flow: cell(corrected(job, entries).flow),
    remark: expected_remark(exception, job, tolerance, entries),
  }
}

// What the audit of the whole file says about the exception.
fn expected_section(
  exception: Exception,
  saved: [Job],
  tolerance: Tolerance,
  entries: [Explanation],
) -> Section {
  triggering = saved.filter(one => OldRoutine.run(one, []).fired.has(exception))
  protecting = saved.filter(one => protected_by(one, entries).has(exception))
  shown = saved.filter(one => {
    (triggering + protecting).has(one) or corrected(one, entries).corrected_for.has(exception)
  })

  rows = shown.map(one => expected_row(exception, one, tolerance, entries))
  own = entries.filter(entry => entry.exception == exception)
  var heading: Heading = if not protecting.is_empty() {
    :unexplained
  } else if triggering.is_empty() {
    :unused
  } else if rows.any(row => row.remark != "matches") {
    :unexplained
  } else if not own.any(is_correction) {
    :unnecessary
  } else {
    :explained
  }

  var held_back = List<Text>()
  is_untested = the_five.has(exception) and rows.all(row => row.old_flow == row.without_it)
  if heading is :unnecessary and is_untested {
    heading = :unexplained
    held_back.push("  held back, since no job's flow changes without it")
  }

  Section {
    label: listed([exception]),
    heading,
    reasons: own.map(entry => Text(entry.why)),
    held_back,
    rows,
  }
}

// Checks a printed audit against the model. No two jobs may have the same name. With a site, the
// jobs at the others have no rows, and still count toward the groups.
pub fn expect_models_audit(
  printed: Str,
  saved: [Job],
  tolerance: Tolerance,
  entries: [Explanation],
  site: Str? = none,
) {
  left_out = saved.filter(one => site is some(name) and one.site != name).map(one => Text(one.name))
  var wanted = Exception.all.map(one => expected_section(one, saved, tolerance, entries))
  for edit section in wanted {
    was_held = section.has_holding_row()
    section.rows.retain(row => not left_out.has(row.name))
    if section.heading is :unexplained and was_held and not section.has_holding_row() {
      section.held_back.push("  held back by a job outside this site")
    }
  }

  // Whatever the model says, he's never asked about an exception without a reason on the page.
  found = read_audit(printed)
  for section in found.sections.filter(one => one.heading is :unexplained) {
    expect section.has_holding_row() or not section.held_back.is_empty()
  }

  expect found.sections.sorted_by(section => section.label[..])
    == wanted.sorted_by(section => section.label[..])

  others = saved.filter(one => {
    OldRoutine.run(one, []).fired.is_empty() and not agrees(one, tolerance, entries)
  })

  expect found.others == others.map(one => Text(one.name)).filter(name => not left_out.has(name))
}
