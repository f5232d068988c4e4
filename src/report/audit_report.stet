// What `audit` prints: the groups, and why each exception is in its own.
import ../audit { Audit, is_untested }
import ../exceptions { Exception }
import ../jobs { Site, is_covered }
import ../matching { holds_back, is_holding_back, is_match, matches }
import ./audit_table
import ./lines { Line, indented, outline, outline_of_both, under }
import ./replay_report

// After its first line, the text has these lines at the margin, and no others.
pub spec fn reports(text: [u8], findings: Audit, site: Site?) -> Bool {
  outline(text.parts('\n')[1..])
    == listing("Unused", findings.members(:unused))
      + listing("Made unnecessary", findings.members(:unnecessary))
      + (if not findings.terms.has_explanations_file {
        []
      } else {
        listing("Explained", findings.members(:explained))
      })
      + listing("Still needing his explanation", findings.members(:unexplained))
      + if has_other_differences(findings, site) { [others_heading] } else { [] }
}

// Only the site's jobs are shown, but the groups are the whole file's. By one site's jobs alone, an
// exception could be called unused or unnecessary while another site depends on it.
pub fn render(findings: Audit, site: Site? = none) -> Text {
  // **Each exception is printed under its own group's heading, and nowhere else.**
  claim reports(result, findings, site)

  unused = group(findings, "Unused", findings.members(:unused), site)
  unnecessary = group(findings, "Made unnecessary", findings.members(:unnecessary), site)
  explained: List<Line> = if not findings.terms.has_explanations_file {
    []
  } else {
    group(findings, "Explained", findings.members(:explained), site)
  }

  unexplained =
    group(findings, "Still needing his explanation", findings.members(:unexplained), site)
  others = other_differences(findings, site)
  proof outline_of_both(unused, unnecessary)
  proof outline_of_both(unused + unnecessary, explained)
  proof outline_of_both(unused + unnecessary + explained, unexplained)
  proof outline_of_both(unused + unnecessary + explained + unexplained, others)
  under(introduction(findings, site), unused + unnecessary + explained + unexplained + others)
}

fn introduction(findings: Audit, site: Site?) -> Line {
  job_count = findings.trials.size.with_noun("saved job", "saved jobs")
  tolerance = findings.terms.tolerance.text().without_trailing_zeros()
  scope = if site is some(name) {
    shown = findings.trials.count(audited => audited.trial.job.is_at(site))
    "Showing {shown.with_commas()} of {job_count}, at {name}"
  } else {
    "Replayed {job_count}"
  }

  Line("{scope}, with a tolerance of {tolerance}%. Flows are in m3/h.")
}

// A group's heading, and a line for each exception in it.
spec fn listing(title: Str, members: [Exception]) -> [[u8]] {
  heading: [u8] = "== " + title + " (" + signed_decimal(members.size) + ") =="
  [heading] + members.map(exception => exception_line(exception).bytes)
}

fn group(findings: Audit, title: Line, members: [Exception], site: Site?) -> List<Line> {
  claim outline(result) == listing(title, members)

  var lines: List<Line> = ["", Line("== {title} ({members.size}) ==")]
  for at, exception in members {
    invariant outline(lines) == listing(title, members)[..at + 1]

    proof exception_line_is_at_margin(exception)
    lines += ["", exception_line(exception)]
    lines += details(findings, exception, site)
  }

  lines
}

fn exception_line(exception: Exception) -> Line { Line("{exception.label()}: {exception.summary}") }

proof fn exception_line_is_at_margin(exception: Exception) {
  claim exception_line(exception).size > 0 and exception_line(exception)[0] != ' '
}

// All that's printed under an exception.
fn details(findings: Audit, exception: Exception, site: Site?) -> List<Line> {
  claim outline(result).is_empty()

  reasons(findings, exception)
    + held_back(findings, exception, site)
    + audit_table.render(findings, exception, site)
}

// Shows what he has said about the exception, in the file's order.
fn reasons(findings: Audit, exception: Exception) -> List<Line> {
  claim outline(result).is_empty()

  said = findings.terms.entries.filter(one => one.exception == exception)
  said.map(one => Line("  why: {one.why}"))
}

// Says why an exception still needs his explanation, if no row of its table does.
fn held_back(findings: Audit, exception: Exception, site: Site?) -> List<Line> {
  claim outline(result).is_empty()

  // **Whenever he's still needed, a row or a line says why.** There's a line just if no row does.
  claim result.is_empty()
    == if findings.verdict(exception).group is :unexplained {
      any audited in findings.trials {
        is_covered(audited.trial.job, site) and is_holding_back(audited, exception, findings.terms)
      }
    }

  // The line gives the true reason.
  claim every line in result {
    if any audited in findings.trials { is_holding_back(audited, exception, findings.terms) } {
      line == "  held back by a job outside this site"
    } else {
      line == "  held back, since no job's flow changes without it"
        and is_untested(exception, findings.trials)
    }
  }

  match findings.verdict(exception) {
    :unused | :unnecessary | :explained => []
    :untested => ["  held back, since no job's flow changes without it"]
    :held_by_job => {
      is_shown = findings.trials.any(
        audited => audited.trial.job.is_at(site) and holds_back(audited, exception, findings.terms)
      )
      if is_shown { [] } else { ["  held back by a job outside this site"] }
    }
  }
}

const others_heading: Line =
  "These jobs trigger no exception, but the new solver doesn't match them:"

spec fn has_other_differences(findings: Audit, site: Site?) -> Bool {
  any audited in findings.trials {
    audited.trial.old_run.fired.is_empty()
      and not is_match(audited.trial, findings.terms.tolerance)
      and is_covered(audited.trial.job, site)
  }
}

// These jobs trigger no exception, but their answers would change with the solver.
fn other_differences(findings: Audit, site: Site? = none) -> List<Line> {
  claim outline(result) == if has_other_differences(findings, site) { [others_heading] } else { [] }

  differing = findings.trials.filter(audited => {
    audited.trial.old_run.fired.is_empty()
      and not matches(audited.trial, findings.terms.tolerance)
      and audited.trial.job.is_at(site)
  })

  if differing.is_empty() { return [] }

  // It's indented so that no job's name can pass for a heading or an exception.
  heading: List<Line> = ["", others_heading, ""]
  rows = indented(replay_report.render(differing.map(audited => audited.trial)))
  prove has_other_differences(findings, site) by { prove findings.trials.has(differing[0]) }
  prove outline(heading) == [others_heading]
  heading + rows
}
