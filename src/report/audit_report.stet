// What `audit` prints: the groups, and why each exception is in its own.
import ../audit { Audit, is_untested }
import ../exceptions { Exception }
import ../excerpts { AuditExcerpt, has_other_differences }
import ../jobs { Site, is_covered }
import ../matching { is_holding_back }
import ./audit_table
import ./lines { Line, indented, outline, outline_of_both, under }
import ./replay_report

// After its first line, the text has these lines at the margin, and no others.
pub spec fn reports(text: [u8], findings: Audit, site: Site?) -> Bool {
  outline(text.parts('\n')[1..])
    == listing("Unused", findings.members(:unused))
      + listing("Made unnecessary", findings.members(:unnecessary))
      + (if findings.terms.has_explanations_file {
        listing("Explained", findings.members(:explained))
      } else {
        []
      })
      + listing("Still needing his explanation", findings.members(:unexplained))
      + if has_other_differences(findings, site) { [others_heading] } else { [] }
}

pub fn render(shown: AuditExcerpt) -> Text uses nothing {
  // **Each exception is printed under its own group's heading, and nowhere else.**
  claim reports(result, shown.findings, shown.site)

  findings = shown.findings
  unused = group(shown, "Unused", findings.members(:unused))
  unnecessary = group(shown, "Made unnecessary", findings.members(:unnecessary))
  explained: List<Line> = if findings.terms.has_explanations_file {
    group(shown, "Explained", findings.members(:explained))
  } else {
    []
  }

  unexplained = group(shown, "Still needing his explanation", findings.members(:unexplained))
  others = last_list(shown)
  proof outline_of_both(unused, unnecessary)
  proof outline_of_both(unused + unnecessary, explained)
  proof outline_of_both(unused + unnecessary + explained, unexplained)
  proof outline_of_both(unused + unnecessary + explained + unexplained, others)
  under(introduction(shown), unused + unnecessary + explained + unexplained + others)
}

fn introduction(shown: AuditExcerpt) -> Line {
  all_jobs = shown.findings.trials.size.with_noun("saved job", "saved jobs")
  tolerance = shown.findings.terms.tolerance.text().without_trailing_zeros()
  scope = if shown.site is some(name) {
    "Showing {shown.job_count.with_commas()} of {all_jobs}, at {name}"
  } else {
    "Replayed {all_jobs}"
  }

  Line("{scope}, with a tolerance of {tolerance}%. Flows are in m3/h.")
}

// A group's heading, and a line for each exception in it.
spec fn listing(title: Str, members: [Exception]) -> [[u8]] {
  heading: [u8] = "== " + title + " (" + signed_decimal(members.size) + ") =="
  [heading] + members.map(exception => exception_line(exception).bytes)
}

fn group(shown: AuditExcerpt, title: Line, members: [Exception]) -> List<Line> {
  claim outline(result) == listing(title, members)

  var lines: List<Line> = ["", Line("== {title} ({members.size}) ==")]
  for at, exception in members {
    invariant outline(lines) == listing(title, members)[..at + 1]

    proof exception_line_is_at_margin(exception)
    lines += ["", exception_line(exception)]
    below = details(shown, exception)
    proof outline_of_both(lines, below)
    lines += below
  }

  lines
}

fn exception_line(exception: Exception) -> Line { Line("{exception.label()}: {exception.summary}") }

proof fn exception_line_is_at_margin(exception: Exception) {
  claim exception_line(exception).size > 0 and exception_line(exception)[0] != ' '
}

// All that's printed under an exception.
fn details(shown: AuditExcerpt, exception: Exception) -> List<Line> {
  claim outline(result).is_empty()

  reasons(shown.findings, exception)
    + held_back(shown, exception)
    + audit_table.render(shown, exception)
}

// Shows what he has said about the exception, in the file's order.
fn reasons(findings: Audit, exception: Exception) -> List<Line> {
  claim outline(result).is_empty()

  said = findings.terms.entries.filter(one => one.exception == exception)
  said.map(one => Line("  why: {one.why}"))
}

// Says why an exception still needs his explanation, if no row of its table does.
fn held_back(shown: AuditExcerpt, exception: Exception) -> List<Line> {
  claim outline(result).is_empty()

  spec findings = shown.findings

  // **Whenever he's still needed, a row or a line says why.** There's a line just if no row does.
  claim result.is_empty()
    == if findings.verdict(exception).group is :unexplained {
      any audited in findings.trials {
        is_covered(audited.trial.job, shown.site)
          and is_holding_back(audited, exception, findings.terms)
      }
    }

  // The line gives the true reason.
  claim every line in result {
    if any audited in findings.trials { is_holding_back(audited, exception, findings.terms) } {
      line == "  held back by a job outside this site"
    } else {
      line == "  held back, since no job's flow changes without it"
        and is_untested(exception, findings.trials)
    }
  }

  match shown.findings.verdict(exception) {
    :unused | :unnecessary | :explained => []
    :untested => ["  held back, since no job's flow changes without it"]
    :held_by_job => {
      is_shown = shown.rows(exception).any(row => row.outcome.holds_back)
      if is_shown { [] } else { ["  held back by a job outside this site"] }
    }
  }
}

const others_heading: Line =
  "These jobs trigger no exception, but the new solver doesn't match them:"

fn last_list(shown: AuditExcerpt) -> List<Line> {
  claim outline(result)
    == if has_other_differences(shown.findings, shown.site) { [others_heading] } else { [] }

  if shown.other_differences.is_empty() { return [] }

  // It's indented so that no job's name can pass for a heading or an exception.
  heading: List<Line> = ["", others_heading, ""]
  rows = indented(replay_report.render(shown.other_differences))
  prove outline(heading) == [others_heading]
  heading + rows
}
