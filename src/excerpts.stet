// Picks the results that are shown, which with `--site` are those of that site's jobs. No other
// layer picks by site. Every command works through the whole file first, since a job at another
// site may refuse the run, and the reports print all that they're given.
import ./audit { Audit }
import ./corrections { Answer }
import ./exceptions { Exception }
import ./explanations { Explanation }
import ./jobs { CubicMetersPerHour, Job, Site, is_covered }
import ./matching { Outcome, Terms, is_holding_back, is_match, matches, outcome_of }
import ./reruns { AuditTrial }
import ./trials { Trial, is_in_table }

pub data Solution { job: read Job, answer: read Answer }

// They're the jobs at the site, in order, each with its own answer.
pub spec fn are_solutions(
  shown: [Solution],
  saved: [Job],
  entries: [Explanation],
  site: Site?,
) -> Bool {
  shown.map(one => one.job) == saved.filter(job => is_covered(job, site))
    and every one in shown { one.answer == corrections.solve(one.job, entries) }
}

pub fn of_answers(saved: [Job], answers: [Answer], site: Site?) -> List<Solution> {
  require answers.size == saved.size
  claim result.map(one => one.job) == saved.filter(job => is_covered(job, site))
  claim every one in result {
    any i, job in saved { one.job == job and one.answer == answers[i] }
  }

  var shown = List<Solution>()
  for at, job in saved {
    invariant shown.map(one => one.job)
      == saved[..at].filter(each_job => is_covered(each_job, site))

    if job.is_at(site) { shown.push(Solution { job, answer: answers[at] }) }
  }

  shown
}

pub fn of_trials(take replayed: List<Trial>, site: Site?) -> List<Trial> {
  claim result == (old replayed).filter(trial => is_covered(trial.job, site))

  replayed.retain(trial => trial.job.is_at(site))
  replayed
}

// A job in an exception's table. `without` is the old flow when that exception is switched off.
pub data Row { trial: read Trial, outcome: Outcome, without: CubicMetersPerHour? }

pub spec fn is_row_of(row: Row, audited: AuditTrial, exception: Exception, terms: Terms) -> Bool {
  row.trial == audited.trial
    and (row.outcome is :differs) == not is_match(audited.trial, terms.tolerance)
    and row.outcome.holds_back == is_holding_back(audited, exception, terms)
}

// The jobs at the site that are in the exception's table.
pub spec fn table_jobs(replayed: [AuditTrial], exception: Exception, site: Site?) -> [AuditTrial] {
  replayed.filter(audited => {
    is_in_table(audited.trial, exception) and is_covered(audited.trial.job, site)
  })
}

// There's a row for each of those jobs, in order, and for no other.
pub spec fn is_table(rows: [Row], findings: Audit, exception: Exception, site: Site?) -> Bool {
  listed = table_jobs(findings.trials, exception, site)
  rows.size == listed.size
    and every i, row in rows { is_row_of(row, listed[i], exception, findings.terms) }
}

fn table_of(findings: Audit, exception: Exception, site: Site?) -> List<Row> {
  from findings
  claim is_table(result, findings, exception, site)

  var rows = List<Row>()
  for audited in findings.trials {
    if not (audited.trial.is_in_table(exception) and audited.trial.job.is_at(site)) { continue }

    outcome = outcome_of(audited, exception, findings.terms)
    rows.push(Row { trial: audited.trial, outcome, without: audited.flow_without(exception) })
  }

  rows
}

// Some job at the site triggers no exception, but its answer would change with the solver.
pub spec fn has_other_differences(findings: Audit, site: Site?) -> Bool {
  any audited in findings.trials {
    audited.trial.old_run.fired.is_empty()
      and not is_match(audited.trial, findings.terms.tolerance)
      and is_covered(audited.trial.job, site)
  }
}

fn other_differences(findings: Audit, site: Site?) -> List<Trial> {
  claim result.is_empty() == not has_other_differences(findings, site)

  var differing = List<Trial>()
  for audited in findings.trials {
    trial = audited.trial
    if not (trial.old_run.fired.is_empty() and trial.job.is_at(site)) { continue }
    if not matches(trial, findings.terms.tolerance) { differing.push(trial) }
  }

  differing
}

// Only the site's jobs are shown, but the groups are the whole file's. By one site's jobs alone, an
// exception could be called unused or unnecessary while another site depends on it.
pub type AuditExcerpt {
  pub readonly findings: read Audit,
  pub readonly site: Site?,
  pub readonly job_count: Int,
  pub readonly other_differences: List<Trial>,
  tables: List<List<Row>>,  // In the order of `Exception.all`.
}
  claim @tables.size == Exception.all.size
  claim every exception: Exception {
    is_table(@tables[Int(exception)], @findings, exception, @site)
  }
  claim @other_differences.is_empty() == not has_other_differences(@findings, @site)

pub fn AuditExcerpt.rows(self, exception: Exception) -> [Row] { @tables[Int(exception)] }

pub fn of_audit(findings: Audit, site: Site? = none) -> AuditExcerpt {
  claim result.findings == findings and result.site == site

  AuditExcerpt {
    findings,
    site,
    job_count: findings.trials.count(audited => audited.trial.job.is_at(site)),
    other_differences: other_differences(findings, site),
    tables: Exception.all.map(exception => table_of(findings, exception, site)),
  }
}
