// Sorts the exceptions into groups, by what happened when the saved jobs were replayed.
import ./corrections
import ./exceptions { Exception, is_one_of_five }
import ./explanations { Explanation }
import ./jobs { CubicMetersPerHour, Flow, Job, Percent }
import ./old_routine { OldRoutine, is_confirmed }
import ./reruns { AuditTrial }
import ./solver
import ./trials { Trial, gave_up_before, is_in_table }

pub type Tolerance = Percent where 0 <= it <= 100

// The tolerance is a share of the expected flow, so only zero is close to zero.
spec fn is_within(found: Flow, expected: CubicMetersPerHour, tolerance: Tolerance) -> Bool {
  allowed = tolerance.units * max(expected.units, -expected.units)
  -allowed <= (found.units - expected.units) * 100 * 100 <= allowed
}

// Both solvers have to answer, and the new answer has to be close to the old one, and to the one
// that was saved with the job, if any was. The job has to trigger all that it's corrected for.
pub spec fn is_match(trial: Trial, tolerance: Tolerance) -> Bool {
  trial.new_flow is some(new_flow)
    and trial.old_run.flow is some(old_flow)
    and is_within(new_flow, old_flow, tolerance)
    and trial.corrected_for.all(exception => trial.old_run.fired.has(exception))
    and if trial.job.saved_flow is some(saved) { is_within(new_flow, saved, tolerance) }
}

// A missing answer isn't close to anything, even another missing one.
pub fn is_close(found: Flow?, expected: CubicMetersPerHour?, tolerance: Tolerance) -> Bool {
  claim result == (found is some(a) and expected is some(b) and is_within(a, b, tolerance))

  actual = found else return false
  wanted = i128((expected else return false).units)
  (actual.units - wanted).abs() * 10_000 <= wanted.abs() * tolerance.units
}

pub fn matches(trial: Trial, tolerance: Tolerance) -> Bool {
  claim result == is_match(trial, tolerance)

  is_close(trial.new_flow, trial.old_run.flow, tolerance)
    and (trial.job.saved_flow is none or is_close(trial.new_flow, trial.job.saved_flow, tolerance))
    and trial.stray_corrections().is_empty()
}

spec fn has_correction(entries: [Explanation], exception: Exception) -> Bool {
  any entry in entries { entry.exception == exception and entry.has_correction() }
}

// It's one of the five, and no job's old flow changes without it. A missing flow is a change.
pub spec fn is_untested(exception: Exception, replayed: [AuditTrial]) -> Bool {
  is_one_of_five(exception) and every audited in replayed {
    every rerun in audited.reruns {
      if rerun.without == exception { rerun.flow == audited.trial.old_run.flow }
    }
  }
}

// The job is corrected, and its new flow isn't close to what he gets without this exception. So the
// correction may be doing the exception's work, if it's one of the five.
spec fn leans_on_correction(
  audited: AuditTrial,
  exception: Exception,
  tolerance: Tolerance,
) -> Bool {
  is_one_of_five(exception)
    and audited.trial.old_run.fired.has(exception)
    and not audited.trial.corrected_for.is_empty()
    and any rerun in audited.reruns {
      rerun.without == exception and not is_close(audited.trial.new_flow, rerun.flow, tolerance)
    }
}

// The job's remark in the exception's table is anything but plain "matches".
pub spec fn is_holding_back(
  audited: AuditTrial,
  exception: Exception,
  tolerance: Tolerance,
  entries: [Explanation],
) -> Bool {
  (is_in_table(audited.trial, exception) and not is_match(audited.trial, tolerance))
    or (leans_on_correction(audited, exception, tolerance)
      and not has_correction(entries, exception))
}

fn is_corrected(exception: Exception, entries: [Explanation]) -> Bool {
  entries.any(entry => entry.exception == exception and entry.has_correction())
}

pub fn holds_back(
  audited: AuditTrial,
  exception: Exception,
  tolerance: Tolerance,
  entries: [Explanation],
) -> Bool {
  claim result == is_holding_back(audited, exception, tolerance, entries)

  if not audited.trial.is_in_table(exception) { return false }
  if not matches(audited.trial, tolerance) { return true }

  // It may match only through another's correction.
  not audited.trial.corrected_for.is_empty()
    and audited.kept_rerun(exception) is some(rerun)
    and not is_close(audited.trial.new_flow, rerun.flow, tolerance)
    and not is_corrected(exception, entries)
}

pub type Audit {
  pub readonly tolerance: Tolerance,
  pub readonly entries: List<Explanation>?,  // It's none if no file of explanations was given.
  pub readonly trials: List<AuditTrial>,
  pub readonly unused: List<Exception>,
  pub readonly unnecessary: List<Exception>,
  pub readonly explained: List<Exception>,
  pub readonly unexplained: List<Exception>,
}
  // **Each exception lands in exactly one group,** and is listed there once.
  claim every exception: Exception {
    @unused.count(one => one == exception)
        + @unnecessary.count(one => one == exception)
        + @explained.count(one => one == exception)
        + @unexplained.count(one => one == exception)
      == 1
  }

  // **An exception is unnecessary only if the new solver matches every job that triggers it.**
  claim every exception in @unnecessary {
    every audited in @trials {
      if audited.trial.old_run.fired.has(exception) { is_match(audited.trial, @tolerance) }
    }
  }

  // **An exception is explained only if the corrected solver matches every job that triggers it or
  // is corrected for it.**
  claim every exception in @explained {
    every audited in @trials {
      if is_in_table(audited.trial, exception) { is_match(audited.trial, @tolerance) }
    }
  }

  // **One that has a correction is never unnecessary,** and only such a one is explained.
  claim every exception in @unnecessary { not has_correction(@entries else [], exception) }
  claim every exception in @explained { has_correction(@entries else [], exception) }

  // **An exception that no job tests is never unnecessary,** if it's one of the five.
  claim every exception in @unnecessary { not is_untested(exception, @trials) }

  // **No job holds back an exception that's unnecessary,** as one that matches only through
  // another's correction would.
  claim every exception in @unnecessary {
    every audited in @trials {
      not is_holding_back(audited, exception, @tolerance, @entries else [])
    }
  }

  // **An exception that fits a job that he gave up on still needs his explanation.**
  claim every exception: Exception {
    every audited in @trials {
      if gave_up_before(audited.trial, exception) { @unexplained.has(exception) }
    }
  }

  // Any other is unused just when no job triggers it.
  claim every exception: Exception {
    @unused.has(exception) == not any audited in @trials {
      audited.trial.old_run.fired.has(exception) or gave_up_before(audited.trial, exception)
    }
  }

  // He's only asked about an exception if there's a job to show him, or it has no correction and no
  // job tests it.
  claim every exception in @unexplained {
    (any audited in @trials {
      is_holding_back(audited, exception, @tolerance, @entries else [])
    }) or (is_untested(exception, @trials) and not has_correction(@entries else [], exception))
  }

type Group = unused | unnecessary | explained | unexplained

fn group_of(
  exception: Exception,
  replayed: [AuditTrial],
  tolerance: Tolerance,
  entries: [Explanation],
) -> Group {
  if replayed.any(audited => audited.trial.gave_up_before(exception)) { return :unexplained }
  if not replayed.any(audited => audited.trial.triggers(exception)) { return :unused }
  if replayed.any(audited => holds_back(audited, exception, tolerance, entries)) {
    return :unexplained
  }

  if is_corrected(exception, entries) { return :explained }

  // A job that it doesn't affect would match whatever it did.
  is_tested = not exception.is_one_of_five() or replayed.any(audited => audited.tests(exception))
  if is_tested { :unnecessary } else { :unexplained }
}

fn members(
  group: Group,
  replayed: [AuditTrial],
  tolerance: Tolerance,
  entries: [Explanation],
) -> List<Exception> {
  claim every exception: Exception {
    result.count(one => one == exception)
      == if group_of(exception, replayed, tolerance, entries) == group { 1 } else { 0 }
  }

  all = Exception.all
  var found = List<Exception>()
  for at, candidate in all {
    invariant every exception: Exception {
      found.count(one => one == exception)
        == if Int(exception) < at and group_of(exception, replayed, tolerance, entries) == group {
          1
        } else {
          0
        }
    }

    if group_of(candidate, replayed, tolerance, entries) == group { found.push(candidate) }
  }

  found
}

fn Audit.of_trials(
  take replayed: List<AuditTrial>,
  tolerance: Tolerance,
  entries: List<Explanation>? = none,
) -> Audit {
  claim result.trials == old replayed
    and result.tolerance == tolerance
    and result.entries == entries

  given = entries else []
  unused = members(:unused, replayed, tolerance, given)
  unnecessary = members(:unnecessary, replayed, tolerance, given)
  explained = members(:explained, replayed, tolerance, given)
  unexplained = members(:unexplained, replayed, tolerance, given)
  Audit { tolerance, entries, trials: replayed, unused, unnecessary, explained, unexplained }
}

pub fn Audit.of(saved: [Job], tolerance: Tolerance, entries: List<Explanation>? = none) -> Audit {
  claim if entries is none { succeeds }
  claim if succeeds { result.tolerance == tolerance and result.entries == entries }

  // No job is left out, and each is replayed with every exception switched on.
  claim if succeeds { result.trials.size == saved.size }
  claim if succeeds {
    every i, audited in result.trials {
      audited.trial.job == saved[i]
        and corrections.is_answer(
          saved[i],
          entries else [],
          audited.trial.new_flow,
          audited.trial.corrected_for,
        )
        and if entries is none { solver.is_crossing(saved[i], audited.trial.new_flow) }
    }
  }

  claim if succeeds {
    every audited in result.trials {
      any OldRoutine.run(job, off) returned run {
        job == audited.trial.job and off.is_empty() and run == audited.trial.old_run
      }
    }
  }

  // Switching off all that a job isn't said to trigger leaves its answer as it was.
  claim if succeeds {
    every audited in result.trials { is_confirmed(audited.trial.job, audited.trial.old_run) }
  }

  // Each rerun is the old routine's own, with just that one exception switched off.
  claim if succeeds {
    every audited in result.trials {
      every rerun in audited.reruns {
        any OldRoutine.run(job, off) returned run {
          job == audited.trial.job and off == [rerun.without] and run.flow == rerun.flow
        }
      }
    }
  }

  // **One of the five is unnecessary only if switching it off changes some job's old flow.**
  claim if succeeds {
    every exception in result.unnecessary {
      if is_one_of_five(exception) {
        any audited in result.trials {
          any OldRoutine.run(job, off) returned run {
            job == audited.trial.job
              and off == [exception]
              and run.flow != audited.trial.old_run.flow
          }
        }
      }
    }
  }

  given = entries else []
  Audit.of_trials(saved.map(job => AuditTrial.of(Trial.of(job, [], given))), tolerance, entries)
}
