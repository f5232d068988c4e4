// Sorts the exceptions into groups, by what happened when the saved jobs were replayed.
import ./corrections
import ./exceptions { Exception, is_one_of_five }
import ./jobs { Job }
import ./matching { Terms, has_correction, holds_back, is_holding_back, is_match }
import ./old_routine { OldRoutine, is_confirmed }
import ./reruns { AuditTrial }
import ./solver
import ./trials { Trial, gave_up_before, is_in_table }

// It's one of the five, and no job's old flow changes without it. A missing flow is a change.
pub spec fn is_untested(exception: Exception, replayed: [AuditTrial]) -> Bool {
  is_one_of_five(exception) and every audited in replayed {
    every rerun in audited.reruns {
      if rerun.without == exception { rerun.flow == audited.trial.old_run.flow }
    }
  }
}

pub type Audit {
  pub readonly terms: Terms,
  pub readonly trials: List<AuditTrial>,
  pub readonly unused: List<Exception>,
  pub readonly unnecessary: List<Exception>,
  pub readonly explained: List<Exception>,
  pub readonly unexplained: List<Exception>,
}
  // **Each exception lands in exactly one group,** and is listed there once.
  claim every exception: Exception {
    @unused.count(one => one == exception)
        + @unnecessary.count(one => one == exception)
        + @explained.count(one => one == exception)
        + @unexplained.count(one => one == exception)
      == 1
  }

  // **An exception is unnecessary only if the new solver matches every job that triggers it.**
  claim every exception in @unnecessary {
    every audited in @trials {
      if audited.trial.old_run.fired.has(exception) { is_match(audited.trial, @terms.tolerance) }
    }
  }

  // **An exception is explained only if the corrected solver matches every job that triggers it or
  // is corrected for it.**
  claim every exception in @explained {
    every audited in @trials {
      if is_in_table(audited.trial, exception) { is_match(audited.trial, @terms.tolerance) }
    }
  }

  // **One that has a correction is never unnecessary,** and only such a one is explained.
  claim every exception in @unnecessary { not has_correction(@terms, exception) }
  claim every exception in @explained { has_correction(@terms, exception) }

  // **An exception that no job tests is never unnecessary,** if it's one of the five.
  claim every exception in @unnecessary { not is_untested(exception, @trials) }

  // **No job holds back an exception that's unnecessary,** as one that matches only through
  // another's correction would.
  claim every exception in @unnecessary {
    every audited in @trials { not is_holding_back(audited, exception, @terms) }
  }

  // **An exception that fits a job that he gave up on still needs his explanation.**
  claim every exception: Exception {
    every audited in @trials {
      if gave_up_before(audited.trial, exception) { @unexplained.has(exception) }
    }
  }

  // Any other is unused just when no job triggers it.
  claim every exception: Exception {
    @unused.has(exception) == not any audited in @trials {
      audited.trial.old_run.fired.has(exception) or gave_up_before(audited.trial, exception)
    }
  }

  // He's only asked about an exception if there's a job to show him, or it has no correction and no
  // job tests it.
  claim every exception in @unexplained {
    (any audited in @trials { is_holding_back(audited, exception, @terms) })
      or (is_untested(exception, @trials) and not has_correction(@terms, exception))
  }

type Group = unused | unnecessary | explained | unexplained

fn group_of(exception: Exception, replayed: [AuditTrial], terms: Terms) -> Group {
  if replayed.any(audited => audited.trial.gave_up_before(exception)) { return :unexplained }
  if not replayed.any(audited => audited.trial.triggers(exception)) { return :unused }
  if replayed.any(audited => holds_back(audited, exception, terms)) { return :unexplained }
  if terms.has_correction(exception) { return :explained }

  // A job that it doesn't affect would match whatever it did.
  is_tested = not exception.is_one_of_five() or replayed.any(audited => audited.tests(exception))
  if is_tested { :unnecessary } else { :unexplained }
}

fn members(group: Group, replayed: [AuditTrial], terms: Terms) -> List<Exception> {
  claim every exception: Exception {
    result.count(one => one == exception)
      == if group_of(exception, replayed, terms) == group { 1 } else { 0 }
  }

  all = Exception.all
  var found = List<Exception>()
  for at, candidate in all {
    invariant every exception: Exception {
      found.count(one => one == exception)
        == if Int(exception) < at and group_of(exception, replayed, terms) == group { 1 } else { 0 }
    }

    if group_of(candidate, replayed, terms) == group { found.push(candidate) }
  }

  found
}

fn Audit.of_trials(take replayed: List<AuditTrial>, terms: Terms) -> Audit {
  claim result.trials == old replayed and result.terms == terms

  unused = members(:unused, replayed, terms)
  unnecessary = members(:unnecessary, replayed, terms)
  explained = members(:explained, replayed, terms)
  unexplained = members(:unexplained, replayed, terms)
  Audit { terms, trials: replayed, unused, unnecessary, explained, unexplained }
}

pub fn Audit.of(saved: [Job], terms: Terms) -> Audit {
  claim if terms.entries.is_empty() { succeeds }
  claim if succeeds { result.terms == terms }

  // No job is left out, and each is replayed with every exception switched on.
  claim if succeeds { result.trials.size == saved.size }
  claim if succeeds {
    every i, audited in result.trials {
      audited.trial.job == saved[i]
        and corrections.is_answer(
          saved[i],
          terms.entries,
          audited.trial.new_flow,
          audited.trial.corrected_for,
        )
        and if terms.entries.is_empty() { solver.is_crossing(saved[i], audited.trial.new_flow) }
    }
  }

  claim if succeeds {
    every audited in result.trials {
      any OldRoutine.run(job, off) returned run {
        job == audited.trial.job and off.is_empty() and run == audited.trial.old_run
      }
    }
  }

  // Switching off all that a job isn't said to trigger leaves its answer as it was.
  claim if succeeds {
    every audited in result.trials { is_confirmed(audited.trial.job, audited.trial.old_run) }
  }

  // Each rerun is the old routine's own, with just that one exception switched off.
  claim if succeeds {
    every audited in result.trials {
      every rerun in audited.reruns {
        any OldRoutine.run(job, off) returned run {
          job == audited.trial.job and off == [rerun.without] and run.flow == rerun.flow
        }
      }
    }
  }

  // **One of the five is unnecessary only if switching it off changes some job's old flow.**
  claim if succeeds {
    every exception in result.unnecessary {
      if is_one_of_five(exception) {
        any audited in result.trials {
          any OldRoutine.run(job, off) returned run {
            job == audited.trial.job
              and off == [exception]
              and run.flow != audited.trial.old_run.flow
          }
        }
      }
    }
  }

  Audit.of_trials(saved.map(job => AuditTrial.of(Trial.of(job, [], terms.entries))), terms)
}
