// Sorts the exceptions into groups, by what happened when the saved jobs were replayed.
import ./corrections
import ./exceptions { Exception, is_one_of_five }
import ./jobs { Job }
import ./matching { Terms, has_correction, holds_back, is_holding_back, is_match }
import ./old_routine { OldRoutine, is_confirmed }
import ./reruns { AuditTrial }
import ./solver
import ./trials { Trial, gave_up_before, is_in_table }

// It's one of the five, and no job's old flow changes without it. A missing flow is a change.
pub spec fn is_untested(exception: Exception, replayed: [AuditTrial]) -> Bool {
  is_one_of_five(exception) and every audited in replayed {
    every rerun in audited.reruns {
      if rerun.without == exception { rerun.flow == audited.trial.old_run.flow }
    }
  }
}

pub type Group = unused | unnecessary | explained | unexplained

// An exception's group, and the reason if it still needs his explanation.
pub table Verdict | group: Group {
  unused          | :unused
  unnecessary     | :unnecessary
  explained       | :explained
  held_by_job     | :unexplained
  untested        | :unexplained
}

fn verdict_on(exception: Exception, replayed: [AuditTrial], terms: Terms) -> Verdict {
  if replayed.any(audited => audited.trial.gave_up_before(exception)) { return :held_by_job }
  if not replayed.any(audited => audited.trial.triggers(exception)) { return :unused }
  if replayed.any(audited => holds_back(audited, exception, terms)) { return :held_by_job }
  if terms.has_correction(exception) { return :explained }

  // A job that it doesn't affect would match whatever it did.
  is_tested = not exception.is_one_of_five() or replayed.any(audited => audited.tests(exception))
  if is_tested { :unnecessary } else { :untested }
}

pub type Audit {
  pub readonly terms: Terms,
  pub readonly trials: List<AuditTrial>,
  verdicts: List<Verdict>,  // In the order of `Exception.all`.
}
  claim @verdicts.size == Exception.all.size

  // **An exception is unnecessary only if the new solver matches every job that triggers it.**
  claim every exception: Exception {
    if @verdicts[Int(exception)] is :unnecessary {
      every audited in @trials {
        if audited.trial.old_run.fired.has(exception) { is_match(audited.trial, @terms.tolerance) }
      }
    }
  }

  // **Nor is it if it has a correction, or if it's one of the five and no job tests it. And no job
  // may hold it back,** as one that matches only through another's correction would.
  claim every exception: Exception {
    if @verdicts[Int(exception)] is :unnecessary {
      not has_correction(@terms, exception)
        and not is_untested(exception, @trials)
        and every audited in @trials { not is_holding_back(audited, exception, @terms) }
    }
  }

  // **An exception is explained only if it has a correction, and the corrected solver matches every
  // job that triggers it or is corrected for it.**
  claim every exception: Exception {
    if @verdicts[Int(exception)] is :explained {
      has_correction(@terms, exception) and every audited in @trials {
        if is_in_table(audited.trial, exception) { is_match(audited.trial, @terms.tolerance) }
      }
    }
  }

  // **An exception that fits a job that he gave up on still needs his explanation.**
  claim every exception: Exception {
    every audited in @trials {
      if gave_up_before(audited.trial, exception) { @verdicts[Int(exception)] is :held_by_job }
    }
  }

  // Any other is unused just when no job triggers it.
  claim every exception: Exception {
    (@verdicts[Int(exception)] is :unused) == not any audited in @trials {
      audited.trial.old_run.fired.has(exception) or gave_up_before(audited.trial, exception)
    }
  }

  // He's only asked about an exception if there's a job to show him, or else if it has no
  // correction and no job tests it.
  claim every exception: Exception {
    if @verdicts[Int(exception)] is :held_by_job {
      any audited in @trials { is_holding_back(audited, exception, @terms) }
    }
  }

  claim every exception: Exception {
    if @verdicts[Int(exception)] is :untested {
      is_untested(exception, @trials)
        and not has_correction(@terms, exception)
        and every audited in @trials { not is_holding_back(audited, exception, @terms) }
    }
  }

pub fn Audit.verdict(self, exception: Exception) -> Verdict { @verdicts[Int(exception)] }

pub fn Audit.members(self, group: Group) -> List<Exception> {
  // **Each exception lands in exactly one group,** its verdict's, and is listed there once.
  claim every exception: Exception {
    result.count(one => one == exception) == match @verdict(exception) {
      :unused => if group is :unused { 1 } else { 0 }
      :unnecessary => if group is :unnecessary { 1 } else { 0 }
      :explained => if group is :explained { 1 } else { 0 }
      :held_by_job | :untested => if group is :unexplained { 1 } else { 0 }
    }
  }

  Exception.all.filter(exception => @verdict(exception).group == group)
}

fn Audit.of_trials(take replayed: List<AuditTrial>, take terms: Terms) -> Audit {
  claim result.trials == old replayed and result.terms == old terms

  verdicts = Exception.all.map(exception => verdict_on(exception, replayed, terms))
  Audit { terms, trials: replayed, verdicts }
}

pub fn Audit.of(saved: [Job], terms: Terms) -> Audit {
  claim if terms.entries.is_empty() { succeeds }
  claim if succeeds { result.terms == terms }

  // No job is left out, and each is replayed with every exception switched on.
  claim if succeeds { result.trials.size == saved.size }
  claim if succeeds {
    every i, audited in result.trials {
      audited.trial.job == saved[i]
        and corrections.is_answer(
          saved[i],
          terms.entries,
          audited.trial.new_flow,
          audited.trial.corrected_for,
        )
        and if terms.entries.is_empty() { solver.is_crossing(saved[i], audited.trial.new_flow) }
    }
  }

  claim if succeeds {
    every audited in result.trials {
      any OldRoutine.run(job, off) returned run {
        job == audited.trial.job and off.is_empty() and run == audited.trial.old_run
      }
    }
  }

  // Switching off all that a job isn't said to trigger leaves its answer as it was.
  claim if succeeds {
    every audited in result.trials { is_confirmed(audited.trial.job, audited.trial.old_run) }
  }

  // Each rerun is the old routine's own, with just that one exception switched off.
  claim if succeeds {
    every audited in result.trials {
      every rerun in audited.reruns {
        any OldRoutine.run(job, off) returned run {
          job == audited.trial.job and off == [rerun.without] and run.flow == rerun.flow
        }
      }
    }
  }

  // **One of the five is unnecessary only if switching it off changes some job's old flow.**
  claim if succeeds {
    every exception: Exception {
      if is_one_of_five(exception) and result.verdict(exception) is :unnecessary {
        any audited in result.trials {
          any OldRoutine.run(job, off) returned run {
            job == audited.trial.job
              and off == [exception]
              and run.flow != audited.trial.old_run.flow
          }
        }
      }
    }
  }

  Audit.of_trials(saved.map(job => AuditTrial.of(Trial.of(job, [], terms.entries))), terms)
}
