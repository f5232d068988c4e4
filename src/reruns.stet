// Finds the "without it" flows, which are the old routine's with one exception switched off.
//
// They're found at two times, because the C routine is slow. The groups depend on those of the five
// that a job triggers, so those are found at once and kept. The rest are only shown, so each is
// found when it's asked for, and `--site` saves that work for all the other sites' jobs.
import ./exceptions { Exception, is_one_of_five }
import ./jobs { CubicMetersPerHour }
import ./old_routine { OldRoutine }
import ./trials { Trial }

pub data Rerun { without: Exception, flow: CubicMetersPerHour? }

// A trial with the reruns that its groups depend on. `replay` doesn't pay for these.
pub type AuditTrial { pub readonly trial: Trial, pub readonly reruns: List<Rerun> }
  // There's one rerun for each of the five that the job triggers, and no other.
  claim every exception: Exception {
    (any rerun in @reruns { rerun.without == exception })
      == (is_one_of_five(exception) and @trial.old_run.fired.has(exception))
  }

  claim every one in @reruns {
    every other in @reruns {
      if one.without == other.without { one == other }
    }
  }

pub fn AuditTrial.of(take trial: Trial) -> AuditTrial {
  claim result.trial == old trial
  claim every rerun in result.reruns {
    any OldRoutine.run(job, off) returned run {
      job == result.trial.job and off == [rerun.without] and run.flow == rerun.flow
    }
  }

  needed =
    Exception.all.filter(exception => exception.is_one_of_five() and trial.triggers(exception))
  reruns = needed.map(without => Rerun { without, flow: OldRoutine.run(trial.job, [without]).flow })
  AuditTrial { trial, reruns }
}

// Returns none unless the exception is one of the five, and the job triggers it.
pub fn AuditTrial.kept_rerun(self, exception: Exception) -> Rerun? {
  claim if result is some(found) { found.without == exception and @reruns.has(found) }
  claim every rerun in @reruns {
    if rerun.without == exception { result == rerun }
  }

  @reruns.first_where(rerun => rerun.without == exception)
}

// The flow without any exception. It runs the C routine if that flow wasn't kept.
pub fn AuditTrial.flow_without(self, exception: Exception) -> CubicMetersPerHour? {
  claim @reruns.has(Rerun { without: exception, flow: result })
    or any OldRoutine.run(job, off) returned run {
      job == @trial.job and off == [exception] and result == run.flow
    }

  if @kept_rerun(exception) is some(rerun) { return rerun.flow }
  OldRoutine.run(@trial.job, [exception]).flow
}

// Says whether the exception is one of the five, and the job's old flow depends on it.
pub fn AuditTrial.tests(self, exception: Exception) -> Bool {
  @kept_rerun(exception) is some(rerun) and rerun.flow != @trial.old_run.flow
}
