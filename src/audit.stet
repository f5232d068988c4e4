// Sorts the exceptions into three groups, by what happened when the saved jobs were replayed.
import ./exceptions { Exception }
import ./jobs { CubicMetersPerHour, Flow, Job, Percent }
import ./old_routine { OldRoutine, is_confirmed }
import ./solver
import ./trials { Trial }

pub type Tolerance = Percent where 0 <= it <= 100

// The tolerance is a share of the expected flow, so only zero is close to zero.
spec fn is_within(found: Flow, expected: CubicMetersPerHour, tolerance: Tolerance) -> Bool {
  allowed = tolerance.units * max(expected.units, -expected.units)
  -allowed <= (found.units - expected.units) * 100 * 100 <= allowed
}

// Both solvers have to answer, and the new answer has to be close to the old one, and to the one
// that was saved with the job, if any was.
pub spec fn is_match(trial: Trial, tolerance: Tolerance) -> Bool {
  trial.new_flow is some(new_flow)
    and trial.old_run.flow is some(old_flow)
    and is_within(new_flow, old_flow, tolerance)
    and if trial.job.saved_flow is some(saved) { is_within(new_flow, saved, tolerance) }
}

// A missing answer isn't close to anything, even another missing one.
pub fn is_close(found: Flow?, expected: CubicMetersPerHour?, tolerance: Tolerance) -> Bool {
  claim result == (found is some(a) and expected is some(b) and is_within(a, b, tolerance))

  actual = found else return false
  wanted = i128((expected else return false).units)
  (actual.units - wanted).abs() * 10_000 <= wanted.abs() * tolerance.units
}

pub fn matches(trial: Trial, tolerance: Tolerance) -> Bool {
  claim result == is_match(trial, tolerance)

  is_close(trial.new_flow, trial.old_run.flow, tolerance)
    and (trial.job.saved_flow is none or is_close(trial.new_flow, trial.job.saved_flow, tolerance))
}

pub type Audit {
  pub readonly tolerance: Tolerance,
  pub readonly trials: List<Trial>,
  pub readonly unused: List<Exception>,
  pub readonly unnecessary: List<Exception>,
  pub readonly unexplained: List<Exception>,
}
  // **Each exception lands in exactly one group,** and is listed there once.
  claim every exception: Exception {
    @unused.count(one => one == exception)
        + @unnecessary.count(one => one == exception)
        + @unexplained.count(one => one == exception)
      == 1
  }

  // **An exception is unnecessary only if the new solver matches every job that triggers it.**
  claim every exception in @unnecessary {
    every trial in @trials {
      if trial.old_run.fired.has(exception) { is_match(trial, @tolerance) }
    }
  }

  // An exception is unused just when no job triggers it.
  claim every exception: Exception {
    @unused.has(exception) == not any trial in @trials { trial.old_run.fired.has(exception) }
  }

  // He's only asked about an exception if there's a job to show him.
  claim every exception in @unexplained {
    any trial in @trials {
      trial.old_run.fired.has(exception) and not is_match(trial, @tolerance)
    }
  }

type Group = unused | unnecessary | unexplained

fn group_of(exception: Exception, replayed: [Trial], tolerance: Tolerance) -> Group {
  if replayed.any(trial => trial.triggers(exception) and not matches(trial, tolerance)) {
    return :unexplained
  }

  if replayed.any(trial => trial.triggers(exception)) { :unnecessary } else { :unused }
}

fn members(group: Group, replayed: [Trial], tolerance: Tolerance) -> List<Exception> {
  claim every exception: Exception {
    result.count(one => one == exception)
      == if group_of(exception, replayed, tolerance) == group { 1 } else { 0 }
  }

  all = Exception.all
  var found = List<Exception>()
  for at, candidate in all {
    invariant every exception: Exception {
      found.count(one => one == exception)
        == if Int(exception) < at and group_of(exception, replayed, tolerance) == group {
          1
        } else {
          0
        }
    }

    if group_of(candidate, replayed, tolerance) == group { found.push(candidate) }
  }

  found
}

fn Audit.of_trials(take replayed: List<Trial>, tolerance: Tolerance) -> Audit {
  claim result.trials == old replayed and result.tolerance == tolerance

  unused = members(:unused, replayed, tolerance)
  unnecessary = members(:unnecessary, replayed, tolerance)
  unexplained = members(:unexplained, replayed, tolerance)
  Audit { tolerance, trials: replayed, unused, unnecessary, unexplained }
}

pub fn Audit.of(saved: [Job], tolerance: Tolerance) -> Audit {
  // No job is left out, and each is replayed with every exception switched on.
  claim succeeds and result.tolerance == tolerance and result.trials.size == saved.size
  claim if succeeds {
    every i, trial in result.trials {
      trial.job == saved[i] and solver.is_crossing(saved[i], trial.new_flow)
    }
  }

  claim if succeeds {
    every trial in result.trials {
      any OldRoutine.run(job, off) returned run {
        job == trial.job and off.is_empty() and run == trial.old_run
      }
    }
  }

  // Switching off all that a job isn't said to trigger leaves its answer as it was.
  claim if succeeds {
    every trial in result.trials { is_confirmed(trial.job, trial.old_run) }
  }

  Audit.of_trials(saved.map(job => Trial.of(job, [], [])), tolerance)
}
