// Runs a saved job through the old routine and the new solver, and keeps what each answered.
import ./corrections
import ./exceptions { Exception }
import ./explanations { Explanation }
import ./jobs { CubicMetersPerHour, Flow, Job }
import ./old_routine { OldRoutine, Run, checked_run, is_confirmed }
import ./solver

// `new_flow` is the corrected answer, which is none if the curves don't cross.
pub data Trial { job: Job, old_run: Run, new_flow: Flow?, corrected_for: List<Exception> = [] }

pub fn Trial.of(job: Job, switched_off: [Exception], entries: [Explanation]) -> Trial {
  claim succeeds == corrections.is_within_limits(job, entries)
  claim if succeeds {
    result.job == job and corrections.is_answer(job, entries, result.new_flow, result.corrected_for)
  }

  claim if entries.is_empty() { succeeds and solver.is_crossing(job, result.new_flow) }

  // The old routine is given the job as it was saved, whatever the corrections are.
  claim if succeeds {
    OldRoutine.run(job, switched_off) returned result.old_run and is_confirmed(job, result.old_run)
  }

  answer = corrections.solve(job, entries)
  Trial {
    job,
    old_run: checked_run(job, switched_off),
    new_flow: answer.crossing?.flow,
    corrected_for: answer.corrected_for,
  }
}

pub fn Trial.triggers(self, exception: Exception) -> Bool { @old_run.fired.has(exception) }

// Says whether the job belongs in the exception's table.
pub fn Trial.bears_on(self, exception: Exception) -> Bool {
  @triggers(exception) or @corrected_for.has(exception)
}

// The exceptions that the job is corrected for, and doesn't trigger.
pub fn Trial.stray_corrections(self) -> List<Exception> {
  @corrected_for.filter(exception => not @triggers(exception))
}

// Replays the job with this one exception switched off.
pub fn Trial.flow_without(self, exception: Exception) -> CubicMetersPerHour? {
  claim any OldRoutine.run(job, off) returned run {
    job == @job and off == [exception] and result == run.flow
  }

  OldRoutine.run(@job, [exception]).flow
}
