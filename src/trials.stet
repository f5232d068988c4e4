// Runs a saved job through the old routine and the new solver, and keeps what each answered.
import ./corrections
import ./exceptions { Exception }
import ./explanations { Explanation }
import ./jobs { Flow, Job }
import ./old_routine { OldRoutine, Run, checked_run, is_confirmed }
import ./solver

pub data Trial {
  job: Job,
  old_run: Run,
  new_flow: Flow?,  // The corrected answer, which is none if the curves don't cross.
  corrected_for: List<Exception> = [],
}

pub fn Trial.of(job: Job, switched_off: [Exception], entries: [Explanation]) -> Trial {
  claim succeeds == corrections.is_within_limits(job, entries)
  claim if succeeds {
    result.job == job and corrections.is_answer(job, entries, result.new_flow, result.corrected_for)
  }

  claim if entries.is_empty() { succeeds and solver.is_crossing(job, result.new_flow) }

  // The old routine is given the job as it was saved, whatever the corrections are.
  claim if succeeds {
    OldRoutine.run(job, switched_off) returned result.old_run and is_confirmed(job, result.old_run)
  }

  answer = corrections.solve(job, entries)
  Trial {
    job,
    old_run: checked_run(job, switched_off),
    new_flow: answer.crossing?.flow,
    corrected_for: answer.corrected_for,
  }
}

pub fn Trial.triggers(self, exception: Exception) -> Bool { @old_run.fired.has(exception) }

// The old routine gave up on the job, and so never came to an exception that fits it.
pub spec fn gave_up_before(trial: Trial, exception: Exception) -> Bool {
  trial.old_run.flow is none
    and ((exception is :hot_water and trial.job.fluid is :water and trial.job.celsius >= 80)
      or (exception is :kx200 and any pump in trial.job.pumps { pump.model == "KX-200" })
      or (exception is :end_of_curve and trial.new_flow is none))
}

// The old routine only comes to these three once it has a flow. So if it gave up, they may fit the
// job though it triggers none of them.
pub fn Trial.gave_up_before(self, exception: Exception) -> Bool {
  claim result == gave_up_before(self, exception)

  if @old_run.flow is not none { return false }

  match exception {
    :end_of_curve => @new_flow is none
    :hot_water => @job.fluid is :water and @job.celsius >= 80
    :kx200 => @job.pumps.any(pump => pump.model == "KX-200")
    else => false
  }
}

// The job is in the exception's table.
pub spec fn is_in_table(trial: Trial, exception: Exception) -> Bool {
  trial.old_run.fired.has(exception)
    or trial.corrected_for.has(exception)
    or gave_up_before(trial, exception)
}

pub fn Trial.is_in_table(self, exception: Exception) -> Bool {
  claim result == is_in_table(self, exception)

  @triggers(exception) or @corrected_for.has(exception) or @gave_up_before(exception)
}

// The exceptions that the job is corrected for, and doesn't trigger.
pub fn Trial.stray_corrections(self) -> List<Exception> {
  @corrected_for.filter(exception => not @triggers(exception))
}
