// Runs a saved job through the old routine and the new solver, and keeps what each answered.
import ./corrections
import ./exceptions { Exception }
import ./explanations { Explanation }
import ./jobs { CubicMetersPerHour, Flow, Job }
import ./old_routine { OldRoutine, Run, checked_run, is_confirmed }
import ./solver

pub data Trial {
  job: Job,
  old_run: Run,
  new_flow: Flow?,  // The corrected answer, which is none if the curves don't cross.
  corrected_for: List<Exception> = [],
  reruns: List<Rerun> = [],  // Only an audit fills these in, by `with_reruns`.
}

// The old routine's flow for the job, with one exception switched off.
pub data Rerun { without: Exception, flow: CubicMetersPerHour? }

pub fn Trial.of(job: Job, switched_off: [Exception], entries: [Explanation]) -> Trial {
  claim succeeds == corrections.is_within_limits(job, entries)
  claim if succeeds {
    result.job == job and corrections.is_answer(job, entries, result.new_flow, result.corrected_for)
  }

  claim if entries.is_empty() { succeeds and solver.is_crossing(job, result.new_flow) }

  // The old routine is given the job as it was saved, whatever the corrections are.
  claim if succeeds {
    OldRoutine.run(job, switched_off) returned result.old_run and is_confirmed(job, result.old_run)
  }

  answer = corrections.solve(job, entries)
  Trial {
    job,
    old_run: checked_run(job, switched_off),
    new_flow: answer.crossing?.flow,
    corrected_for: answer.corrected_for,
  }
}

pub fn Trial.triggers(self, exception: Exception) -> Bool { @old_run.fired.has(exception) }

// The old routine gave up on the job, and so never came to an exception that fits it.
pub spec fn gave_up_before(trial: Trial, exception: Exception) -> Bool {
  trial.old_run.flow is none
    and ((exception is :hot_water and trial.job.fluid is :water and trial.job.celsius >= 80)
      or (exception is :kx200 and any pump in trial.job.pumps { pump.model == "KX-200" })
      or (exception is :end_of_curve and trial.new_flow is none))
}

// The old routine only comes to these three once it has a flow. So if it gave up, they may fit the
// job though it triggers none of them.
pub fn Trial.gave_up_before(self, exception: Exception) -> Bool {
  claim result == gave_up_before(self, exception)

  if @old_run.flow is not none { return false }

  match exception {
    :end_of_curve => @new_flow is none
    :hot_water => @job.fluid is :water and @job.celsius >= 80
    :kx200 => @job.pumps.any(pump => pump.model == "KX-200")
    else => false
  }
}

// The job is in the exception's table.
pub spec fn is_in_table(trial: Trial, exception: Exception) -> Bool {
  trial.old_run.fired.has(exception)
    or trial.corrected_for.has(exception)
    or gave_up_before(trial, exception)
}

pub fn Trial.is_in_table(self, exception: Exception) -> Bool {
  claim result == is_in_table(self, exception)

  @triggers(exception) or @corrected_for.has(exception) or @gave_up_before(exception)
}

// The exceptions that the job is corrected for, and doesn't trigger.
pub fn Trial.stray_corrections(self) -> List<Exception> {
  @corrected_for.filter(exception => not @triggers(exception))
}

// Replays the job without each of the five that it triggers, since their groups depend on that.
pub fn Trial.with_reruns(take self) -> Trial {
  claim result == Trial { ..old self, reruns: result.reruns }
  claim every rerun in result.reruns {
    any OldRoutine.run(job, off) returned run {
      job == result.job and off == [rerun.without] and run.flow == rerun.flow
    }
  }

  claim every exception: Exception {
    (any rerun in result.reruns { rerun.without == exception })
      == (exception.is_one_of_five() and result.triggers(exception))
  }

  of_five = @old_run.fired.filter(exception => exception.is_one_of_five())
  reruns = of_five.map(without => Rerun { without, flow: OldRoutine.run(@job, [without]).flow })
  Trial { ..self, reruns }
}

// The old routine's flow with this one exception switched off.
pub fn Trial.flow_without(self, exception: Exception) -> CubicMetersPerHour? {
  claim @reruns.has(Rerun { without: exception, flow: result })
    or any OldRoutine.run(job, off) returned run {
      job == @job and off == [exception] and result == run.flow
    }

  if @reruns.first_where(rerun => rerun.without == exception) is some(rerun) { return rerun.flow }
  OldRoutine.run(@job, [exception]).flow
}

// Says whether a rerun shows that the old flow depends on the exception.
pub fn Trial.tests(self, exception: Exception) -> Bool {
  @reruns.any(rerun => rerun.without == exception and rerun.flow != @old_run.flow)
}
