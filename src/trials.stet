// Runs a saved job through the old routine and the new solver, and keeps what each answered.
import ./exceptions { Exception }
import ./jobs { CubicMetersPerHour, Flow, Job }
import ./old_routine { OldRoutine, Run, checked_run, is_confirmed }
import ./solver

// `new_flow` is none if the curves don't cross.
pub data Trial { job: Job, old_run: Run, new_flow: Flow? }

pub fn Trial.of(job: Job, switched_off: [Exception]) -> Trial {
  claim result.job == job and solver.is_crossing(job, result.new_flow)
  claim OldRoutine.run(job, switched_off) returned result.old_run
  claim is_confirmed(job, result.old_run)

  Trial { job, old_run: checked_run(job, switched_off), new_flow: solver.solve(job)?.flow }
}

pub fn Trial.triggers(self, exception: Exception) -> Bool { @old_run.fired.has(exception) }

// Replays the job with this one exception switched off.
pub fn Trial.flow_without(self, exception: Exception) -> CubicMetersPerHour? {
  claim any OldRoutine.run(job, off) returned run {
    job == @job and off == [exception] and result == run.flow
  }

  OldRoutine.run(@job, [exception]).flow
}
