// The engineer's routine, which is in legacy/pumpflow.c. old_routine.c answers the port with it.
import ./exceptions { Exception }
import ./jobs { CubicMetersPerHour, Job }

pub data Run {
  // It's none if the routine gave up, and negative if it has the pumps running backward.
  flow: CubicMetersPerHour?,
  fired: List<Exception>,
}

pub port OldRoutine {
  run(job: Job, switched_off: [Exception]) readonly -> Run
    // **An exception that's switched off never fires.**
    guarded claim every exception in result.fired { not switched_off.has(exception) }
}

// Runs the routine, and doesn't take its word for what fired. An exception that changed the flow
// without saying so would be called unused, or unnecessary on the strength of other jobs.
pub fn checked_run(job: Job, switched_off: [Exception]) -> Run {
  claim OldRoutine.run(job, switched_off) returned result
  claim is_confirmed(job, result)

  run = OldRoutine.run(job, switched_off)
  idle = Exception.all.filter(exception => not run.fired.has(exception))
  if OldRoutine.run(job, idle) != run {
    panic("the old routine applied an exception that it didn't report")
  }

  run
}

// The routine gave this same answer with every exception that it didn't report switched off.
pub spec fn is_confirmed(job: Job, run: Run) -> Bool {
  any OldRoutine.run(replayed, off) returned again {
    replayed == job
      and again == run
      and every exception: Exception { off.has(exception) == not run.fired.has(exception) }
  }
}
