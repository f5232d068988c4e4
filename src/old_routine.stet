// The engineer's routine, which is in legacy/pumpflow.c. old_routine.c answers the port with it.
import ./exceptions { Exception }
import ./jobs { CubicMetersPerHour, Job }

pub data Run {
  // It's none if the routine gave up, and negative if it has the pumps running backward.
  flow: CubicMetersPerHour?,
  fired: List<Exception>,
}

pub port OldRoutine {
  run(job: Job, switched_off: [Exception]) readonly -> Run
}
