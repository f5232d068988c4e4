// The engineer's routine, which is in legacy/pumpflow.c. old_routine.c answers the port with it.
import ./jobs { CubicMetersPerHour, Job }

pub port OldRoutine {
  // Returns none if the routine gave up. The flow is negative if it has the pumps running backward.
  run(job: Job) readonly -> CubicMetersPerHour?
}
