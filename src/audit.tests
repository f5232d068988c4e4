import ./helpers { job, pipes, strong_pump }
import ./old_routine { Run }

fn trial(old_flow: CubicMetersPerHour?, new_flow: Flow?, fired: List<Exception>) -> Trial {
  any_job = job(:single, [strong_pump()], pipes(10, 10, 500))
  Trial { job: any_job, old_run: Run { flow: old_flow, fired }, new_flow }
}

test "the tolerance is a share of the old flow, and its edge is inside it" {
  expect matches(trial(100, 102, []), 2) and matches(trial(100, 98, []), 2)
  expect not matches(trial(100, 102.001, []), 2) and not matches(trial(100, 97.999, []), 2)
  expect matches(trial(100, 100, []), 0) and not matches(trial(100, 100.001, []), 0)
}

test "only zero matches zero" {
  expect matches(trial(0, 0, []), 0) and not matches(trial(0, 0.001, []), 100)
}

test "a missing answer never matches" {
  expect not matches(trial(none, 100, []), 100)
  expect not matches(trial(100, none, []), 100)
  expect not matches(trial(none, none, []), 100)
}

test "a flow that was saved with the job has to match too" {
  var agreed = trial(100, 100, [])
  agreed.job.saved_flow = 101
  expect matches(agreed, 2)
  agreed.job.saved_flow = 110
  expect not matches(agreed, 2)

  agreed.new_flow = 110
  expect not matches(agreed, 2)
}

test "one job that differs keeps every exception that it triggers" {
  close = trial(100, 101, [:dead_head, :old_pipe])
  far = trial(100, 120, [:old_pipe, :last_step])
  sorted = Audit.of_trials(each([close, close, far], [far, close, close]), 2)
  expect sorted.unnecessary == [:dead_head]
  expect sorted.unexplained == [:last_step, :old_pipe]
  expect sorted.unused.size == 9
}

expect Audit.of([], 2).unused == Exception.all

test "a wider tolerance lets an exception go" {
  // The old routine answers 460, and the new solver 500, which is 8.696% more.
  hot = Job { ..job(:single, [strong_pump()], pipes(10, 10, 500)), celsius: 90 }
  expect Audit.of([hot], 8.69).unexplained == [:hot_water]
  expect Audit.of([hot], 8.7).unnecessary == [:hot_water]
}
