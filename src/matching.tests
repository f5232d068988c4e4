import ./testing/samples { trial }

test "the tolerance is a share of the old flow, and its edge is inside it" {
  expect matches(trial(100, 102), 2) and matches(trial(100, 98), 2)
  expect not matches(trial(100, 102.001), 2) and not matches(trial(100, 97.999), 2)
  expect matches(trial(100, 100), 0) and not matches(trial(100, 100.001), 0)
}

test "only zero matches zero" {
  expect matches(trial(0, 0), 0) and not matches(trial(0, 0.001), 100)
}

test "a missing answer never matches" {
  expect not matches(trial(none, 100), 100)
  expect not matches(trial(100, none), 100)
  expect not matches(trial(none, none), 100)
}

test "a flow that was saved with the job has to match too" {
  var agreed = trial(100, 100)
  agreed.job.saved_flow = 101
  expect matches(agreed, 2)
  agreed.job.saved_flow = 110
  expect not matches(agreed, 2)

  agreed.new_flow = 110
  expect not matches(agreed, 2)
}

test "a job that's corrected for an exception that it doesn't trigger never matches" {
  exact = trial(100, 100, [:old_pipe])
  expect matches(Trial { ..exact, corrected_for: [:old_pipe] }, 0)
  expect not matches(Trial { ..exact, corrected_for: [:old_pipe, :kx200] }, 100)
}
