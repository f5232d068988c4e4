import ../jobs { CubicMetersPerHour, Job }
import ../matching { outcome_of }
import ../old_routine { Run }
import ../testing/samples { ordinary, trial, with_reruns }

test "a gap is never rounded into the tolerance" {
  expect show_gap(trial(100, 102)) == "+2.00%"
  expect show_gap(trial(100, 102.001)) == "+2.01%" and show_gap(trial(100, 97.999)) == "-2.01%"
  expect show_gap(trial(0.001, 10_000_000)) == "+999999999900.00%"
}

test "there's no gap from nothing" {
  expect show_gap(trial(0, 0)) == "0.00%" and show_gap(trial(0, 1)) == "-"
  expect show_gap(trial(none, 1)) == "-" and show_gap(trial(1, none)) == "-"
}

fn remark_on(made_up: Trial, exception: Exception, without: CubicMetersPerHour?) -> Text {
  outcome = outcome_of(with_reruns(made_up), exception, Terms.of(2))
  remark(Row { trial: made_up, outcome, without }, exception, 2)
}

test "a remark says why a job didn't match" {
  expect remark_on(trial(none, 100, [:last_step]), :last_step, 100) == "the old routine gave up"
  expect remark_on(trial(90, 100, [:last_step]), :last_step, 100) == "differs because of it"
  expect remark_on(trial(90, 100, [:last_step]), :last_step, 95) == "differs without it too"

  var shared = trial(90, 100, [:last_step])
  shared.old_run.fired.push(:hot_water)
  expect remark_on(shared, :last_step, 95) == "differs without it too (see hot-water)"

  var filed = trial(100, 100, [:last_step])
  filed.job.saved_flow = 90
  expect remark_on(filed, :last_step, 100) == "differs from the saved flow"
}

test "a remark names the corrections that a job doesn't trigger, if both solvers answer" {
  stray = Trial { ..trial(100, 100, [:last_step]), corrected_for: [:last_step, :old_pipe, :kx200] }
  wanted = "corrected for old-pipe, kx200, which it doesn't trigger"
  expect remark_on(stray, each(:last_step, :kx200), 100) == wanted
  expect remark_on(Trial { ..stray, job: Job { ..ordinary(), saved_flow: 90 } }, :kx200, 100)
    == wanted
  expect remark_on(Trial { ..stray, new_flow: none }, :kx200, 100) == "past the end of a curve"
  expect remark_on(Trial { ..stray, old_run: Run { flow: none, fired: [] } }, :kx200, 100)
    == "the old routine gave up"
}

test "a remark points to a job's corrections, which may be the wrong size" {
  var both = Trial { ..trial(90, 100, [:last_step]), corrected_for: [:old_pipe, :hot_water] }
  both.old_run.fired += [:old_pipe, :hot_water]
  expect remark_on(both, :old_pipe, each(95, 100))
    == "differs despite its correction (see last-step, hot-water)"
  expect remark_on(both, :last_step, 100)
    == "differs because of it, or the correction for old-pipe, hot-water"
  expect remark_on(both, :last_step, 95) == "differs without it too (see old-pipe, hot-water)"
}
