import ./old_routine { Run }
import ./testing/samples { ordinary, trial }
import ./testing/sketches { Grain, Sketch }
import ./testing/solver_model

test "a gap is never rounded into the tolerance" {
  expect show_gap(trial(100, 102)) == "+2.00%"
  expect show_gap(trial(100, 102.001)) == "+2.01%" and show_gap(trial(100, 97.999)) == "-2.01%"
  expect show_gap(trial(0.001, 10_000_000)) == "+999999999900.00%"
}

test "there's no gap from nothing" {
  expect show_gap(trial(0, 0)) == "0.00%" and show_gap(trial(0, 1)) == "-"
  expect show_gap(trial(none, 1)) == "-" and show_gap(trial(1, none)) == "-"
}

test "a head is shown to the nearest centimeter" {
  expect show_head(Fraction(1_005_000, 1, 2)) == "1.01"
  expect show_head(Fraction(-5000, 1, 2)) == "0.00" and show_head(Fraction(-1000)) == "0.00"
}

// A head that's halfway goes to the higher centimeter, and zero has no sign.
fn is_nearest(shown: Str, head: Fraction) -> Bool {
  micrometers = (Meters.read(shown) else return false).units
  shown != "-0.00" and shown.cut('.').1?.size == 2 and -5000 <= head.whole - micrometers < 5000
}

test "a head near the middle of any centimeter is shown as the nearest" (centimeters: i32) {
  head = Fraction(Int(centimeters) * 10_000 + 5000, each(-1, 0, 1), 3)
  expect is_nearest(show_head(head), head)
}

test "solve prints the job's flow and head, and then each pump's own" (
  sketch: Sketch,
  grain: Grain,
) {
  tried = sketch.job(grain)
  crossing = solver.solve(tried) else return
  wanted = [solver.Duty { flow: crossing.flow, head: crossing.head }] + crossing.duties
  printed = solution(tried, [])
  expect printed.lines().size == wanted.size
  for i, line in printed.lines() {
    words = line.words().list()
    expect words[(words.find("m3/h") else panic("it has a flow")) - 1] == wanted[i].flow.text()
    expect is_nearest(words[(words.find("m") else panic("it has a head")) - 1], wanted[i].head)
  }
}

test "a remark says why a job didn't match" {
  expect remark(trial(none, 100, [:last_step]), :last_step, 100, 2) == "the old routine gave up"
  expect remark(trial(90, 100, [:last_step]), :last_step, 100, 2) == "differs because of it"
  expect remark(trial(90, 100, [:last_step]), :last_step, 95, 2) == "differs without it too"

  var shared = trial(90, 100, [:last_step])
  shared.old_run.fired.push(:hot_water)
  expect remark(shared, :last_step, 95, 2) == "differs without it too (see hot-water)"

  var filed = trial(100, 100, [:last_step])
  filed.job.saved_flow = 90
  expect remark(filed, :last_step, 100, 2) == "differs from the saved flow"
}

test "a remark names the corrections that a job doesn't trigger, if both solvers answer" {
  stray = Trial { ..trial(100, 100, [:last_step]), corrected_for: [:last_step, :old_pipe, :kx200] }
  wanted = "corrected for old-pipe, kx200, which it doesn't trigger"
  expect remark(stray, each(:last_step, :kx200), 100, 2) == wanted
  expect remark(Trial { ..stray, job: Job { ..ordinary(), saved_flow: 90 } }, :kx200, 100, 2)
    == wanted
  expect remark(Trial { ..stray, new_flow: none }, :kx200, 100, 2) == "past the end of a curve"
  expect remark(Trial { ..stray, old_run: Run { flow: none, fired: [] } }, :kx200, 100, 2)
    == "the old routine gave up"
}

test "a remark points to a job's corrections, which may be the wrong size" {
  var both = Trial { ..trial(90, 100, [:last_step]), corrected_for: [:old_pipe, :hot_water] }
  both.old_run.fired += [:old_pipe, :hot_water]
  expect remark(both, :old_pipe, each(95, 100), 2)
    == "differs despite its correction (see last-step, hot-water)"
  expect remark(both, :last_step, 100, 2)
    == "differs because of it, or the correction for old-pipe, hot-water"
  expect remark(both, :last_step, 95, 2) == "differs without it too (see old-pipe, hot-water)"
}

test "a job that differs with no exception to blame is still shown" {
  expect other_differences(Audit.of([ordinary()], 2)).is_empty()
  expect other_differences(Audit.of([ordinary()], 0.1)).last() == "  test      -  500.000  498.749"
}

test "a job's name can't pass for an exception in the last group" {
  forged = Job { ..ordinary(), name: "kx200: ask him" }
  expect audit_report(Audit.of([forged], 0)).lines().count(line => line.starts_with("kx200: ")) == 1
}

test "any explanations that are accepted can be used, unless they go beyond the limits" (
  tried: Job,
  entries: List<Explanation>,
) {
  solved = solution(tried, entries) catch _ { "" }
  expect solved.is_empty() == (solver_model.model_corrected(tried, entries) is none)
  if solved.is_empty() { return }

  expect solved.starts_with(tried.name)
  expect audit_report(Audit.of([tried], 2, entries)).contains("\n== Explained (")
}

test "any job that's accepted can be audited and solved" (tried: Job, tolerance: Tolerance) {
  expect audit_report(Audit.of([tried], tolerance)).starts_with("Replayed 1 saved job,")
  expect solution(tried, []).starts_with(tried.name)
}
