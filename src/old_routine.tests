// These tests call the real C code. Each crossing is worked out by hand.
import ./helpers { job, pipes, pump, strong_pump, weak_pump }

test "one pump is stepped to the next 5 m3/h past the crossing" {
  // 40 - 0.04 q = 19.9 at 502.5.
  expect OldRoutine.run(job(:single, [strong_pump()], pipes(19.9, 0, 100))) == 505
}

test "pumps in series add their heads" {
  // 60 - 0.08 q = 20 + 16 (q / 300)^2 at 300, and the extra lift takes a little off.
  expect OldRoutine.run(job(:series, [strong_pump(), weak_pump()], pipes(20.1, 16, 300))) == 300
}

test "pumps in parallel are stepped to the next 0.1 m past the crossing" {
  // At 10 m they give 750 and 250.
  expect OldRoutine.run(job(:parallel, [strong_pump(), weak_pump()], pipes(10.05, 0, 100))) == 1000
}

test "the routine gives up when it runs out of steps" {
  giant = pump([(0, 40), (9_000_000, 0)])
  expect OldRoutine.run(job(:single, [giant], pipes(10, 0, 100))) is none
}
