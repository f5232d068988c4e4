// What `replay` prints.
import server/scenarios { run_command }
import ../jobs { Job }
import ../testing/builders { pipes, pump, single, station }
import ../testing/commands { expect_output, with_files, with_jobs }
import ../testing/samples {
  kx200, laundry, strong_pump, three_jobs, town_main, true_entries, victorian_main, weak_pump,
}

test "replay shows both solvers' answers, and what fired" with scenarios {
  with_files([("jobs", three_jobs)], () => {
    expect_output(
      "replay jobs",
      """
        job         saved       old      new  fired
        Pair      375.000   375.000  373.750  check-valve
        Laundry         -   460.000  497.500  hot-water
        Downhill        -  1000.000        -  end-of-curve
        """,
    )
  })
}

test "replay switches off just the exceptions that are named" with scenarios {
  with_files([("jobs", three_jobs)], () => {
    expect_output(
      "replay jobs --off check-valve --off end-of-curve",
      """
        job         saved       old      new  fired
        Pair      375.000   250.000  373.750
        Laundry         -   460.000  497.500  hot-water
        Downhill        -  1105.000        -
        """,
    )
    expect run_command("replay jobs --off hot-wter").exit_code == 2
  })
}

test "replay shows an old flow that's backward, past the curve or missing" with scenarios {
  pair = station("Pair", :parallel, [strong_pump(), weak_pump()], pipes(25.05, 0, 100))
  saved = [
    Job { ..pair, saved_flow: 375 },
    single("Hilltop", strong_pump(), 42, 0, 100),
    Job { ..single("Downhill", strong_pump(), -4.1, 0, 100), celsius: 90 },
    single("Tie", pump([(0, 10), (0.2, 0.4), (10, 0.4), (20, 0)]), 0.4, 0, 10),
  ]

  with_jobs(saved, scene: () => {
    expect_output(
      "replay jobs --off check-valve --off dead-head --off end-of-curve",
      """
        job         saved       old      new  fired
        Pair      375.000   250.000  373.750
        Hilltop         -   -50.000    0.000  last-step
        Downhill        -  1016.600        -  hot-water
        Tie             -         -   10.000  small-pump, last-step
        """,
    )
  })
}

test "replay shows the corrected flow, even for an exception that's switched off" with scenarios {
  saved = [town_main(), laundry(), victorian_main(), single("Car wash", kx200(), 15, 10, 150)]
  with_jobs(saved, true_entries, () => {
    expect_output(
      "replay jobs --explained why --off hot-water",
      """
        job               saved      old      new  fired
        Town main       430.000  430.000  426.208
        Laundry               -  420.000  384.029
        Victorian main        -  330.000  326.611  old-pipe
        Car wash              -  120.000  120.000  last-step, kx200
        """,
    )
  })
}
