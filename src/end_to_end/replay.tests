// What `replay` prints.
import server/scenarios { run_command }
import ../testing/builders { single }
import ../testing/commands { expect_output, with_files, with_jobs }
import ../testing/samples { kx200, laundry, three_jobs, town_main, true_entries, victorian_main }

test "replay shows both solvers' answers, and what fired" with scenarios {
  with_files([("jobs", three_jobs)], () => {
    expect_output(
      "replay jobs",
      """
        job         saved       old      new  fired
        Pair      375.000   375.000  373.750  check-valve
        Laundry         -   460.000  497.500  hot-water
        Downhill        -  1000.000        -  end-of-curve
        """,
    )
  })
}

test "replay switches off just the exceptions that are named" with scenarios {
  with_files([("jobs", three_jobs)], () => {
    expect_output(
      "replay jobs --off check-valve --off end-of-curve",
      """
        job         saved       old      new  fired
        Pair      375.000   250.000  373.750
        Laundry         -   460.000  497.500  hot-water
        Downhill        -  1105.000        -
        """,
    )
    expect run_command("replay jobs --off hot-wter").exit_code == 2
  })
}

test "every exception that's listed can be switched off by that name" with scenarios {
  with_jobs([], scene: () => {
    lines = run_command("exceptions").stdout.lines().map(line => Text(line.cut(' ').0))
    expect lines.size == 12
    for name in lines {
      expect run_command("replay jobs --off {name}").exit_code == 0
    }
  })
}

test "replay shows the corrected flow, even for an exception that's switched off" with scenarios {
  saved = [town_main(), laundry(), victorian_main(), single("Car wash", kx200(), 15, 10, 150)]
  with_jobs(saved, true_entries, () => {
    expect_output(
      "replay jobs --explained why --off hot-water",
      """
        job               saved      old      new  fired
        Town main       430.000  430.000  426.208
        Laundry               -  420.000  384.029
        Victorian main        -  330.000  326.611  old-pipe
        Car wash              -  120.000  120.000  last-step, kx200
        """,
    )
  })
}
