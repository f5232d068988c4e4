// What `exceptions` prints.
import server/scenarios { run_command }
import ../testing/commands { expect_output, with_files, with_jobs }

test "exceptions lists all twelve, with what each does" with scenarios {
  with_files([], () => {
    expect_output(
      "exceptions",
      """
        dead-head     Answers zero if the lift is at least the pumps' head at zero flow.
        small-pump    Steps by 0.1 m3/h instead of 5 if a pump's curve ends below 50 m3/h.
        last-step     Interpolates within the last step of flow if it took fewer than 50 steps.
        check-valve   Stops a parallel pump from running backward when the others overpower it.
        flat-curve    Steps by 5 mm of head instead of 100 if a parallel pump's curve starts flat.
        twin-pumps    Solves identical parallel pumps as one pump, and multiplies its flow.
        end-of-curve  Holds the flow at the end of the pumps' curves if the crossing is beyond it.
        old-pipe      Adds 1.5% to the friction for each year that the pipes are older than 25.
        cold-glycol   Adds 35% to the friction for glycol below 5 C.
        mill-lane     Adds 1.8 m to the lift at the site named Mill Lane.
        hot-water     Takes 8% off the flow for water at 80 C or more.
        kx200         Holds the flow at 120 m3/h if any pump's model is KX-200.
        """,
    )
  })
}

test "every exception that's listed can be switched off by that name" with scenarios {
  with_jobs([], scene: () => {
    lines = run_command("exceptions").stdout.lines().map(line => Text(line.cut(' ').0))
    expect lines.size == 12
    for name in lines {
      expect run_command("replay jobs --off {name}").exit_code == 0
    }
  })
}
