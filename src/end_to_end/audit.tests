// What `audit` prints, with and without his explanations.
import server/scenarios { run_command }
import ../jobs { Job }
import ../testing/builders { pipes, single, station }
import ../testing/commands { expect_audit, expect_output, with_files, with_jobs }
import ../testing/samples {
  at_site, cold_glycol, hot_water, laundry, mill_lane, old_pipe, strong_pump, three_jobs, town_main,
  victorian_main,
}

test "audit sorts all twelve exceptions, and shows the jobs behind each" with scenarios {
  with_files([("jobs", three_jobs)], () => {
    expect_output(
      "audit jobs",
      """
        Replayed 3 saved jobs, with a tolerance of 2%. Flows are in m3/h.

        == Unused (9) ==

        dead-head: Answers zero if the lift is at least the pumps' head at zero flow.

        small-pump: Steps by 0.1 m3/h instead of 5 if a pump's curve ends below 50 m3/h.

        last-step: Interpolates within the last step of flow if it took fewer than 50 steps.

        flat-curve: Steps by 5 mm of head instead of 100 if a parallel pump's curve starts flat.

        twin-pumps: Solves identical parallel pumps as one pump, and multiplies its flow.

        old-pipe: Adds 1.5% to the friction for each year that the pipes are older than 25.

        cold-glycol: Adds 35% to the friction for glycol below 5 C.

        mill-lane: Adds 1.8 m to the lift at the site named Mill Lane.

        kx200: Holds the flow at 120 m3/h if any pump's model is KX-200.

        == Made unnecessary (1) ==

        check-valve: Stops a parallel pump from running backward when the others overpower it.
          job     saved      old  without it      new     gap
          Pair  375.000  375.000     250.000  373.750  -0.34%  matches

        == Still needing his explanation (2) ==

        end-of-curve: Holds the flow at the end of the pumps' curves if the crossing is beyond it.
          job       saved       old  without it  new  gap
          Downhill      -  1000.000    1105.000    -    -  past the end of a curve

        hot-water: Takes 8% off the flow for water at 80 C or more.
          job      saved      old  without it      new     gap
          Laundry      -  460.000     500.000  497.500  +8.16%  differs because of it
        """,
    )
  })
}

test "audit goes by the tolerance that's stated" with scenarios {
  with_files([("jobs", three_jobs)], () => {
    expect run_command("audit jobs --tolerance 0.33").stdout.contains("Made unnecessary (0)")
    expect run_command("audit jobs --tolerance 0.34").stdout.contains("Made unnecessary (1)")
    expect run_command("audit jobs --tolerance 100").stdout.contains("Made unnecessary (2)")
    expect run_command("audit jobs --tolerance {each("-1", "101", "nan")}").exit_code == 2
  })
}

test "with no jobs, every exception is unused" with scenarios {
  with_jobs([], scene: () => {
    expect_audit(
      "audit jobs",
      """
        Replayed 0 saved jobs, with a tolerance of 2%. Flows are in m3/h.

        == Unused (12) ==

        == Made unnecessary (0) ==

        == Still needing his explanation (0) ==
        """,
    )
  })
}

test "audit says when a job differs for some other reason than the exception" with scenarios {
  saved = [
    station("Twins", :parallel, [strong_pump(), strong_pump()], pipes(30.1, 0, 100)),
    Job { ..single("Misfiled tower", strong_pump(), 42, 0, 100), saved_flow: 5 },
    Job { ..at_site("Mill Lane", "Mill wash", lift: 28.1), celsius: 85 },
  ]

  with_jobs(saved, scene: () => {
    expect_audit(
      "audit jobs --tolerance 1",
      """
        Replayed 3 saved jobs, with a tolerance of 1%. Flows are in m3/h.

        == Unused (8) ==

        == Made unnecessary (1) ==

        twin-pumps: Solves identical parallel pumps as one pump, and multiplies its flow.
          job    saved      old  without it      new     gap
          Twins      -  500.000     495.000  495.000  -1.00%  matches

        == Still needing his explanation (3) ==

        dead-head: Answers zero if the lift is at least the pumps' head at zero flow.
          job             saved    old  without it    new    gap
          Misfiled tower  5.000  0.000     -50.000  0.000  0.00%  differs from the saved flow

        mill-lane: Adds 1.8 m to the lift at the site named Mill Lane.
          job        saved      old  without it      new      gap
          Mill wash      -  257.600     276.000  298.927  +16.05%  differs without it too (see hot-water)

        hot-water: Takes 8% off the flow for water at 80 C or more.
          job        saved      old  without it      new      gap
          Mill wash      -  257.600     280.000  298.927  +16.05%  differs without it too (see mill-lane)
        """,
    )
  })
}

test "audit shows his reasons, and which exceptions they explain" with scenarios {
  saved = [
    town_main(),
    samples.hilltop(),
    samples.flood_bypass(),
    laundry(),
    Job { ..single("Dye works", samples.rs150(), 12, 10, 150), celsius: 82 },
    victorian_main(),
    samples.mill_lane_lift(),
  ]

  entries: List<Text> = [
    hot_water,
    old_pipe,
    cold_glycol,
    `{"exception": "end-of-curve", "why": "The datasheet stops there."}`,
    `{"exception": "dead-head", "why": "The steps ran backward."}`,
    `{"exception": "hot-water", "why": "Seen at the laundry."}`,
  ]

  with_jobs(saved, entries, () => {
    expect_audit(
      "audit jobs --explained why",
      """
        Replayed 7 saved jobs, with a tolerance of 2%. Flows are in m3/h.

        == Unused (6) ==

        cold-glycol: Adds 35% to the friction for glycol below 5 C.
          why: It thickens.

        == Made unnecessary (2) ==

        dead-head: Answers zero if the lift is at least the pumps' head at zero flow.
          why: The steps ran backward.
          job      saved    old  without it    new    gap
          Hilltop      -  0.000     -63.830  0.000  0.00%  matches

        last-step: Interpolates within the last step of flow if it took fewer than 50 steps.
          job        saved      old  without it      new     gap
          Dye works      -  153.271     156.400  153.281  +0.01%  matches

        == Explained (2) ==

        old-pipe: Adds 1.5% to the friction for each year that the pipes are older than 25.
          why: Cast iron furs up.
          job             saved      old  without it      new     gap
          Victorian main      -  330.000     400.000  326.611  -1.03%  matches

        hot-water: Takes 8% off the flow for water at 80 C or more.
          why: It cavitates.
          why: Seen at the laundry.
          job        saved      old  without it      new     gap
          Laundry        -  386.400     420.000  384.029  -0.62%  matches
          Dye works      -  153.271     166.599  153.281  +0.01%  matches

        == Still needing his explanation (2) ==

        end-of-curve: Holds the flow at the end of the pumps' curves if the crossing is beyond it.
          why: The datasheet stops there.
          job           saved      old  without it  new  gap
          Flood bypass      -  600.000     715.000    -    -  past the end of a curve

        mill-lane: Adds 1.8 m to the lift at the site named Mill Lane.
          job             saved      old  without it      new      gap
          Mill Lane lift      -  265.000     295.000  291.843  +10.13%  differs because of it
        """,
    )
  })
}

test "audit shows corrections that reach too far, fall short or are misfiled" with scenarios {
  warm = Job { ..laundry(), name: "Warm rinse", celsius: 70 }
  saved = [laundry(), warm, victorian_main(), samples.mill_lane_lift()]
  entries: List<Text> = [
    `{"exception": "hot-water", "why": "It cavitates.", "when": {"celsius_from": 60}, `
      + `"cut_flow": 8}`,
    mill_lane.replace("1.8", "0.5"),
    `{"exception": "kx200", "why": "Filed under the wrong name.", `
      + `"when": {"older_than": 25}, "add_loss_per_year": 1.5}`,
  ]

  with_jobs(saved, entries, () => {
    expect_audit(
      "audit jobs --explained why",
      """
        Replayed 4 saved jobs, with a tolerance of 2%. Flows are in m3/h.

        == Unused (9) ==

        kx200: Holds the flow at 120 m3/h if any pump's model is KX-200.
          why: Filed under the wrong name.
          job             saved      old  without it      new     gap
          Victorian main      -  330.000     330.000  326.611  -1.03%  corrected for kx200, which it doesn't trigger

        == Made unnecessary (0) ==

        == Explained (0) ==

        == Still needing his explanation (3) ==

        old-pipe: Adds 1.5% to the friction for each year that the pipes are older than 25.
          job             saved      old  without it      new     gap
          Victorian main      -  330.000     400.000  326.611  -1.03%  corrected for kx200, which it doesn't trigger

        mill-lane: Adds 1.8 m to the lift at the site named Mill Lane.
          why: The survey was wrong.
          job             saved      old  without it      new     gap
          Mill Lane lift      -  265.000     295.000  283.589  +7.02%  differs despite its correction

        hot-water: Takes 8% off the flow for water at 80 C or more.
          why: It cavitates.
          job         saved      old  without it      new     gap
          Laundry         -  386.400     420.000  384.029  -0.62%  matches
          Warm rinse      -  420.000     420.000  384.029  -8.57%  corrected for hot-water, which it doesn't trigger

        These jobs trigger no exception, but the new solver doesn't match them:

          job         saved      old      new  fired
          Warm rinse      -  420.000  384.029
        """,
    )
  })
}

test "audit prints the fourth group even if the file of explanations is empty" with scenarios {
  with_jobs([samples.hilltop(), laundry()], [], () => {
    expect_audit(
      "audit jobs --explained why --tolerance 10",
      """
        Replayed 2 saved jobs, with a tolerance of 10%. Flows are in m3/h.

        == Unused (10) ==

        == Made unnecessary (2) ==

        dead-head: Answers zero if the lift is at least the pumps' head at zero flow.
          job      saved    old  without it    new    gap
          Hilltop      -  0.000     -63.830  0.000  0.00%  matches

        hot-water: Takes 8% off the flow for water at 80 C or more.
          job      saved      old  without it      new     gap
          Laundry      -  386.400     420.000  417.423  +8.03%  matches

        == Explained (0) ==

        == Still needing his explanation (0) ==
        """,
    )
  })
}

test "a correction of the wrong size doesn't get another exception blamed" with scenarios {
  saved = [
    Job { ..laundry(), name: "Laundry return" },
    Job { ..single("Dye works rinse", samples.rs150(), 12, 10, 150), celsius: 82 },
  ]

  with_jobs(saved, [hot_water.replace(`"cut_flow": 8`, `"cut_flow": 5`)], () => {
    expect_audit(
      "audit jobs --explained why",
      """
        Replayed 2 saved jobs, with a tolerance of 2%. Flows are in m3/h.

        == Unused (10) ==

        == Made unnecessary (0) ==

        == Explained (0) ==

        == Still needing his explanation (2) ==

        last-step: Interpolates within the last step of flow if it took fewer than 50 steps.
          job              saved      old  without it      new     gap
          Dye works rinse      -  153.271     156.400  158.279  +3.27%  differs because of it, or the correction for hot-water

        hot-water: Takes 8% off the flow for water at 80 C or more.
          why: It cavitates.
          job              saved      old  without it      new     gap
          Laundry return       -  386.400     420.000  396.551  +2.63%  differs despite its correction
          Dye works rinse      -  153.271     166.599  158.279  +3.27%  differs despite its correction (see last-step)
        """,
    )
  })
}
