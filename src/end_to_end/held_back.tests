// Audits in which an exception stays, though every job that triggers it matches.
import server/scenarios
import ../jobs { Job, Pump }
import ../testing/builders { single }
import ../testing/commands { expect_audit, with_jobs }
import ../testing/samples {
  at_site, canal_street, dry_tower, hot_water, level_end, mill_lane, motor_trips, old_pipe,
}

test "a job in which nothing flows doesn't retire the exceptions that it triggers" with scenarios {
  with_jobs([dry_tower()], scene: () => {
    expect_audit(
      "audit jobs",
      """
        Replayed 1 saved job, with a tolerance of 2%. Flows are in m3/h.

        == Unused (8) ==

        == Made unnecessary (1) ==

        dead-head: Answers zero if the lift is at least the pumps' head at zero flow.
          job        saved    old  without it    new    gap
          Dry tower      -  0.000     -85.803  0.000  0.00%  matches

        == Still needing his explanation (3) ==

        old-pipe: Adds 1.5% to the friction for each year that the pipes are older than 25.
          held back, since no job's flow changes without it
          job        saved    old  without it    new    gap
          Dry tower      -  0.000       0.000  0.000  0.00%  matches

        mill-lane: Adds 1.8 m to the lift at the site named Mill Lane.
          held back, since no job's flow changes without it
          job        saved    old  without it    new    gap
          Dry tower      -  0.000       0.000  0.000  0.00%  matches

        hot-water: Takes 8% off the flow for water at 80 C or more.
          held back, since no job's flow changes without it
          job        saved    old  without it    new    gap
          Dry tower      -  0.000       0.000  0.000  0.00%  matches
        """,
    )
  })
}

test "one job that tests an exception can retire it, and one behind a cap can't" with scenarios {
  var capped = Job { ..at_site("", "Capped wash"), celsius: 90 }
  capped.pumps[0].model = "KX-200"
  entries: List<Text> = [
    mill_lane,
    motor_trips,
    `{"exception": "hot-water", "why": "It cavitates."}`,
  ]
  with_jobs([dry_tower(), canal_street(), capped], entries, () => {
    expect_audit(
      "audit jobs --explained why",
      """
        Replayed 3 saved jobs, with a tolerance of 2%. Flows are in m3/h.

        == Unused (7) ==

        == Made unnecessary (2) ==

        dead-head: Answers zero if the lift is at least the pumps' head at zero flow.
          job        saved    old  without it    new    gap
          Dry tower      -  0.000     -85.803  0.000  0.00%  matches

        old-pipe: Adds 1.5% to the friction for each year that the pipes are older than 25.
          job           saved      old  without it      new     gap
          Dry tower         -    0.000       0.000    0.000   0.00%  matches
          Canal Street      -  420.000     425.000  420.420  +0.10%  matches

        == Explained (2) ==

        mill-lane: Adds 1.8 m to the lift at the site named Mill Lane.
          why: The survey was wrong.
          job        saved    old  without it    new    gap
          Dry tower      -  0.000       0.000  0.000  0.00%  matches

        kx200: Holds the flow at 120 m3/h if any pump's model is KX-200.
          why: The motor trips.
          job          saved      old  without it      new    gap
          Capped wash      -  120.000     276.000  120.000  0.00%  matches

        == Still needing his explanation (1) ==

        hot-water: Takes 8% off the flow for water at 80 C or more.
          why: It cavitates.
          held back, since no job's flow changes without it
          job          saved      old  without it      new    gap
          Dry tower        -    0.000       0.000    0.000  0.00%  matches
          Capped wash      -  120.000     120.000  120.000  0.00%  matches
        """,
    )
  })
}

test "one exception's oversized correction doesn't retire another" with scenarios {
  rink = Job { ..at_site("", "Ice rink", age_years: 45), fluid: :glycol, celsius: 0 }
  oversized = old_pipe.replace(`"add_loss_per_year": 1.5`, `"add_loss": 75`)
  with_jobs([rink], [oversized], () => {
    expect_audit(
      "audit jobs --explained why",
      """
        Replayed 1 saved job, with a tolerance of 2%. Flows are in m3/h.

        == Unused (10) ==

        == Made unnecessary (0) ==

        == Explained (1) ==

        old-pipe: Adds 1.5% to the friction for each year that the pipes are older than 25.
          why: Cast iron furs up.
          job       saved      old  without it      new     gap
          Ice rink      -  255.000     275.000  252.351  -1.04%  matches

        == Still needing his explanation (1) ==

        cold-glycol: Adds 35% to the friction for glycol below 5 C.
          job       saved      old  without it      new     gap
          Ice rink      -  255.000     280.000  252.351  -1.04%  matches only through another's correction
        """,
    )
  })
}

test "a job that he gives up on protects hot-water and kx200, if they fit it" with scenarios {
  var given_up = Job { ..level_end("Level end", 25), celsius: 90, saved_flow: 120 }
  given_up.pumps[0].model = "KX-200"
  washer = Pump { ..builders.pump([(0, 40), (100, 35), (150, 20)]), model: "KX-200" }
  with_jobs([given_up, single("Car wash", washer, 10, 19, 121)], scene: () => {
    expect_audit(
      "audit jobs",
      """
        Replayed 2 saved jobs, with a tolerance of 2%. Flows are in m3/h.

        == Unused (9) ==

        == Made unnecessary (1) ==

        last-step: Interpolates within the last step of flow if it took fewer than 50 steps.
          job       saved      old  without it      new     gap
          Car wash      -  120.000     120.000  120.510  +0.43%  matches

        == Still needing his explanation (2) ==

        hot-water: Takes 8% off the flow for water at 80 C or more.
          job          saved  old  without it      new  gap
          Level end  120.000    -           -  300.000    -  the old routine gave up

        kx200: Holds the flow at 120 m3/h if any pump's model is KX-200.
          job          saved      old  without it      new     gap
          Level end  120.000        -           -  300.000       -  the old routine gave up
          Car wash         -  120.000     120.506  120.510  +0.43%  matches

        These jobs trigger no exception, but the new solver doesn't match them:

          job          saved  old      new  fired
          Level end  120.000    -  300.000
        """,
    )
  })
}

test "a job that neither solver answers protects end-of-curve" with scenarios {
  saved = [
    Job { ..level_end("Runs out", 10), fluid: :glycol, celsius: 90 },
    Job { ..at_site("", "Warm old main", age_years: 26), celsius: 90 },
    Job { ..canal_street(), celsius: 90 },
  ]

  with_jobs(saved, [hot_water], () => {
    expect_audit(
      "audit jobs --explained why",
      """
        Replayed 3 saved jobs, with a tolerance of 2%. Flows are in m3/h.

        == Unused (9) ==

        == Made unnecessary (1) ==

        old-pipe: Adds 1.5% to the friction for each year that the pipes are older than 25.
          job            saved      old  without it      new     gap
          Warm old main      -  276.000     276.000  276.000   0.00%  matches
          Canal Street       -  386.400     391.000  386.786  +0.10%  matches

        == Explained (1) ==

        hot-water: Takes 8% off the flow for water at 80 C or more.
          why: It cavitates.
          job            saved      old  without it      new     gap
          Warm old main      -  276.000     300.000  276.000   0.00%  matches
          Canal Street       -  386.400     420.000  386.786  +0.10%  matches

        == Still needing his explanation (1) ==

        end-of-curve: Holds the flow at the end of the pumps' curves if the crossing is beyond it.
          job       saved  old  without it  new  gap
          Runs out      -    -           -    -    -  past the end of a curve

        These jobs trigger no exception, but the new solver doesn't match them:

          job       saved  old  new  fired
          Runs out      -    -    -
        """,
    )
  })
}
