// These tests run the real main on a simulated machine.
import json
import tasks
import server/scenarios { run_command, start_command }
import ./jobs { Pump }
import ./testing/audit_model { expect_models_audit }
import ./testing/builders { single }
import ./testing/commands {
  expect_after_unused, expect_output, expect_refusal, job_commands, with_files, with_jobs,
}
import ./testing/picks {
  Amount, Correction, ExplanationPick, ExplanationPicks, JobPick, JobPicks, picked_jobs,
}
import ./testing/samples {
  at_site, canal_street, cold_glycol, dry_tower, hot_water, laundry, level_end, linear, mill_lane,
  motor_trips, old_pipe, three_jobs, town_main, victorian_main,
}
import ./testing/sketches {
  ExplanationSketches, SavedJobSketch, SavedJobSketches, sketched_entries, sketched_jobs,
  spread_over_sites,
}
import ./testing/solver_model { model_corrected }

test "audit sorts all twelve exceptions, and shows the jobs behind each" with scenarios {
  with_files([("jobs", three_jobs)], () => {
    expect_output(
      "audit jobs",
      """
        Replayed 3 saved jobs, with a tolerance of 2%. Flows are in m3/h.

        == Unused (9) ==

        dead-head: Answers zero if the lift is at least the pumps' head at zero flow.

        small-pump: Steps by 0.1 m3/h instead of 5 if a pump's curve ends below 50 m3/h.

        last-step: Interpolates within the last step of flow if it took fewer than 50 steps.

        flat-curve: Steps by 5 mm of head instead of 100 if a parallel pump's curve starts flat.

        twin-pumps: Solves identical parallel pumps as one pump, and multiplies its flow.

        old-pipe: Adds 1.5% to the friction for each year that the pipes are older than 25.

        cold-glycol: Adds 35% to the friction for glycol below 5 C.

        mill-lane: Adds 1.8 m to the lift at the site named Mill Lane.

        kx200: Holds the flow at 120 m3/h if any pump's model is KX-200.

        == Made unnecessary (1) ==

        check-valve: Stops a parallel pump from running backward when the others overpower it.
          job     saved      old  without it      new     gap
          Pair  375.000  375.000     250.000  373.750  -0.34%  matches

        == Still needing his explanation (2) ==

        end-of-curve: Holds the flow at the end of the pumps' curves if the crossing is beyond it.
          job       saved       old  without it  new  gap
          Downhill      -  1000.000    1105.000    -    -  past the end of a curve

        hot-water: Takes 8% off the flow for water at 80 C or more.
          job      saved      old  without it      new     gap
          Laundry      -  460.000     500.000  497.500  +8.16%  differs because of it
        """,
    )
  })
}

test "the printed audit of a generated file is the model's" (
  job_sketches: SavedJobSketches,
  tolerance: Tolerance,
) with scenarios {
  saved = sketched_jobs(job_sketches)
  with_jobs(saved, scene: () => {
    printed = run_command("audit jobs --tolerance {tolerance}").stdout
    expect_models_audit(printed, saved, tolerance, [])
  })
}

test "the printed audit with generated explanations is the model's" (
  job_sketches: SavedJobSketches,
  tolerance: Tolerance,
  entry_sketches: ExplanationSketches,
  has_true_ones: Bool,
) with scenarios {
  saved = sketched_jobs(job_sketches)
  entries = sketched_entries(entry_sketches, has_true_ones)
  with_jobs(saved, entries.map(entry => json.encode(entry)), () => {
    ended = run_command("audit jobs --tolerance {tolerance} --explained why")
    if saved.first_where(one => model_corrected(one, entries) is none) is some(beyond) {
      expect ended.exit_code == 2 and ended.stdout == "" and ended.stderr.contains(beyond.name)
    } else {
      expect_models_audit(ended.stdout, saved, tolerance, entries)
    }
  })
}

test "audit goes by the tolerance that's stated" with scenarios {
  with_files([("jobs", three_jobs)], () => {
    expect run_command("audit jobs --tolerance 0.33").stdout.contains("Made unnecessary (0)")
    expect run_command("audit jobs --tolerance 0.34").stdout.contains("Made unnecessary (1)")
    expect run_command("audit jobs --tolerance 100").stdout.contains("Made unnecessary (2)")
    expect run_command("audit jobs --tolerance {each("-1", "101", "nan")}").exit_code == 2
  })
}

test "a file that's missing or wrong is refused, with where and why" with scenarios {
  broken = three_jobs.replace(`"head": 20`, `"head": -20`)
  with_files([("broken", broken)], () => {
    expect_refusal("solve x", `"x": no such file or folder`)
    expect_refusal("solve broken", `broken: "[0].pumps[1].curve[0].head": must be 0 to 10000`)
  })
}

// Changes one byte of a valid input, or truncates the input there.
test "damaged input is refused or solved, and doesn't hang" (position: u16, new_byte: u8?) {
  var input = copy three_jobs.bytes
  index = Int(position) % input.size
  if new_byte is some(byte) { input[index] = byte } else { input.truncate(index) }
  _ = tasks.isolated(limits: tasks.Limits { cpu: :total(1s), memory: 1 << 28 }, () => {
    parsed = jobs.parse(input) catch _ { return 0 }
    parsed.sum(job => report.solution(job, []).size)
  })
}

test "a reader that goes away ends the tool with 141" with scenarios {
  with_files([("jobs", three_jobs)], () => {
    process = start_command("solve jobs")
    process.close_output()
    expect process.wait_for_exit(1m) == 141
  })
}

test "audit shows his reasons, and which exceptions they explain" with scenarios {
  saved = [
    town_main(),
    samples.hilltop(),
    samples.flood_bypass(),
    laundry(),
    Job { ..single("Dye works", samples.rs150(), 12, 10, 150), celsius: 82 },
    victorian_main(),
    samples.mill_lane_lift(),
  ]

  entries: List<Text> = [
    hot_water,
    old_pipe,
    cold_glycol,
    `{"exception": "end-of-curve", "why": "The datasheet stops there."}`,
    `{"exception": "dead-head", "why": "The steps ran backward."}`,
    `{"exception": "hot-water", "why": "Seen at the laundry."}`,
  ]

  with_jobs(saved, entries, () => {
    expect_output(
      "audit jobs --explained why",
      """
        Replayed 7 saved jobs, with a tolerance of 2%. Flows are in m3/h.

        == Unused (6) ==

        small-pump: Steps by 0.1 m3/h instead of 5 if a pump's curve ends below 50 m3/h.

        check-valve: Stops a parallel pump from running backward when the others overpower it.

        flat-curve: Steps by 5 mm of head instead of 100 if a parallel pump's curve starts flat.

        twin-pumps: Solves identical parallel pumps as one pump, and multiplies its flow.

        cold-glycol: Adds 35% to the friction for glycol below 5 C.
          why: It thickens.

        kx200: Holds the flow at 120 m3/h if any pump's model is KX-200.

        == Made unnecessary (2) ==

        dead-head: Answers zero if the lift is at least the pumps' head at zero flow.
          why: The steps ran backward.
          job      saved    old  without it    new    gap
          Hilltop      -  0.000     -63.830  0.000  0.00%  matches

        last-step: Interpolates within the last step of flow if it took fewer than 50 steps.
          job        saved      old  without it      new     gap
          Dye works      -  153.271     156.400  153.281  +0.01%  matches

        == Explained (2) ==

        old-pipe: Adds 1.5% to the friction for each year that the pipes are older than 25.
          why: Cast iron furs up.
          job             saved      old  without it      new     gap
          Victorian main      -  330.000     400.000  326.611  -1.03%  matches

        hot-water: Takes 8% off the flow for water at 80 C or more.
          why: It cavitates.
          why: Seen at the laundry.
          job        saved      old  without it      new     gap
          Laundry        -  386.400     420.000  384.029  -0.62%  matches
          Dye works      -  153.271     166.599  153.281  +0.01%  matches

        == Still needing his explanation (2) ==

        end-of-curve: Holds the flow at the end of the pumps' curves if the crossing is beyond it.
          why: The datasheet stops there.
          job           saved      old  without it  new  gap
          Flood bypass      -  600.000     715.000    -    -  past the end of a curve

        mill-lane: Adds 1.8 m to the lift at the site named Mill Lane.
          job             saved      old  without it      new      gap
          Mill Lane lift      -  265.000     295.000  291.843  +10.13%  differs because of it
        """,
    )
  })
}

test "audit shows corrections that reach too far, fall short or are misfiled" with scenarios {
  warm = Job { ..laundry(), name: "Warm rinse", celsius: 70 }
  saved = [laundry(), warm, victorian_main(), samples.mill_lane_lift()]
  entries: List<Text> = [
    `{"exception": "hot-water", "why": "It cavitates.", "when": {"celsius_from": 60}, `
      + `"cut_flow": 8}`,
    mill_lane.replace("1.8", "0.5"),
    `{"exception": "kx200", "why": "Filed under the wrong name.", `
      + `"when": {"older_than": 25}, "add_loss_per_year": 1.5}`,
  ]

  with_jobs(saved, entries, () => {
    expect_output(
      "audit jobs --explained why",
      """
        Replayed 4 saved jobs, with a tolerance of 2%. Flows are in m3/h.

        == Unused (9) ==

        dead-head: Answers zero if the lift is at least the pumps' head at zero flow.

        small-pump: Steps by 0.1 m3/h instead of 5 if a pump's curve ends below 50 m3/h.

        last-step: Interpolates within the last step of flow if it took fewer than 50 steps.

        check-valve: Stops a parallel pump from running backward when the others overpower it.

        flat-curve: Steps by 5 mm of head instead of 100 if a parallel pump's curve starts flat.

        twin-pumps: Solves identical parallel pumps as one pump, and multiplies its flow.

        end-of-curve: Holds the flow at the end of the pumps' curves if the crossing is beyond it.

        cold-glycol: Adds 35% to the friction for glycol below 5 C.

        kx200: Holds the flow at 120 m3/h if any pump's model is KX-200.
          why: Filed under the wrong name.
          job             saved      old  without it      new     gap
          Victorian main      -  330.000     330.000  326.611  -1.03%  corrected for kx200, which it doesn't trigger

        == Made unnecessary (0) ==

        == Explained (0) ==

        == Still needing his explanation (3) ==

        old-pipe: Adds 1.5% to the friction for each year that the pipes are older than 25.
          job             saved      old  without it      new     gap
          Victorian main      -  330.000     400.000  326.611  -1.03%  corrected for kx200, which it doesn't trigger

        mill-lane: Adds 1.8 m to the lift at the site named Mill Lane.
          why: The survey was wrong.
          job             saved      old  without it      new     gap
          Mill Lane lift      -  265.000     295.000  283.589  +7.02%  differs despite its correction

        hot-water: Takes 8% off the flow for water at 80 C or more.
          why: It cavitates.
          job         saved      old  without it      new     gap
          Laundry         -  386.400     420.000  384.029  -0.62%  matches
          Warm rinse      -  420.000     420.000  384.029  -8.57%  corrected for hot-water, which it doesn't trigger

        These jobs trigger no exception, but the new solver doesn't match them:

          job         saved      old      new  fired
          Warm rinse      -  420.000  384.029
        """,
    )
  })
}

test "audit prints the fourth group even if the file of explanations is empty" with scenarios {
  with_jobs([samples.hilltop(), laundry()], [], () => {
    expect_output(
      "audit jobs --explained why --tolerance 10",
      """
        Replayed 2 saved jobs, with a tolerance of 10%. Flows are in m3/h.

        == Unused (10) ==

        small-pump: Steps by 0.1 m3/h instead of 5 if a pump's curve ends below 50 m3/h.

        last-step: Interpolates within the last step of flow if it took fewer than 50 steps.

        check-valve: Stops a parallel pump from running backward when the others overpower it.

        flat-curve: Steps by 5 mm of head instead of 100 if a parallel pump's curve starts flat.

        twin-pumps: Solves identical parallel pumps as one pump, and multiplies its flow.

        end-of-curve: Holds the flow at the end of the pumps' curves if the crossing is beyond it.

        old-pipe: Adds 1.5% to the friction for each year that the pipes are older than 25.

        cold-glycol: Adds 35% to the friction for glycol below 5 C.

        mill-lane: Adds 1.8 m to the lift at the site named Mill Lane.

        kx200: Holds the flow at 120 m3/h if any pump's model is KX-200.

        == Made unnecessary (2) ==

        dead-head: Answers zero if the lift is at least the pumps' head at zero flow.
          job      saved    old  without it    new    gap
          Hilltop      -  0.000     -63.830  0.000  0.00%  matches

        hot-water: Takes 8% off the flow for water at 80 C or more.
          job      saved      old  without it      new     gap
          Laundry      -  386.400     420.000  417.423  +8.03%  matches

        == Explained (0) ==

        == Still needing his explanation (0) ==
        """,
    )
  })
}

test "explanations that are missing or wrong refuse the run" with scenarios {
  command = each(job_commands)
  two_corrections = hot_water.replace(`"cut_flow": 8`, `"cut_flow": 8, "max_flow": 300`)
  with_jobs([town_main()], [old_pipe, two_corrections], () => {
    expect_refusal("{command} jobs --explained x", `"x": no such file or folder`)
    expect_refusal(
      "{command} jobs --explained why",
      `why: "[1]": can't have more than one correction`,
    )
  })
}

test "a lift or a loss that's corrected beyond its limits refuses the run" with scenarios {
  (beyond, message) = each(
    (
      Job { ..single("Deep shaft", linear(), 9999, 10, 200), site: "Mill Lane" },
      "Deep shaft: the corrected lift",
    ),
    (single("Long main", linear(), 10, 9999, 200, age_years: 26), "Long main: the corrected loss"),
  )

  command = each(job_commands)
  with_jobs([town_main(), beyond], [mill_lane, old_pipe], () => {
    expect_refusal("{command} jobs --explained why", "{message} is beyond a job's limits")
  })
}

test "a site's audit is the model's for the whole file, less the other sites' rows" (
  first: SavedJobSketch,
  job_sketches: SavedJobSketches,
  at_dock: u8,
  tolerance: Tolerance,
  entry_sketches: ExplanationSketches,
  has_true_ones: Bool,
) with scenarios {
  saved = spread_over_sites(first, job_sketches, at_dock)
  site = saved[0].site
  entries = sketched_entries(entry_sketches, has_true_ones)
  with_jobs(saved, entries.map(entry => json.encode(entry)), () => {
    ended = run_command("audit jobs --tolerance {tolerance} --explained why --site '{site}'")
    if saved.first_where(one => model_corrected(one, entries) is none) is some(beyond) {
      expect ended.exit_code == 2 and ended.stdout == "" and ended.stderr.contains(beyond.name)
    } else {
      shown = saved.count(one => one.site == site)
      expect ended.stdout.starts_with("Showing {shown} of {saved.size} saved")
      expect_models_audit(ended.stdout, saved, tolerance, entries, site)
    }
  })
}

test "a job in which nothing flows doesn't retire the exceptions that it triggers" with scenarios {
  with_jobs([dry_tower()], scene: () => {
    expect_after_unused(
      "audit jobs",
      """
        == Made unnecessary (1) ==

        dead-head: Answers zero if the lift is at least the pumps' head at zero flow.
          job        saved    old  without it    new    gap
          Dry tower      -  0.000     -85.803  0.000  0.00%  matches

        == Still needing his explanation (3) ==

        old-pipe: Adds 1.5% to the friction for each year that the pipes are older than 25.
          held back, since no job's flow changes without it
          job        saved    old  without it    new    gap
          Dry tower      -  0.000       0.000  0.000  0.00%  matches

        mill-lane: Adds 1.8 m to the lift at the site named Mill Lane.
          held back, since no job's flow changes without it
          job        saved    old  without it    new    gap
          Dry tower      -  0.000       0.000  0.000  0.00%  matches

        hot-water: Takes 8% off the flow for water at 80 C or more.
          held back, since no job's flow changes without it
          job        saved    old  without it    new    gap
          Dry tower      -  0.000       0.000  0.000  0.00%  matches
        """,
    )
  })
}

test "one job that tests an exception can retire it, and one behind a cap can't" with scenarios {
  var capped = Job { ..at_site("", "Capped wash"), celsius: 90 }
  capped.pumps[0].model = "KX-200"
  entries: List<Text> = [
    mill_lane,
    motor_trips,
    `{"exception": "hot-water", "why": "It cavitates."}`,
  ]
  with_jobs([dry_tower(), canal_street(), capped], entries, () => {
    expect_after_unused(
      "audit jobs --explained why",
      """
        == Made unnecessary (2) ==

        dead-head: Answers zero if the lift is at least the pumps' head at zero flow.
          job        saved    old  without it    new    gap
          Dry tower      -  0.000     -85.803  0.000  0.00%  matches

        old-pipe: Adds 1.5% to the friction for each year that the pipes are older than 25.
          job           saved      old  without it      new     gap
          Dry tower         -    0.000       0.000    0.000   0.00%  matches
          Canal Street      -  420.000     425.000  420.420  +0.10%  matches

        == Explained (2) ==

        mill-lane: Adds 1.8 m to the lift at the site named Mill Lane.
          why: The survey was wrong.
          job        saved    old  without it    new    gap
          Dry tower      -  0.000       0.000  0.000  0.00%  matches

        kx200: Holds the flow at 120 m3/h if any pump's model is KX-200.
          why: The motor trips.
          job          saved      old  without it      new    gap
          Capped wash      -  120.000     276.000  120.000  0.00%  matches

        == Still needing his explanation (1) ==

        hot-water: Takes 8% off the flow for water at 80 C or more.
          why: It cavitates.
          held back, since no job's flow changes without it
          job          saved      old  without it      new    gap
          Dry tower        -    0.000       0.000    0.000  0.00%  matches
          Capped wash      -  120.000     120.000  120.000  0.00%  matches
        """,
    )
  })
}

// Checks the audit at a few tolerances, for the whole file, and for one site if it has two.
fn expect_models_audits(job_picks: [JobPick], entry_picks: [ExplanationPick]) {
  saved = picked_jobs(job_picks)
  entries = entry_picks.map(pick => pick.explanation())
  site = saved[0].site
  tolerances: List<Tolerance> = [0, 2, 6]
  for tolerance in tolerances {
    findings = Audit.of(saved, tolerance, entries)
    expect_models_audit(report.audit_report(findings), saved, tolerance, entries)
    if saved.all(one => one.site == site) { continue }

    printed = report.audit_report(findings, Site(site))
    expect_models_audit(printed, saved, tolerance, entries, site)
  }
}

test "the audit is the model's where its rules overlap" (
  first: JobPick,
  others: JobPicks,
  entry_picks: ExplanationPicks,
) {
  set_time_limit(120s)
  expect_models_audits([first] + others, entry_picks)
}

// Generated jobs seldom match through a correction of the wrong size, so these are all tried.
test "the audit is the model's for each correction, on a job with any of the five" {
  set_time_limit(120s)
  pick = JobPick {
    layout: :flowing,
    age: each(:new, :very_old),
    liquid: each(:warm_water, :hot_water, :cold_glycol),
    is_at_mill_lane: each(false, true),
    is_kx200: each(false, true),
  }

  for correction in Correction.all {
    for amount in Amount.all {
      expect_models_audits([pick], [ExplanationPick { correction, amount }])
    }
  }
}

test "a job that he gives up on protects hot-water and kx200, if they fit it" with scenarios {
  var given_up = Job { ..level_end("Level end", 25), celsius: 90, saved_flow: 120 }
  given_up.pumps[0].model = "KX-200"
  washer = Pump { ..builders.pump([(0, 40), (100, 35), (150, 20)]), model: "KX-200" }
  with_jobs([given_up, single("Car wash", washer, 10, 19, 121)], scene: () => {
    expect_after_unused(
      "audit jobs",
      """
        == Made unnecessary (1) ==

        last-step: Interpolates within the last step of flow if it took fewer than 50 steps.
          job       saved      old  without it      new     gap
          Car wash      -  120.000     120.000  120.510  +0.43%  matches

        == Still needing his explanation (2) ==

        hot-water: Takes 8% off the flow for water at 80 C or more.
          job          saved  old  without it      new  gap
          Level end  120.000    -           -  300.000    -  the old routine gave up

        kx200: Holds the flow at 120 m3/h if any pump's model is KX-200.
          job          saved      old  without it      new     gap
          Level end  120.000        -           -  300.000       -  the old routine gave up
          Car wash         -  120.000     120.506  120.510  +0.43%  matches

        These jobs trigger no exception, but the new solver doesn't match them:

          job          saved  old      new  fired
          Level end  120.000    -  300.000
        """,
    )
  })
}

test "a job that neither solver answers protects end-of-curve" with scenarios {
  saved = [
    Job { ..level_end("Runs out", 10), fluid: :glycol, celsius: 90 },
    Job { ..at_site("", "Warm old main", age_years: 26), celsius: 90 },
    Job { ..canal_street(), celsius: 90 },
  ]

  with_jobs(saved, [hot_water], () => {
    expect_after_unused(
      "audit jobs --explained why",
      """
        == Made unnecessary (1) ==

        old-pipe: Adds 1.5% to the friction for each year that the pipes are older than 25.
          job            saved      old  without it      new     gap
          Warm old main      -  276.000     276.000  276.000   0.00%  matches
          Canal Street       -  386.400     391.000  386.786  +0.10%  matches

        == Explained (1) ==

        hot-water: Takes 8% off the flow for water at 80 C or more.
          why: It cavitates.
          job            saved      old  without it      new     gap
          Warm old main      -  276.000     300.000  276.000   0.00%  matches
          Canal Street       -  386.400     420.000  386.786  +0.10%  matches

        == Still needing his explanation (1) ==

        end-of-curve: Holds the flow at the end of the pumps' curves if the crossing is beyond it.
          job       saved  old  without it  new  gap
          Runs out      -    -           -    -    -  past the end of a curve

        These jobs trigger no exception, but the new solver doesn't match them:

          job       saved  old  new  fired
          Runs out      -    -    -
        """,
    )
  })
}

test "one exception's oversized correction doesn't retire another" with scenarios {
  rink = Job { ..at_site("", "Ice rink", age_years: 45), fluid: :glycol, celsius: 0 }
  oversized = old_pipe.replace(`"add_loss_per_year": 1.5`, `"add_loss": 75`)
  with_jobs([rink], [oversized], () => {
    expect_after_unused(
      "audit jobs --explained why",
      """
        == Made unnecessary (0) ==

        == Explained (1) ==

        old-pipe: Adds 1.5% to the friction for each year that the pipes are older than 25.
          why: Cast iron furs up.
          job       saved      old  without it      new     gap
          Ice rink      -  255.000     275.000  252.351  -1.04%  matches

        == Still needing his explanation (1) ==

        cold-glycol: Adds 35% to the friction for glycol below 5 C.
          job       saved      old  without it      new     gap
          Ice rink      -  255.000     280.000  252.351  -1.04%  matches only through another's correction
        """,
    )
  })
}

test "a correction of the wrong size doesn't get another exception blamed" with scenarios {
  saved = [
    Job { ..laundry(), name: "Laundry return" },
    Job { ..single("Dye works rinse", samples.rs150(), 12, 10, 150), celsius: 82 },
  ]

  with_jobs(saved, [hot_water.replace(`"cut_flow": 8`, `"cut_flow": 5`)], () => {
    expect_after_unused(
      "audit jobs --explained why",
      """
        == Made unnecessary (0) ==

        == Explained (0) ==

        == Still needing his explanation (2) ==

        last-step: Interpolates within the last step of flow if it took fewer than 50 steps.
          job              saved      old  without it      new     gap
          Dye works rinse      -  153.271     156.400  158.279  +3.27%  differs because of it, or the correction for hot-water

        hot-water: Takes 8% off the flow for water at 80 C or more.
          why: It cavitates.
          job              saved      old  without it      new     gap
          Laundry return       -  386.400     420.000  396.551  +2.63%  differs despite its correction
          Dye works rinse      -  153.271     166.599  158.279  +3.27%  differs despite its correction (see last-step)
        """,
    )
  })
}
