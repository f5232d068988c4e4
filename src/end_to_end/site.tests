// What `--site` does to each command, and when it refuses a run.
import json
import server/scenarios { run_command }
import ../exceptions { Exception }
import ../jobs { Job }
import ../testing/audit_reader { read_audit }
import ../testing/builders { pipes, pump, single }
import ../testing/commands {
  expect_audit, expect_output, expect_refusal, job_commands, with_files, with_jobs,
}
import ../testing/samples {
  at_site, canal_street, hot_water, level_end, mill_lane, old_pipe, victorian_main,
}
import ../testing/sketches {
  ExplanationSketches, SavedJobSketch, SavedJobSketches, sketched_entries, spread_over_sites,
}

test "solve shows just the jobs whose site is spelled exactly as asked" with scenarios {
  saved = [
    at_site("Dock", "Dock east"),
    Job { ..at_site("Quarry", "Quarry main"), pipes: pipes(20, 16, 300) },
    at_site("", "No site"),
    at_site("dock", "Lower case"),
    at_site("Dock Road", "Dock road"),
    Job { ..at_site("Dock", "Dock laundry"), celsius: 90 },
  ]

  with_jobs(saved, [hot_water], () => {
    expect_output(
      "solve jobs --site Dock --explained why",
      """
        Dock east: 300.000 m3/h at 36.00 m
          pump 1  Straight  300.000 m3/h  36.00 m
        Dock laundry: 276.000 m3/h at 36.00 m
          pump 1  Straight  276.000 m3/h  36.00 m
          corrected for hot-water
        """,
    )
  })
}

test "replay shows just the site's jobs, in columns that fit them" with scenarios {
  saved = [
    at_site("Quarry", "Quarry booster to the upper tank", lift: 50),
    Job { ..at_site("Mill Lane", "Mill lift"), saved_flow: 280 },
    Job { ..at_site("Mill Lane", "Mill wash"), celsius: 85 },
  ]

  with_jobs(saved, scene: () => {
    expect_output(
      "replay jobs --site Quarry --site 'Mill Lane' --off hot-water",
      """
        job          saved      old      new  fired
        Mill lift  280.000  285.000  300.000  mill-lane
        Mill wash        -  285.000  300.000  mill-lane
        """,
    )
  })
}

test "solve and replay print for a site what they do for a file of just its jobs" (
  first: SavedJobSketch,
  job_sketches: SavedJobSketches,
  at_dock: u8,
  entry_sketches: ExplanationSketches,
  off: Exception,
) with scenarios {
  saved = spread_over_sites(first, job_sketches, at_dock)
  site = saved[0].site
  (source, own) = (json.encode(saved), json.encode(saved.filter(one => one.site == site)))
  why = json.encode(sketched_entries(entry_sketches, false))
  with_files([("jobs", source), ("own", own), ("why", why)], () => {
    commands: List<Text> = ["solve --explained why", "replay --explained why --off {off.label()}"]
    for command in commands {
      whole = run_command("{command} jobs")
      wanted = if whole.exit_code == 0 { run_command("{command} own") } else { whole }
      expect run_command("{command} jobs --site '{site}'") == wanted
    }
  })
}

test "audit leaves other sites' jobs out of its tables and its last list" with scenarios {
  saved = [
    at_site("Quarry", "Quarry booster to the upper tank", lift: 50),
    at_site("Dock", "Dock tower", lift: 48),
    at_site("Dock", "Dock old main", age_years: 65),
    at_site("Quarry", "Quarry old main", age_years: 80),
    Job { ..at_site("Dock", "Dock misfiled"), saved_flow: 350 },
    Job { ..at_site("Quarry", "Quarry misfiled"), saved_flow: 200 },
  ]

  with_jobs(saved, scene: () => {
    expect_audit(
      "audit jobs --site Dock",
      """
        Showing 3 of 6 saved jobs, at Dock, with a tolerance of 2%. Flows are in m3/h.

        == Unused (10) ==

        == Made unnecessary (1) ==

        dead-head: Answers zero if the lift is at least the pumps' head at zero flow.
          job         saved    old  without it    new    gap
          Dock tower      -  0.000       0.000  0.000  0.00%  matches

        == Still needing his explanation (1) ==

        old-pipe: Adds 1.5% to the friction for each year that the pipes are older than 25.
          job            saved      old  without it      new      gap
          Dock old main      -  260.000     300.000  300.000  +15.39%  differs because of it

        These jobs trigger no exception, but the new solver doesn't match them:

          job              saved      old      new  fired
          Dock misfiled  350.000  300.000  300.000
        """,
    )
  })
}

test "audit takes a site together with a tolerance and explanations" with scenarios {
  saved = [
    at_site("Dock", "Dock old main", age_years: 65),
    at_site("Quarry", "Quarry old main", age_years: 45),
    Job { ..at_site("Dock", "Dock laundry"), celsius: 90 },
    at_site("", "Town main"),
  ]

  with_jobs(saved, [old_pipe, `{"exception": "kx200", "why": "The motor trips."}`], () => {
    expect_audit(
      "audit jobs --site Dock --tolerance 5 --explained why",
      """
        Showing 2 of 4 saved jobs, at Dock, with a tolerance of 5%. Flows are in m3/h.

        == Unused (10) ==

        kx200: Holds the flow at 120 m3/h if any pump's model is KX-200.
          why: The motor trips.

        == Made unnecessary (0) ==

        == Explained (1) ==

        old-pipe: Adds 1.5% to the friction for each year that the pipes are older than 25.
          why: Cast iron furs up.
          job            saved      old  without it      new     gap
          Dock old main      -  260.000     300.000  259.875  -0.05%  matches

        == Still needing his explanation (1) ==

        hot-water: Takes 8% off the flow for water at 80 C or more.
          job           saved      old  without it      new     gap
          Dock laundry      -  276.000     300.000  300.000  +8.70%  differs because of it
        """,
    )
  })
}

test "audit shows 1 of 1 saved job" with scenarios {
  with_jobs([at_site("Dock", "Dock tower", lift: 48)], scene: () => {
    expect_audit(
      "audit jobs --site Dock",
      """
        Showing 1 of 1 saved job, at Dock, with a tolerance of 2%. Flows are in m3/h.

        == Unused (11) ==

        == Made unnecessary (1) ==

        dead-head: Answers zero if the lift is at least the pumps' head at zero flow.
          job         saved    old  without it    new    gap
          Dock tower      -  0.000       0.000  0.000  0.00%  matches

        == Still needing his explanation (0) ==
        """,
    )
  })
}

test "one site's jobs don't clear an exception that another site depends on" with scenarios {
  // By the dock's jobs alone, old-pipe would be unnecessary, hot-water explained and dead-head and
  // end-of-curve unused.
  saved = [
    at_site("Dock", "Dock main", age_years: 26),
    Job { ..at_site("Dock", "Dock laundry"), celsius: 90 },
    at_site("Quarry", "Quarry main", age_years: 80),
    Job { ..at_site("Quarry", "Quarry laundry"), celsius: 90, saved_flow: 200 },
    at_site("Quarry", "Quarry tower", lift: 50),
    at_site("", "Downhill", lift: -20),
    Job { ..at_site("Quarry", "Quarry misfiled"), saved_flow: 200 },
  ]

  with_jobs(saved, [hot_water], () => {
    printed = run_command("audit jobs --site Dock --explained why").stdout
    used = read_audit(printed).sections.filter(section => section.heading is not :unused)
    expect used.map(one => "{one.label}: {one.heading} {one.rows.map(row => row.remark)}") == [
      "dead-head: unnecessary []",
      "end-of-curve: unexplained []",
      `old-pipe: unexplained ["matches"]`,
      `hot-water: unexplained ["matches"]`,
    ]

    expect printed.count("without it") == 2 and not printed.contains("These jobs trigger no")
  })
}

test "with a site, an exception that no row holds back says what does" with scenarios {
  saved = [
    canal_street(),
    Job { ..victorian_main(), site: "Old Town" },
    samples.flood_bypass(),
    Job { ..at_site("Canal Basin", "Basin laundry"), celsius: 90 },
    at_site("Mill Lane", "Mill tower", lift: 50),
  ]

  with_jobs(saved, scene: () => {
    expect_audit(
      "audit jobs --site 'Canal Basin'",
      """
        Showing 2 of 5 saved jobs, at Canal Basin, with a tolerance of 2%. Flows are in m3/h.

        == Unused (7) ==

        == Made unnecessary (1) ==

        dead-head: Answers zero if the lift is at least the pumps' head at zero flow.

        == Still needing his explanation (4) ==

        end-of-curve: Holds the flow at the end of the pumps' curves if the crossing is beyond it.
          held back by a job outside this site

        old-pipe: Adds 1.5% to the friction for each year that the pipes are older than 25.
          held back by a job outside this site
          job           saved      old  without it      new     gap
          Canal Street      -  420.000     425.000  420.420  +0.10%  matches

        mill-lane: Adds 1.8 m to the lift at the site named Mill Lane.
          held back, since no job's flow changes without it

        hot-water: Takes 8% off the flow for water at 80 C or more.
          job            saved      old  without it      new     gap
          Basin laundry      -  276.000     300.000  300.000  +8.70%  differs because of it
        """,
    )
  })
}

test "a job that he gives up on holds exceptions back from another site" with scenarios {
  tower = Job { ..at_site("Dock", "Dock tower", lift: 50), fluid: :glycol, celsius: 0 }
  var given_up = Job { ..level_end("Quarry pair", 25), site: "Quarry", celsius: 90 }
  given_up.pumps[0].model = "KX-200"
  entries: List<Text> = [
    `{"exception": "hot-water", "why": "It cavitates."}`,
    `{"exception": "cold-glycol", "why": "It thickens."}`,
  ]

  // Only the last file of explanations is read.
  with_jobs([tower, given_up], entries, () => {
    expect_audit(
      "audit jobs --site Dock --explained missing --explained why",
      """
        Showing 1 of 2 saved jobs, at Dock, with a tolerance of 2%. Flows are in m3/h.

        == Unused (8) ==

        == Made unnecessary (1) ==

        dead-head: Answers zero if the lift is at least the pumps' head at zero flow.
          job         saved    old  without it    new    gap
          Dock tower      -  0.000     -49.261  0.000  0.00%  matches

        == Explained (0) ==

        == Still needing his explanation (3) ==

        cold-glycol: Adds 35% to the friction for glycol below 5 C.
          why: It thickens.
          held back, since no job's flow changes without it
          job         saved    old  without it    new    gap
          Dock tower      -  0.000       0.000  0.000  0.00%  matches

        hot-water: Takes 8% off the flow for water at 80 C or more.
          why: It cavitates.
          held back by a job outside this site

        kx200: Holds the flow at 120 m3/h if any pump's model is KX-200.
          held back by a job outside this site
        """,
    )
  })
}

test "a site that no job is at refuses the run, and is named" with scenarios {
  command = each(job_commands)
  with_jobs([at_site("Mill Lane", "Mill lift")], scene: () => {
    for name in ["Mill lane", "Mill", "Mill Lane ", "Mill lift"] {
      expect_refusal("{command} jobs --site '{name}'", "no job is at the site \"{name}\"")
    }

    expect_refusal("{command} jobs --site 'Mill\nLane'", `no job is at the site "Mill\x0aLane"`)
  })
}

test "a file with no jobs has no site" with scenarios {
  command = each(job_commands)
  with_jobs([], scene: () => {
    expect_refusal("{command} jobs --site Dock", `no job is at the site "Dock"`)
  })
}

test "an empty site is refused, and doesn't pick the jobs that have none" with scenarios {
  command = each(job_commands)
  with_jobs([at_site("", "Town main")], scene: () => {
    ended = run_command("{command} jobs --site ''")
    expect ended.exit_code == 2 and ended.stdout == ""
    expect ended.stderr.contains("--site") and ended.stderr.contains("can't be empty")
  })
}

test "only the last site counts, even if the first would be refused" with scenarios {
  command = each(job_commands)
  with_jobs([at_site("Dock", "Dock east"), at_site("Quarry", "Quarry main")], scene: () => {
    wanted = run_command("{command} jobs --site Dock")
    expect wanted.exit_code == 0
    for first in ["Quarry", "Nowhere", ""] {
      expect run_command("{command} jobs --site '{first}' --site Dock") == wanted
    }
  })
}

test "a correction beyond the limits refuses the run from another site" with scenarios {
  (command, site) = (each(job_commands), each("Dock", "Nowhere"))
  slip = `{"exception": "mill-lane", "why": "A slip.", "when": {"site": "Quarry"}, `
    + `"add_lift": 10000}`
  with_jobs([at_site("Dock", "Dock east"), at_site("Quarry", "Quarry main")], [slip], () => {
    expect_refusal(
      "{command} jobs --site {site} --explained why",
      "Quarry main: the corrected lift is beyond a job's limits",
    )
  })
}

test "a correction beyond the limits is reported ahead of a site that no job is at" with scenarios {
  command = each(job_commands)
  saved = [at_site("Dock", "Dock east"), at_site("Mill Lane", "Deep shaft", lift: 9999)]
  with_jobs(saved, [mill_lane], () => {
    expect_refusal(
      "{command} jobs --site Nowhere --explained why",
      "Deep shaft: the corrected lift is beyond a job's limits",
    )
  })
}

test "a bad job refuses the run from another site" with scenarios {
  command = each(job_commands)
  saved = [at_site("Dock", "Dock east"), at_site("Quarry", "Quarry main", lift: 9999)]
  broken = json.encode(saved).replace("9999", "10001")
  with_files([("jobs", broken)], () => {
    expect_refusal("{command} jobs --site Dock", `jobs: "[1].pipes.lift": must be -10000 to 10000`)
  })
}

test "a curve with a hump refuses the run from another site" with scenarios {
  (command, site) = (each(job_commands), each("Dock", "Nowhere"))
  falling = single("Hump", pump([(0, 40), (100, 39.5), (300, 20)]), 28, 8, 300)
  saved = [at_site("Dock", "Dock east"), Job { ..falling, site: "Quarry" }]
  broken = json.encode(saved).replace("39.5", "41.0")
  with_files([("jobs", broken)], () => {
    expect_refusal(
      "{command} jobs --site {site}",
      `jobs: "[1].pumps[0].curve": can't gain head as the flow rises`,
    )
  })
}
