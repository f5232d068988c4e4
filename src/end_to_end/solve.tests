// What `solve` prints.
import server/scenarios
import ../jobs { Job, Pump }
import ../testing/builders { named_pump, pipes, single, station }
import ../testing/commands { expect_output, with_files, with_jobs }
import ../testing/samples {
  cold_glycol, hot_water, kx200, linear, motor_trips, old_pipe, strong_pump, three_jobs,
  true_entries, weak_pump,
}

test "solve shows what each pump does" with scenarios {
  with_files([("jobs", three_jobs)], () => {
    expect_output(
      "solve jobs",
      """
        Pair: 373.750 m3/h at 25.05 m
          pump 1  strong  373.750 m3/h  25.05 m
          pump 2  weak      0.000 m3/h  25.05 m  no flow
        Laundry: 497.500 m3/h at 20.10 m
          pump 1    497.500 m3/h  20.10 m
        Downhill: no answer, since a pump would run past the end of its curve
        """,
    )
  })
}

test "solve shares the flow among parallel pumps, and the head among series ones" with scenarios {
  pair = [Pump { ..strong_pump(), model: "Strong" }, Pump { ..weak_pump(), model: "Weak" }]
  level = [
    named_pump("Narrow", [(0, 20), (100, 20), (200, 0)]),
    named_pump("Wide", [(0, 20), (300, 20), (400, 0)]),
  ]

  thirds = [named_pump("A", [(0, 40), (100, 10)]), named_pump("B", [(0, 40), (200, 10)])]
  saved = [
    station("Pair", :parallel, pair, pipes(20, 4, 400)),
    station("Level", :parallel, level, pipes(10, 10, 200)),
    station("Thirds", :parallel, thirds, pipes(20, 10, 100)),
    station("Booster", :series, pair, pipes(48, 4, 100)),
    station("Too high", :series, pair, pipes(61, 4, 100)),
    station("Runs out", :series, pair, pipes(10, 0, 100)),
  ]

  with_jobs(saved, scene: () => {
    expect_output(
      "solve jobs",
      """
        Pair: 400.000 m3/h at 24.00 m
          pump 1  Strong  400.000 m3/h  24.00 m
          pump 2  Weak      0.000 m3/h  24.00 m  no flow
        Level: 200.000 m3/h at 20.00 m
          pump 1  Narrow   50.000 m3/h  20.00 m
          pump 2  Wide    150.000 m3/h  20.00 m
        Thirds: 100.000 m3/h at 30.00 m
          pump 1  A  33.333 m3/h  30.00 m
          pump 2  B  66.666 m3/h  30.00 m
        Booster: 100.000 m3/h at 52.00 m
          pump 1  Strong  100.000 m3/h  36.00 m
          pump 2  Weak    100.000 m3/h  16.00 m
        Too high: 0.000 m3/h at 61.00 m
          pump 1  Strong  0.000 m3/h  40.00 m  no flow
          pump 2  Weak    0.000 m3/h  20.00 m  no flow
        Runs out: no answer, since a pump would run past the end of its curve
        """,
    )
  })
}

test "solve applies each kind of correction, just where its conditions hold" with scenarios {
  saved = [
    single("Aged 25", linear(), 20, 10, 200, age_years: 25),
    single("Aged 65", linear(), 20, 6.25, 200, age_years: 65),
    Job { ..single("Glycol at 5", linear(), 20, 10, 200), fluid: :glycol, celsius: 5 },
    Job { ..single("Glycol at 4.9", linear(), 16.5, 10, 200), fluid: :glycol, celsius: 4.9 },
    Job { ..single("Mill Lane", linear(), 18.2, 10, 200), site: "Mill Lane" },
    Job { ..single("Mill Lane too high", linear(), 49, 10, 200), site: "Mill Lane" },
    Job { ..single("Water at 79.9", linear(), 20, 10, 200), celsius: 79.9 },
    Job { ..single("Water at 80", linear(), 20, 10, 200), celsius: 80 },
    single("KX at 120", kx200(), 18, 10, 120),
    single("KX at 150", kx200(), 15, 10, 150),
  ]

  with_jobs(saved, true_entries, () => {
    expect_output(
      "solve jobs --explained why",
      """
        Aged 25: 200.000 m3/h at 30.00 m
          pump 1  L  200.000 m3/h  30.00 m
        Aged 65: 200.000 m3/h at 30.00 m
          pump 1  L  200.000 m3/h  30.00 m
          corrected for old-pipe
        Glycol at 5: 200.000 m3/h at 30.00 m
          pump 1  L  200.000 m3/h  30.00 m
        Glycol at 4.9: 200.000 m3/h at 30.00 m
          pump 1  L  200.000 m3/h  30.00 m
          corrected for cold-glycol
        Mill Lane: 200.000 m3/h at 30.00 m
          pump 1  L  200.000 m3/h  30.00 m
          corrected for mill-lane
        Mill Lane too high: 0.000 m3/h at 50.80 m
          pump 1  L  0.000 m3/h  50.00 m  no flow
          corrected for mill-lane
        Water at 79.9: 200.000 m3/h at 30.00 m
          pump 1  L  200.000 m3/h  30.00 m
        Water at 80: 184.000 m3/h at 30.00 m
          pump 1  L  184.000 m3/h  30.00 m
          corrected for hot-water
        KX at 120: 120.000 m3/h at 28.00 m
          pump 1  KX-200  120.000 m3/h  28.00 m
        KX at 150: 120.000 m3/h at 25.00 m
          pump 1  KX-200  120.000 m3/h  25.00 m
          corrected for kx200
        """,
    )
  })
}

test "solve combines corrections, and names each once, in the usual order" with scenarios {
  hot_pumps = [linear(), kx200(), samples.standby()]
  saved = [
    Job { ..single("Old cold loop", linear(), 8.4, 10, 200, 65), fluid: :glycol, celsius: -10 },
    Job { ..single("Near boiling", linear(), 20, 10, 200), celsius: 95 },
    Job { ..single("Cut below the cap", kx200(), 17.5, 10, 125), celsius: 85 },
    Job {
      name: "Hot station",
      arrangement: :parallel,
      pumps: hot_pumps,
      pipes: pipes(20, 10, 300),
      celsius: 85,
    },
    Job {
      name: "Booster",
      arrangement: :series,
      pumps: [linear(), kx200()],
      pipes: pipes(40, 20, 150),
    },
    single("Runs out", kx200(), 0, 1, 200, age_years: 45),
  ]

  boiling = `{"exception": "hot-water", "why": "Worse near boiling.", `
    + `"when": {"celsius_from": 95}, "cut_flow": 10}`
  with_jobs(saved, [motor_trips, hot_water, boiling, cold_glycol, old_pipe], () => {
    expect_output(
      "solve jobs --explained why",
      """
        Old cold loop: 200.000 m3/h at 30.00 m
          pump 1  L  200.000 m3/h  30.00 m
          corrected for old-pipe, cold-glycol
        Near boiling: 165.600 m3/h at 30.00 m
          pump 1  L  165.600 m3/h  30.00 m
          corrected for hot-water
        Cut below the cap: 115.000 m3/h at 27.50 m
          pump 1  KX-200  115.000 m3/h  27.50 m
          corrected for hot-water
        Hot station: 120.000 m3/h at 30.00 m
          pump 1  L        80.000 m3/h  30.00 m
          pump 2  KX-200   40.000 m3/h  30.00 m
          pump 3  Standby   0.000 m3/h  30.00 m  no flow
          corrected for hot-water, kx200
        Booster: 120.000 m3/h at 60.00 m
          pump 1  L       120.000 m3/h  35.00 m
          pump 2  KX-200  120.000 m3/h  25.00 m
          corrected for kx200
        Runs out: no answer, since a pump would run past the end of its curve
          corrected for old-pipe
        """,
    )
  })
}
