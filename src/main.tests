// How a run ends when its input is wrong or its output is lost. The tests of what each command
// prints are in end_to_end/.
import tasks
import server/scenarios { start_command }
import ./jobs
import ./testing/builders { single }
import ./testing/commands { expect_refusal, job_commands, with_files, with_jobs }
import ./testing/samples { hot_water, linear, mill_lane, old_pipe, three_jobs, town_main }

test "a file that's missing or wrong is refused, with where and why" with scenarios {
  broken = three_jobs.replace(`"head": 20`, `"head": -20`)
  with_files([("broken", broken)], () => {
    expect_refusal("solve x", `"x": no such file or folder`)
    expect_refusal("solve broken", `broken: "[0].pumps[1].curve[0].head": must be 0 to 10000`)
  })
}

// Changes one byte of a valid input, or truncates the input there.
test "damaged input is refused or solved, and doesn't hang" (position: u16, new_byte: u8?) {
  var input = copy three_jobs.bytes
  index = Int(position) % input.size
  if new_byte is some(byte) { input[index] = byte } else { input.truncate(index) }
  _ = tasks.isolated(limits: tasks.Limits { cpu: :total(1s), memory: 1 << 28 }, () => {
    parsed = jobs.parse(input) catch _ { return 0 }
    answers = corrections.solve_all(parsed, [])
    solve_report.render(excerpts.of_answers(parsed, answers, none)).size
  })
}

test "a reader that goes away ends the tool with 141" with scenarios {
  with_files([("jobs", three_jobs)], () => {
    process = start_command("solve jobs")
    process.close_output()
    expect process.wait_for_exit(1m) == 141
  })
}

test "explanations that are missing or wrong refuse the run" with scenarios {
  command = each(job_commands)
  two_corrections = hot_water.replace(`"cut_flow": 8`, `"cut_flow": 8, "max_flow": 300`)
  with_jobs([town_main()], [old_pipe, two_corrections], () => {
    expect_refusal("{command} jobs --explained x", `"x": no such file or folder`)
    expect_refusal(
      "{command} jobs --explained why",
      `why: "[1]": can't have more than one correction`,
    )
  })
}

test "a lift or a loss that's corrected beyond its limits refuses the run" with scenarios {
  (beyond, message) = each(
    (
      Job { ..single("Deep shaft", linear(), 9999, 10, 200), site: "Mill Lane" },
      "Deep shaft: the corrected lift",
    ),
    (single("Long main", linear(), 10, 9999, 200, age_years: 26), "Long main: the corrected loss"),
  )

  command = each(job_commands)
  with_jobs([town_main(), beyond], [mill_lane, old_pipe], () => {
    expect_refusal("{command} jobs --explained why", "{message} is beyond a job's limits")
  })
}
