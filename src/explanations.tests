import ./jobs { Pump }
import ./testing/builders { job, pipes }
import ./testing/samples { strong_pump }

// A file with one entry for old-pipe, which has these fields too.
fn file_with(fields: Str) -> Text {
  `[{"exception": "old-pipe", "why": "It furs up."` + fields + `}]`
}

fn refusal(source: Str) -> Text {
  _ = parse(source) catch e { return "{e.reason}" }
  "it was accepted"
}

expect parse("[]").is_empty()

test "an entry may have a correction, or only a reason" {
  reason_only = Explanation { exception: :old_pipe, why: "It furs up." }
  expect parse(file_with("")) == [reason_only] and not reason_only.has_correction()
  expect parse(file_with(`, "when": {"older_than": 25}, "add_loss_per_year": 1.5`))
    == [Explanation { ..reason_only, when: Conditions { older_than: 25 }, add_loss_per_year: 1.5 }]
}

test "an exception is named as it is on the command line" {
  exception = each(Exception.all)
  expect parse(file_with("").replace("old-pipe", exception.label()))[0].exception == exception
  expect parse(
    file_with("").replace("old-pipe", each("old_pipe", "Old-Pipe", ""))
  ) fails json.Error { .. }
}

test "a reason is required, and has to be printable" {
  expect parse(`[{"exception": "old-pipe"}]`) fails json.Error { .. }
  expect refusal(file_with("").replace("It furs up.", "")) == "can't be empty"
  expect refusal(file_with("").replace("furs", each(`\n`, `\t`, `\u001b`, `\u0085`)))
    == "can't have control characters"
}

const corrections: List<Text> = [
  "add_lift", "add_loss", "add_loss_per_year", "cut_flow", "max_flow",
]

test "an entry can't have two corrections, even if they're zero" {
  first = each(corrections)
  fields = `, "when": {"older_than": 0}` + ", \"{first}\": 0"
  expect parse(file_with(fields))[0].has_correction()
  for second in corrections.filter(other => other != first) {
    expect refusal(file_with("{fields}, \"{second}\": 0")) == "can't have more than one correction"
  }
}

test "a loss for each year needs an age to count from" {
  expect refusal(file_with(each("", `, "when": {}`) + `, "add_loss_per_year": 1`))
    == "add_loss_per_year needs older_than"
}

test "a correction has to be within its limits, and isn't rounded" {
  (field, good, bad) = each(
    ("add_lift", "-10000 10000 0.000001", "-10000.000001 10000.000001 0.0000001"),
    ("add_loss", "0 1000 0.01", "-0.01 1000.01 0.001"),
    ("add_loss_per_year", "0 1000 0.01", "-0.01 1000.01 0.001"),
    ("cut_flow", "0 100 0.01", "-0.01 100.01 0.001"),
    ("max_flow", "0 10000000 0.001", "-0.001 10000000.001 0.0001"),
  )

  start = `, "when": {"older_than": 0}` + ", \"{field}\": "
  for value in good.words() { expect parse(file_with(start + value)).size == 1 }
  for value in bad.words() {
    expect parse(file_with(start + value)) fails json.Error { .. }
  }
}

test "a condition that's unknown, null or beyond a job's limits is refused" {
  condition = each(
    `"colder_than": 5`,
    `"site": null`,
    `"site": "Mill\u0000Lane"`,
    `"model": "KX\n200"`,
    `"fluid": "oil"`,
    `"older_than": -1`,
    `"older_than": 1001`,
    `"older_than": 25.5`,
    `"celsius_below": -273.1`,
    `"celsius_from": 1000.1`,
    `"celsius_from": 79.95`,
  )

  expect parse(file_with(`, "when": {` + condition + "}")) fails json.Error { .. }
}

test "a field that's unknown, null or repeated is refused" {
  field = each(`"cut": 8`, `"site": "A"`, `"when": null`, `"cut_flow": null`, `"why": "Again."`)
  expect parse(file_with(", {field}")) fails json.Error { .. }
}

fn ice_rink() -> Job {
  pumps = [strong_pump(), Pump { ..strong_pump(), model: "KX-200" }]
  var rink = Job { ..job(:series, pumps, pipes(10, 10, 500)), site: "Rink", fluid: :glycol }
  rink.celsius = 5
  rink.pipes.age_years = 26
  rink
}

test "all of an entry's conditions have to hold, and each has an exact edge" {
  all = Conditions {
    site: "Rink",
    fluid: :glycol,
    model: "KX-200",
    older_than: 25,
    celsius_below: 5.1,
    celsius_from: 5,
  }

  expect all.hold_for(ice_rink()) and Conditions {}.hold_for(ice_rink())
  one_short = each(
    Conditions { ..all, site: "rink" },
    Conditions { ..all, fluid: :water },
    Conditions { ..all, model: "KX-20" },
    Conditions { ..all, older_than: 26 },
    Conditions { ..all, celsius_below: 5 },
    Conditions { ..all, celsius_from: 5.1 },
  )

  expect not one_short.hold_for(ice_rink())
}
