import ./testing/builders { job, pipes }
import ./testing/samples { strong_pump }

const one_pump = `{"curve": [{"flow": 0, "head": 40}, {"flow": 1000, "head": 0}]}`
const some_pipes = `"pipes": {"lift": 10, "loss": 5, "at_flow": 100}`
const valid = `[{"name": "test", "pumps": [` + one_pump + `], ` + some_pipes + `}]`

// Returns why the valid file is refused once a part of it has been replaced.
fn refusal(part: Str, replacement: Str) -> Text {
  _ = parse(valid.replace(part, replacement)) catch e { return "{e.reason}" }
  "it was accepted"
}

expect parse(valid) == [job(:single, [strong_pump()], pipes(10, 5, 100))]
expect parse("[]").is_empty()

test "a curve has to start at zero flow and never rise" {
  expect refusal(`, {"flow": 1000, "head": 0}`, "") == "needs at least two points"
  expect refusal(`"flow": 0`, `"flow": 1`) == "has to start at zero flow"
  expect refusal(`"flow": 1000`, `"flow": 0`) == "has to be in order of rising flow"
  expect refusal(`"head": 0`, `"head": 41`) == "can't gain head as the flow rises"
  expect refusal(`"head": 0`, `"head": 40`) == "it was accepted"
}

test "the pumps have to suit their arrangement" {
  expect refusal(one_pump, "") == "needs at least one pump"
  expect refusal(one_pump, "{one_pump}, {one_pump}")
    == "several pumps have to be parallel or series"
}

test "a number that's out of range is refused" {
  expect refusal(`"at_flow": 100`, `"at_flow": 0`) == "at_flow has to be above zero"
  expect parse(valid.replace(`"head": 40`, `"head": 10001`)) fails json.Error { .. }
  expect parse(valid.replace(`"loss": 5`, `"loss": -5`)) fails json.Error { .. }

  giant = one_pump.replace("1000", "6000000")
  expect refusal(
    `"pumps": [` + one_pump,
    `"arrangement": "parallel", "pumps": [` + "{giant}, {giant}",
  ) == "the pumps' flows can't add up to more than 10000000"
}

test "nothing in a file is rounded or dropped" {
  expect refusal(`"head": 40`, `"head": 40.0000001`) == "must have at most 6 digits after the point"
  expect refusal(`"name"`, `"celsius": 79.96, "name"`)
    == "must have at most 1 digits after the point"
  expect refusal(`"name"`, `"celsius": 90, "celsius": 20, "name"`) == "appears twice"
}

test "a misspelled field or an unprintable name is refused" {
  expect parse(valid.replace(`"name"`, `"celcius": 90, "name"`)) fails json.Error { .. }
  expect refusal("test", `Mill Lane\u0000 2`) == "can't have control characters"
}
