import ./explanations { Conditions, Increase }
import ./helpers { job, pipes, reason, strong_pump }
import ./jobs { Years }

fn aged(age_years: Years, lift: Lift, loss: Head) -> Job {
  job(:single, [strong_pump()], Pipes { ..pipes(lift, loss, 500), age_years })
}

fn more_lift(meters: Lift) -> Explanation { Explanation { ..reason(:mill_lane), add_lift: meters } }

fn more_loss(percent: Increase) -> Explanation {
  Explanation { ..reason(:cold_glycol), add_loss: percent }
}

fn yearly_loss(percent: Increase, older_than: Years) -> Explanation {
  Explanation { ..reason(:old_pipe), when: Conditions { older_than }, add_loss_per_year: percent }
}

test "lifts add up, and only their total has to be within the limits" {
  expect corrected_pipes(aged(0, 10, 5), [more_lift(1.8), more_lift(-0.3)]) == pipes(11.5, 5, 500)
  expect corrected_pipes(aged(0, 9999, 5), [more_lift(10_000), more_lift(-9999)]).lift == 10_000
  expect corrected_pipes(aged(0, 10_000, 5), [more_lift(0.000001)]) fails BeyondLimits {
    job_name: "test",
    quantity: :lift,
  }

  expect corrected_pipes(aged(0, -10_000, 5), [more_lift(-0.000001)]) fails BeyondLimits {
    job_name: "test",
    quantity: :lift,
  }
}

test "a loss for each year counts the years past its own age" {
  expect corrected_pipes(aged(25, 10, 10), [yearly_loss(1.5, 25)]).loss == 10
  expect corrected_pipes(aged(26, 10, 10), [yearly_loss(1.5, 25)]).loss == 10.15
  expect corrected_pipes(aged(65, 10, 10), [yearly_loss(1.5, 25), yearly_loss(1, 55)]).loss == 17.6
}

test "the losses multiply, and are rounded up only once" {
  expect corrected_pipes(aged(65, 10, 10), [yearly_loss(1.5, 25), more_loss(35)]).loss == 21.6

  // Rounding after each would give 0.000004.
  expect corrected_pipes(aged(0, 10, 0.000001), List.filled(3, more_loss(10))).loss == 0.000002

  // 1.0001 to the power of 1000 is 1.10516539...
  expect corrected_pipes(aged(0, 10, 1), List.filled(1000, more_loss(0.01))).loss == 1.105166
}

test "a loss may reach its limit, and no factor is too large to refuse" {
  expect corrected_pipes(aged(0, 10, 5000), [more_loss(100)]).loss == 10_000
  expect corrected_pipes(aged(0, 10, 5000.000001), [more_loss(100)]) fails BeyondLimits {
    job_name: "test",
    quantity: :loss,
  }

  enormous = List.filled(50, yearly_loss(1000, 0))
  expect corrected_pipes(aged(1000, 10, 0.000001), enormous) fails BeyondLimits { .. }
  expect corrected_pipes(aged(1000, 10, 0), enormous).loss == 0
}

test "an entry whose conditions don't hold leaves the pipes alone" {
  entry = each(more_lift(1), more_loss(1), yearly_loss(1, 0))
  elsewhere = Explanation { ..entry, when: Conditions { ..entry.when, site: "Mill Lane" } }
  expect corrected_pipes(aged(30, 10, 5), [elsewhere]) == aged(30, 10, 5).pipes
}
