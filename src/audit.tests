import ./explanations { Explanation }
import ./testing/builders { job, pipes, reason }
import ./testing/samples { strong_pump, trial, with_reruns }

test "one job that differs keeps every exception that it triggers" {
  close = with_reruns(trial(100, 101, [:dead_head, :old_pipe]), [(:old_pipe, 110)])
  far = with_reruns(trial(100, 120, [:old_pipe, :last_step]))
  sorted = Audit.of_trials(each([close, close, far], [far, close, close]), Terms.of(2))
  expect sorted.members(:unnecessary) == [:dead_head]
  expect sorted.members(:unexplained) == [:last_step, :old_pipe]
  expect sorted.members(:unused).size == 9 and sorted.verdict(:old_pipe) == :held_by_job
}

expect Audit.of([], Terms.of(2)).members(:unused) == Exception.all

test "a wider tolerance lets an exception go" {
  // The old routine answers 460, and the new solver 500, which is 8.696% more.
  hot = Job { ..job(:single, [strong_pump()], pipes(10, 10, 500)), celsius: 90 }
  expect Audit.of([hot], Terms.of(8.69)).members(:unexplained) == [:hot_water]
  expect Audit.of([hot], Terms.of(8.7)).members(:unnecessary) == [:hot_water]
}

fn corrected(take replayed: Trial, corrected_for: List<Exception>) -> Trial {
  Trial { ..replayed, corrected_for }
}

fn correction(exception: Exception) -> Explanation {
  Explanation { ..reason(exception), cut_flow: 0 }
}

test "an exception whose jobs match is explained if it has a correction, used or not" {
  close = corrected(trial(100, 101, [:dead_head, :last_step, :old_pipe, :kx200]), [:old_pipe])
  entries = [reason(:last_step), reason(:old_pipe), correction(:old_pipe), correction(:kx200)]
  sorted = Audit.of_trials([with_reruns(close)], Terms.of(2, entries.reversed()))
  expect sorted.members(:unnecessary) == [:dead_head, :last_step]
    and sorted.members(:explained) == [:old_pipe, :kx200]
}

test "a correction that reaches too far keeps its exception, unless no job triggers that" {
  close = with_reruns(corrected(trial(100, 100, [:hot_water]), [:hot_water]))
  stray = with_reruns(corrected(trial(100, 100, [:last_step]), [:hot_water, :kx200]))
  entries: List<Explanation> = [correction(:hot_water), correction(:kx200)]
  expect Audit.of_trials([close], Terms.of(2, entries)).members(:explained) == [:hot_water]

  sorted = Audit.of_trials([close, stray], Terms.of(2, entries))
  expect sorted.members(:unexplained) == [:last_step, :hot_water]
    and sorted.members(:unused).has(:kx200)
}

test "a job tests an exception if its flow changes at all without it, or goes missing" {
  both = trial(100, 100, [:old_pipe, :kx200])
  idle = with_reruns(both)
  expect Audit.of_trials([idle], Terms.of(2)).members(:unexplained) == [:old_pipe, :kx200]

  sorted =
    Audit.of_trials([idle, with_reruns(both, [(:old_pipe, each(100.001, none))])], Terms.of(2))
  expect sorted.members(:unnecessary) == [:old_pipe] and sorted.members(:unexplained) == [:kx200]
  expect sorted.verdict(:kx200) == :untested
}

test "a corrected job holds back another of the five, unless it matches without that too" {
  hot = corrected(trial(100, 102, [:last_step, :old_pipe, :hot_water]), [:hot_water])
  entries: List<Explanation> = [correction(:hot_water), reason(:old_pipe)]
  expect Audit.of_trials([with_reruns(hot, [(:old_pipe, 104.081)])], Terms.of(2, entries))
      .members(:unnecessary)
    == [:last_step, :old_pipe]

  masked = with_reruns(hot, [(:old_pipe, each(104.082, none))])
  sorted = Audit.of_trials([masked], Terms.of(2, entries))
  expect sorted.members(:unnecessary) == [:last_step]
    and sorted.members(:unexplained) == [:old_pipe]
  expect Audit.of_trials([masked], Terms.of(2, entries + [correction(:old_pipe)]))
      .members(:explained)
    == [:old_pipe, :hot_water]
}
