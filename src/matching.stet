// Judges one job: whether the new solver matches it, and whether it holds an exception back.
import ./exceptions { Exception, is_one_of_five }
import ./explanations { Explanation }
import ./jobs { CubicMetersPerHour, Flow, Percent }
import ./reruns { AuditTrial }
import ./trials { Trial, is_in_table }

pub type Tolerance = Percent where 0 <= it <= 100

// What an audit judges every job by.
pub data Terms {
  tolerance: Tolerance,
  entries: List<Explanation>,
  has_explanations_file: Bool,  // It may be true with no entries, if the file is empty.
} where has_explanations_file or entries.is_empty()

// `given` is none if no file of explanations was named.
pub fn Terms.of(tolerance: Tolerance, take given: List<Explanation>? = none) -> Terms {
  claim result.tolerance == tolerance and result.entries == ((old given) else [])
  claim result.has_explanations_file == ((old given) is not none)

  has_explanations_file = given is not none
  Terms { tolerance, entries: given else [], has_explanations_file }
}

// Some entry gives the exception a correction, whether or not that applies to any job.
pub spec fn has_correction(terms: Terms, exception: Exception) -> Bool {
  any entry in terms.entries { entry.exception == exception and entry.has_correction() }
}

pub fn Terms.has_correction(self, exception: Exception) -> Bool {
  claim result == has_correction(self, exception)

  @entries.any(entry => entry.exception == exception and entry.has_correction())
}

// The tolerance is a share of the expected flow, so only zero is close to zero.
spec fn is_within(found: Flow, expected: CubicMetersPerHour, tolerance: Tolerance) -> Bool {
  allowed = tolerance.units * max(expected.units, -expected.units)
  -allowed <= (found.units - expected.units) * 100 * 100 <= allowed
}

// Both solvers have to answer, and the new answer has to be close to the old one, and to the one
// that was saved with the job, if any was. The job has to trigger all that it's corrected for.
pub spec fn is_match(trial: Trial, tolerance: Tolerance) -> Bool {
  trial.new_flow is some(new_flow)
    and trial.old_run.flow is some(old_flow)
    and is_within(new_flow, old_flow, tolerance)
    and trial.corrected_for.all(exception => trial.old_run.fired.has(exception))
    and if trial.job.saved_flow is some(saved) { is_within(new_flow, saved, tolerance) }
}

// A missing answer isn't close to anything, even another missing one.
pub fn is_close(found: Flow?, expected: CubicMetersPerHour?, tolerance: Tolerance) -> Bool {
  claim result == (found is some(a) and expected is some(b) and is_within(a, b, tolerance))

  actual = found else return false
  wanted = i128((expected else return false).units)
  (actual.units - wanted).abs() * 10_000 <= wanted.abs() * tolerance.units
}

pub fn matches(trial: Trial, tolerance: Tolerance) -> Bool {
  claim result == is_match(trial, tolerance)

  is_close(trial.new_flow, trial.old_run.flow, tolerance)
    and (trial.job.saved_flow is none or is_close(trial.new_flow, trial.job.saved_flow, tolerance))
    and trial.stray_corrections().is_empty()
}

// The job is corrected, and its new flow isn't close to what he gets without this exception. So the
// correction may be doing the exception's work, if it's one of the five.
spec fn leans_on_correction(
  audited: AuditTrial,
  exception: Exception,
  tolerance: Tolerance,
) -> Bool {
  is_one_of_five(exception)
    and audited.trial.old_run.fired.has(exception)
    and not audited.trial.corrected_for.is_empty()
    and any rerun in audited.reruns {
      rerun.without == exception and not is_close(audited.trial.new_flow, rerun.flow, tolerance)
    }
}

// The job's remark in the exception's table is anything but plain "matches".
pub spec fn is_holding_back(audited: AuditTrial, exception: Exception, terms: Terms) -> Bool {
  (is_in_table(audited.trial, exception) and not is_match(audited.trial, terms.tolerance))
    or (leans_on_correction(audited, exception, terms.tolerance)
      and not has_correction(terms, exception))
}

// How a job comes out in an exception's table.
pub table Outcome         | holds_back: Bool {
  matches                 | false
  matches_through_another | true  // Another exception's correction does this one's work.
  differs                 | true
}

pub fn outcome_of(audited: AuditTrial, exception: Exception, terms: Terms) -> Outcome {
  claim (result is :differs) == not is_match(audited.trial, terms.tolerance)
  claim if is_in_table(audited.trial, exception) {
    result.holds_back == is_holding_back(audited, exception, terms)
  }

  trial = audited.trial
  if not matches(trial, terms.tolerance) { return :differs }

  is_through_another = not trial.corrected_for.is_empty()
    and audited.kept_rerun(exception) is some(rerun)
    and not is_close(trial.new_flow, rerun.flow, terms.tolerance)
    and not terms.has_correction(exception)
  if is_through_another { :matches_through_another } else { :matches }
}

pub fn holds_back(audited: AuditTrial, exception: Exception, terms: Terms) -> Bool {
  claim result == is_holding_back(audited, exception, terms)

  audited.trial.is_in_table(exception) and outcome_of(audited, exception, terms).holds_back
}
