import ../corrections
import ../explanations { Explanation }
import ../jobs { Job }
import ../matching { Terms, Tolerance }
import ../testing/samples { ordinary }
import ../testing/solver_model
import ./solve_report

fn audit_of(only: Job, terms: Terms) -> Text {
  findings = Audit.of([only], terms)
  render(excerpts.of_audit(findings))
}

fn solution_of(only: Job, entries: [Explanation]) -> Text {
  answer = corrections.solve(only, entries)
  solve_report.render([excerpts.Solution { job: only, answer }])
}

test "a job that differs with no exception to blame is still shown" {
  expect audit_of(ordinary(), Terms.of(2)).ends_with("\n== Still needing his explanation (0) ==\n")
  expect audit_of(ordinary(), Terms.of(0.1)).lines().last() == "  test      -  500.000  498.749"
}

test "a job's name can't pass for an exception in the last group" {
  forged = Job { ..ordinary(), name: "kx200: ask him" }
  expect audit_of(forged, Terms.of(0)).lines().count(line => line.starts_with("kx200: ")) == 1
}

test "any explanations that are accepted can be used, unless they go beyond the limits" (
  tried: Job,
  entries: List<Explanation>,
) {
  solved = solution_of(tried, entries) catch _ { "" }
  expect solved.is_empty() == (solver_model.model_corrected(tried, entries) is none)
  if solved.is_empty() { return }

  expect solved.starts_with(tried.name)
  expect audit_of(tried, Terms.of(2, entries)).contains("\n== Explained (")
}

test "any job that's accepted can be audited and solved" (tried: Job, tolerance: Tolerance) {
  expect audit_of(tried, Terms.of(tolerance)).starts_with("Replayed 1 saved job,")
  expect solution_of(tried, []).starts_with(tried.name)
}
