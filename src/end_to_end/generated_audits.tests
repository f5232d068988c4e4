// Compares the printed audits of generated files with the model's.
import json
import server/scenarios { run_command }
import ../audit { Audit }
import ../excerpts
import ../jobs { Site }
import ../matching { Terms, Tolerance }
import ../report/audit_report
import ../testing/audit_model { expect_models_audit }
import ../testing/commands { with_jobs }
import ../testing/picks {
  Amount, Correction, ExplanationPick, ExplanationPicks, JobPick, JobPicks, picked_jobs,
}
import ../testing/sketches {
  ExplanationSketches, SavedJobSketch, SavedJobSketches, sketched_entries, sketched_jobs,
  spread_over_sites,
}
import ../testing/solver_model { model_corrected }

test "the printed audit of a generated file is the model's" (
  job_sketches: SavedJobSketches,
  tolerance: Tolerance,
) with scenarios {
  saved = sketched_jobs(job_sketches)
  with_jobs(saved, scene: () => {
    printed = run_command("audit jobs --tolerance {tolerance}").stdout
    expect_models_audit(printed, saved, tolerance, [])
  })
}

test "the printed audit with generated explanations is the model's" (
  job_sketches: SavedJobSketches,
  tolerance: Tolerance,
  entry_sketches: ExplanationSketches,
  has_true_ones: Bool,
) with scenarios {
  saved = sketched_jobs(job_sketches)
  entries = sketched_entries(entry_sketches, has_true_ones)
  with_jobs(saved, entries.map(entry => json.encode(entry)), () => {
    ended = run_command("audit jobs --tolerance {tolerance} --explained why")
    if saved.first_where(one => model_corrected(one, entries) is none) is some(beyond) {
      expect ended.exit_code == 2 and ended.stdout == "" and ended.stderr.contains(beyond.name)
    } else {
      expect_models_audit(ended.stdout, saved, tolerance, entries)
    }
  })
}

test "a site's audit is the model's for the whole file, less the other sites' rows" (
  first: SavedJobSketch,
  job_sketches: SavedJobSketches,
  at_dock: u8,
  tolerance: Tolerance,
  entry_sketches: ExplanationSketches,
  has_true_ones: Bool,
) with scenarios {
  saved = spread_over_sites(first, job_sketches, at_dock)
  site = saved[0].site
  entries = sketched_entries(entry_sketches, has_true_ones)
  with_jobs(saved, entries.map(entry => json.encode(entry)), () => {
    ended = run_command("audit jobs --tolerance {tolerance} --explained why --site '{site}'")
    if saved.first_where(one => model_corrected(one, entries) is none) is some(beyond) {
      expect ended.exit_code == 2 and ended.stdout == "" and ended.stderr.contains(beyond.name)
    } else {
      shown = saved.count(one => one.site == site)
      expect ended.stdout.starts_with("Showing {shown} of {saved.size} saved")
      expect_models_audit(ended.stdout, saved, tolerance, entries, site)
    }
  })
}

// Checks the audit at a few tolerances, for the whole file, and for one site if it has two.
fn expect_models_audits(job_picks: [JobPick], entry_picks: [ExplanationPick]) {
  saved = picked_jobs(job_picks)
  entries = entry_picks.map(pick => pick.explanation())
  site = saved[0].site
  tolerances: List<Tolerance> = [0, 2, 6]
  for tolerance in tolerances {
    findings = Audit.of(saved, Terms.of(tolerance, entries))
    expect_models_audit(audit_report.render(excerpts.of_audit(findings)), saved, tolerance, entries)
    if saved.all(one => one.site == site) { continue }

    printed = audit_report.render(excerpts.of_audit(findings, Site(site)))
    expect_models_audit(printed, saved, tolerance, entries, site)
  }
}

test "the audit is the model's where its rules overlap" (
  first: JobPick,
  others: JobPicks,
  entry_picks: ExplanationPicks,
) {
  set_time_limit(120s)
  expect_models_audits([first] + others, entry_picks)
}

// Generated jobs seldom match through a correction of the wrong size, so these are all tried.
test "the audit is the model's for each correction, on a job with any of the five" {
  set_time_limit(120s)
  pick = JobPick {
    layout: :flowing,
    age: each(:new, :very_old),
    liquid: each(:warm_water, :hot_water, :cold_glycol),
    is_at_mill_lane: each(false, true),
    is_kx200: each(false, true),
  }

  for correction in Correction.all {
    for amount in Amount.all {
      expect_models_audits([pick], [ExplanationPick { correction, amount }])
    }
  }
}
