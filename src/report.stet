// The text that each command prints.
import unicode
import ./exceptions { Exception }
import ./jobs { CubicMetersPerHour, Job, Meters }
import ./solver
import ./trials { Trial }

// Lines up the columns, and indents the rows under their heading.
fn indented_table(rows: [List<Text>], alignments: [unicode.Align]) -> Text {
  unicode.format_table(rows, alignments).lines().map(line => "  {line}\n").join("")
}

fn show_head(head: Meters) -> Text { F64(head).to_fixed(2) }

fn show_flow(flow: CubicMetersPerHour?) -> Text { flow.map(known => "{known}") else "-" }

fn show_labels(named: [Exception]) -> Text { named.map(exception => exception.label()).join(", ") }

pub fn exception_list() -> Text {
  unicode.format_table(Exception.all.map(each_one => [each_one.label(), each_one.summary]), [])
}

// Shows each job's flows side by side, with the exceptions that fired.
pub fn replay(replayed: [Trial]) -> Text {
  var rows: List<List<Text>> = [["job", "saved", "old", "new", "fired"]]
  for trial in replayed {
    rows.push([
      trial.job.name,
      show_flow(trial.job.saved_flow),
      show_flow(trial.old_run.flow),
      show_flow(trial.new_flow),
      show_labels(trial.old_run.fired),
    ])
  }

  unicode.format_table(rows, [:left, :right, :right, :right])
}

// Shows where a job's curves cross, and what each pump does there.
pub fn solution(job: Job) -> Text {
  crossing = solver.solve(job)
    else return "{job.name}: no answer, since a pump would run past the end of its curve\n"

  var rows = List<List<Text>>()
  for i, duty in crossing.duties {
    rows.push([
      "pump {i + 1}",
      job.pumps[i].model,
      "{duty.flow} m3/h",
      "{show_head(duty.head)} m",
      if duty.flow == 0 { "no flow" } else { "" },
    ])
  }

  "{job.name}: {crossing.flow} m3/h at {show_head(crossing.head)} m\n"
    + indented_table(rows, [:left, :left, :right, :right])
}
