// What `replay` prints.
import unicode
import ../trials { Trial }
import ./cells { show_flow, show_labels }

// Shows each job's flows side by side, with the exceptions that fired.
pub fn render(replayed: [Trial]) -> Text {
  var rows: List<List<Text>> = [["job", "saved", "old", "new", "fired"]]
  for trial in replayed {
    rows.push([
      trial.job.name,
      show_flow(trial.job.saved_flow),
      show_flow(trial.old_run.flow),
      show_flow(trial.new_flow),
      show_labels(trial.old_run.fired),
    ])
  }

  unicode.format_table(rows, [:left, :right, :right, :right])
}
