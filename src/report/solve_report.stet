// What `solve` prints.
import ../excerpts { Solution }
import ../fractions { Fraction }
import ../jobs { Job }
import ../solver
import ./cells { show_labels }
import ./lines { indented_table, text_of }

pub fn render(solutions: [Solution]) -> Text {
  // It's each job's solution, in order, and nothing else.
  claim result == solutions.map(solution => show_solution(solution)).join("")

  var text = ""
  for solution in solutions { text.add(show_solution(solution)) }
  text
}

// Shows a job's answer, and what it's corrected for.
fn show_solution(solution: Solution) -> Text {
  claim result.starts_with(operating_point(solution.job, solution.answer.crossing))

  answer = solution.answer
  text = operating_point(solution.job, answer.crossing)
  if answer.corrected_for.is_empty() { return text }
  text + "  corrected for {show_labels(answer.corrected_for)}\n"
}

// Shows the job's flow and head, and what each pump does there.
fn operating_point(job: Job, found: solver.Crossing?) -> Text {
  claim if found is some(crossing) {
    result.starts_with("{job.name}: {crossing.flow} m3/h at ")
  } else {
    result.starts_with("{job.name}: no answer")
  }

  claim before duty_rows(_, duties) { found?.duties == duties }

  crossing =
    found else return "{job.name}: no answer, since a pump would run past the end of its curve\n"

  "{job.name}: {crossing.flow} m3/h at {show_head(crossing.head)} m\n"
    + text_of(indented_table(duty_rows(job, crossing.duties), [:left, :left, :right, :right]))
}

fn duty_rows(job: Job, duties: [solver.Duty]) -> List<List<Text>> {
  // Each pump is shown with its own flow.
  claim result.size == duties.size
  claim every i, row in result {
    row.size == 5 and row[0] == "pump {i + 1}" and row[2] == "{duties[i].flow} m3/h"
  }

  List.filled_by(duties.size, i => [
    "pump {i + 1}",
    job.pumps[i].model,
    "{duties[i].flow} m3/h",
    "{show_head(duties[i].head)} m",
    if duties[i].flow == 0 { "no flow" } else { "" },
  ])
}

type ShownMeters = Decimal(2)

fn show_head(head: Fraction) -> Text {
  centimeters = (Int(head.whole) + 5000).floor_div(10_000)
  ShownMeters.units(centimeters).text()
}
