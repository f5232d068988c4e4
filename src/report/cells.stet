// How the reports show a flow, and a list of exceptions.
import ../exceptions { Exception }
import ../jobs { CubicMetersPerHour }

pub spec fn shows_flow(cell: [u8], flow: CubicMetersPerHour?) -> Bool {
  if flow is some(known) { cell == known.text() } else { cell == "-" }
}

pub fn show_flow(flow: CubicMetersPerHour?) -> Text { flow.map(known => "{known}") else "-" }

pub fn show_labels(named: [Exception]) -> Text {
  named.map(exception => exception.label()).join(", ")
}
