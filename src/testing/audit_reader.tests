// Reads a printed audit as a person does, taking each line to belong to the headings above it.

pub table Heading | title: Str {
  unused          | "Unused"
  unnecessary     | "Made unnecessary"
  explained       | "Explained"
  unexplained     | "Still needing his explanation"
}

// `others` has the names in the last list, of the jobs that trigger nothing and don't match.
pub data PrintedAudit { sections: List<Section>, others: List<Text> }

// All that's printed about one exception.
pub data Section {
  label: Text,
  heading: Heading,
  reasons: List<Text> = [],
  held_back: List<Text> = [],
  rows: List<PrintedRow> = [],
}

// A row's cells, but for its gap.
pub data PrintedRow {
  name: Text,
  saved_flow: Text,
  old_flow: Text,
  without_it: Text,
  new_flow: Text,
  remark: Text,
}

pub fn Section.has_holding_row(self) -> Bool { @rows.any(row => row.remark != "matches") }

// Two spaces end a cell, so a job's name can't have two in a row.
fn cells(line: Str) -> List<Text> {
  line.split_text("  ").map(cell => Text(cell.trim())).filter(cell => not cell.is_empty())
}

fn read_row(line: Str) -> PrintedRow {
  [name, saved_flow, old_flow, without_it, new_flow, _, remark] =
    cells(line) else panic("a row has seven cells")
  PrintedRow { name, saved_flow, old_flow, without_it, new_flow, remark }
}

fn read_section(paragraph: Str, heading: Heading) -> Section {
  lines = paragraph.lines()
  var section = Section { label: lines[0].cut(':').0, heading }
  for at in 1..lines.size {
    if lines[at].strip_prefix("  why: ") is some(reason) {
      section.reasons.push(reason)
    } else if lines[at].starts_with("  held back") {
      section.held_back.push(lines[at])
    } else {
      expect cells(lines[at]) == ["job", "saved", "old", "without it", "new", "gap"]
      section.rows = lines[at + 1..].map(read_row)
      break
    }
  }

  section
}

fn read_heading(line: Str) -> Heading {
  Heading.all.first_where(heading => line.starts_with("== {heading.title} ("))
    else panic("it's a group's heading")
}

pub fn read_audit(printed: Str) -> PrintedAudit {
  (groups, last_list) = printed.cut_text(
    "\n\nThese jobs trigger no exception, but the new solver doesn't match them:\n\n"
  )

  // The first paragraph is the line about the jobs and the tolerance.
  var sections = List<Section>(), heading: Heading? = none
  for paragraph in groups.split_text("\n\n")[1..] {
    if paragraph.starts_with("== ") {
      heading = read_heading(paragraph)
    } else {
      sections.push(read_section(paragraph, heading else panic("a heading comes first")))
    }
  }

  others = if last_list is some(list) { list.lines()[1..].map(line => cells(line)[0]) } else { [] }
  PrintedAudit { sections, others }
}
