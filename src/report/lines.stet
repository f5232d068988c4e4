// Builds a report from lines, and keeps track of which of them start at the margin.
import unicode

pub type Line = Text where not it.has('\n')

// Of some lines, the ones that start at the margin.
pub spec fn outline(lines: [[u8]]) -> [[u8]] {
  lines.filter(line => line.size > 0 and line[0] != ' ')
}

pub fn text_of(lines: [Line]) -> Text {
  claim result.parts('\n') == lines + [""]

  var text = ""
  for line in lines {
    proof one_more_line(text, line)
    text.add("{line}\n")
  }

  text
}

// A report that has this first line.
pub fn under(first_line: Line, body: [Line]) -> Text {
  claim outline(result.parts('\n')[1..]) == outline(body)

  text = text_of([first_line] + body)
  prove text.parts('\n')[1..] == body + [""]
  text
}

pub fn indented(text: Str) -> List<Line> {
  claim outline(result).is_empty()

  text.lines().map(line => Line("  {line}"))
}

// Lines up the columns, and indents the rows under their heading.
pub fn indented_table(rows: [List<Text>], alignments: [unicode.Align]) -> List<Line> {
  indented(unicode.format_table(rows, alignments))
}

proof fn one_more_line(text: [u8], line: Line) {
  spec before = text.parts('\n')
  claim if before[before.size - 1].is_empty() {
    (text + line + "\n").parts('\n') == before[..before.size - 1] + [line.bytes, ""]
  }
}

pub proof fn outline_of_both(first: [[u8]], second: [[u8]]) {
  claim outline(first + second) == outline(first) + outline(second)
}
