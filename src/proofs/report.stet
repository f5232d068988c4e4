part of report

proof fn one_more_line(text: [u8], line: Line) {
  spec before = text.parts('\n')
  claim if before[before.size - 1].is_empty() {
    (text + line + "\n").parts('\n') == before[..before.size - 1] + [line.bytes, ""]
  }
}

proof fn exception_line_is_at_margin(exception: Exception) {
  claim exception_line(exception).size > 0 and exception_line(exception)[0] != ' '
}

proof fn outline_of_both(first: [[u8]], second: [[u8]]) {
  claim outline(first + second) == outline(first) + outline(second)
}
