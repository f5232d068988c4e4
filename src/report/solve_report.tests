import ../corrections
import ../jobs { Meters }
import ../testing/sketches { Grain, Sketch }

test "a head is shown to the nearest centimeter" {
  expect show_head(Fraction(1_005_000, 1, 2)) == "1.01"
  expect show_head(Fraction(-5000, 1, 2)) == "0.00" and show_head(Fraction(-1000)) == "0.00"
}

// A head that's halfway goes to the higher centimeter, and zero has no sign.
fn is_nearest(shown: Str, head: Fraction) -> Bool {
  micrometers = (Meters.read(shown) else return false).units
  shown != "-0.00" and shown.cut('.').1?.size == 2 and -5000 <= head.whole - micrometers < 5000
}

test "a head near the middle of any centimeter is shown as the nearest" (centimeters: i32) {
  head = Fraction(Int(centimeters) * 10_000 + 5000, each(-1, 0, 1), 3)
  expect is_nearest(show_head(head), head)
}

test "solve prints the job's flow and head, and then each pump's own" (
  sketch: Sketch,
  grain: Grain,
) {
  tried = sketch.job(grain)
  crossing = solver.solve(tried) else return
  wanted = [solver.Duty { flow: crossing.flow, head: crossing.head }] + crossing.duties
  answer = corrections.solve(tried, [])
  printed = show_solution(Solution { job: tried, answer })
  expect printed.lines().size == wanted.size
  for i, line in printed.lines() {
    words = line.words().list()
    expect words[(words.find("m3/h") else panic("it has a flow")) - 1] == wanted[i].flow.text()
    expect is_nearest(words[(words.find("m") else panic("it has a head")) - 1], wanted[i].head)
  }
}
