fn drawn(taps: List<StarId>) -> Text {
  Sketch { taps }.figure().lines.map(line => "{line.from}-{line.to}").join(" ")
}

test "taps close a loop, retrace a line without doubling it, and lift the pen" {
  expect drawn([]) == "" and drawn([1]) == ""
  expect drawn([1, 2, 3, 1]) == "1-2 2-3 3-1"
  expect drawn([1, 2, 1, 3]) == "1-2 1-3"
  expect drawn([1, 2, 2, 3, 4]) == "1-2 3-4"
}
