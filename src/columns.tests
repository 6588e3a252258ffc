test "text is on the left, and numbers have their points in line" {
  rows: List<List<Text>> = [
    ["id", "no.", "average", "note"],
    ["1", "1000.5", "-2", "first"],
    ["last", "7.125", "0.25"],
  ]
  expect lay_out(rows, [:left, :point, :point, :left]) == [
    "  id         no.  average  note",
    "  1     1000.5      -2     first",
    "  last     7.125     0.25",
  ]
}

test "a cell is as wide as it will be on the screen" {
  rows: List<List<Text>> = [["abcd", "x"], ["羊毛", "x"], ["é\t", "x"]]
  expect lay_out(rows, [:left, :left]) == ["  abcd  x", "  羊毛  x", "  é\t    x"]
}

test "any cells can be laid out" (cells: List<(Text, Text)>, first: Alignment, second: Alignment) {
  lines = lay_out(cells.map(((a, b)) => [a, b]), [first, second])
  for at, (a, b) in cells { expect lines[at].contains(a) and lines[at].ends_with(b) }
}
