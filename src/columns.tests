test "each column is as wide as its widest cell, and no line ends in a space" {
  rows: List<Row> = [
    [Cell("a"), Cell("bbb"), Cell("c")],
    [Cell("aa"), Cell("b"), Cell("")],
    [Cell("a")],
  ]
  expect lined_up(rows) == ["a   bbb  c", "aa  b", "a"]
}

test "a cell that's longer than its width moves only the rest of its own row" {
  rows: List<Row> = [[Cell { text: "aaaaa", width: 1 }, Cell("b")], [Cell("aa"), Cell("b")]]
  expect lined_up(rows) == ["aaaaa   b", "aa  b"]
}
