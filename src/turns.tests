test "work shares a line only with work of its own kind and power of ten" {
  expect line_for(:plan(0)) == line_for(:plan(9))
  expect line_for(:plan(9)) != line_for(:plan(10))
  expect line_for(:plan(10)) == line_for(:plan(99))
  expect line_for(:plan(1_000)) != line_for(:steps(1, 0))
}

test "each source counts as a thousand pieces" {
  expect line_for(:steps(9, 999)) == line_for(:steps(1, 0))
  expect line_for(:steps(9, 1_000)) == line_for(:steps(10, 0))
  expect line_for(:steps(9, 999)) != line_for(:steps(10, 0))
}
