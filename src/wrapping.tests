fn small_choices(widths: [Int]) -> List<Choice> {
  widths.map(width => Choice { size: :small, width })
}

fn breaks(widths: [Int], rows: RowCount, gap: Length = 0) -> List<Int> {
  narrowest_breaks(small_choices(widths), rows, gap)
}

expect breaks([], 3) == []
expect breaks([10, 10, 10], 1) == []

test "rows are broken where the widest is narrowest" {
  expect breaks([30, 10, 10, 10], 2) == [1]
  expect breaks([10, 10, 30, 15, 15], 3) == [2, 3]
}

test "the gaps count toward a row's width" {
  expect breaks([1, 1, 1, 8, 4], 2) == [4]
  expect breaks([1, 1, 1, 8, 4], 2, gap: 2) == [3]
}

test "in a tie the top row takes as many strips as it can, and then the second" {
  expect breaks([10, 10, 10], 2) == [2]
  expect breaks([10, 10, 10, 10, 10, 10, 10], 3) == [3, 6]
}

test "a row that would save nothing isn't used" { expect breaks([10, 10, 10, 10], 3) == [2] }
