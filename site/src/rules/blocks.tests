fn ids(columns: Columns) -> List<List<Int>> {
  columns.stacks.map(stack => stack.map(entry => entry.id))
}

test "blocks are added to columns, changed and removed" {
  var columns = Columns { split: :thirds, stacks: [[], [], []] }
  for column in [2, 0, 1, 0] { _ = columns.add(column, :divider) }
  expect ids(columns) == [[2, 4], [3], [1]]
  expect ids(columns.with_split(:halves)) == [[2, 4], [3, 1]]

  columns.remove(2)
  columns.replace(4, :quote(Quote {}))
  expect columns.stacks[0] == [Entry { id: 4, block: :quote(Quote {}) }]
  expect columns.stacks[1] == [Entry { id: 3, block: :divider }]
}
