fn ids(columns: Columns) -> List<List<Int>> {
  columns.stacks.map(stack => stack.map(entry => entry.id))
}

test "blocks are added to columns, changed and removed" {
  var columns = Columns { split: :thirds, stacks: [[], [], []] }
  for column in [2, 0, 1, 0] { _ = columns.add(column, :divider) }
  expect ids(columns) == [[2, 4], [3], [1]]
  expect ids(columns.with_split(:halves)) == [[2, 4], [3, 1]]

  columns.remove(2)
  columns.replace(4, :quote(Quote {}))
  expect columns.stacks[0] == [Entry { id: 4, block: :quote(Quote {}) }]
  expect columns.stacks[1] == [Entry { id: 3, block: :divider }]
}

type Few = Size where it <= 5

type Step =
  | add(column: Few)
  | remove(id: Few)
  | move(id: Few, column: Few, index: Few)
  | split(Split)

test "no run of changes loses a block or doubles one" (steps: List<Step>) {
  var columns = Columns { split: :halves, stacks: [[], []] }, expected = List<Int>()
  for step in steps {
    count = columns.stacks.size
    match step {
      :add(column) => expected.push(columns.add(column % count, :divider))
      :remove(id) => {
        columns.remove(id)
        expected.retain(other => other != id)
      }
      :move(id, column, index) => {
        columns.move(id, column % count, index)
        stack = ids(columns)[column % count]
        if expected.has(id) { expect stack[min(index, stack.size - 1)] == id }
      }
      :split(split) => columns = columns.with_split(split)
    }

    expect ids(columns).flat_map(stack => stack).sorted() == expected.sorted()
  }
}

test "saved columns with any ids take more blocks, and can be read again" {
  id = each(Int.min_value(), -1, 0, Int.max_value() - 2, Int.max_value())
  var columns = Columns { split: :halves, stacks: [[Entry { id, block: :divider }], []] }
  for column in [1, 0, 1, 0] {
    _ = columns.add(column, :divider)
    expect json.try_decode<Columns>(json.encode(columns)) == columns
  }

  expect Set.of(ids(columns).flat_map(stack => stack)).size == 5
}
