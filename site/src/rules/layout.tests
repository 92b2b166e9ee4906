const rule: List<Item> = [Item { role: :rule }]

// A white row whose columns have these numbers of blocks.
fn laid_out(block_counts: [Size]) -> Cell {
  columns = block_counts.map(count => Column { percent: 50, blocks: List.filled(count, rule) })
  lay_out(Band { row: 1, tone: :plain, is_centered: false, columns })
}

test "a row of one block needs no wrapper, and keeps its spacing" {
  expect count_wrappers(laid_out([1]).children) == 1
  expect merge(laid_out([1]))
    == Cell { padding: Padding { vertical: 20, sides: 32 }, children: [:items(rule)] }
}

test "the blocks of a column share one wrapper" {
  row = laid_out([3, 0, 2])
  expect count_wrappers(row.children) == 5
  expect count_wrappers(merge(row).children) == 2
  expect merge(merge(row)) == merge(row)
}
