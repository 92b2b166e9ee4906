const divider = Row { body: :single(:divider) }

fn ids(rows: Rows) -> List<Int> { rows.all.map(row => row.id) }

test "rows are added, moved and removed" {
  var rows = Rows(Unsubscribe {})
  for position in 0..3 { rows.insert(position, divider) }
  expect ids(rows) == [2, 3, 4, 1]
  rows.move(2, 2)
  expect ids(rows) == [3, 4, 2, 1]
  rows.remove(4)
  expect ids(rows) == [3, 2, 1]
  rows.replace(Row { ..divider, id: 2, tone: :solid })
  expect rows.all.map(row => row.tone) == [:plain, :solid, :tinted]
}

test "the unsubscribe row can't be removed, doubled or replaced by another kind" {
  var rows = Rows(Unsubscribe {})
  rows.remove(1)
  rows.insert(0, Row { body: :unsubscribe(Unsubscribe {}) })
  rows.replace(Row { ..divider, id: 1 })
  expect rows == Rows(Unsubscribe {})
}

test "saved rows that have lost their unsubscribe block aren't read" {
  rows = Rows(Unsubscribe {})
  expect json.try_decode<Rows>(json.encode(rows)) == rows
  expect json.try_decode<Rows>(`{"all":[],"next_id":2}`) is none
}

test "saved rows with any ids take more, and can be read again" {
  id = each(Int.min_value(), -1, 0, Int.max_value() - 3, Int.max_value() - 1)
  var rows = Rows { all: [Row { id, body: :unsubscribe(Unsubscribe {}) }], next_id: id + 1 }
  for _ in 0..4 {
    rows.insert(0, divider)
    expect json.try_decode<Rows>(json.encode(rows)) == rows
  }

  expect Set.of(ids(rows)).size == 5
}
