import ./samples

test "the saving is the difference between the two exports" {
  merged = samples.example()
  nested = Newsletter { ..merged, merges_wrappers: false }
  (small, large) = (compose(merged).html.text, compose(nested).html.text)
  expected = Saving {
    wrappers: large.count("<table") - small.count("<table"),
    bytes: large.size - small.size,
  }

  expect saving_from_merging(merged, small.size) == expected
  expect saving_from_merging(nested, large.size) == expected
}

test "the safe place is the lowest one that works" {
  issue = Newsletter { ..samples.example(), limit: each(1..28) * 240 }
  safe = [0, 1, 2, 3, 4, 5].filter(position => {
    var moved = copy issue
    moved.rows.move(issue.rows.unsubscribe_id(), position)
    not compose(moved).loses_unsubscribe(issue.limit)
  })

  expect safe_place_for_unsubscribe(issue) == safe.last()
}
