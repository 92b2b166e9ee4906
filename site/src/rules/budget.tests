import sim
import ./recipes { Recipe }
import ./samples

test "the saving is the difference between the two exports" {
  merged = samples.example()
  nested = Newsletter { ..merged, merges_wrappers: false }
  (small, large) = (compose(merged).html.text, compose(nested).html.text)
  expected = Saving {
    wrappers: large.count("<table") - small.count("<table"),
    bytes: large.size - small.size,
  }

  expect saving_from_merging(merged, small.size) == expected
  expect saving_from_merging(nested, large.size) == expected
}

// Tries every place above the unsubscribe row.
fn safe_places(issue: Newsletter) -> List<Size> {
  var places = List<Size>()
  for position in 0..issue.rows.unsubscribe_position() {
    var moved = copy issue
    moved.rows.move(issue.rows.unsubscribe_id(), position)
    if not compose(moved).loses_unsubscribe(issue.limit) { places.push(position) }
  }

  places
}

test "the safe place is the lowest one that works" {
  issue = Newsletter { ..samples.example(), limit: each(1..28) * 240 }
  expect safe_place_for_unsubscribe(issue) == safe_places(issue).last()
}

test "in any newsletter, the safe place is the lowest that works, to the byte" (recipe: Recipe) {
  set_time_limit(120s)
  drawn = recipes.build(recipe).0
  position = Sim.below(drawn.rows.unsubscribe_position() + 1)

  var moved = copy drawn
  moved.rows.move(drawn.rows.unsubscribe_id(), position)
  end = compose(moved).html.start_of(position + 2)

  issue = Newsletter { ..drawn, limit: end - 1 + Sim.below(3) }
  expect safe_place_for_unsubscribe(issue) == safe_places(issue).last()
}
