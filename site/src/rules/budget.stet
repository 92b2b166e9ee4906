// What can be done about a message's size.
import ./items
import ./layout
import ./message { compose }
import ./newsletter { Newsletter }

pub data Saving { wrappers: Int, bytes: Int }

// What merging saves, whether or not it's turned on. `size` is the HTML edition's as things stand.
pub fn saving_from_merging(issue: Newsletter, size: Size) -> Saving {
  other_way = compose(Newsletter { ..issue, merges_wrappers: not issue.merges_wrappers })
  wrappers = issue.rows.all.sum(row => {
    nested = layout.lay_out(items.band_of(row))
    layout.count_wrappers(nested.children) - layout.count_wrappers(layout.merge(nested).children)
  })

  Saving { wrappers, bytes: (other_way.html.byte_count() - size).abs() }
}

// The lowest place to move the unsubscribe row up to, at which both editions would keep all of it.
pub fn safe_place_for_unsubscribe(issue: Newsletter) -> Size? {
  editions = compose(issue)
  id = issue.rows.unsubscribe_id()
  for position in reverse 0..issue.rows.unsubscribe_position() {
    // A row's markup is the same wherever it stands, so most places are ruled out without trying.
    if editions.start_of_row(position) + editions.html.size_of(id) > issue.limit { continue }

    var moved = copy issue
    moved.rows.move(id, position)
    if not compose(moved).loses_unsubscribe(issue.limit) { return position }
  }

  none
}
