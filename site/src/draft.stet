// The newsletter that's being written, and the changes that can be made to it.
import ./rules/message { compose }
import ./rules/newsletter { Newsletter }
import ./rules/rows { Row }
import ./rules/samples

pub var current = samples.example()
pub live editions = compose(@current)

// The row whose fields are showing.
pub var open_row: Int? = none

pub fn change(make_change: fn(edit Newsletter)) {
  var changed = @current
  make_change(edit changed)
  @current = changed
}

// Opens a row, and brings it into view in both the list and the preview.
pub fn open(id: Int) {
  @open_row = id
  Window.scroll_into_view("card-{id}")
  Window.scroll_into_view("shown-{id}")
}

pub fn close() { @open_row = none }

pub fn add_row(row: Row) {
  position = @current.rows.place_for_new(@open_row)
  change(it => it.rows.insert(position, row))
  open(@current.rows.all[position].id)
}

pub fn replace_row(row: Row) { change(it => it.rows.replace(row)) }

pub fn move_row(id: Int, to: Size) { change(it => it.rows.move(id, to)) }

pub fn remove_row(id: Int) { change(it => it.rows.remove(id)) }
