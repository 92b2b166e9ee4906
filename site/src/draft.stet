// The newsletter that's being written, and the changes that can be made to it.
import storage
import extra/undo { History }
import ./rules/message { compose }
import ./rules/newsletter { Newsletter }
import ./rules/rows { Row }
import ./rules/samples

const example = samples.example()
const longest_pause_in_a_burst = 1s

// Changes to one thing that come in a rush, as typing and dragging do, are one step to undo.
pub type Burst = row(Int) | limit

live saved = storage.slot("newsletter", example, area: :unsent, on.outside_change: hear_other_tab())
pub live current = @saved.value
pub live editions = compose(@current)
pub live is_unreadable = @saved.is_unreadable

// The row whose fields are showing.
pub var open_row: Int? = none

// The half of the page that a small screen shows.
pub table Side | label: Str {
  write        | "Write"
  preview      | "Preview"
}

pub var side = Side.write

// Whether the preview loads the draft's pictures, which tells their sites that it's being read.
pub var shows_pictures = false

var history = History<Newsletter>.new(max_steps: 200)
var latest_burst: Burst? = none
var changed_at = Clock.monotonic()
var was_deleting = false
pub live can_undo = @history.can_undo()
pub live can_redo = @history.can_redo()

pub fn change(make_change: fn(edit Newsletter), burst: Burst? = none) {
  var changed = copy @current
  make_change(edit changed)
  if changed == @current { return }

  now = Clock.monotonic()
  goes_on =
    burst is not none and burst == @latest_burst and now - @changed_at < longest_pause_in_a_burst
  if not goes_on { @history.record(@current) }
  @latest_burst = burst
  @changed_at = now
  @saved.set(changed)
}

pub fn end_burst() { @latest_burst = none }

// Hears each edit that's about to be made in one of a row's fields.
pub fn before_typing(coming: TextEvent) {
  // The browser's menus have an Undo and a Redo too, which know nothing of links.
  if coming.input_type is "historyUndo" | "historyRedo" {
    coming.prevent_default()
    if coming.input_type == "historyUndo" { undo_step() } else { redo_step() }
    return
  }

  // Words that were typed and removed in one step could never be brought back.
  is_deleting = coming.input_type.starts_with("delete")
  has_selection = coming.selection is some((from, to)) and from < to
  if has_selection or (is_deleting and not @was_deleting) { end_burst() }
  @was_deleting = is_deleting
}

pub fn undo_step() { travel(it => @history.undo(edit it)) }

pub fn redo_step() { travel(it => @history.redo(edit it)) }

fn travel(step: fn(edit Newsletter) -> Bool) {
  var changed = copy @current
  if step(edit changed) { @saved.set(changed) }
  end_burst()
}

fn hear_other_tab() {
  // Once another tab has saved, undoing here would erase its work.
  @history.clear()
  end_burst()

  // It may have opened a draft file.
  @shows_pictures = false
}

// Opens a row, and brings it into view in both the list and the preview.
pub fn open(id: Int) {
  @open_row = id
  @side = :write
  Window.scroll_into_view("card-{id}")
  Window.scroll_into_view("shown-{id}")
  offer_caret()
}

// Makes a blank row or block ready to type in, as it's opened. With `autofocus`, its field would
// take the focus again whenever a move put it somewhere else.
pub fn offer_caret() { Window.focus_match("[data-wants-caret=true]", 0) }

pub fn close() { @open_row = none }

pub fn turn_to(other: Side) { @side = other }

pub fn show_pictures(is_on: Bool) { @shows_pictures = is_on }

pub fn add_row(row: Row) {
  position = @current.rows.place_for_new(@open_row)
  change(it => it.rows.insert(position, row))
  open(@current.rows.all[position].id)
}

pub fn replace_row(row: Row) { change(it => it.rows.replace(row), burst: :row(row.id)) }

pub fn move_row(id: Int, to: Size) { change(it => it.rows.move(id, to)) }

pub fn remove_row(id: Int) { change(it => it.rows.remove(id)) }

// This is a step like any other, so Undo brings the earlier newsletter back.
pub fn start_from(other: Newsletter) {
  change(it => it = other)
  close()
}
