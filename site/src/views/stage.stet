// The box that a preview scrolls in.
import browser
import widgets/tabs
import ./cut_mark
import ./side_tabs

// `id` is that of the tabs which choose what it shows.
pub view Stage(id: HtmlName, children: view()) {
  <tabs.Panel id={id} class="stage">children()</tabs.Panel>
}

// In pixels, this is enough to read a few lines on each side of the mark.
const room_around_mark = 120.0
const least_room_above_mark = 40.0

// Scrolls the stage just far enough to show the mark, in the part of it that the window shows.
// scroll_into_view would move a short window's page too, and take the limit and its warning out of
// sight.
pub action scroll_to_mark() {
  restart if running

  await next_draw()
  mark = cut_mark.bounds() else return
  stage = document.query_selector(".stage") else panic("the mark is on the stage")
  frame = stage.get_bounding_client_rect()

  // In a short window, the stage goes on under the tabs or past the window's edge.
  foot = min(frame.bottom, side_tabs.top() else F64(Window.size().1))

  // If too little shows for room on both sides, the room above gives way. But some is kept, or the
  // mark would be pushed out at the top.
  lowest = max(foot - room_around_mark - mark.height, frame.top + least_room_above_mark)
  top = nearest(mark.top, frame.top + room_around_mark, lowest)

  // The wide sheet can be wider than the stage.
  left = nearest(mark.left, frame.left + room_around_mark, frame.right - room_around_mark)
  stage.scroll_by(mark.left - left, mark.top - top)
}

// Unlike clamp's, these bounds may cross, and then `most` wins.
fn nearest(place: F64, least: F64, most: F64) -> F64 { min(max(place, least), most) }
