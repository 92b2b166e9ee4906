import browser
import icons { Icon }
import ../draft

// A bar at the very letter, and a dashed line across the nearest positioned box. The line runs
// under that letter, or else along the top of what comes next.
pub view CutMark(is_on_top: Bool = false) {
  <span id="cut" class.on-top={is_on_top}>
    <span class="line">
      <span class="flag">
        <Icon name={icons.scissors}/>"Cut at {draft.current.limit.with_noun("byte", "bytes")}"
      </span>
    </span>
  </span>
}

const room_around_mark = 120.0
const least_room_above_mark = 40.0

// Scrolls the preview to the mark, in the part of it that the window shows. scroll_into_view would
// move a short window's page too, and take the limit and its warning out of sight.
pub action scroll_to_mark() {
  restart if running

  await next_draw()
  mark = document.get_element_by_id("cut") else return
  stage = mark.closest(".stage") else panic("the mark is in the preview")
  (spot, frame) = (mark.get_bounding_client_rect(), stage.get_bounding_client_rect())
  tabs = document.query_selector(".sides")
  foot = min(frame.bottom, tabs?.get_bounding_client_rect().top else F64(Window.size().1))

  lowest = max(foot - room_around_mark - spot.height, frame.top + least_room_above_mark)
  top = min(max(spot.top, frame.top + room_around_mark), lowest)
  left = min(max(spot.left, frame.left + room_around_mark), frame.right - room_around_mark)
  stage.scroll_by(spot.left - left, spot.top - top)
}
