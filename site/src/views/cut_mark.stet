import browser
import icons { Icon }
import ../draft

// A bar at the very letter, and a dashed line across the nearest positioned box. The line runs
// under that letter, or else along the top of what comes next.
pub view CutMark(is_on_top: Bool = false) {
  <span id="cut" class.on-top={is_on_top}>
    <span class="line">
      <span class="flag">
        <Icon name={icons.scissors}/>"Cut at {draft.current.limit.with_noun("byte", "bytes")}"
      </span>
    </span>
  </span>
}

// Where the mark is in the window, or none if nothing is cut off.
pub fn bounds() -> DOMRect? {
  document.get_element_by_id("cut")?.get_bounding_client_rect()
}
