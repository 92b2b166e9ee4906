import icons { Icon }
import ../draft

// A bar at the very letter, and a dashed line across the nearest positioned box.
pub view CutMark() {
  <span id="cut">
    <span class="line">
      <span class="flag">
        <Icon name={icons.scissors}/>"Cut at {draft.current.limit.with_noun("byte", "bytes")}"
      </span>
    </span>
  </span>
}
