// The Write and Preview tabs, which stay at the foot of a window that's too narrow for both.
import browser
import widgets/tabs
import ../draft

// `id` is that of the panel which they control.
pub view SideTabs(id: HtmlName) {
  <tabs.Tabs
    id={id}
    class="sides"
    aria-label="Show"
    items={draft.Side.all}
    selected={draft.side}
    on.select={draft.turn_to(value)}
  >
    view label(side) { {side.label} }
  </tabs.Tabs>
}

// How far down the window they start to cover the page, or none if they aren't there.
pub fn top() -> F64? {
  document.query_selector(".sides")?.get_bounding_client_rect().top
}
