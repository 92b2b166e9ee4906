// What's wrong with the message.
import icons { Icon }
import widgets/toasts
import ../draft
import ../rules/budget
import ../rules/unsubscribing

pub view UnsubscribeWarnings() {
  <AddressWarning/>
  <LimitWarning/>
}

view AddressWarning() {
  if unsubscribing.lacks_way_out(draft.current.rows) {
    <div class="alarm" role="alert">
      <Icon name={icons.triangle_alert}/>
      <p>
        <strong>"The unsubscribe link has no usable address. "</strong>
        "Readers will have no way out."
      </p>
      <button class="small" on.click={draft.open(draft.current.rows.unsubscribe_id())}>
        "Open its row"
      </button>
    </div>
  }
}

view LimitWarning() {
  live limit = draft.current.limit
  live id = draft.current.rows.unsubscribe_id()

  if draft.editions.loses_unsubscribe(@limit) {
    <div class="alarm" role="alert">
      <Icon name={icons.triangle_alert}/>
      <p>
        <strong>"The unsubscribe block falls past the limit. "</strong>
        if draft.editions.html.cuts(@id, @limit) {
          "Readers may have no way out."
        } else {
          "The HTML keeps it, but the plain text is cut short of it or its footnote."
        }
      </p>
      <button class="small" on.click={move_above_cut()}>"Move it above the cut"</button>
    </div>
  }
}

fn move_above_cut() {
  position = budget.safe_place_for_unsubscribe(draft.current) else return toasts.show(
    "Moving it wouldn’t be enough. Raise the limit, or use fewer words.",
    kind: :warning,
  )

  id = draft.current.rows.unsubscribe_id()
  draft.move_row(id, position)
  draft.open(id)
}
