// The message's size, row by row, against the limit.
import icons { Icon }
import ../draft
import ../rules/budget
import ../rules/newsletter { Limit, gmail_limit }
import ./stage

live size = draft.editions.html.byte_count()
live limit = draft.current.limit

fn set_limit(bytes: Limit) {
  draft.change(it => it.limit = bytes, burst: :limit)
  stage.scroll_to_mark()
}

pub view Gauge() {
  <section class="gauge" aria-label="Size">
    <div class="row">
      <p class="reading">
        <strong class="html-size">"{@size.with_commas()} bytes"</strong>
        if @size <= @limit {
          <span class="margin badge success">"{(@limit - @size).with_commas()} to spare"</span>
        } else {
          <span class="margin badge danger">"{(@size - @limit).with_commas()} over"</span>
        }
      </p>
      <label class="limit">
        "Limit"
        <span class="input">
          <LimitField/>
          <span>"bytes"</span>
        </span>
      </label>
      <button data-tip="Gmail clips a message at about 102 KB" on.click={set_limit(gmail_limit)}>
        "Use Gmail’s"
      </button>
    </div>
    <Ruler/>
    <div class="row details">
      <MergeSwitch/>
      <span class="plain-size end">
        "Plain text: {draft.editions.plain.byte_count().with_commas()} bytes"
      </span>
    </div>
  </section>
}

// A limit isn't in the draft until it's entered, so until then the field keeps Ctrl+Z to itself.
view LimitField() {
  var is_half_typed = false

  <input
    aria-label="Limit in bytes"
    inputmode="numeric"
    value={@limit}
    on.beforeinput={@is_half_typed = true}
    on.keydown={if @is_half_typed { event.stop_propagation() }}
    on.blur={@is_half_typed = false}
    on.change={
      @is_half_typed = false
      set_limit(value)
    }
  />
}

view Ruler() {
  // The scale holds still during a drag, or the scissors would run away from the pointer.
  var held_scale: Int? = none
  live scale = @held_scale else roomy(max(@size, @limit))
  live cut_at = percent(min(@limit, @scale), @scale)

  <div class="ruler">
    <div class="track">
      for index, piece in draft.editions.html.pieces key index {
        <span
          class="piece"
          class.frame={piece.rows.is_empty()}
          class.open={draft.open_row is some(id) and piece.rows.has(id)}
          style.width="{percent(piece.text.size, @scale)}%"
        ></span>
      }
      <span class="beyond" style.left="{@cut_at}%"></span>
      <span
        class="excess"
        style.left="{@cut_at}%"
        style.width="{percent(max(@size - @limit, 0), @scale)}%"
      ></span>
    </div>
    <input
      type="range"
      aria-label="Drag the limit"
      data-tip="Drag to move the limit"
      min="0"
      max={@scale}
      step="10"
      value={Int(@limit)}
      on.pointerdown={@held_scale = @scale}
      on.pointerup={@held_scale = none}
      on.pointercancel={@held_scale = none}
      on.blur={@held_scale = none}
      on.input={set_limit(max(value, 1))}
    />
    <span class="scissors" style.left="{@cut_at}%"><Icon name={icons.scissors}/></span>
  </div>
}

fn roomy(bytes: Int) -> Int { bytes.checked_add(bytes / 6) else bytes }

fn percent(part: Int, whole: Int) -> F64 { 100.0 * F64(part) / F64(whole) }

view MergeSwitch() {
  live saving = budget.saving_from_merging(draft.current, @size)
  live verb = if draft.current.merges_wrappers { "Saves" } else { "Would save" }

  <label>
    <input
      type="checkbox"
      role="switch"
      checked={draft.current.merges_wrappers}
      on.change={draft.change(it => it.merges_wrappers = checked)}
    />
    "Merge redundant wrappers"
  </label>
  <span class="saving">
    "{@verb} {@saving.wrappers.with_noun("table", "tables")}, {@saving.bytes.with_commas()} bytes"
  </span>
}
