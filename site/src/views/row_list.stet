// The stack of rows, and the buttons that add to it.
import icons { Icon }
import extra/sortable { Sortable }
import ../draft
import ../rules/kinds { Kind }
import ../rules/notes
import ../rules/rows { Row }
import ./kind_icons { KindIcon, RowIcon }
import ./row_editor { RowEditor }

pub view RowList() {
  <section class="desk" aria-label="Editor">
    <div class="adders" role="group" aria-labelledby="add-a-row">
      <h2 id="add-a-row">"Add a row"</h2>
      for kind in Kind.all {
        <button
          aria-label="Add {kind.name}"
          on.click={draft.add_row(Row { body: :single(kinds.blank_block(kind)) })}
        >
          <KindIcon kind={kind}/>
          {kind.label}
        </button>
      }
      <button
        aria-label="Add columns"
        on.click={draft.add_row(Row { body: kinds.blank_columns() })}
      >
        <Icon name={icons.columns_2}/>
        "Columns"
      </button>
    </div>
    <div class="scroller" tabindex="-1">
      <Sortable
        class="cards"
        items={draft.current.rows.all}
        id={row => row.id}
        name={row => kinds.title_of(row)}
        label="Rows"
        by_handle_only
        on.move={draft.move_row(value.id, value.to.index)}
      >
        view row(row) { <RowCard row={row}/> }
      </Sortable>
      <p class="muted hint">
        "Click a row here or in the preview to edit it. Drag its handle to move it."
      </p>
    </div>
  </section>
}

view RowCard(row: Row) {
  live is_open = draft.open_row == row.id
  live title = kinds.title_of(row)
  live row_notes = notes.for_row(row)

  <div class="row-card" id="card-{row.id}">
    <button
      class="plain summary"
      aria-expanded={@is_open}
      on.click={if @is_open { draft.close() } else { draft.open(row.id) }}
    >
      <span class="emblem"><RowIcon body={row.body}/></span>
      <strong>{@title}</strong>
      <small>{kinds.label_of(row.body)}</small>
      <span class="weight">{draft.editions.html.size_of(row.id).with_noun("byte", "bytes")}</span>
      if draft.editions.html.cuts(row.id, draft.current.limit) {
        <span class="fate danger">"Past the limit"</span>
      }
    </button>
    if @is_open { <RowEditor row={row}/> }
    for note in @row_notes key note {
      <p class="note warning"><Icon name={icons.circle_alert}/>{note.text}</p>
    }
  </div>
}
