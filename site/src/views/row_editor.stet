// The fields and buttons of the row that's open.
import icons { Icon }
import ../draft
import ../rules/rows { Body, Row, Tone }
import ./block_fields { BlockFields, UnsubscribeFields }
import ./columns_editor { ColumnsEditor }

pub view RowEditor(row: Row) {
  fn set_body(body: Body) { draft.replace_row(Row { ..row, body }) }

  <div class="fields row-editor" on.beforeinput={draft.before_typing(event)}>
    match row.body {
      :single(block) => <BlockFields block={block} on.change={set_body(:single(value))}/>
      :columns(columns) => <ColumnsEditor columns={columns} on.change={set_body(:columns(value))}/>
      :unsubscribe(block) => <UnsubscribeFields
        block={block}
        on.change={set_body(:unsubscribe(value))}
      />
    }
    <RowTools row={row}/>
  </div>
}

view RowTools(row: Row) {
  <div class="row tools">
    <div class="segmented" role="group" aria-label="Background">
      for tone in Tone.all {
        <button
          class="small"
          aria-pressed={row.tone == tone}
          on.click={draft.replace_row(Row { ..row, tone })}
        >
          {tone.label}
        </button>
      }
    </div>
    <button
      class="ghost icon"
      aria-label="Center"
      data-tip="Center"
      aria-pressed={row.is_centered}
      on.click={draft.replace_row(Row { ..row, is_centered: not row.is_centered })}
    >
      <Icon name={icons.text_align_center}/>
    </button>
    if not row.is_unsubscribe() {
      <button
        class="ghost icon end"
        aria-label="Duplicate row"
        data-tip="Duplicate row"
        on.click={draft.add_row(row)}
      >
        <Icon name={icons.copy_plus}/>
      </button>
      <button
        class="ghost icon"
        aria-label="Delete row"
        data-tip="Delete row"
        on.click={draft.remove_row(row.id)}
      >
        <Icon name={icons.trash}/>
      </button>
    }
  </div>
}
