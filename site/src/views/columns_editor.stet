// A row of columns, whose blocks can be dragged from one column to another.
import icons { Icon }
import extra/sortable
import widgets/menus
import ../draft
import ../rules/blocks { Block, Columns, Split }
import ../rules/kinds { Kind }
import ./block_fields { BlockFields }
import ./kind_icons { KindIcon }

pub view ColumnsEditor(columns: Columns, on.change: Columns) {
  var open_block: Int? = none
  live board = sortable.board(
    columns.stacks,
    entry => entry.id,
    entry => kinds.block_title(entry.block),
    on.move: change(it => it.move(value.id, value.to.list, value.to.index)),
  )

  fn change(make_change: fn(edit Columns)) {
    var changed = columns
    make_change(edit changed)
    on.change(changed)
  }

  fn add(column: Size, kind: Kind) {
    change(it => @open_block = it.add(column, kinds.blank_block(kind)))
    draft.offer_caret()
  }

  fn open_or_close(id: Int) {
    @open_block = if @open_block == id { none } else { id }
    draft.offer_caret()
  }

  <div class="segmented" role="group" aria-label="Columns">
    for split in Split.all {
      <button
        class="small"
        aria-pressed={columns.split == split}
        on.click={on.change(columns.with_split(split))}
      >
        {split.label}
      </button>
    }
  </div>
  for index in 0..columns.stacks.size {
    <div class="lane">
      <div class="row">
        <strong>"Column {index + 1}"</strong>
        <menus.Menu class="ghost small end" aria-label="Add to column {index + 1}">
          view label() { <Icon name={icons.plus}/>"Add" }
          for kind in Kind.all {
            <menus.MenuItem on.click={add(index, kind)}>
              <KindIcon kind={kind}/>{kind.label}
            </menus.MenuItem>
          }
        </menus.Menu>
      </div>
      <sortable.Column
        class="cards"
        board={@board}
        index={index}
        label="Column {index + 1}"
        by_handle_only
      >
        view row(entry) {
          <BlockCard
            block={entry.block}
            is_open={@open_block == entry.id}
            on.press={open_or_close(entry.id)}
            on.change={change(it => it.replace(entry.id, value))}
            on.delete={change(it => it.remove(entry.id))}
          />
        }
      </sortable.Column>
    </div>
  }
}

view BlockCard(block: Block, is_open: Bool, on.press, on.change: Block, on.delete) {
  live title = kinds.block_title(block)

  <div class="block-card">
    <div class="top">
      <button class="plain block-title" aria-expanded={is_open} on.click={on.press()}>
        <KindIcon kind={kinds.kind_of(block)}/>
        <span>{@title}</span>
      </button>
      <button
        class="ghost icon small"
        aria-label="Delete {@title}"
        data-tip="Delete block"
        on.click={on.delete()}
      >
        <Icon name={icons.x}/>
      </button>
    </div>
    if is_open and block is not :divider {
      <div class="fields"><BlockFields block={block} on.change={on.change(value)}/></div>
    }
  </div>
}
