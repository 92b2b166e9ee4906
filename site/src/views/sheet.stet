// The HTML edition, as a mail program would show it.
import browser
import ../draft
import ../rules/fates { Fate, fate_of_row }
import ../rules/outline { Element, Shown }
import ../rules/styles
import ../rules/tokens { Token }
import ./cut_mark { CutMark }
import ./sheet_picture { SheetPicture }

pub view Sheet(is_narrow: Bool) {
  <div
    class="window"
    class.phone={is_narrow}
    style.background-color={draft.current.theme.palette.backdrop}
  >
    <table class="sheet" role="presentation" on.mount={dress(element, styles.sheet())}>
      for index, row in draft.current.rows.all {
        <SheetRow
          id={row.id}
          tokens={draft.editions.tokens_of_row(index)}
          fate={fate_of_row(draft.editions, index, draft.current.limit)}
        />
      }
    </table>
  </div>
}

view SheetRow(id: Int, tokens: [Token], fate: Fate) {
  live nodes = outline.of(tokens, fate)

  <tbody
    role="presentation"
    id="shown-{id}"
    class.lost-row={fate is :lost}
    class.open={draft.open_row == id}
    on.click={draft.open(id)}
  >
    <Nodes nodes={@nodes}/>
  </tbody>
}

view Nodes(nodes: [Shown]) {
  for index, node in nodes key index {
    match node {
      :element(it) => <Tagged it={it} key={it.style}/>
      :anchor(it) => <span
        class="anchor"
        title={it.address}
        key={it.style}
        on.mount={dress(element, it.style)}
      >
        <Nodes nodes={it.children}/>
      </span>
      :picture(it) => <SheetPicture it={it} key={it.style} on.mount={dress(element, it.style)}/>
      :words(words) => <span class="kept">{words}</span>
      :lost_words(words) => <span class="lost">{words}</span>
      :cut => <CutMark/>
    }
  }
}

view Tagged(it: Element) {
  match it.tag {
    :table => <table role="presentation" on.mount={dress(element, it.style)}>
      <Nodes nodes={it.children}/>
    </table>
    :tr => <tr><Nodes nodes={it.children}/></tr>
    :td => <td on.mount={dress(element, it.style)}><Nodes nodes={it.children}/></td>
    :div => <div on.mount={dress(element, it.style)}><Nodes nodes={it.children}/></div>
    :h1 => <h1 on.mount={dress(element, it.style)}><Nodes nodes={it.children}/></h1>
    :h2 => <h2 on.mount={dress(element, it.style)}><Nodes nodes={it.children}/></h2>
    :h3 => <h3 on.mount={dress(element, it.style)}><Nodes nodes={it.children}/></h3>
    :p => <p on.mount={dress(element, it.style)}><Nodes nodes={it.children}/></p>
    :ul => <ul on.mount={dress(element, it.style)}><Nodes nodes={it.children}/></ul>
    :li => <li on.mount={dress(element, it.style)}><Nodes nodes={it.children}/></li>
    :b => <b><Nodes nodes={it.children}/></b>
    :html | :head | :meta | :body => {}
  }
}

fn dress(element: HTMLElement, style: Str) { element.style.css_text = style }
