// Turns the layout into tokens, and puts the frame of a document around them.
import ./items { Image, Item, Role, pictured_by, said_by, said_by_item, wording_of }
import ./layout {
  Cell, Lane, Node, pictured_by_node, pictured_by_nodes, said_by_node, said_by_nodes,
}
import ./prose { Phrase }
import ./styles { Look }
import ./theme { Theme }
import ./tokens { Attribute, Figure, Name, Tag, Token, pictured, said }

// A table's role tells screen readers that it's only for layout.
const table_attributes: List<Attribute> = [
  attribute(:role, "presentation"), attribute(:cellpadding, "0"), attribute(:cellspacing, "0"),
]

const wide_table_attributes: List<Attribute> = table_attributes + [attribute(:width, "100%")]

const paragraph_gap = 12
const caption_gap = 6

// Outlook ignores max-width, so it alone gets a table of a fixed width around the sheet.
pub fn frame_start(theme: Theme) -> List<Token> {
  claim said(result) == []
  claim pictured(result) == []

  backdrop = "background:{theme.palette.backdrop}"
  [
    :doctype,
    :open(:html, []),
    :open(:head, []),
    :open(:meta, [attribute(:charset, "utf-8")]),
    :open(:meta, [attribute(:name, "viewport"), attribute(:content, "width=device-width")]),
    :close(:head),
    :open(:body, [style("margin:0;{backdrop}")]),
    :line_end,
    :open(:table, wide_table_attributes),
    :open(:tr, []),
    :open(:td, [attribute(:align, "center"), style(backdrop)]),
    :outlook_start,
    :open(:table, table_attributes + [attribute(:width, "{styles.sheet_width}")]),
    :open(:tr, []),
    :open(:td, []),
    :outlook_end,
    :open(:table, wide_table_attributes + [style(styles.sheet())]),
    :line_end,
  ]
}

pub fn frame_end() -> List<Token> {
  claim said(result) == []
  claim pictured(result) == []

  table_end: List<Token> = [:close(:td), :close(:tr), :close(:table)]
  [Token.close(:table)]
    + for_outlook(table_end)
    + table_end
    + [:close(:body), :close(:html), :line_end]
}

// One row of the sheet, on a line of its own.
pub fn row(cell: Cell, look: Look) -> List<Token> {
  claim said(result) == said_by_nodes(cell.children)
  claim pictured(result) == pictured_by_nodes(cell.children)

  table_row("{padding_of(cell)};{look.row()}", nodes_tokens(cell.children, look)) + [:line_end]
}

fn nodes_tokens(nodes: [Node], look: Look) -> List<Token> {
  claim said(result) == said_by_nodes(nodes)
  claim pictured(result) == pictured_by_nodes(nodes)

  nodes.flat_map(node => node_tokens(node, look))
}

fn node_tokens(node: Node, look: Look) -> List<Token> {
  claim said(result) == said_by_node(node)
  claim pictured(result) == pictured_by_node(node)

  match node {
    :items(block) => block_tokens(block, look)
    :wrapper(cells) => element(:table, wide_table_attributes, cells_tokens(cells, look))
    :lanes(lanes) => outlook_table(lanes_tokens(lanes, look))
  }
}

fn cells_tokens(cells: [Cell], look: Look) -> List<Token> {
  claim said(result) == cells.flat_map(cell => cell.children.flat_map(it => said_by_node(it)))
  claim pictured(result)
    == cells.flat_map(cell => cell.children.flat_map(it => pictured_by_node(it)))

  var all = List<Token>()
  for cell in cells {
    all += table_row(look.nested_cell(padding_of(cell)), nodes_tokens(cell.children, look))
  }

  all
}

fn lanes_tokens(lanes: [Lane], look: Look) -> List<Token> {
  claim said(result) == lanes.flat_map(lane => lane.children.flat_map(it => said_by_node(it)))
  claim pictured(result)
    == lanes.flat_map(lane => lane.children.flat_map(it => pictured_by_node(it)))

  var all = List<Token>()
  for lane in lanes {
    all += lane_tokens(lane, Look { ..look, column_percent: lane.percent })
  }

  all
}

// Outlook can't put divs side by side, so it alone gets a table with a cell around each.
fn lane_tokens(lane: Lane, look: Look) -> List<Token> {
  claim said(result) == said_by_nodes(lane.children)
  claim pictured(result) == pictured_by_nodes(lane.children)

  for_outlook([:open(:td, [attribute(:width, "{lane.percent}%"), attribute(:valign, "top")])])
    + element(:div, [style(styles.lane(lane.percent))], nodes_tokens(lane.children, look))
    + for_outlook([:close(:td)])
}

fn outlook_table(lanes: [Token]) -> List<Token> {
  claim said(result) == said(lanes)
  claim pictured(result) == pictured(lanes)

  for_outlook([:open(:table, wide_table_attributes), :open(:tr, [])])
    + lanes
    + for_outlook([:close(:tr), :close(:table)])
}

fn block_tokens(block: [Item], look: Look) -> List<Token> {
  claim said(result) == said_by(block)
  claim pictured(result) == pictured_by(block)

  var all = List<Token>()
  for index, item in block {
    all += match item.image {
      some(image) => picture_tokens(image, item.phrases.first(), look)
      none => item_tokens(item, gap_above(block, index), look)
    }
  }

  is_list = block.any(item => item.role is :bullet)
  if is_list { element(:ul, [style(look.list())], all) } else { all }
}

fn gap_above(block: [Item], index: Size) -> Int {
  if index == 0 { return 0 }
  if block[index - 1].image is not none { return caption_gap }
  if block[index].is_tight { 0 } else { paragraph_gap }
}

// Outlook goes by the width in pixels, and not the style's. The paragraph has no line height, since
// Outlook can crop a picture to that.
fn picture_tokens(image: Image, description: Phrase?, look: Look) -> List<Token> {
  claim said(result) == if description is some(phrase) { [wording_of(phrase)] } else { [] }
  claim pictured(result) == [image.source]

  pixels = layout.text_width(styles.sheet_width, look.column_percent) * image.width.percent / 100
  figure = Figure {
    source: image.source,
    description: description.map(wording_of),
    attributes: [attribute(:width, "{pixels}"), style(look.picture(image.width))],
  }

  element(:p, [style("margin:0")], [:picture(figure, look.link(:paragraph))])
}

fn item_tokens(item: Item, gap: Int, look: Look) -> List<Token> {
  claim said(result) == said_by_item(item)
  claim pictured(result) == []

  words = phrases_tokens(item.phrases, look.link(item.role))
  if item.role is :button {
    return button(words, item.phrases.any(it => it.link is not none), look)
  }

  margin: Text = if gap == 0 { "0" } else { "{gap}px 0 0" }
  element(tag_for(item.role), [style("margin:{margin};{look.item(item.role)}")], words)
}

table tag_for(role: Role) -> Tag {
  :title      => :h1
  :heading    => :h2
  :subheading => :h3
  :bullet     => :li
  :rule       => :div
  else        => :p
}

// The padding is the link's, so that all of the button can be pressed. Outlook only pads cells.
fn button(words: [Token], is_linked: Bool, look: Look) -> List<Token> {
  claim said(result) == said(words)
  claim pictured(result) == pictured(words)

  padding = if is_linked { "mso-padding-alt" } else { "padding" }
  alignment: List<Attribute> = if look.is_centered { [attribute(:align, "center")] } else { [] }
  cell_style = "{look.item(:button)};{padding}:{styles.button_padding}"
  element(:table, table_attributes + alignment, table_row(cell_style, words))
}

fn phrases_tokens(phrases: [Phrase], link_style: Str) -> List<Token> {
  claim said(result) == phrases.map(wording_of)
  claim pictured(result) == []

  var all = List<Token>()
  for phrase in phrases { all += phrase_tokens(phrase, link_style) }

  all
}

fn phrase_tokens(phrase: Phrase, link_style: Str) -> List<Token> {
  claim said(result) == [wording_of(phrase)]
  claim pictured(result) == []

  words: List<Token> = [:wording(wording_of(phrase), link_style)]
  if phrase.is_bold { element(:b, [], words) } else { words }
}

fn table_row(cell_style: Str, inside: [Token]) -> List<Token> {
  claim said(result) == said(inside)
  claim pictured(result) == pictured(inside)

  element(:tr, [], element(:td, [style(cell_style)], inside))
}

fn element(tag: Tag, attributes: [Attribute], inside: [Token]) -> List<Token> {
  claim said(result) == said(inside)
  claim pictured(result) == pictured(inside)

  [Token.open(tag, attributes)] + inside + [Token.close(tag)]
}

// No words or pictures are ever hidden from other mail programs.
fn for_outlook(inside: [Token]) -> List<Token> {
  proved require said(inside) == []
  proved require pictured(inside) == []
  claim said(result) == []
  claim pictured(result) == []

  [Token.outlook_start] + inside + [Token.outlook_end]
}

fn padding_of(cell: Cell) -> Text { "padding:{cell.padding.vertical}px {cell.padding.sides}px" }

fn style(value: Str) -> Attribute { attribute(:style, value) }

fn attribute(name: Name, value: Str) -> Attribute { Attribute { name, value } }
