// Lays a row out as nested tables, since a cell's padding is the spacing that every mail program
// respects, and then merges the tables that aren't needed.
import ./items {
  Band, Column, Item, Wording, pictured_by, pictured_by_band, pictured_by_column, said_by,
  said_by_band, said_by_column,
}
import ./source { Source }

// In pixels.
pub data Padding { vertical: Int, sides: Int }

pub data Cell { padding: Padding, children: List<Node> }

// One of several columns that stand side by side.
pub data Lane { percent: Int, children: List<Node> }

// A wrapper is a table of one column, which is only there to pad what's in its cells.
pub type Node = items(List<Item>) | wrapper(List<Cell>) | lanes(List<Lane>)

const block_padding = Padding { vertical: 10, sides: 14 }
const row_sides = 18
const white_row_padding = Padding { vertical: 10, sides: row_sides }
const colored_row_padding = Padding { vertical: 20, sides: row_sides }

// How many whole pixels text has in a column, on a sheet of this width. Merging adds paddings up,
// so it doesn't change this.
pub fn text_width(sheet_width: Int, column_percent: Int) -> Int {
  (sheet_width - 2 * row_sides) * column_percent / 100 - 2 * block_padding.sides
}

pub spec fn said_by_nodes(nodes: [Node]) -> List<Wording> {
  nodes.flat_map(node => said_by_node(node))
}

pub spec fn said_by_node(node: Node) -> List<Wording> {
  match node {
    :items(block) => said_by(block)
    :wrapper(cells) => cells.flat_map(cell => cell.children.flat_map(it => said_by_node(it)))
    :lanes(lanes) => lanes.flat_map(lane => lane.children.flat_map(it => said_by_node(it)))
  }
}

pub spec fn pictured_by_nodes(nodes: [Node]) -> List<Source> {
  nodes.flat_map(node => pictured_by_node(node))
}

pub spec fn pictured_by_node(node: Node) -> List<Source> {
  match node {
    :items(block) => pictured_by(block)
    :wrapper(cells) => cells.flat_map(cell => cell.children.flat_map(it => pictured_by_node(it)))
    :lanes(lanes) => lanes.flat_map(lane => lane.children.flat_map(it => pictured_by_node(it)))
  }
}

// The row's own cell, in which each block has a wrapper to itself.
pub fn lay_out(band: Band) -> Cell {
  claim said_by_nodes(result.children) == said_by_band(band)
  claim pictured_by_nodes(result.children) == pictured_by_band(band)

  padding = if band.tone is :plain { white_row_padding } else { colored_row_padding }
  if band.columns is [only] { return Cell { padding, children: wrap_blocks(only) } }

  lanes =
    band.columns.map(column => Lane { percent: column.percent, children: wrap_blocks(column) })
  Cell { padding, children: [:lanes(lanes)] }
}

fn wrap_blocks(column: Column) -> List<Node> {
  claim said_by_nodes(result) == said_by_column(column)
  claim pictured_by_nodes(result) == pictured_by_column(column)

  column.blocks.flat_map(block => wrap_block(block))
}

fn wrap_block(block: [Item]) -> List<Node> {
  claim said_by_nodes(result) == said_by(block)
  claim pictured_by_nodes(result) == pictured_by(block)

  if block.is_empty() { return [] }
  [:wrapper([Cell { padding: block_padding, children: [:items(block)] }])]
}

pub fn merge(cell: Cell) -> Cell {
  claim said_by_nodes(result.children) == said_by_nodes(cell.children)
  claim pictured_by_nodes(result.children) == pictured_by_nodes(cell.children)

  absorb_only_child(Cell { ..cell, children: join_neighbors(cell.children) })
}

// A cell that holds nothing but one other cell takes that one's place, with the padding of both.
fn absorb_only_child(cell: Cell) -> Cell {
  claim said_by_nodes(result.children) == said_by_nodes(cell.children)
  claim pictured_by_nodes(result.children) == pictured_by_nodes(cell.children)

  [:wrapper([inner])] = cell.children else return cell
  padding = Padding {
    vertical: cell.padding.vertical + inner.padding.vertical,
    sides: cell.padding.sides + inner.padding.sides,
  }

  Cell { padding, children: inner.children }
}

fn merge_lanes(node: Node) -> Node {
  claim said_by_node(result) == said_by_node(node)
  claim pictured_by_node(result) == pictured_by_node(node)

  :lanes(lanes) = node else return node
  :lanes(lanes.map(lane => Lane { ..lane, children: join_neighbors(lane.children) }))
}

// Wrappers that follow one another become the rows of a single table.
fn join_neighbors(nodes: [Node]) -> List<Node> {
  claim said_by_nodes(result) == said_by_nodes(nodes)
  claim pictured_by_nodes(result) == pictured_by_nodes(nodes)

  var joined = List<Node>()
  for node in nodes { add_below(edit joined, merge_lanes(node)) }

  joined
}

fn add_below(edit nodes: List<Node>, node: Node) {
  claim said_by_nodes(nodes) == said_by_nodes(old nodes) + said_by_node(node)
  claim pictured_by_nodes(nodes) == pictured_by_nodes(old nodes) + pictured_by_node(node)

  if node is :wrapper(below) and nodes.last() is some(:wrapper(above)) {
    both = Node.wrapper(above + below)
    prove said_by_node(both) == said_by_node(:wrapper(above)) + said_by_node(node)
    prove pictured_by_node(both) == pictured_by_node(:wrapper(above)) + pictured_by_node(node)
    _ = nodes.pop()
    nodes.push(both)
  } else {
    nodes.push(node)
  }
}

pub fn count_wrappers(nodes: [Node]) -> Int {
  nodes.sum(node => match node {
    :items(_) => 0
    :wrapper(cells) => 1 + cells.sum(cell => count_wrappers(cell.children))
    :lanes(lanes) => lanes.sum(lane => count_wrappers(lane.children))
  })
}
