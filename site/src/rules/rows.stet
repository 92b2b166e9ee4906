// A newsletter's rows, from top to bottom.
import json { Json }
import ./blocks { Block, Columns, Unsubscribe }
import ./ids { lowest_unused }

pub table Tone | label: Str {
  plain        | "White"
  tinted       | "Tinted"
  solid        | "Solid"
}

pub type Body = single(Block) | columns(Columns) | unsubscribe(Unsubscribe)

pub data Row { key id: Int = 0, body: Body, tone: Tone = :plain, is_centered: Bool = false }

pub fn Row.is_unsubscribe(self) -> Bool { @body is :unsubscribe(_) }

pub type Rows { pub readonly all: List<Row>, next_id: Int }
  // The unsubscribe block can be moved and reworded, but never lost or doubled.
  claim @all.count(row => row.is_unsubscribe()) == 1
  claim every row in @all { row.id < @next_id }
  // allow(slow-guard): A newsletter has a few dozen rows.
  claim every i, a in @all {
    every j, b in @all { i == j or a.id != b.id }
  }

pub Rows is Json

pub fn Rows.new(unsubscribe: Unsubscribe) -> Rows {
  row = Row { id: 1, body: :unsubscribe(unsubscribe), tone: :tinted, is_centered: true }
  Rows { all: [row], next_id: 2 }
}

pub fn Rows.position(self, id: Int) -> Size? { @all.find_where(row => row.id == id) }

pub fn Rows.unsubscribe_position(self) -> Size {
  claim result < @all.size and @all[result].is_unsubscribe()

  @all.find_where(row => row.is_unsubscribe()) else panic("there's always an unsubscribe row")
}

pub fn Rows.unsubscribe_id(self) -> Int {
  claim every row in @all { row.is_unsubscribe() == (row.id == result) }

  @all[@unsubscribe_position()].id
}

// Adds a copy of the row, and returns the copy's id. A second unsubscribe row is refused.
pub fn Rows.insert(edit self, position: Size, row: Row) -> ignorable Int? {
  require position <= @all.size
  claim never panics
  claim (result is none) == row.is_unsubscribe()
  claim if result is some(id) {
    @all == (old @all)[..position] + [Row { ..row, id }] + (old @all)[position..]
  }

  if row.is_unsubscribe() { return none }
  has_room = @next_id < Int.max_value()
  id = if has_room { @next_id } else { lowest_unused(@all.map(it => it.id)) }
  @all.insert(position, Row { ..row, id })
  if has_room { @next_id += 1 }
  id
}

// Replaces the row that has the same id.
pub fn Rows.replace(edit self, row: Row) {
  position = @position(row.id) else return
  if @all[position].is_unsubscribe() == row.is_unsubscribe() { @all[position] = row }
}

pub fn Rows.remove(edit self, id: Int) {
  position = @position(id) else return
  if not @all[position].is_unsubscribe() { _ = @all.remove(position) }
}

pub fn Rows.move(edit self, id: Int, to: Size) {
  claim is_permutation(@all, old @all)

  from = @position(id) else return
  row = @all.remove(from)
  @all.insert(min(to, @all.size), row)
}

// A new row goes below the chosen one, or else at the foot. If the unsubscribe row is last, it
// stays last.
pub fn Rows.place_for_new(self, chosen: Int?) -> Size {
  claim result <= @all.size

  foot = if @unsubscribe_position() == @all.size - 1 { @all.size - 1 } else { @all.size }
  position = @all.find_where(row => row.id == chosen) else return foot
  min(position + 1, foot)
}
