// The things that a newsletter is made of, as they were typed.
import json { Json }
import ./ids { lowest_unused }
import ./prose { Prose }

// A label is a small line above a title, such as a date.
pub data Heading { label: Text = "", title: Text = "", is_large: Bool = false }
pub data Story { label: Text = "", title: Text = "", body: Prose = Prose() }
pub data Quote { words: Text = "", speaker: Text = "" }
pub data Button { label: Text = "", address: Text = "" }
pub data Unsubscribe { reason: Prose = Prose(), label: Text = "", address: Text = "" }

// How much a picture takes of the width that text has.
pub table Width | label: Str | percent: Int {
  full          | "Full"     | 100
  half          | "Half"     | 50
  quarter       | "Quarter"  | 25
}

pub data Picture {
  address: Text = "",
  description: Text = "",
  link: Text = "",
  caption: Prose = Prose(),
  width: Width = :full,
}

pub type Block =
  | heading(Heading)
  | story(Story)
  | list(Prose)
  | quote(Quote)
  | button(Button)
  | divider
  | picture(Picture)

// A block in a column. Its id is unique within its row.
pub data Entry { key id: Int, block: Block }

pub table Split | label: Str   | percents: List<Int> {
  halves        | "Two equal"  | [50, 50]
  wide_left     | "Wide left"  | [64, 36]
  wide_right    | "Wide right" | [36, 64]
  thirds        | "Three"      | [33, 34, 33]
}

pub type Columns { pub readonly split: Split, pub readonly stacks: List<List<Entry>> }
  where stacks.size == split.percents.size
  // If two blocks shared an id, typing in one would overwrite the other.
  // allow(slow-guard): A row has a few blocks.
  claim every stack in @stacks {
    every i, a in stack {
      every j, b in stack { i == j or a.id != b.id }
    }
  }
  // allow(slow-guard): A row has a few blocks.
  claim every i, a in @stacks {
    every j, b in @stacks { i == j or share_no_id(a, b) }
  }

pub Columns is Json

spec fn share_no_id(left: [Entry], right: [Entry]) -> Bool {
  every a in left {
    every b in right { a.id != b.id }
  }
}

// Any column that isn't given starts empty.
pub fn Columns.new(split: Split, stacks: [List<Block>]) -> Columns {
  var all = Columns { split, stacks: split.percents.map(_ => []) }
  for column, stack in stacks {
    for block in stack { _ = all.add(column, block) }
  }

  all
}

// If there's no longer a third column, its blocks go to the foot of the second.
pub fn Columns.with_split(self, split: Split) -> Columns {
  claim result.split == split
  claim result.stacks.flat_map(stack => stack) == @stacks.flat_map(stack => stack)

  stacks: List<List<Entry>> = match (@stacks.size, split.percents.size) {
    (2, 3) => [@stacks[0], @stacks[1], []]
    (3, 2) => [@stacks[0], @stacks[1] + @stacks[2]]
    else => @stacks
  }

  Columns { split, stacks }
}

pub fn Columns.add(edit self, column: Size, block: Block) -> Int {
  require column < @stacks.size
  claim never panics

  taken = @stacks.flat_map(stack => stack.map(entry => entry.id))
  id = (taken.max() else 0).checked_add(1) else lowest_unused(taken)
  prove every stack in @stacks {
    every entry in stack { entry.id != id }
  }

  @stacks[column].push(Entry { id, block })
  id
}

pub fn Columns.replace(edit self, id: Int, block: Block) {
  @stacks =
    @stacks.map(stack => stack.map(it => if it.id == id { Entry { id, block } } else { it }))
}

pub fn Columns.remove(edit self, id: Int) {
  claim every stack in @stacks {
    every entry in stack { entry.id != id }
  }

  @stacks = @stacks.map(stack => stack.filter(entry => entry.id != id))
}

pub fn Columns.move(edit self, id: Int, column: Size, index: Size) {
  all = @stacks.flat_map(stack => stack)
  entry = all.first_where(it => it.id == id) else return
  @remove(id)
  @stacks[column].insert(min(index, @stacks[column].size), entry)
}
