// What a row says, line by line. Both editions are written from these items, and neither of them
// looks inside a block.
import ./address { Address }
import ./blocks { Block, Unsubscribe }
import ./prose { Phrase, Prose }
import ./rows { Row, Tone }

pub type Role =
  | label
  | title
  | heading
  | subheading
  | paragraph
  | bullet
  | quotation
  | small_print
  | button
  | rule

// An item that `is_tight` sits directly under the one before it, with no blank line between them.
pub data Item { role: Role, phrases: List<Phrase> = [], is_tight: Bool = false }

pub fn Item.words(self) -> Text { @phrases.map(phrase => phrase.words).join("") }

// What the two editions have to agree on: some words, and where they lead.
pub data Wording { words: Text, link: Address? }

pub fn wording_of(phrase: Phrase) -> Wording { Wording { words: phrase.words, link: phrase.link } }

pub spec fn said_by_item(item: Item) -> List<Wording> { item.phrases.map(wording_of) }

pub spec fn said_by(items: [Item]) -> List<Wording> { items.flat_map(said_by_item) }

// One column of a row, with the items of each of its blocks.
pub data Column { percent: Int, blocks: List<List<Item>> }

pub fn Column.items(self) -> List<Item> { @blocks.flat_map(block => block) }

// A row that's ready to be written. A row of one block has one column.
pub data Band { row: Int, tone: Tone, is_centered: Bool, columns: List<Column> }

pub spec fn said_by_column(column: Column) -> List<Wording> {
  column.blocks.flat_map(block => said_by(block))
}

// Columns are read one after another, from the left.
pub spec fn said_by_band(band: Band) -> List<Wording> { band.columns.flat_map(said_by_column) }

pub fn band_of(row: Row) -> Band {
  claim result.row == row.id

  Band { row: row.id, tone: row.tone, is_centered: row.is_centered, columns: columns_of(row) }
}

pub fn columns_of(row: Row) -> List<Column> {
  match row.body {
    :single(block) => [Column { percent: 100, blocks: [block_items(block)] }]
    :unsubscribe(block) => [Column { percent: 100, blocks: [unsubscribe_items(block)] }]
    :columns(columns) => List.filled_by(columns.stacks.size, index => Column {
      percent: columns.split.percents[index],
      blocks: columns.stacks[index].map(entry => block_items(entry.block)),
    })
  }
}

// A field that's left blank gives no item.
pub fn block_items(block: Block) -> List<Item> {
  match block {
    :heading(heading) => {
      labeled(heading.label, if heading.is_large { :title } else { :heading }, heading.title)
    }
    :story(story) => labeled(story.label, :subheading, story.title) + lines(:paragraph, story.body)
    :list(prose) => lines(:bullet, prose)
    :quote(quote) => lines(:quotation, Prose(quote.words)) + line(:label, quote.speaker)
    :button(button) => line(:button, button.label, button.address)
    :divider => [Item { role: :rule }]
  }
}

// Blanking the link's words mustn't take away the reader's way out.
fn unsubscribe_items(block: Unsubscribe) -> List<Item> {
  label = if Phrase(block.label).words.is_blank() { "Unsubscribe" } else { block.label }
  lines(:small_print, block.reason) + line(:small_print, label, block.address)
}

fn labeled(label: Str, role: Role, title: Str) -> List<Item> {
  above = line(:label, label)
  above + line(role, title).map(item => Item { ..item, is_tight: not above.is_empty() })
}

fn line(role: Role, typed: Str, address: Str = "") -> List<Item> {
  phrase = Phrase(typed.trim(), address)
  if phrase.words.is_blank() { [] } else { [Item { role, phrases: [phrase] }] }
}

fn lines(role: Role, prose: Prose) -> List<Item> {
  var items = List<Item>(), is_tight = false
  for phrases in prose.lines() {
    if not phrases.is_empty() { items.push(Item { role, phrases, is_tight }) }
    is_tight = not phrases.is_empty()
  }

  items
}
