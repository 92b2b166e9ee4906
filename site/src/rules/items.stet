// What a row says, line by line. Both editions are written from these items, and neither of them
// looks inside a block.
import ./address { Address }
import ./blocks { Block, Button, Entry, Picture, Unsubscribe, Width }
import ./letters { Letter }
import ./prose { Phrase, Prose, said_in }
import ./rows { Row, Tone }
import ./source { Source }
import ./typed

pub type Role =
  | label
  | title
  | heading
  | subheading
  | paragraph
  | bullet
  | quotation
  | small_print
  | button
  | rule

pub data Image { source: Source, width: Width }

// An item that `is_tight` sits directly under the one before it, with no blank line between them.
// One with an `image` shows that in place of its words, which are the description.
pub data Item {
  role: Role,
  phrases: List<Phrase> = [],
  is_tight: Bool = false,
  image: Image? = none,
} where image is none or phrases.size <= 1

pub fn Item.words(self) -> Text { @phrases.map(phrase => phrase.words).join("") }

// What the two editions have to agree on: some words, and where they lead.
pub data Wording { words: Text, link: Address? }

pub fn wording_of(phrase: Phrase) -> Wording { Wording { words: phrase.words, link: phrase.link } }

pub spec fn said_by_item(item: Item) -> List<Wording> { item.phrases.map(wording_of) }

pub spec fn said_by(items: [Item]) -> List<Wording> { items.flat_map(said_by_item) }

pub spec fn pictured_by(items: [Item]) -> List<Source> {
  items.flat_map(item => if item.image is some(image) { [image.source] } else { [] })
}

pub spec fn letters_of(said: [Wording]) -> List<Letter> {
  said.flat_map(wording => letters.in_words(wording.words, wording.link))
}

// One column of a row, with the items of each of its blocks.
pub data Column { percent: Int, blocks: List<List<Item>> }

pub fn Column.items(self) -> List<Item> { @blocks.flat_map(block => block) }

// A row that's ready to be written. A row of one block has one column.
pub data Band { row: Int, tone: Tone, is_centered: Bool, columns: List<Column> }

pub spec fn said_by_column(column: Column) -> List<Wording> {
  column.blocks.flat_map(block => said_by(block))
}

// Columns are read one after another, from the left.
pub spec fn said_by_band(band: Band) -> List<Wording> { band.columns.flat_map(said_by_column) }

pub spec fn pictured_by_column(column: Column) -> List<Source> {
  column.blocks.flat_map(block => pictured_by(block))
}

pub spec fn pictured_by_band(band: Band) -> List<Source> {
  band.columns.flat_map(pictured_by_column)
}

pub fn band_of(row: Row) -> Band {
  claim result.row == row.id and letters_of(said_by_band(result)) == typed.in_row(row)
  claim pictured_by_band(result) == typed.pictures_in_row(row)

  Band { row: row.id, tone: row.tone, is_centered: row.is_centered, columns: columns_of(row) }
}

pub fn columns_of(row: Row) -> List<Column> {
  claim letters_of(result.flat_map(said_by_column)) == typed.in_row(row)
  claim result.flat_map(pictured_by_column) == typed.pictures_in_row(row)

  match row.body {
    :single(block) => [Column { percent: 100, blocks: [block_items(block)] }]
    :unsubscribe(block) => [Column { percent: 100, blocks: [unsubscribe_items(block)] }]
    :columns(columns) => List.filled_by(
      columns.stacks.size,
      index => column_of(columns.stacks[index], columns.split.percents[index]),
    )
  }
}

fn column_of(stack: [Entry], percent: Int) -> Column {
  claim letters_of(said_by_column(result)) == typed.in_stack(stack)
  claim pictured_by_column(result) == typed.pictures_in_stack(stack)

  Column { percent, blocks: stack.map(entry => block_items(entry.block)) }
}

// A field that's left blank gives no item.
pub fn block_items(block: Block) -> List<Item> {
  claim letters_of(said_by(result)) == typed.in_block(block)
  claim pictured_by(result) == typed.pictures_in_block(block)

  match block {
    :heading(heading) => {
      labeled(heading.label, if heading.is_large { :title } else { :heading }, heading.title)
    }
    :story(story) => labeled(story.label, :subheading, story.title) + lines(:paragraph, story.body)
    :list(prose) => lines(:bullet, prose)
    :quote(quote) => lines(:quotation, Prose(quote.words)) + line(:label, quote.speaker)
    :button(button) => button_items(button)
    :divider => [Item { role: :rule }]
    :picture(picture) => picture_items(picture) + caption_items(picture.caption)
  }
}

pub fn button_items(button: Button) -> List<Item> {
  spec wanted = typed.in_field(button.label, Address.read(button.address))
  claim letters_of(said_by(result)) == wanted and result.is_empty() == (wanted.size == 0)
  claim pictured_by(result) == []

  line(:button, button.label, button.address)
}

// If there's no picture to show, its description is an ordinary paragraph.
fn picture_items(picture: Picture) -> List<Item> {
  claim said_by(result) == said_by(description_items(picture))
  claim pictured_by(result) == typed.pictures_in_block(:picture(picture))

  described = description_items(picture)
  source = Source.read(picture.address) else return described
  paragraph = described.first() else Item { role: :paragraph }
  [Item { ..paragraph, image: Image { source, width: picture.width } }]
}

pub fn description_items(picture: Picture) -> List<Item> {
  spec wanted = typed.in_field(picture.description, Address.read(picture.link))
  claim letters_of(said_by(result)) == wanted and result.is_empty() == (wanted.size == 0)

  line(:paragraph, picture.description, picture.link)
}

fn caption_items(caption: Prose) -> List<Item> {
  claim letters_of(said_by(result)) == typed.in_prose(caption)
  claim pictured_by(result) == []

  all = lines(:small_print, caption)
  if all.is_empty() { [] } else { [Item { ..all[0], is_tight: true }] + all[1..] }
}

// Blanking the link's words mustn't take away the reader's way out.
fn unsubscribe_items(block: Unsubscribe) -> List<Item> {
  claim letters_of(said_by(result)) == typed.in_unsubscribe(block)

  worded = line(:small_print, block.label, block.address)
  way_out = if worded.is_empty() {
    line(:small_print, "Unsubscribe", block.address)
  } else {
    worded
  }

  lines(:small_print, block.reason) + way_out
}

fn labeled(label: Str, role: Role, title: Str) -> List<Item> {
  claim letters_of(said_by(result)) == typed.in_field(label, none) + typed.in_field(title, none)
  claim pictured_by(result) == []

  above = line(:label, label)
  above + line(role, title).map(item => Item { ..item, is_tight: not above.is_empty() })
}

fn line(role: Role, text: Str, address: Str = "") -> List<Item> {
  spec wanted = typed.in_field(text, Address.read(address))
  claim letters_of(said_by(result)) == wanted and result.is_empty() == (wanted.size == 0)

  phrase = Phrase(text.trim(), address)
  if phrase.words.is_blank() { [] } else { [Item { role, phrases: [phrase] }] }
}

fn lines(role: Role, prose: Prose) -> List<Item> {
  claim letters_of(said_by(result)) == typed.in_prose(prose)
  claim pictured_by(result) == []

  var items = List<Item>(), is_tight = false
  all = prose.lines()
  for index, phrases in all {
    invariant letters_of(said_by(items)) == all[..index].flat_map(it => said_in(it))

    proof wordings_keep_letters(phrases)
    if not phrases.is_empty() { items.push(Item { role, phrases, is_tight }) }
    is_tight = not phrases.is_empty()
  }

  proof flat_map_same(
    all,
    it => said_in(it),
    letters.lines_of(letters.typed_in(prose)),
    it => letters.unless_blank(it),
  )
  items
}

proof fn wordings_keep_letters(phrases: [Phrase]) {
  claim letters_of(phrases.map(wording_of)) == said_in(phrases)

  if phrases.size > 0 { wordings_keep_letters(phrases[1..]) }
}
