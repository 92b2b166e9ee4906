// Writes the plain-text edition. Lines aren't wrapped, so that they fit any screen.
import ./items {
  Band, Column, Item, Role, Wording, said_by, said_by_band, said_by_column, said_by_item,
  wording_of,
}

// Spacing, bullets, brackets and underlines, which can't hold a word or a number.
type Ornament = Text
  where every byte in it.bytes { byte is ' ' | '\n' | '=' | '-' | '*' | '>' | '(' | ')' }

pub type Part = wording(Wording) | ornament(Ornament)

pub data Section { row: Int, parts: List<Part> }

pub spec fn said(parts: [Part]) -> List<Wording> {
  parts.flat_map(part => if part is :wording(wording) { [wording] } else { [] })
}

pub fn section(band: Band) -> Section {
  claim result.row == band.row and said(result.parts) == said_by_band(band)

  Section { row: band.row, parts: band.columns.flat_map(column_parts) }
}

fn column_parts(column: Column) -> List<Part> {
  claim said(result) == said_by_column(column)

  column.blocks.flat_map(block => block_parts(block))
}

fn block_parts(block: [Item]) -> List<Part> {
  claim said(result) == said_by(block)

  var parts = List<Part>()
  for index, item in block {
    is_followed_closely = block.get(index + 1)?.is_tight else false
    parts += item_parts(item, if is_followed_closely { "\n" } else { "\n\n" })
  }

  parts
}

fn item_parts(item: Item, ending: Ornament) -> List<Part> {
  claim said(result) == said_by_item(item)

  words = item.phrases.map(phrase => Part.wording(wording_of(phrase)))
  if item.image is none {
    return [Part.ornament(opening(item.role))]
      + words
      + [Part.ornament(underline(item)), Part.ornament(ending)]
  }

  // A picture with no description is decoration, and gets no line.
  if words.is_empty() { return [] }
  [Part.ornament("(")] + words + [Part.ornament(")"), Part.ornament(ending)]
}

table opening(role: Role) -> Str {
  :bullet    => "* "
  :quotation => "> "
  :rule      => "* * *"
  else       => ""
}

const longest_underline = 60

fn underline(item: Item) -> Ornament {
  width = min(item.words().char_count(), longest_underline)
  match item.role {
    :title | :heading => "\n" + "=".repeat(width)
    :subheading => "\n" + "-".repeat(width)
    else => ""
  }
}
