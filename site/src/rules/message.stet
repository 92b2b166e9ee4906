// Both editions of a newsletter. The claims here are the rules that the page promises to keep.
import ./edition { Edition, Piece, arrives }
import ./footnotes
import ./items { Band, band_of, letters_of }
import ./layout
import ./newsletter { Limit, Newsletter }
import ./plain { Section }
import ./reading
import ./styles { Look }
import ./tables
import ./tokens { Token }
import ./typed

// The tokens of one row, or of one end of the frame.
pub data Markup { rows: List<Int> = [], tokens: List<Token> }

// `markup` has the start of the frame, then the rows, and then its end. `sections` has the rows.
pub type Message {
  pub readonly html: Edition,
  pub readonly plain: Edition,
  pub readonly markup: List<Markup>,
  sections: List<Section>,
  unsubscribe_row: Int,
}
  // Row by row, the editions have the same words and links in the same order. The frame has none.
  claim @markup.size == @sections.size + 2
  claim every index, section in @sections { agree(@markup[index + 1], section) }
  claim tokens.said(@markup[0].tokens) == []
    and tokens.said(@markup[@sections.size + 1].tokens) == []
  // Nor has it any picture.
  claim tokens.pictured(@markup[0].tokens) == []
    and tokens.pictured(@markup[@sections.size + 1].tokens) == []
  claim @markup[0].rows == [] and @markup[@sections.size + 1].rows == []
  // The exports are those rows written out, and nothing else.
  claim @html.pieces.size == @markup.size
  claim every index, piece in @html.pieces { is_written_from(piece, @markup[index]) }
  claim footnotes.is_printout(@plain.pieces, @sections)
  claim any section in @sections { section.row == @unsubscribe_row }

spec fn agree(markup: Markup, section: Section) -> Bool {
  markup.rows == [section.row] and tokens.said(markup.tokens) == plain.said(section.parts)
}

// Reading the bytes as HTML finds just the words, links and pictures of the tokens, whatever was
// typed.
spec fn is_written_from(piece: Piece, markup: Markup) -> Bool {
  piece.rows == markup.rows
    and piece.text.bytes == tokens.written(markup.tokens)
    and reading.read(piece.text.bytes, :text) == markup.tokens.flat_map(reading.meaning)
}

// The export also reads back as a whole, so no row can change how a later one is read.
pub proof fn whole_export_reads_back(message: Message) {
  spec all = message.markup.flat_map(markup => markup.tokens)
  claim reading.read(message.html.text.bytes, :text) == all.flat_map(reading.meaning)

  pieces_join_up(message, message.markup.size)
  reading.reads_back(all)
}

proof fn pieces_join_up(message: Message, count: Size) {
  require count <= message.markup.size
  claim edition.joined(message.html.pieces[..count])
    == tokens.written(message.markup[..count].flat_map(markup => markup.tokens))

  if count > 0 { pieces_join_up(message, count - 1) }
}

pub fn compose(newsletter: Newsletter) -> Message {
  claim result.sections.map(section => section.row) == newsletter.rows.all.map(row => row.id)

  // In both editions, each row has just the letters that were typed in it, each with its own link.
  claim every index, row in newsletter.rows.all {
    letters_of(tokens.said(result.markup[index + 1].tokens)) == typed.in_row(row)
      and letters_of(plain.said(result.sections[index].parts)) == typed.in_row(row)
  }

  // Each row loads the pictures whose addresses were typed in it, and no others.
  claim every index, row in newsletter.rows.all {
    tokens.pictured(result.markup[index + 1].tokens) == typed.pictures_in_row(row)
  }

  claim every row in newsletter.rows.all {
    row.is_unsubscribe() == (row.id == result.unsubscribe_row)
  }

  var markup: List<Markup> = [Markup { tokens: tables.frame_start(newsletter.theme) }]
  var sections = List<Section>()
  for count, row in newsletter.rows.all {
    invariant sections.size == count and markup.size == count + 1

    // The editions agree on every row so far.
    invariant every index, section in sections {
      section.row == newsletter.rows.all[index].id and agree(markup[index + 1], section)
    }

    // And those rows say what was typed in them.
    invariant every index, section in sections {
      letters_of(plain.said(section.parts)) == typed.in_row(newsletter.rows.all[index])
    }

    // They load the pictures that were typed in them.
    invariant every index in 0..count {
      tokens.pictured(markup[index + 1].tokens) == typed.pictures_in_row(newsletter.rows.all[index])
    }

    band = band_of(row)
    markup.push(mark_up(band, newsletter))
    sections.push(plain.section(band))
  }

  markup.push(Markup { tokens: tables.frame_end() })
  Message {
    html: Edition(markup.map(write)),
    plain: Edition(footnotes.print(sections)),
    markup,
    sections,
    unsubscribe_row: newsletter.rows.unsubscribe_id(),
  }
}

fn mark_up(band: Band, newsletter: Newsletter) -> Markup {
  claim result.rows == [band.row] and tokens.said(result.tokens) == items.said_by_band(band)
  claim tokens.pictured(result.tokens) == items.pictured_by_band(band)

  nested = layout.lay_out(band)
  cell = if newsletter.merges_wrappers { layout.merge(nested) } else { nested }
  Markup { rows: [band.row], tokens: tables.row(cell, Look(newsletter.theme, band)) }
}

fn write(markup: Markup) -> Piece {
  claim is_written_from(result, markup)

  proof reading.reads_back(markup.tokens)
  Piece { rows: markup.rows, text: tokens.write(markup.tokens) }
}

// The start of the frame comes before the rows, in `markup` and in the HTML's pieces.
fn piece_of_row(position: Size) -> Size { position + 1 }

pub fn Message.row_count(self) -> Size { @sections.size }

pub fn Message.tokens_of_row(self, position: Size) -> [Token] {
  require position < @row_count()

  @markup[piece_of_row(position)].tokens
}

// How many bytes of the HTML come before this row.
pub fn Message.start_of_row(self, position: Size) -> Size {
  require position < @row_count()

  @html.start_of(piece_of_row(position))
}

// Something follows every row, if only the end of the frame.
pub fn Message.end_of_row(self, position: Size) -> Size {
  require position < @row_count()

  @html.start_of(piece_of_row(position) + 1)
}

pub fn Message.loses_unsubscribe(self, limit: Limit) -> Bool {
  // There's a warning unless a reader of either edition gets the whole unsubscribe block.
  claim result
    != (arrives(@html, @unsubscribe_row, limit) and arrives(@plain, @unsubscribe_row, limit))

  // In the HTML, the block is one row of the sheet.
  proof edition.uncut_rows_arrive(@html, @unsubscribe_row, limit)

  // In the plain text, its footnotes have to arrive too.
  proof edition.uncut_rows_arrive(@plain, @unsubscribe_row, limit)
  @html.cuts(@unsubscribe_row, limit) or @plain.cuts(@unsubscribe_row, limit)
}

// With no warning, a reader of the plain text can look up every link of the unsubscribe block, even
// if another row linked to that address first.
pub proof fn way_out_can_be_looked_up(message: Message, limit: Limit, section: Section) {
  require not message.loses_unsubscribe(limit)
  require message.sections.has(section) and section.row == message.unsubscribe_row
  claim every address in footnotes.addresses_in(section.parts) {
    line = footnotes.line_for(address, message.sections)
    any start in 0..=limit - line.size { appears_at(message.plain.text.bytes, line, start) }
  } by {
    footnotes.footnote_belongs_to_row(message.plain.pieces, message.sections, section, address)
  }
}
