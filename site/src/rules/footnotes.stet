// Prints the plain edition, with a number after each link and the addresses listed at the end.
import ./address { Address }
import ./edition { Piece }
import ./plain { Part, Section }
import ./words { first_break, next_break }

pub data Footnote { row: Int, address: Address }

// The text of each section, and then a line for each footnote.
pub fn print(sections: [Section]) -> List<Piece> {
  claim is_printout(result, sections)

  var pieces = List<Piece>(), notes = List<Footnote>()
  for index, section in sections {
    invariant notes == sections[..index].flat_map(notes_of) and pieces.size == index
    invariant every done, piece in pieces { is_body(piece, sections, done) }

    pieces.push(Piece { rows: [section.row], text: print_section(section, edit notes) })
  }

  pieces + List.filled_by(notes.size, index => Piece {
    rows: [notes[index].row],
    text: "[{index + 1}] {notes[index].address.text}\n",
  })
}

fn print_section(section: Section, edit notes: List<Footnote>) -> Text {
  claim notes == old notes + notes_of(section)
  claim is_numbered(result, section.parts, old notes.size)

  links_before = notes.size
  var text = List<Char>(), ends = List<Int>()
  for index, part in section.parts {
    invariant text == unnumbered(section.parts[..index])
    invariant ends == link_ends(section.parts[..index])

    match part {
      :ornament(ornament) => text += ornament.char_list()
      :wording(wording) => {
        text += wording.words.char_list()
        if wording.link is some(address) {
          notes.push(Footnote { row: section.row, address })
          ends.push(text.size)
        }
      }
    }
  }

  add_numbers(text, ends, links_before)
}

// If a link ends inside a word, its number waits for the word's end.
fn add_numbers(text: [Char], ends: [Int], links_before: Size) -> Text {
  proved require are_in_order(ends, text.size)
  claim utf8_chars(result.bytes) == with_numbers(text, ends, links_before, text.size)

  var printed = "", done = 0
  for index, end in ends {
    invariant done == if index == 0 { 0 } else { first_break(text, ends[index - 1]) }
    invariant utf8_chars(printed.bytes) == with_numbers(text, ends[..index], links_before, done)

    place = next_break(text, max(end, done))
    prove place == first_break(text, end)
    printed.add(Text.from_chars(text[done..place]))
    printed.add(" [{links_before + index + 1}]")
    done = place
  }

  printed + Text.from_chars(text[done..])
}

// The rest of this file says what a printout is, for the claims. The nth link is marked [n], and
// the nth footnote is its address.
pub spec fn is_printout(pieces: [Piece], sections: [Section]) -> Bool {
  notes = sections.flat_map(notes_of)
  pieces.size == sections.size + notes.size
    and every index in 0..sections.size { is_body(pieces[index], sections, index) }
    and every index, note in notes {
      piece = pieces[sections.size + index]
      piece.rows == [note.row] and piece.text == "[{index + 1}] {note.address.text}\n"
    }
}

spec fn is_body(piece: Piece, sections: [Section], index: Int) -> Bool {
  require 0 <= index < sections.size

  links_before = sections[..index].flat_map(notes_of).size
  piece.rows == [sections[index].row]
    and is_numbered(piece.text, sections[index].parts, links_before)
}

spec fn is_numbered(printed: Str, parts: [Part], links_before: Int) -> Bool {
  text = unnumbered(parts)
  utf8_chars(printed.bytes) == with_numbers(text, link_ends(parts), links_before, text.size)
}

// The text as far as `to`, with each link's number at the first place that doesn't split a word.
spec fn with_numbers(text: [Char], ends: [Int], links_before: Int, to: Int) -> List<Int> {
  end = ends.last() else return codes(text, 0, to)
  place = first_break(text, end)
  with_numbers(text, ends[..ends.size - 1], links_before, place)
    + utf8_chars(" [{links_before + ends.size}]".bytes)
    + codes(text, place, to)
}

spec fn codes(text: [Char], from: Int, to: Int) -> List<Int> {
  if 0 <= from <= to <= text.size { text[from..to].map(it => Int(u32(it))) } else { [] }
}

spec fn unnumbered(parts: [Part]) -> List<Char> {
  parts.flat_map(part => match part {
    :ornament(ornament) => ornament.char_list()
    :wording(wording) => wording.words.char_list()
  })
}

spec fn link_ends(parts: [Part]) -> List<Int> {
  claim are_in_order(result, unnumbered(parts).size)

  last = parts.last() else return []
  earlier = link_ends(parts[..parts.size - 1])
  if is_link(last) { earlier + [unnumbered(parts).size] } else { earlier }
}

spec fn are_in_order(ends: [Int], size: Int) -> Bool {
  every index, end in ends { 0 <= end <= size and (index == 0 or ends[index - 1] <= end) }
}

spec fn is_link(part: Part) -> Bool { part is :wording(wording) and wording.link is not none }

spec fn notes_of(section: Section) -> List<Footnote> { notes_in(section.parts, section.row) }

spec fn notes_in(parts: [Part], row: Int) -> List<Footnote> {
  require Int.min_value() <= row <= Int.max_value()

  parts.flat_map(part => if part is :wording(wording) and wording.link is some(address) {
    [Footnote { row, address }]
  } else {
    []
  })
}
