// Prints the plain edition, with a number after each link and the addresses listed at the end.
import ./address { Address }
import ./edition { Piece }
import ./plain { Part, Section }

pub data Footnote { row: Int, address: Address }

// The text of each section, and then a line for each footnote.
pub fn print(sections: [Section]) -> List<Piece> {
  claim is_printout(result, sections)

  var pieces = List<Piece>(), notes = List<Footnote>()
  for index, section in sections {
    invariant notes == sections[..index].flat_map(notes_of) and pieces.size == index
    invariant every done, piece in pieces { is_body(piece, sections, done) }

    pieces.push(Piece { row: section.row, text: print_section(section, edit notes) })
  }

  pieces + List.filled_by(notes.size, index => Piece {
    row: notes[index].row,
    text: "[{index + 1}] {notes[index].address.text}\n",
  })
}

fn print_section(section: Section, edit notes: List<Footnote>) -> Text {
  claim notes == old notes + notes_of(section)
  claim result.bytes == numbered(section.parts, old notes.size)

  var text = ""
  for index, part in section.parts {
    invariant notes.size == old notes.size + section.parts[..index].count(is_link)

    match part {
      :ornament(ornament) => text.add(ornament)
      :wording(wording) => {
        text.add(wording.words)
        if wording.link is some(address) {
          notes.push(Footnote { row: section.row, address })
          text.add(" [{notes.size}]")
        }
      }
    }
  }

  text
}

// The rest of this file says what a printout is, for the claims. The nth link is marked [n], and
// the nth footnote is its address.
pub spec fn is_printout(pieces: [Piece], sections: [Section]) -> Bool {
  notes = sections.flat_map(notes_of)
  pieces.size == sections.size + notes.size
    and every index in 0..sections.size { is_body(pieces[index], sections, index) }
    and every index, note in notes {
      piece = pieces[sections.size + index]
      piece.row == note.row and piece.text == "[{index + 1}] {note.address.text}\n"
    }
}

spec fn is_body(piece: Piece, sections: [Section], index: Int) -> Bool {
  require 0 <= index < sections.size

  links_before = sections[..index].flat_map(notes_of).size
  piece.row == sections[index].row
    and piece.text.bytes == numbered(sections[index].parts, links_before)
}

spec fn numbered(parts: [Part], links_before: Int) -> [u8] {
  last = parts.last() else return []
  earlier = numbered(parts[..parts.size - 1], links_before)
  match last {
    :ornament(ornament) => earlier + ornament.bytes
    :wording(wording) if wording.link is none => earlier + wording.words.bytes
    :wording(wording) => earlier + "{wording.words} [{links_before + parts.count(is_link)}]".bytes
  }
}

spec fn is_link(part: Part) -> Bool { part is :wording(wording) and wording.link is not none }

spec fn notes_of(section: Section) -> List<Footnote> { notes_in(section.parts, section.row) }

spec fn notes_in(parts: [Part], row: Int) -> List<Footnote> {
  require Int.min_value() <= row <= Int.max_value()

  parts.flat_map(part => if part is :wording(wording) and wording.link is some(address) {
    [Footnote { row, address }]
  } else {
    []
  })
}
