// Prints the plain edition, with a number after each link and each address listed once at the end.
import ./address { Address }
import ./edition { Piece }
import ./plain { Part, Section }
import ./words { end_before_spaces, first_break, next_break, visible_end }

// Each address, in the order of its first link, with the row of each link to it.
type Footnotes = Map<Address, List<Int>>

// The text of each section, and then a line for each footnote.
pub fn print(sections: [Section]) -> List<Piece> {
  claim is_printout(result, sections)

  footnotes = gather(sections)
  var bodies = List<Piece>()
  for count, section in sections {
    invariant bodies.size == count
    invariant every index, piece in bodies { is_body(piece, sections[index], footnotes.keys()) }

    proof links_are_listed(sections, count)
    bodies.push(Piece { rows: [section.row], text: print_section(section, footnotes) })
  }

  bodies + List.filled_by(footnotes.size, index => Piece {
    rows: footnotes.value_at(index),
    text: "[{index + 1}] {footnotes.key_at(index).text}\n",
  })
}

fn gather(sections: [Section]) -> Footnotes {
  claim are_footnotes_of(result, links_in(sections))

  var footnotes = Footnotes()
  for count, section in sections {
    invariant are_footnotes_of(footnotes, links_in(sections[..count]))

    for index, part in section.parts {
      invariant are_footnotes_of(
        footnotes,
        links_in(sections[..count]) + links_among(section.parts[..index], section.row),
      )

      if part is :wording(wording) and wording.link is some(address) {
        footnotes.get_or_insert(address, []).push(section.row)
      }
    }
  }

  footnotes
}

fn print_section(section: Section, footnotes: Footnotes) -> Text {
  proved require every address in addresses_in(section.parts) { footnotes.has(address) }
  claim is_numbered(result, section.parts, footnotes.keys())

  var text = List<Char>(), ends = List<Int>(), numbers = List<Int>()
  for index, part in section.parts {
    invariant text == unnumbered(section.parts[..index])
    invariant ends == link_ends(section.parts[..index])
    invariant numbers
      == addresses_in(section.parts[..index]).map(it => number_of(it, footnotes.keys()))

    match part {
      :ornament(ornament) => text += ornament.char_list()
      :wording(wording) => {
        characters = wording.words.char_list()
        if wording.link is some(address) {
          position = footnotes.position(address) else panic("every address has been gathered")
          numbers.push(position + 1)
          ends.push(text.size + end_before_spaces(characters))
        }

        text += characters
      }
    }
  }

  add_numbers(text, ends, numbers)
}

// If a link ends inside a word, its number waits for the word's end.
fn add_numbers(text: [Char], ends: [Int], numbers: [Int]) -> Text {
  proved require are_in_order(ends, text.size) and numbers.size == ends.size
  claim utf8_chars(result.bytes) == with_numbers(text, ends, numbers, text.size)

  var printed = "", done = 0
  for index, end in ends {
    invariant done == if index == 0 { 0 } else { first_break(text, ends[index - 1]) }
    invariant utf8_chars(printed.bytes) == with_numbers(text, ends[..index], numbers, done)

    place = next_break(text, max(end, done))
    prove place == first_break(text, end)
    printed.add(Text.from_chars(text[done..place]))
    printed.add(" [{numbers[index]}]")
    done = place
  }

  printed + Text.from_chars(text[done..])
}

// The rest of this file says what a printout is, for the claims. The nth footnote is the nth
// address to be linked, and each link to that address is marked [n].
pub spec fn is_printout(pieces: [Piece], sections: [Section]) -> Bool {
  links = links_in(sections)
  listed = listed_for(links)
  pieces.size == sections.size + listed.size
    and every index, section in sections { is_body(pieces[index], section, listed) }
    and every index, address in listed {
      piece = pieces[sections.size + index]
      piece.rows == rows_linking_to(address, links)
        and piece.text == "[{index + 1}] {address.text}\n"
    }
}

// The footnote that a reader looks for, going by the number after a link to this address.
pub spec fn line_for(address: Address, sections: [Section]) -> [u8] {
  "[{number_of(address, listed_for(links_in(sections)))}] {address.text}\n".bytes
}

spec fn is_body(piece: Piece, section: Section, listed: [Address]) -> Bool {
  piece.rows == [section.row] and is_numbered(piece.text, section.parts, listed)
}

spec data Link { row: Int, address: Address }

spec fn links_in(sections: [Section]) -> List<Link> {
  sections.flat_map(section => links_among(section.parts, section.row))
}

spec fn links_among(parts: [Part], row: Int) -> List<Link> {
  addresses_in(parts).map(address => Link { row, address })
}

// The links' addresses, without any that has come before.
spec fn listed_for(links: [Link]) -> List<Address> {
  claim every link in links { result.has(link.address) }
  claim every address in result {
    any link in links { link.address == address }
  }

  claim result.all_distinct(address => address.text)

  last = links.last() else return []
  earlier = listed_for(links[..links.size - 1])
  if earlier.has(last.address) { earlier } else { earlier + [last.address] }
}

spec fn rows_linking_to(address: Address, links: [Link]) -> List<Int> {
  links.filter(link => link.address == address).map(link => link.row)
}

spec fn are_footnotes_of(footnotes: Footnotes, links: [Link]) -> Bool {
  footnotes.keys() == listed_for(links) and every address: Address {
    (footnotes.get(address) else []) == rows_linking_to(address, links)
  }
}

spec fn is_numbered(printed: Str, parts: [Part], listed: [Address]) -> Bool {
  text = unnumbered(parts)
  numbers = addresses_in(parts).map(address => number_of(address, listed))
  utf8_chars(printed.bytes) == with_numbers(text, link_ends(parts), numbers, text.size)
}

spec fn number_of(address: Address, listed: [Address]) -> Int {
  if listed.find(address) is some(index) { index + 1 } else { 0 }
}

// The text as far as `to`, with each link's number at the first place that doesn't split a word.
spec fn with_numbers(text: [Char], ends: [Int], numbers: [Int], to: Int) -> List<Int> {
  require ends.size <= numbers.size

  end = ends.last() else return codes(text, 0, to)
  place = first_break(text, end)
  with_numbers(text, ends[..ends.size - 1], numbers, place)
    + utf8_chars(" [{numbers[ends.size - 1]}]".bytes)
    + codes(text, place, to)
}

spec fn codes(text: [Char], from: Int, to: Int) -> List<Int> {
  if 0 <= from <= to <= text.size { text[from..to].map(it => Int(u32(it))) } else { [] }
}

spec fn unnumbered(parts: [Part]) -> List<Char> {
  parts.flat_map(part => match part {
    :ornament(ornament) => ornament.char_list()
    :wording(wording) => wording.words.char_list()
  })
}

// The spaces at a link's end don't count, so its number comes before them.
spec fn link_ends(parts: [Part]) -> List<Int> {
  claim are_in_order(result, unnumbered(parts).size) and result.size == addresses_in(parts).size

  last = parts.last() else return []
  before = parts[..parts.size - 1]
  if last is :wording(wording) and wording.link is not none {
    link_ends(before) + [unnumbered(before).size + visible_end(wording.words.char_list())]
  } else {
    link_ends(before)
  }
}

spec fn are_in_order(ends: [Int], size: Int) -> Bool {
  every index, end in ends { 0 <= end <= size and (index == 0 or ends[index - 1] <= end) }
}

pub spec fn addresses_in(parts: [Part]) -> List<Address> {
  parts.flat_map(part => if part is :wording(wording) and wording.link is some(address) {
    [address]
  } else {
    []
  })
}

// What a reader of any printout can count on.
pub proof fn footnotes_match_links(sections: [Section]) {
  spec links = links_in(sections)
  spec listed = listed_for(links)

  // No address is listed twice, and no footnote is unused.
  claim listed.all_distinct(address => address.text)
  claim every number in 1..=listed.size {
    any link in links { number_of(link.address, listed) == number }
  }

  // The number after a link is that of the footnote with its address.
  claim every link in links {
    listed.get(number_of(link.address, listed) - 1) == link.address
  }

  // No number is shown until the one before it has been.
  claim every index, link in links {
    number = number_of(link.address, listed)
    number == 1
      or any earlier in links[..index] { number_of(earlier.address, listed) == number - 1 }
  } by {
    comes_in_turn(links, index)
  }
}

proof fn comes_in_turn(links: [Link], index: Int) {
  require 0 <= index < links.size

  spec listed = listed_for(links)
  spec number = number_of(links[index].address, listed)
  claim number == 1
    or any earlier in links[..index] { number_of(earlier.address, listed) == number - 1 }

  list_only_grows(links, index + 1)
  prove number == 1 or listed_for(links[..index])[number - 2] == listed[number - 2]
}

proof fn list_only_grows(links: [Link], count: Int) {
  require 0 <= count <= links.size
  claim listed_for(links[..count]).is_prefix_of(listed_for(links))

  if count < links.size { list_only_grows(links[..links.size - 1], count) }
}

pub proof fn footnote_belongs_to_row(
  pieces: [Piece],
  sections: [Section],
  section: Section,
  address: Address,
) {
  require is_printout(pieces, sections)
  require sections.has(section) and addresses_in(section.parts).has(address)
  claim any piece in pieces {
    piece.rows.has(section.row) and piece.text.bytes == line_for(address, sections)
  }

  links_are_listed(sections, sections.find(section) else 0)
  spec links = links_in(sections)
  spec at = sections.size + number_of(address, listed_for(links)) - 1
  prove rows_linking_to(address, links).has(section.row)
  prove pieces[at].rows.has(section.row) and pieces[at].text.bytes == line_for(address, sections)
}

proof fn links_are_listed(sections: [Section], index: Size) {
  require index < sections.size
  claim every address in addresses_in(sections[index].parts) {
    links_in(sections).has(Link { row: sections[index].row, address })
  }
}
