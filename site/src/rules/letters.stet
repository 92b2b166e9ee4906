// What it means for words to say what was typed, letter by letter. This is only for the claims, and
// none of it is built into the page.
import ./address { Address }
import ./prose { Prose }

// One character, and where a click on it leads.
pub spec data Letter { code: Int, link: Address? }

pub spec fn spelled(words: Str, link: Address?) -> List<Letter> {
  utf8_chars(words.bytes).map(code => Letter { code, link })
}

// What a reader finds in some words. It makes no difference whether a space is linked.
pub spec fn in_words(words: Str, link: Address?) -> List<Letter> {
  spelled(words, link).map(unlinked_if_blank)
}

spec fn unlinked_if_blank(letter: Letter) -> Letter {
  if is_blank_char(letter.code) { Letter { code: letter.code, link: none } } else { letter }
}

// What a reader should find for a letter that was typed. A control character becomes a space.
pub spec fn shown(typed: Letter) -> Letter {
  unlinked_if_blank(Letter { code: max(typed.code, 32), link: typed.link })
}

pub spec fn unless_blank(line: [Letter]) -> List<Letter> {
  if every letter in line { is_blank_char(letter.code) } { [] } else { line }
}

// Each character of a text, with the address of the link that's over it.
pub spec fn typed_in(prose: Prose) -> List<Letter> {
  codes = utf8_chars(prose.text.bytes)
  range_list(0, codes.size)
    .map(at => Letter { code: codes.get(at) else 0, link: link_at(prose, at) })
}

pub spec fn link_at(prose: Prose, at: Int) -> Address? {
  index = prose.links.find_where(link => link.over.from <= at < link.over.to) else return none
  Address.read(prose.links[index].address)
}

// What's shown between the line ends.
pub spec fn lines_of(typed: [Letter]) -> List<List<Letter>> {
  claim result.size > 0

  last = typed.last() else return [[]]
  earlier = lines_of(typed[..typed.size - 1])
  if last.code == '\n' { earlier + [[]] } else { continued(earlier, [shown(last)]) }
}

pub spec fn continued(lines: [List<Letter>], more: [Letter]) -> List<List<Letter>> {
  require lines.size > 0

  lines[..lines.size - 1] + [lines[lines.size - 1] + more]
}

pub proof fn stays_on_its_line(typed: [Letter], more: [Letter]) {
  require every letter in more { letter.code != '\n' }
  claim lines_of(typed + more) == continued(lines_of(typed), more.map(shown))

  if more.size > 0 { stays_on_its_line(typed, more[..more.size - 1]) }
}

pub proof fn ascii_is_a_byte(text: [u8], ascii: Ascii) {
  decreases text.size
  claim text.has(ascii) or every code in utf8_chars(text) { code != ascii }

  if text.size > 0 and utf8_whole(text, 0) { ascii_is_a_byte(text[utf8_width(text[0])..], ascii) }
}
