// The proof that typed text never becomes markup. It defines a small reader of HTML, which knows
// nothing of how the bytes were written, and shows that this finds exactly the words, links and
// pictures that went in. None of it is built into the page.
import ./address { Address }
import ./tokens {
  Attribute, Figure, Token, escaped, quoted, tagged, written, written_attribute, written_figure,
  written_token,
}

// A link is seen as the bytes of its address, then its words, and then its end. A picture is seen
// as the bytes of its source, and then its `alt` as words.
pub type Seen = letter(u8) | address(u8) | link_end | source(u8)

pub type Place = text | tag | address | source | alt

pub spec fn read(html: [u8], place: Place) -> List<Seen> {
  decreases html.size

  first = html.first() else return []
  if place is :tag {
    return read(html[1..], if first == '>' { :text } else { :tag })
  }

  if place is :source and html.starts_with("\" alt=\"") { return read(html[7..], :alt) }
  if place is not :text and first == '"' { return read(html[1..], :tag) }
  if place is :text and first == '<' {
    if html.starts_with("<a href=\"") { return read(html[9..], :address) }
    if html.starts_with("<img src=\"") { return read(html[10..], :source) }
    if html.starts_with("</a>") { return [Seen.link_end] + read(html[4..], :text) }
    return read(html[1..], :tag)
  }

  (byte, size) = first_character(html)
  [seen(byte, place)] + read(html[size..], place)
}

spec fn first_character(html: [u8]) -> (u8, Int) {
  require html.size > 0
  claim 1 <= result.1 <= html.size

  if html.starts_with("&amp;") { return ('&', 5) }
  if html.starts_with("&lt;") { return ('<', 4) }
  if html.starts_with("&gt;") { return ('>', 4) }
  if html.starts_with("&quot;") { return ('"', 6) }
  (html[0], 1)
}

spec fn seen(byte: u8, place: Place) -> Seen {
  match place {
    :address => :address(byte)
    :source => :source(byte)
    else => :letter(byte)
  }
}

spec fn spelled(text: [u8], place: Place) -> List<Seen> { text.map(byte => seen(byte, place)) }

// What a reader ought to find in a token. Line ends only come between tags, where they don't show.
pub spec fn meaning(token: Token) -> List<Seen> {
  match token {
    :wording(wording, _) => in_link(wording.link, spelled(wording.words.bytes, :text))
    :picture(figure, _) => {
      source = spelled(figure.source.text.bytes, :source)
      match figure.description {
        some(wording) => in_link(wording.link, source + spelled(wording.words.bytes, :alt))
        none => source
      }
    }
    :line_end => [Seen.letter('\n')]
    else => []
  }
}

spec fn in_link(link: Address?, inside: [Seen]) -> List<Seen> {
  address = link else return inside
  spelled(address.text.bytes, :address) + inside + [Seen.link_end]
}

pub proof fn reads_back(all: [Token]) {
  claim read(written(all), :text) == all.flat_map(meaning)

  if all.size > 0 {
    reads_back(all[1..])
    token_reads_back(all[0], written(all[1..]))
  }
}

proof fn token_reads_back(token: Token, rest: [u8]) {
  claim read(written_token(token) + rest, :text) == meaning(token) + read(rest, :text)

  match token {
    :doctype => tag_is_skipped("!doctype html".bytes, rest)
    :open(tag, attributes) => {
      tag_is_skipped(tag.name.bytes + attributes.flat_map(written_attribute), rest)
    }
    :close(tag) => tag_is_skipped("/".bytes + tag.name.bytes, rest)
    :wording(wording, style) => match wording.link {
      some(address) => link_reads_back(address.text.bytes, style.bytes, wording.words.bytes, rest)
      none => text_reads_back(wording.words.bytes, :text, rest)
    }
    :picture(figure, style) => match figure.link() {
      some(address) => {
        from_end = "</a>".bytes + rest
        link_start_reads_back(address.text.bytes, style.bytes, written_figure(figure) + from_end)
        figure_reads_back(figure, from_end)
      }
      none => figure_reads_back(figure, rest)
    }
    :outlook_start => tag_is_skipped("!--[if mso]".bytes, rest)
    :outlook_end => tag_is_skipped("![endif]--".bytes, rest)
    :line_end => {}
  }
}

proof fn link_reads_back(address: [u8], style: [u8], words: [u8], rest: [u8]) {
  claim read(
    tagged("a href=".bytes + quoted(address) + " style=".bytes + quoted(style))
      + escaped(words)
      + "</a>".bytes
      + rest,
    :text,
  ) == spelled(address, :address) + spelled(words, :text) + [Seen.link_end] + read(rest, :text)

  from_end = "</a>".bytes + rest
  text_reads_back(words, :text, from_end)
  link_start_reads_back(address, style, escaped(words) + from_end)
}

proof fn link_start_reads_back(address: [u8], style: [u8], rest: [u8]) {
  claim read(
    tagged("a href=".bytes + quoted(address) + " style=".bytes + quoted(style)) + rest,
    :text,
  ) == spelled(address, :address) + read(rest, :text)

  from_style = " style=".bytes + quoted(style) + ">".bytes + rest
  inside_is_skipped(" style=".bytes + quoted(style), rest)
  text_reads_back(address, :address, "\"".bytes + from_style)
}

proof fn figure_reads_back(figure: Figure, rest: [u8]) {
  claim read(written_figure(figure) + rest, :text)
    == spelled(figure.source.text.bytes, :source)
      + spelled(figure.alt().bytes, :alt)
      + read(rest, :text)

  others = figure.attributes.flat_map(written_attribute)
  from_others = others + ">".bytes + rest
  from_alt = escaped(figure.alt().bytes) + "\"".bytes + from_others
  inside_is_skipped(others, rest)
  text_reads_back(figure.alt().bytes, :alt, "\"".bytes + from_others)
  text_reads_back(figure.source.text.bytes, :source, "\" alt=\"".bytes + from_alt)
}

proof fn text_reads_back(text: [u8], place: Place, rest: [u8]) {
  require place is not :tag
  claim read(escaped(text) + rest, place) == spelled(text, place) + read(rest, place)

  if text.size > 0 {
    text_reads_back(text[1..], place, rest)
    byte_reads_back(text[0], place, escaped(text[1..]) + rest)
    prove escaped(text) == escaped([text[0]]) + escaped(text[1..])
  }
}

proof fn byte_reads_back(byte: u8, place: Place, rest: [u8]) {
  require place is not :tag
  claim read(escaped([byte]) + rest, place) == [seen(byte, place)] + read(rest, place)
}

proof fn tag_is_skipped(inside: [u8], rest: [u8]) {
  require not inside.has('>') and not inside.starts_with("a") and not inside.starts_with("/a")
  require not inside.starts_with("i")
  claim read(tagged(inside) + rest, :text) == read(rest, :text)

  inside_is_skipped(inside, rest)
}

proof fn inside_is_skipped(inside: [u8], rest: [u8]) {
  require not inside.has('>')
  claim read(inside + ">".bytes + rest, :tag) == read(rest, :text)

  if inside.size > 0 { inside_is_skipped(inside[1..], rest) }
}
