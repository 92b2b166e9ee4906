// How much of a token is in the bytes that a limit leaves for it.
part of tokens

// Whether all of a picture's own tag is in the first `room` bytes of its markup.
pub fn is_within(figure: Figure, link_style: Str, room: Int) -> Bool {
  spec markup = written_token(:picture(figure, link_style))
  spec tag = written_figure(figure)
  spec start = if figure.link() is none { 0 } else { markup.size - "</a>".size - tag.size }
  claim appears_at(markup, tag, start) and result == (start + tag.size <= room)

  size_before_link_end(:picture(figure, link_style), figure.link()) <= room
}

// How much of the words is in the first `room` bytes of their markup, in whole characters.
pub fn size_within(wording: Wording, style: Str, room: Int) -> Size {
  claim result <= wording.words.size and wording.words.is_boundary(result)
  claim every end in 1..=wording.words.size {
    if wording.words.is_boundary(end) {
      (end <= result) == (bytes_through(wording, style, end) <= room)
    }
  }

  var used =
    size_before_link_end(:wording(wording, style), wording.link) - escape(wording.words).size
  var size = 0
  proof more_words_take_more_bytes(wording, style)
  for character in wording.words.chars {
    invariant _rest.bytes == wording.words.bytes[size..]
    invariant used == bytes_through(wording, style, size) and (size == 0 or used <= room)

    spec next = size + "{character}".size
    prove every inside in size + 1..next { not wording.words.is_boundary(inside) }
    prove escaped(wording.words.bytes[size..])
      == escaped("{character}".bytes) + escaped(wording.words.bytes[next..])
    used += escape("{character}").size
    if used > room { break }
    size += "{character}".size
  }

  size
}

// Words and pictures are shown even if the tag that ends their link is cut off.
fn size_before_link_end(token: Token, link: Address?) -> Int {
  write_token(token).size - if link is none { 0 } else { link_end.size }
}

// How many bytes of a wording's markup it takes to show its words as far as `end`.
spec fn bytes_through(wording: Wording, style: Str, end: Int) -> Int {
  require 0 <= end <= wording.words.size

  end_tag = if wording.link is none { "" } else { "</a>" }
  written_token(:wording(wording, style)).size
    - escaped(wording.words.bytes[end..]).size
    - end_tag.size
}

proof fn more_words_take_more_bytes(wording: Wording, style: Str) {
  claim every far in 0..=wording.words.size {
    every near in 0..=far {
      bytes_through(wording, style, near) <= bytes_through(wording, style, far)
    }
  }
}
