// How words take their bold and links along when they're cut or copied, and then pasted.
part of prose

// The selected words, as a text of their own.
pub fn Prose.excerpt(self, selection: Stretch) -> Prose {
  require selection.is_inside(@text)
  claim utf8_chars(result.text.bytes) == utf8_chars(@text.bytes)[selection.from..selection.to]
  claim every at in selection.from..selection.to {
    result.address_at(at - selection.from) == @address_at(at)
      and result.looks_bold_at(at - selection.from) == @looks_bold_at(at)
  }

  var words = Prose {
    text: Text.from_chars(@text.char_list()[selection.from..selection.to]),
    bold: @bold.filter_map(part => part.within(selection)).map(part => part.moved(-selection.from)),
    links: @links_within(selection).map(link => link.moved(-selection.from)),
  }

  prove every at in selection.from..selection.to {
    words.is_bold_at(at - selection.from) == @is_bold_at(at)
  }

  prove every at in selection.from..selection.to {
    words.link_at(at - selection.from) == clipped(@link_at(at), selection)?.moved(-selection.from)
  }

  words.set_link_weight(0, @looks_bold_at(selection.from))
  words
}

// A link that's made on partly bold words has the weight of its first letter. This gives that to
// all of its letters, so that whatever a cut leaves of the link looks as it did.
pub fn Prose.even_out_links(edit self) {
  claim @text == old @text and @links == old @links
  claim every at in 0..@text.char_count() { @looks_bold_at(at) == (old self).looks_bold_at(at) }

  for start in @links.map(link => link.over.from) { @set_link_weight(start, @looks_bold_at(start)) }
}

// Gives the words that were just pasted at `start` the bold and links that they were copied with.
pub fn Prose.mark_pasted(edit self, start: Size, copied: Prose) {
  require start + copied.text.char_count() <= @text.char_count()
  spec pasted_end = start + copied.text.char_count()
  claim @text == old @text

  // Words with their own link keep it. The rest lead where they did, inside the paste or out.
  claim every at in 0..@text.char_count() {
    @address_at(at)
      == if copied.address_at(at - start) is some(own) {
        some(own)
      } else {
        (old self).address_at(at)
      }
  }

  // Bold words stay bold, unless they land in a link.
  claim every at in start..pasted_end {
    if copied.looks_bold_at(at - start) and (old self).address_at(at) is none { @looks_bold_at(at) }
  }

  // The words around them keep their weight.
  claim every at in 0..@text.char_count() {
    start <= at < pasted_end or @looks_bold_at(at) == (old self).looks_bold_at(at)
  }

  end = start + copied.text.char_count()
  is_rest_bold = @looks_bold_at(end)
  @bold += copied.bold.map(part => part.moved(start))
  prove every at in 0..@text.char_count() {
    @is_bold_at(at) == ((old self).is_bold_at(at) or copied.is_bold_at(at - start))
  }

  @lay_links_over(start, copied)
  prove every at in 0..start {
    if @link_at(at) is some(link) and link.over.has(end) { @looks_bold_at(at) == is_rest_bold }
  } by {
    prove @link_at(end) == @link_at(at)
  }

  @set_link_weight(end, is_rest_bold)
  prove every at in 0..start { @looks_bold_at(at) == (old self).looks_bold_at(at) }
  prove every at in end..@text.char_count() { @looks_bold_at(at) == (old self).looks_bold_at(at) }
  @join_links_at(start)
  @join_links_at(end)
}

fn Prose.lay_links_over(edit self, start: Size, copied: Prose) {
  proved require start + copied.text.char_count() <= @text.char_count()
  claim @has_links_laid(old self, start, copied, copied.text.char_count())

  for index, link in copied.links {
    invariant @has_links_laid(old self, start, copied, copied.end_of_links(index))

    prove every at in copied.end_of_links(index)..link.over.from { copied.link_at(at) is none }
    prove every at in link.over.from..link.over.to { copied.link_at(at) == link }

    @lay_over(link.moved(start))
  }
}

// Another link gives up just these words, unless it leads to the same place.
fn Prose.lay_over(edit self, link: Link) {
  proved require link.over.is_inside(@text)
  claim @text == old @text and @bold == old @bold
  claim every at in link.over.from..link.over.to { @address_at(at) == link.address }
  claim @links == old @links or every at in 0..@text.char_count() {
    @link_at(at)
      == if at < link.over.from {
        clipped((old self).link_at(at), Stretch { from: 0, to: link.over.from })
      } else if at >= link.over.to {
        clipped((old self).link_at(at), Stretch { from: link.over.to, to: @text.char_count() })
      } else {
        some(link)
      }
  }

  if @links.any(it => it.address == link.address and it.over.within(link.over) == link.over) {
    return
  }

  @links = @links_within(Stretch { from: 0, to: link.over.from })
    + [link]
    + @links_within(Stretch { from: link.over.to, to: @text.char_count() })
}

// Part of a link that's put back beside the rest doesn't become a link of its own.
fn Prose.join_links_at(edit self, seam: Size) {
  claim @text == old @text
  claim every at in 0..@text.char_count() { @address_at(at) == (old self).address_at(at) }
  claim every at in 0..@text.char_count() { @looks_bold_at(at) == (old self).looks_bold_at(at) }

  index = @links.find_where(link => link.over.to == seam) else return
  next = @links.get(index + 1) else return
  if next.over.from == seam
      and next.address == @links[index].address
      and @looks_bold_at(seam) == @looks_bold_at(seam - 1) {
    @links[index].over.to = @links.remove(index + 1).over.to
  }
}

// A link has the weight of its first letter, so one that has lost its start has to be told.
fn Prose.set_link_weight(edit self, position: Size, is_bold: Bool) {
  claim @text == old @text and @links == old @links
  claim every at in 0..@text.char_count() {
    @looks_bold_at(at)
      == if @link_at(at) is some(link) and link.over.has(position) {
        is_bold
      } else {
        (old self).looks_bold_at(at)
      }
  }

  if @link_around(position) is some(words) { @set_weight(words, is_bold) }
}

fn Prose.links_within(self, part: Stretch) -> List<Link> {
  @links.filter_map(link => clipped(link, part))
}

fn clipped(link: Link?, part: Stretch) -> Link? {
  whole = try link
  Link { ..whole, over: try whole.over.within(part) }
}

fn Link.moved(self, shift: Int) -> Link { Link { ..self, over: @over.moved(shift) } }

spec fn Prose.address_at(self, position: Int) -> Text? { @link_at(position)?.address }

spec fn Prose.link_at(self, position: Int) -> Link? {
  @links.first_where(link => link.over.from <= position < link.over.to)
}

// It's `was`, with the links of the first `count` characters that were pasted.
spec fn Prose.has_links_laid(self, was: Prose, start: Size, copied: Prose, count: Int) -> Bool {
  (end, size) = (start + copied.text.char_count(), @text.char_count())
  @text == was.text
    and @bold == was.bold
    and every at in 0..size {
      own = if at < start + count { copied.address_at(at - start) } else { none }
      @address_at(at) == if own is none { was.address_at(at) } else { own }
    }
    and every at in start..start + count {
      if was.link_at(at) is none { @link_at(at) == copied.link_at(at - start)?.moved(start) }
    }
    and every at in 0..start { @link_at(at)?.over.from == was.link_at(at)?.over.from }
    and every at in end..size { is_rest_of(@link_at(at), was.link_at(at), start, end) }
}

// Where the first few links end.
spec fn Prose.end_of_links(self, count: Int) -> Int {
  if 0 < count <= @links.size { @links[count - 1].over.to } else { 0 }
}

// It's the same link, or one that now starts in the paste and used to start no later than its end.
spec fn is_rest_of(now: Link?, was: Link?, start: Int, end: Int) -> Bool {
  now == was
    or (now is some(rest)
      and was is some(whole)
      and start <= rest.over.from <= end
      and whole.over.from <= end)
}
