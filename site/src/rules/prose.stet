// Text with bold words and links. Those are kept beside the text and not written in it, so no
// character that someone types has a special meaning.
import json { Json }
import ./address { Address }
import ./letters { Letter }
import ./stretch { Edit, Stretch, drift }

part pasting

// The address is kept as it's typed, which may be only half of one.
pub data Link { over: Stretch, address: Text = "" }

// Every edit is proved to keep these claims, and a saved draft that breaks one isn't read.
pub type Prose {
  pub readonly text: Text = "",
  pub readonly bold: List<Stretch> = [],
  pub readonly links: List<Link> = [],
}
  claim every part in @bold { part.from < part.to <= @text.char_count() }
  claim every link in @links { link.over.from < link.over.to <= @text.char_count() }
  // The links are in reading order, and no two share a character.
  // allow(slow-guard): A text has a few links.
  claim every later in 0..@links.size {
    every earlier in 0..later { @links[earlier].over.to <= @links[later].over.from }
  }

pub Prose is Json

pub fn Prose.new(text: Str = "") -> Prose { Prose { text } }

// Some words on one line, which all look the same and lead to the same place.
pub data Phrase { words: Text, link: Address? = none, is_bold: Bool = false }

// A field can't hold a carriage return, which only a hand-edited draft has. So there it's a space,
// as it is in both editions, and every other character keeps its position.
pub fn Prose.without_returns(self) -> Prose {
  claim result.bold == @bold and result.links == @links
  claim utf8_chars(result.text.bytes)
    == utf8_chars(@text.bytes).map(code => if code == '\r' { 32 } else { code })

  proof letters.ascii_is_a_byte(@text.bytes, '\r')
  if not @text.has('\r') { return self }

  Prose {
    ..self,
    text: Text.from_chars(@text.char_list().map(it => if it == '\r' { ' ' } else { it })),
  }
}

// Takes a field's new text, and keeps the bold and the links on the words that they were on.
pub fn Prose.retype(edit self, text: Str, typed: Stretch) {
  require typed.to <= text.char_count()
  claim @text == text

  // No link or bold is left on just some of what was typed.
  claim every link in @links { not link.over.splits(typed) }
  claim every part in @bold { not part.splits(typed) }

  // Words that the typing didn't touch keep their link and their bold.
  claim every was in old @links {
    if drift(was.over, (old @text).char_list(), text.char_list(), typed) is some(shift) {
      any link in @links {
        link.over.is_moved(was.over, shift) and link.address == was.address
      }
    }
  }

  claim every was in old @bold {
    if drift(was, (old @text).char_list(), text.char_list(), typed) is some(shift) {
      any part in @bold { part.is_moved(was, shift) }
    }
  }

  change = Edit.between(@text.char_list(), text.char_list(), typed)
  @bold = @bold.filter_map(part => part.after(change))
  @links = @links.filter_map(link => some(Link { ..link, over: try link.over.after(change) }))
  @text = text
}

fn Prose.is_bold_at(self, position: Int) -> Bool { @bold.any(part => part.has(position)) }

// A link is bold as a whole or not at all, so that it stays one link with one number.
fn Prose.looks_bold_at(self, position: Int) -> Bool {
  @is_bold_at(@link_around(position)?.from else position)
}

fn Prose.link_around(self, position: Int) -> Stretch? {
  @links.first_where(link => link.over.has(position))?.over
}

fn Prose.with_whole_links(self, part: Stretch) -> Stretch {
  Stretch {
    from: @link_around(part.from)?.from else part.from,
    to: @link_around(part.to - 1)?.to else part.to,
  }
}

// Makes the selection bold, unless it starts in bold, and then makes it ordinary. That goes for all
// of any link that it touches.
pub fn Prose.toggle_bold(edit self, selection: Stretch) {
  require selection.is_inside(@text)
  claim @text == old @text and @links == old @links
  claim every position: Int {
    @is_bold_at(position)
      == if (old self).with_whole_links(selection).has(position) {
        not (old self).looks_bold_at(selection.from)
      } else {
        (old self).is_bold_at(position)
      }
  }

  // Whatever links it's in, all of the selection is seen to have the new weight.
  claim every position in selection.from..selection.to {
    @looks_bold_at(position) != (old self).looks_bold_at(selection.from)
  }

  // Outside it, only the rest of those links can change.
  claim every position: Int {
    @is_bold_at(position) == (old self).is_bold_at(position)
      or selection.has(position)
      or any link in @links { link.over.has(position) and link.over.overlaps(selection) }
  }

  @set_weight(@with_whole_links(selection), not @looks_bold_at(selection.from))
}

fn Prose.set_weight(edit self, words: Stretch, is_bold: Bool) {
  proved require words.is_inside(@text)
  claim @text == old @text and @links == old @links
  claim every at: Int {
    @is_bold_at(at) == if words.has(at) { is_bold } else { (old self).is_bold_at(at) }
  }

  @bold = @bold.flat_map(part => part.without(words))
  if is_bold { @bold.push(words) }
}

// Links the selection, in place of any links that it touches. Returns the new link's index.
pub fn Prose.add_link(edit self, selection: Stretch) -> Size {
  require selection.is_inside(@text)
  claim @text == old @text and @bold == old @bold
  claim result < @links.size and @links[result].over == selection
  claim @links.without(result)
    == (old @links).filter(it => it.over.to <= selection.from or selection.to <= it.over.from)

  address: Text = @links.first_where(link => link.over.overlaps(selection))?.address else ""
  @links.retain(link => not link.over.overlaps(selection))
  index = @links.count(link => link.over.from < selection.from)
  @links.insert(index, Link { over: selection, address })
  index
}

pub fn Prose.set_address(edit self, index: Size, typed: Str) { @links[index].address = typed }

pub fn Prose.remove_link(edit self, index: Size) { _ = @links.remove(index) }

pub fn Prose.words_in(self, part: Stretch) -> Str {
  @text.first_chars(part.to).trim_prefix(@text.first_chars(part.from))
}

// Leaves out the spaces at a selection's ends, which a double click often takes in.
pub fn Prose.tightened(self, selection: Stretch) -> Stretch? {
  claim if result is some(words) {
    words.is_inside(@text) and selection.from <= words.from and words.to <= selection.to
  }

  characters = @text.char_list()
  to = min(selection.to, characters.size)
  if selection.from >= to or @words_in(selection).is_blank() { return none }

  selected = characters[selection.from..to]
  first = try selected.find_where(it => not it.is_space())
  last = try selected.find_last_where(it => not it.is_space())
  Stretch { from: selection.from + first, to: selection.from + last + 1 }
}

// A line end, or a part of a line over which neither the weight nor the link changes. `link` is an
// index.
pub data Run { text: Text, is_bold: Bool, link: Size? }

fn Run.is_line_end(self) -> Bool { @text == "\n" }

pub fn Prose.runs(self) -> List<Run> {
  claim @spelled_by(result) == letters.typed_in(self)
  claim every run in result { is_on_one_line(run) }

  var runs = List<Run>()
  for position, character in @text.char_list() {
    invariant @spelled_by(runs) == letters.typed_in(self)[..position]
    invariant every run in runs { is_on_one_line(run) }

    link = @links.find_where(it => it.over.has(position))
    is_bold = @looks_bold_at(position)
    prove @leads_to(link) == letters.link_at(self, position)
    goes_on = runs.last() is some(last)
      and last.is_bold == is_bold
      and last.link == link
      and not (last.is_line_end() or character == '\n')
    if not goes_on { runs.push(Run { text: "", is_bold, link }) }

    spec before = runs[runs.size - 1].text
    proof utf8_push(before.bytes, u32(character))
    runs[runs.size - 1].text.push_char(character)
    prove letters.spelled(runs[runs.size - 1].text, @leads_to(link))
      == letters.spelled(before, @leads_to(link)) + [letters.typed_in(self)[position]]
  }

  runs
}

// The phrases on each line of the text. A blank line has none.
pub fn Prose.lines(self) -> List<List<Phrase>> {
  claim result.map(line => said_in(line))
    == letters.lines_of(letters.typed_in(self)).map(line => letters.unless_blank(line))

  var lines: List<List<Phrase>> = [[]]
  runs = @runs()
  for index, run in runs {
    invariant lines.map(line => said_in(line)) == letters.lines_of(@spelled_by(runs[..index]))

    spec done = @spelled_by(runs[..index])
    spec more = letters.spelled(run.text, @leads_to(run.link))
    prove @spelled_by(runs[..index + 1]) == done + more
    if run.is_line_end() {
      prove more.size == 1 and more[0].code == '\n'
      lines.push([])
    } else {
      proof letters.stays_on_its_line(done, more)
      lines[lines.size - 1].push(Phrase(run.text, @address_of(run.link), run.is_bold))
    }
  }

  for edit line in lines { clear_if_blank(edit line) }

  lines
}

fn Prose.address_of(self, link: Size?) -> Str {
  if link is some(index) { @links[index].address } else { "" }
}

fn clear_if_blank(edit line: List<Phrase>) {
  claim said_in(line) == letters.unless_blank(said_in(old line))

  if line.all(phrase => phrase.words.is_blank()) { line.clear() }
}

// Mail programs disagree about control characters, so each becomes a space. If the address isn't
// one, or there's nothing to click on, the words are left unlinked.
pub fn Phrase.new(typed: Str, address: Str = "", is_bold: Bool = false) -> Phrase {
  claim letters.in_words(result.words, result.link)
    == letters.spelled(typed, Address.read(address)).map(letters.shown)

  words = Text.from_chars(typed.char_list().map(it => if it < ' ' { ' ' } else { it }))
  link = if words.is_blank() { none } else { Address.read(address) }
  Phrase { words, link, is_bold }
}

pub spec fn said_in(phrases: [Phrase]) -> List<Letter> {
  phrases.flat_map(phrase => letters.in_words(phrase.words, phrase.link))
}

spec fn Prose.spelled_by(self, runs: [Run]) -> List<Letter> {
  runs.flat_map(run => letters.spelled(run.text, @leads_to(run.link)))
}

spec fn Prose.leads_to(self, link: Size?) -> Address? {
  index = link else return none
  if index < @links.size { Address.read(@links[index].address) } else { none }
}

spec fn is_on_one_line(run: Run) -> Bool {
  run.text == "\n" or every code in utf8_chars(run.text.bytes) { code != '\n' }
}
