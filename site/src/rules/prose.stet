// Text with bold words and links. Those are kept beside the text and not written in it, so no
// character that someone types has a special meaning.
import json { Json }
import ./address { Address }
import ./stretch { Edit, Stretch, drift }

// The address is kept as it's typed, which may be only half of one.
pub data Link { over: Stretch, address: Text = "" }

// Every edit is proved to keep these claims, and a saved draft that breaks one isn't read.
pub type Prose {
  pub readonly text: Text = "",
  pub readonly bold: List<Stretch> = [],
  pub readonly links: List<Link> = [],
}
  claim every part in @bold { part.from < part.to <= @text.char_count() }
  claim every link in @links { link.over.from < link.over.to <= @text.char_count() }
  // The links are in reading order, and no two share a character.
  // allow(slow-guard): A text has a few links.
  claim every later in 0..@links.size {
    every earlier in 0..later { @links[earlier].over.to <= @links[later].over.from }
  }

pub Prose is Json

pub fn Prose.new(text: Str = "") -> Prose { Prose { text } }

// Some words on one line, which all look the same and lead to the same place.
pub data Phrase { words: Text, link: Address? = none, is_bold: Bool = false }

// Takes a field's new text, and keeps the bold and the links on the words that they were on.
pub fn Prose.retype(edit self, text: Str, caret: Size) {
  claim @text == text

  // Words that the typing didn't touch keep their link and their bold.
  claim every was in old @links {
    if drift(was.over, (old @text).char_list(), text.char_list(), caret) is some(shift) {
      any link in @links {
        link.over.is_moved(was.over, shift) and link.address == was.address
      }
    }
  }

  claim every was in old @bold {
    if drift(was, (old @text).char_list(), text.char_list(), caret) is some(shift) {
      any part in @bold { part.is_moved(was, shift) }
    }
  }

  change = Edit.between(@text.char_list(), text.char_list(), caret)
  @bold = @bold.filter_map(part => part.after(change))
  @links = @links.filter_map(link => some(Link { ..link, over: try link.over.after(change) }))
  @text = text
}

fn Prose.is_bold_at(self, position: Int) -> Bool { @bold.any(part => part.has(position)) }

// Makes the selection bold, unless it starts in bold, and then makes it ordinary.
pub fn Prose.toggle_bold(edit self, selection: Stretch) {
  require selection.is_inside(@text)
  claim @text == old @text and @links == old @links
  claim every position: Int {
    @is_bold_at(position)
      == if selection.has(position) {
        not (old self).is_bold_at(selection.from)
      } else {
        (old self).is_bold_at(position)
      }
  }

  was_bold = @is_bold_at(selection.from)
  @bold = @bold.flat_map(part => part.without(selection))
  if not was_bold { @bold.push(selection) }
}

// Links the selection, in place of any links that it touches. Returns the new link's index.
pub fn Prose.add_link(edit self, selection: Stretch) -> Size {
  require selection.is_inside(@text)
  claim @text == old @text and @bold == old @bold
  claim result < @links.size and @links[result].over == selection
  claim @links.without(result)
    == (old @links).filter(it => it.over.to <= selection.from or selection.to <= it.over.from)

  address: Text = @links.first_where(link => link.over.overlaps(selection))?.address else ""
  @links.retain(link => not link.over.overlaps(selection))
  index = @links.count(link => link.over.from < selection.from)
  @links.insert(index, Link { over: selection, address })
  index
}

pub fn Prose.set_address(edit self, index: Size, typed: Str) { @links[index].address = typed }

pub fn Prose.remove_link(edit self, index: Size) { _ = @links.remove(index) }

pub fn Prose.words_in(self, part: Stretch) -> Str {
  @text.first_chars(part.to).trim_prefix(@text.first_chars(part.from))
}

// Leaves out the spaces at a selection's ends, which a double click often takes in.
pub fn Prose.tightened(self, selection: Stretch) -> Stretch? {
  claim if result is some(words) {
    words.is_inside(@text) and selection.from <= words.from and words.to <= selection.to
  }

  characters = @text.char_list()
  to = min(selection.to, characters.size)
  if selection.from >= to or @words_in(selection).is_blank() { return none }

  selected = characters[selection.from..to]
  first = try selected.find_where(it => not it.is_space())
  last = try selected.find_last_where(it => not it.is_space())
  Stretch { from: selection.from + first, to: selection.from + last + 1 }
}

// A part of the text over which neither the weight nor the link changes. `link` is an index.
pub data Run { text: Text, is_bold: Bool, link: Size? }

pub fn Prose.runs(self) -> List<Run> {
  var runs = List<Run>()
  for position, character in @text.char_list() {
    link = @links.find_where(it => it.over.has(position))

    // A link is bold as a whole or not at all, so that it stays one link with one footnote.
    is_bold = @is_bold_at(if link is some(index) { @links[index].over.from } else { position })
    if not (runs.last() is some(last) and last.is_bold == is_bold and last.link == link) {
      runs.push(Run { text: "", is_bold, link })
    }

    runs[runs.size - 1].text.push_char(character)
  }

  runs
}

// The phrases on each line of the text. A blank line has none.
pub fn Prose.lines(self) -> List<List<Phrase>> {
  var lines: List<List<Phrase>> = [[]]
  for run in @runs() {
    address = if run.link is some(index) { @links[index].address[..] } else { "" }
    for number, part in run.text.split('\n').list() {
      if number > 0 { lines.push([]) }
      if not part.is_empty() {
        lines[lines.size - 1].push(Phrase(part, address, run.is_bold))
      }
    }
  }

  for edit line in lines {
    if line.all(phrase => phrase.words.is_blank()) { line.clear() }
  }

  lines
}

// Mail programs disagree about control characters, so each becomes a space. If the address isn't
// one, or there's nothing to click on, the words are left unlinked.
pub fn Phrase.new(typed: Str, address: Str = "", is_bold: Bool = false) -> Phrase {
  words = Text.from_chars(typed.char_list().map(it => if it < ' ' { ' ' } else { it }))
  link = if words.is_blank() { none } else { Address.read(address) }
  Phrase { words, link, is_bold }
}
