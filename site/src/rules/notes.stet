// Things in a row that the writer would want to fix before sending.
import unicode
import ./address { Address }
import ./blocks { Block, Entry, Picture, Unsubscribe }
import ./items { Item }
import ./prose { Prose }
import ./rows { Row }
import ./source { Source }
import ./typed
import ./unsubscribing

pub table Note    | text: Str {
  no_way_out      | "The unsubscribe link needs an address."
  empty           | "There’s nothing in this row yet."
  wordless_button | "A button has no words, so it’s left out."
  no_picture      | "A picture has no address that works, so it’s left out."
  undescribed     | "A picture has no description, so it’s only decoration, and has no link."
  unlinked        | "A link or a button has no address that works."
  wordless_link   | "A link has no words to click on."
  false_footnote  | "A number in square brackets will look like a footnote in the plain text."
}

// An empty row needn't list all that it lacks, but no note may hide the one about a dead link.
fn Note.suits_empty_row(self) -> Bool { self is :empty | :unlinked }

// Each kind of note comes once, in the order of the table.
pub fn for_row(row: Row) -> List<Note> {
  // No note hides the one about a dead link, and it's never there without one.
  claim result.has(:unlinked) == has_dead_link(row)
  claim result.all_distinct(note => note.name)

  found = for_fields(row) + for_items(items.columns_of(row).flat_map(column => column.items()))
  is_empty = found.has(:empty)
  Note.all.filter(note => found.has(note) and (note.suits_empty_row() or not is_empty))
}

// What readers would get, and find wrong.
fn for_items(lines: [Item]) -> List<Note> {
  claim not result.has(:unlinked)

  var found = List<Note>()
  if lines.is_empty() { found.push(:empty) }

  // `for_link` only sees whole links in a text. This also finds a button, a picture's link, the
  // unsubscribe link, or one line of a longer link, whose words can't be seen.
  if lines.any(item => item.phrases.any(it => it.link is not none and is_unseen(it.words))) {
    found.push(:wordless_link)
  }

  if lines.any(item => has_bracketed_number(item.words())) { found.push(:false_footnote) }
  found
}

// The items have no trace of what's left out, so that has to be found in the fields.
fn for_fields(row: Row) -> List<Note> {
  claim result.has(:unlinked) == has_dead_link(row)

  match row.body {
    :single(block) => for_block(block)
    :columns(columns) => columns.stacks.flat_map(stack => for_stack(stack))
    :unsubscribe(block) => for_way_out(block) + for_prose(block.reason)
  }
}

fn for_stack(stack: [Entry]) -> List<Note> {
  claim result.has(:unlinked) == any entry in stack { is_dead_in_block(entry.block) }

  stack.flat_map(entry => for_block(entry.block))
}

fn for_block(block: Block) -> List<Note> {
  claim result.has(:unlinked) == is_dead_in_block(block)

  match block {
    :story(story) => for_prose(story.body)
    :list(lines) => for_prose(lines)
    :button(button) if items.button_items(button).is_empty() => [:wordless_button]
    :button(button) if Address.read(button.address) is none => [:unlinked]
    :button(_) | :heading(_) | :quote(_) | :divider => []
    :picture(picture) => for_picture(picture) + for_prose(picture.caption)
  }
}

fn for_picture(picture: Picture) -> List<Note> {
  is_dead = not picture.link.is_blank() and Address.read(picture.link) is none
  about_link: List<Note> = if is_dead { [:unlinked] } else { [] }
  if Source.read(picture.address) is none { return [Note.no_picture] + about_link }
  if items.description_items(picture).is_empty() { [:undescribed] } else { about_link }
}

fn for_way_out(block: Unsubscribe) -> List<Note> {
  if unsubscribing.is_dead(block) { [:no_way_out] } else { [] }
}

fn for_prose(text: Prose) -> List<Note> {
  text.links.filter_map(link => for_link(link.address, text.words_in(link.over)))
}

fn for_link(address: Str, words: Str) -> Note? {
  if Address.read(address) is none { return :unlinked }

  // A link on nothing but spaces isn't exported, so `for_items` wouldn't find it.
  if is_unseen(words) { :wordless_link } else { none }
}

fn is_unseen(words: Str) -> Bool {
  words.char_list()
    .all(it => it == ' ' or not unicode.is_printable(it) or unicode.is_default_ignorable(it))
}

fn has_bracketed_number(words: Str) -> Bool {
  words.split('[')
    .list()[1..]
    .any(rest => rest.cut(']') is (inside, some(_)) and inside.parse_digits(10) is not none)
}

expect has_bracketed_number("as [sic] in [12].")
expect not has_bracketed_number("1] [] [a1] [2")

// Whether any link in the row lacks a usable address. That leaves out three that have a note of
// their own: the unsubscribe link, a wordless button, and the link on a picture that's decoration.
spec fn has_dead_link(row: Row) -> Bool {
  match row.body {
    :single(block) => is_dead_in_block(block)
    :columns(columns) => any stack in columns.stacks {
      any entry in stack { is_dead_in_block(entry.block) }
    }
    :unsubscribe(block) => is_dead_in_prose(block.reason)
  }
}

spec fn is_dead_in_block(block: Block) -> Bool {
  match block {
    :story(story) => is_dead_in_prose(story.body)
    :list(lines) => is_dead_in_prose(lines)
    :button(button) => Address.read(button.address) is none and has_words(button.label)
    :picture(picture) => is_dead_in_prose(picture.caption)
      or (not picture.link.is_blank()
        and Address.read(picture.link) is none
        and (has_words(picture.description) or Source.read(picture.address) is none))
    :heading(_) | :quote(_) | :divider => false
  }
}

spec fn is_dead_in_prose(text: Prose) -> Bool {
  any link in text.links { Address.read(link.address) is none }
}

spec fn has_words(field: Str) -> Bool { typed.in_field(field, none).size > 0 }
