// What each row should say, worked out from its fields alone. The claim on `compose` holds both
// editions to this, so it mustn't call the code that writes them. None of it is built into the
// page.
import ./address { Address }
import ./blocks { Block, Entry, Unsubscribe }
import ./letters { Letter, lines_of, shown, spelled, unless_blank }
import ./prose { Prose }
import ./rows { Row }
import ./source { Source }

// Columns are read one after another, from the left.
pub spec fn in_row(row: Row) -> List<Letter> {
  match row.body {
    :single(block) => in_block(block)
    :columns(columns) => columns.stacks.flat_map(stack => in_stack(stack))
    :unsubscribe(block) => in_unsubscribe(block)
  }
}

pub spec fn in_stack(stack: [Entry]) -> List<Letter> {
  stack.flat_map(entry => in_block(entry.block))
}

pub spec fn in_block(block: Block) -> List<Letter> {
  match block {
    :heading(heading) => in_field(heading.label, none) + in_field(heading.title, none)
    :story(story) =>
      in_field(story.label, none) + in_field(story.title, none) + in_prose(story.body)
    :list(prose) => in_prose(prose)
    :quote(quote) => in_lines(spelled(quote.words, none)) + in_field(quote.speaker, none)
    :button(button) => in_field(button.label, Address.read(button.address))
    :divider => []
    :picture(picture) =>
      in_field(picture.description, Address.read(picture.link)) + in_prose(picture.caption)
  }
}

pub spec fn in_unsubscribe(block: Unsubscribe) -> List<Letter> {
  link = Address.read(block.address)
  label = in_field(block.label, link)
  in_prose(block.reason) + if label.size == 0 { in_field("Unsubscribe", link) } else { label }
}

pub proof fn unsubscribe_is_linked(block: Unsubscribe) {
  spec link = Address.read(block.address)
  claim link is none or any letter in in_unsubscribe(block) { letter.link is not none }

  field_is_linked(block.label, link)
  field_is_linked("Unsubscribe", link)
  prove in_field("Unsubscribe", link).size > 0
}

proof fn field_is_linked(text: Str, link: Address?) {
  claim in_field(text, link).size == 0 or any letter in in_field(text, link) { letter.link == link }
}

// A field of one line loses the spaces at its ends.
pub spec fn in_field(text: Str, link: Address?) -> List<Letter> {
  unless_blank(spelled(text.trim(), link).map(shown))
}

pub spec fn in_prose(prose: Prose) -> List<Letter> { in_lines(letters.typed_in(prose)) }

// A longer text loses only its line ends and its blank lines.
spec fn in_lines(text: [Letter]) -> List<Letter> {
  lines_of(text).flat_map(line => unless_blank(line))
}

// The pictures that a row should load, which are those with a usable address.
pub spec fn pictures_in_row(row: Row) -> List<Source> {
  match row.body {
    :single(block) => pictures_in_block(block)
    :columns(columns) => columns.stacks.flat_map(stack => pictures_in_stack(stack))
    :unsubscribe(_) => []
  }
}

pub spec fn pictures_in_stack(stack: [Entry]) -> List<Source> {
  stack.flat_map(entry => pictures_in_block(entry.block))
}

pub spec fn pictures_in_block(block: Block) -> List<Source> {
  if block is :picture(picture) and Source.read(picture.address) is some(source) {
    [source]
  } else {
    []
  }
}
