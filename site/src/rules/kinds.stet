// How rows and blocks are named in the editor, and what a new one starts as.
import ./blocks { Block, Button, Columns, Heading, Picture, Quote, Story }
import ./items { Item }
import ./prose { Prose }
import ./rows { Body, Row }

pub table Kind | label: Str {
  heading      | "Heading"
  story        | "Story"
  picture      | "Picture"
  button       | "Button"
  list         | "List"
  quote        | "Quote"
  divider      | "Divider"
}

pub fn blank_block(kind: Kind) -> Block {
  claim kind_of(result) == kind

  match kind {
    :heading => :heading(Heading {})
    :story => :story(Story {})
    :picture => :picture(Picture {})
    :button => :button(Button {})
    :list => :list(Prose())
    :quote => :quote(Quote {})
    :divider => :divider
  }
}

pub fn blank_columns() -> Body { :columns(Columns(:halves, [])) }

// Whether a block's main field gets the caret as the block is opened. That's when the field is
// empty, except that a story may well have no title, so all of a story has to be.
pub fn wants_caret(block: Block) -> Bool {
  match block {
    :heading(heading) => heading.title.is_empty()
    :story(story) => story == Story {}
    :picture(picture) => picture.address.is_empty()
    :button(button) => button.label.is_empty()
    :list(lines) => lines.text.is_empty()
    :quote(quote) => quote.words.is_empty()
    :divider => false
  }
}

pub fn kind_of(block: Block) -> Kind {
  match block {
    :heading(_) => :heading
    :story(_) => :story
    :picture(_) => :picture
    :button(_) => :button
    :list(_) => :list
    :quote(_) => :quote
    :divider => :divider
  }
}

pub fn label_of(body: Body) -> Text {
  match body {
    :single(block) => kind_of(block).label
    :columns(columns) => "{columns.stacks.size} columns"
    :unsubscribe(_) => "Unsubscribe block"
  }
}

// A row goes by the first words of each of its columns, or by its kind if it has none.
pub fn title_of(row: Row) -> Text {
  titles = items.columns_of(row).filter_map(column => first_words(column.items()))
  if titles.is_empty() { label_of(row.body) } else { titles.join(" · ") }
}

pub fn block_title(block: Block) -> Text {
  first_words(items.block_items(block)) else kind_of(block).label
}

const longest_title = 60

fn first_words(all: [Item]) -> Text? {
  worded = all.filter(item => not item.phrases.is_empty())
  item = worded.first_where(it => it.role is not :label) else try worded.first()
  words = item.words()
  if words.char_count() <= longest_title { words } else { "{words.first_chars(longest_title)}…" }
}
