// The texts, rows and newsletters that the tests share. recipes.tests builds generated ones, and
// ../helpers.tests has the steps on the page.
import codec
import sha256
import ./blocks { Block, Button, Picture, Story, Unsubscribe }
import ./newsletter { Newsletter }
import ./prose { Prose }
import ./rows { Row, Rows }
import ./stretch { Stretch }

// Each link has its words and its address. It's on the first such words after the link before it.
pub fn with_links(text: Str, links: [(Str, Str)]) -> Prose {
  var prose = Prose(text), rest = text
  for (words, address) in links {
    rest = rest.cut_text(words).1 else panic("the text doesn't have those words")
    to = text.char_count() - rest.char_count()
    prose.set_address(prose.add_link(Stretch { from: to - words.char_count(), to }), address)
  }

  prose
}

pub fn button(label: Str, address: Str) -> Block { :button(Button { label, address }) }

pub fn row_of(block: Block) -> Row { Row { body: :single(block) } }

// An unsubscribe block with no words of its own comes between `above` and `below`.
pub fn issue_of(above: [Row], below: [Row] = [], way_out: Str = "*|UNSUB|*") -> Newsletter {
  var all = Rows(Unsubscribe { address: way_out })
  for position, row in above { all.insert(position, row) }
  for row in below { all.insert(all.all.size, row) }

  Newsletter { rows: all }
}

// Stands for an export that's too long to write out.
pub fn fingerprint(text: Str) -> Text { codec.hex(sha256.sha256(text))[..16] }

pub fn seed_packets() -> Picture {
  Picture {
    address: "a.example/swap.jpg",
    description: "Seed packets on a table",
    link: "a.example/swap",
    caption: with_links("Photo: the garden club", [("garden club", "club@a.example")]),
  }
}

// The plain edition of a newsletter that has just that picture.
pub const seed_packets_in_plain = """
  (Seed packets on a table [1])
  Photo: the garden club [2]

  Unsubscribe [3]

  [1] https://a.example/swap
  [2] mailto:club@a.example
  [3] *|UNSUB|*

  """

// A picture, a story and a button all lead to one address.
pub fn swap_issue() -> Newsletter {
  body = with_links("Read about the swap here.", [("the swap", "a.example/swap")])
  issue_of([
    row_of(:picture(seed_packets())),
    row_of(:story(Story { title: "Swap", body })),
    row_of(button("Book", "a.example/swap")),
  ])
}

pub const swap_issue_in_plain = """
  (Seed packets on a table [1])
  Photo: the garden club [2]

  Swap
  ----

  Read about the swap [1] here.

  Book [1]

  Unsubscribe [3]

  [1] https://a.example/swap
  [2] mailto:club@a.example
  [3] *|UNSUB|*

  """
