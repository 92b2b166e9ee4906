import ./blocks { Button, Columns, Picture, Story, Unsubscribe }
import ./fixtures { with_links }
import ./rows { Body }
import ./stretch { Stretch }

const logo = Picture { address: "a.org/logo.png", description: "Our logo" }

// Every place where a text with links can stand.
fn holding(text: Prose) -> List<Row> {
  bodies: List<Body> = [
    :single(:story(Story { body: text })),
    :single(:list(text)),
    :single(:picture(Picture { ..logo, caption: text })),
    :columns(Columns(:thirds, [[:divider], [], [:divider, :list(text)]])),
    :unsubscribe(Unsubscribe { reason: text, address: "a.org" }),
  ]

  bodies.map(body => Row { body })
}

test "a link that won't be exported gets a note, wherever it is" {
  dead = with_links("Our map", [("map", each("", "javascript:go()"))])
  for row in holding(dead) { expect for_row(row) == [:unlinked] }
  for row in holding(with_links("Our map", [("map", "a.org")])) { expect for_row(row) == [] }
}

test "a typed number in brackets gets a note, wherever it is" {
  for row in holding(Prose("See [2].")) { expect for_row(row) == [:false_footnote] }
}

test "a button that's left out for want of words gets a note" {
  button = Button { label: each("", " ", "\u{1}"), address: "a.org" }
  expect items.block_items(:button(button)) == []

  row = Row { body: :columns(Columns(:halves, [[:divider, :button(button)]])) }
  expect for_row(row) == [:wordless_button]
}

test "a link that's left on only a space gets a note" {
  var text = with_links("Our map", [("map", "a.org")])
  text.retype("Our  ", Stretch { from: 4, to: 5 })
  for row in holding(text) { expect for_row(row) != [] }
}

test "a link or a button that a reader couldn't see gets a note, wherever it is" {
  unseen = each("\u{200e}", "\u{ad}", "\u{202a} \u{202c}", "\u{fe0f}\u{a0}", "\u{7f}\n")
  var text = with_links("Our map", [("map", "a.org")])
  text.retype("Our {unseen}", Stretch { from: 4, to: 4 + unseen.char_count() })

  labeled: List<Row> = [
    Row { body: :single(:button(Button { label: unseen, address: "a.org" })) },
    Row { body: :single(:picture(Picture { ..logo, description: unseen, link: "a.org" })) },
    Row { body: :unsubscribe(Unsubscribe { label: unseen, address: "a.org" }) },
  ]
  for row in labeled + holding(text) { expect for_row(row) != [] }
}

test "a link gets one note for having no words, whether it's on spaces or one line can't be seen" {
  words = each(" ", "\u{200e}", "map\n\u{200e}")
  for row in holding(with_links("Our:{words}", [(words, "a.org")])) {
    expect for_row(row) == [:wordless_link]
  }
}

test "an unsubscribe link that's left blank needs no note, since it's given words" {
  way_out = Unsubscribe { label: each("", " ", "\u{1}", "\u{200b}"), address: "a.org" }
  expect for_row(Row { body: :unsubscribe(way_out) }) == []
}

test "a picture gets a note for what's missing, but not for an empty link or caption" {
  cases: List<(Picture, List<Note>)> = [
    (logo, []),
    (Picture { ..logo, link: "  " }, []),
    (Picture { ..logo, link: "*|ARCHIVE|*" }, []),
    (Picture { ..logo, link: "seeds" }, [:unlinked]),
    (Picture { ..logo, address: "logo.png" }, [:no_picture]),
    (Picture { caption: Prose("By Ann") }, [:no_picture]),
    (Picture { ..logo, description: each("", "   ", "\u{1}") }, [:undescribed]),
    (Picture { ..logo, description: "Plot [2]" }, [:false_footnote]),
  ]

  for (picture, notes) in cases {
    expect for_row(Row { body: :columns(Columns(:halves, [[:divider], [:picture(picture)]])) })
      == notes
    expect for_row(Row { body: :single(:picture(picture)) }) == notes
  }
}

// Each of these has what would earn a note, or is in order.
type Wording = fine | blank | unseen | numbered
type Target = working | dead | untyped
data Linked { wording: Wording, target: Target }
type Faulty = text(List<Linked>) | button(Linked) | picture(loads: Bool, Linked, List<Linked>)

table words_of(wording: Wording) -> Str {
  :fine     => "map"
  :blank    => " "
  :unseen   => "\u{200e}"
  :numbered => "plot [2]"
}

table address_of(target: Target) -> Str {
  :working => "a.org"
  :dead    => "a,org"
  :untyped => ""
}

fn text_of(parts: [Linked]) -> Prose {
  links = parts.map(part => (words_of(part.wording), address_of(part.target)))
  with_links(links.map(link => link.0).join(""), links)
}

fn block_of(faulty: Faulty) -> Block {
  match faulty {
    :text(parts) => :list(text_of(parts))
    :button(it) => :button(Button { label: words_of(it.wording), address: address_of(it.target) })
    :picture(loads, it, caption) => :picture(Picture {
      address: if loads { logo.address } else { "logo" },
      description: words_of(it.wording),
      link: address_of(it.target),
      caption: text_of(caption),
    })
  }
}

// The divider keeps the row from being empty.
fn notes_on(blocks: [Block]) -> List<Note> {
  for_row(Row { body: :columns(Columns(:halves, [blocks, [:divider]])) })
}

test "a row has each note that any of its blocks would have alone, once" (all: List<Faulty>) {
  blocks = all.map(block_of)
  alone = blocks.flat_map(block => notes_on([block]))
  expect notes_on(blocks) == Note.all.filter(note => alone.has(note))
}

test "a text's notes show whatever is wrong with the picture or the unsubscribe link beside it" (
  loads: Bool,
  beside: Linked,
  parts: List<Linked>,
) {
  way_out = Unsubscribe {
    reason: text_of(parts),
    label: words_of(beside.wording),
    address: address_of(beside.target),
  }

  for body in [Body.single(block_of(:picture(loads, beside, parts))), Body.unsubscribe(way_out)] {
    notes = for_row(Row { body })
    if parts.any(part => part.target != :working) { expect notes.has(:unlinked) }
    expect notes.has(:false_footnote) == (parts + [beside]).any(part => part.wording == :numbered)
  }
}

test "a link that has a note of its own gets no second one" {
  dead = Linked { wording: :blank, target: :dead }
  expect notes_on([block_of(:button(dead))]) == [:wordless_button]
  expect notes_on([block_of(:picture(true, dead, []))]) == [:undescribed]
  expect notes_on([block_of(:text([dead]))]) == [:unlinked]
  expect for_row(Row { body: :unsubscribe(Unsubscribe { address: "a,org" }) }) == [:no_way_out]
  expect for_row(Row { body: :single(block_of(:button(dead))) }) == [:empty]
}
