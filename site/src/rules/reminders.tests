import ./blocks { Button, Columns, Picture, Story, Unsubscribe }
import ./rows { Body }
import ./stretch { Stretch }

const logo = Picture { address: "a.org/logo.png", description: "Our logo" }

fn linked_to(address: Str) -> Prose {
  var text = Prose("Our map")
  link = text.add_link(Stretch { from: 4, to: 7 })
  text.set_address(link, address)
  text
}

// Every place where a text with links can stand.
fn holding(text: Prose) -> List<Row> {
  bodies: List<Body> = [
    :single(:story(Story { body: text })),
    :single(:list(text)),
    :single(:picture(Picture { ..logo, caption: text })),
    :columns(Columns(:thirds, [[:divider], [], [:divider, :list(text)]])),
    :unsubscribe(Unsubscribe { reason: text, address: "a.org" }),
  ]

  bodies.map(body => Row { body })
}

test "a link that won't be exported gets a note, wherever it is" {
  for row in holding(linked_to(each("", "javascript:go()"))) { expect for_row(row) == :unlinked }
  for row in holding(linked_to("a.org")) { expect for_row(row) is none }
}

test "a typed number in brackets gets a note, wherever it is" {
  for row in holding(Prose("See [2].")) { expect for_row(row) == :false_footnote }
}

test "a button that's left out for want of words gets a note" {
  button = Button { label: each("", " ", "\u{1}"), address: "a.org" }
  expect items.block_items(:button(button)) == []

  row = Row { body: :columns(Columns(:halves, [[:divider, :button(button)]])) }
  expect for_row(row) == :wordless_button
}

test "a link that's left on only a space gets a note" {
  var text = linked_to("a.org")
  text.retype("Our  ", Stretch { from: 4, to: 5 })
  for row in holding(text) { expect for_row(row) is not none }
}

test "so does any link or button that a reader couldn't see, wherever it is" {
  unseen = each("\u{200e}", "\u{ad}", "\u{202a} \u{202c}", "\u{fe0f}\u{a0}", "\u{7f}\n")
  var text = linked_to("a.org")
  text.retype("Our {unseen}", Stretch { from: 4, to: 4 + unseen.char_count() })

  labeled: List<Row> = [
    Row { body: :single(:button(Button { label: unseen, address: "a.org" })) },
    Row { body: :single(:picture(Picture { ..logo, description: unseen, link: "a.org" })) },
    Row { body: :unsubscribe(Unsubscribe { label: unseen, address: "a.org" }) },
  ]
  for row in labeled + holding(text) { expect for_row(row) is not none }
}

test "an unsubscribe link that's left blank needs no note, since it's given words" {
  way_out = Unsubscribe { label: each("", " ", "\u{1}", "\u{200b}"), address: "a.org" }
  expect for_row(Row { body: :unsubscribe(way_out) }) is none
}

test "a picture gets a note for what's missing, but not for an empty link or caption" {
  cases: List<(Picture, Reminder?)> = [
    (logo, none),
    (Picture { ..logo, link: "  " }, none),
    (Picture { ..logo, link: "*|ARCHIVE|*" }, none),
    (Picture { ..logo, link: "seeds" }, :unlinked),
    (Picture { ..logo, address: "logo.png" }, :no_picture),
    (Picture { caption: Prose("By Ann") }, :no_picture),
    (Picture { ..logo, description: each("", "   ", "\u{1}") }, :undescribed),
    (Picture { ..logo, description: "Plot [2]" }, :false_footnote),
  ]

  for (picture, note) in cases {
    expect for_row(Row { body: :columns(Columns(:halves, [[:divider], [:picture(picture)]])) })
      == note
    expect for_row(Row { body: :single(:picture(picture)) }) == note
  }
}
