import ./blocks { Button, Columns, Story, Unsubscribe }
import ./rows { Body }
import ./stretch { Stretch }

fn linked_to(address: Str) -> Prose {
  var text = Prose("Our map")
  link = text.add_link(Stretch { from: 4, to: 7 })
  text.set_address(link, address)
  text
}

// Every place where a text with links can stand.
fn holding(text: Prose) -> List<Row> {
  bodies: List<Body> = [
    :single(:story(Story { body: text })),
    :single(:list(text)),
    :columns(Columns(:thirds, [[:divider], [], [:divider, :list(text)]])),
    :unsubscribe(Unsubscribe { reason: text, address: "a.org" }),
  ]

  bodies.map(body => Row { body })
}

test "a link that won't be exported gets a note, wherever it is" {
  for row in holding(linked_to(each("", "javascript:go()"))) { expect for_row(row) == :unlinked }
  for row in holding(linked_to("a.org")) { expect for_row(row) is none }
}

test "a typed number in brackets gets a note, wherever it is" {
  for row in holding(Prose("See [2].")) { expect for_row(row) == :false_footnote }
}

test "a button that's left out for want of words gets a note" {
  button = Button { label: each("", " ", "\u{1}"), address: "a.org" }
  expect items.block_items(:button(button)) == []

  row = Row { body: :columns(Columns(:halves, [[:divider, :button(button)]])) }
  expect for_row(row) == :wordless_button
}

test "a link that's left on only a space gets a note" {
  var text = linked_to("a.org")
  text.retype("Our  ", Stretch { from: 4, to: 5 })
  for row in holding(text) { expect for_row(row) is not none }
}

test "so does any link or button that a reader couldn't see, wherever it is" {
  unseen = each("\u{200e}", "\u{ad}", "\u{202a} \u{202c}", "\u{fe0f}\u{a0}", "\u{7f}\n")
  var text = linked_to("a.org")
  text.retype("Our {unseen}", Stretch { from: 4, to: 4 + unseen.char_count() })

  labeled: List<Row> = [
    Row { body: :single(:button(Button { label: unseen, address: "a.org" })) },
    Row { body: :unsubscribe(Unsubscribe { label: unseen, address: "a.org" }) },
  ]
  for row in labeled + holding(text) { expect for_row(row) is not none }
}

test "an unsubscribe link that's left blank needs no note, since it's given words" {
  way_out = Unsubscribe { label: each("", " ", "\u{1}", "\u{200b}"), address: "a.org" }
  expect for_row(Row { body: :unsubscribe(way_out) }) is none
}
