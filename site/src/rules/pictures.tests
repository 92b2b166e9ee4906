// What both editions make of a picture, whose rules run through several modules.
import html
import ./blocks { Block, Columns, Picture, Split, Width }
import ./fixtures { issue_of, row_of, seed_packets, seed_packets_in_plain }
import ./message { Message, compose }
import ./newsletter { Newsletter }
import ./notes
import ./rows { Body, Row, Tone }

fn message_with(picture: Picture) -> Message { compose(issue_of([row_of(:picture(picture))])) }

// One attribute of each tag that has this name.
fn values(message: Message, tag_name: Str, attribute: Str) -> List<Text> {
  html.tokens(message.html.text).filter_map(token => {
    :start(tag) = token else return none
    if tag.name == tag_name { some("{try tag.get(attribute)}") } else { none }
  })
}

test "a picture is in its link, above its caption, and is described in the plain edition" {
  message = message_with(seed_packets())
  expect message.html.text.lines()[2]
    == `<tr><td style="padding:20px 32px;background:#ffffff;text-align:left"><p style="margin:0">`
      + `<a href="https://a.example/swap" style="color:#2f6142;text-decoration:underline">`
      + `<img src="https://a.example/swap.jpg" alt="Seed packets on a table" width="536" `
      + `style="display:block;width:100%;height:auto;margin:0;border:0;`
      + `font:16px/24px Arial,sans-serif;color:#2a2a28"></a></p>`
      + `<p style="margin:6px 0 0;font:13px/20px Arial,sans-serif;color:#5e5e59">Photo: the `
      + `<a href="mailto:club@a.example" style="color:#2f6142;text-decoration:underline">`
      + `garden club</a></p></td></tr>`
  expect message.plain.text == seed_packets_in_plain
  expect notes.for_row(row_of(:picture(seed_packets()))) == []
}

test "with no usable address, the description is a linked paragraph" {
  address = each(
    "logo.png",
    "https://a.example/",
    "http://a.example/swap.jpg",
    `C:\photos\swap.jpg`,
    "data:image/png;base64,AAAA",
    "club@a.example",
    "https://a.example/*|LOGO|*",
    "%logo%",
    "",
  )
  picture = Picture { ..seed_packets(), address }
  message = message_with(picture)
  expect notes.for_row(row_of(:picture(picture))) == [:no_picture]
  expect not message.html.text.contains("<img")
  expect message.html.text.contains(
    `<p style="margin:0;font:16px/24px Arial,sans-serif;color:#2a2a28">`
      + `<a href="https://a.example/swap" style="color:#2f6142;text-decoration:underline">`
      + "Seed packets on a table</a></p>"
  )
  expect message.plain.text == seed_packets_in_plain.replace("(", "").replace(")", "")
}

test "an ampersand in the address is escaped" {
  picture = Picture { ..seed_packets(), address: "HTTPS://a.example/i?id=7&w=600" }
  expect message_with(picture).html.text.contains(`src="https://a.example/i?id=7&amp;w=600"`)
}

test "with no description, a picture is decoration, and loses its link" {
  picture = Picture { ..seed_packets(), description: "   " }
  message = message_with(picture)
  expect notes.for_row(row_of(:picture(picture))) == [:undescribed]
  expect values(message, "img", "alt") == [""]
  expect values(message, "a", "href") == ["mailto:club@a.example", "*|UNSUB|*"]
  expect message.plain.text
    == "Photo: the garden club [1]\n\nUnsubscribe [2]\n\n[1] mailto:club@a.example\n[2] *|UNSUB|*\n"
}

test "markup in a picture's fields stays text" {
  (description, address) = (`"><script>x</script> & co`, `https://a.example/x"onerror="alert(1)`)
  message = message_with(Picture { ..seed_packets(), description, address })
  expect values(message, "img", "alt") == [description]
    and values(message, "img", "src") == [address]
  expect values(message, "img", "onerror") == [] and not message.html.text.contains("<script")
  expect message.plain.text.lines()[0] == `("><script>x</script> & co [1])`
}

// The widths in pixels, with a picture in each column, or in a row of its own.
fn pixels(split: Split?, width: Width) -> Text {
  block = Block.picture(Picture { ..seed_packets(), width })
  body: Body = match split {
    some(it) => :columns(Columns(it, it.percents.map(_ => [:divider, block])))
    none => :single(block)
  }

  issue = issue_of([Row { body, tone: each(Tone.plain, Tone.solid) }])
  values(compose(Newsletter { ..issue, merges_wrappers: each(true, false) }), "img", "width")
    .join(" ")
}

test "a picture's width is its share of what text has there, merged or not" {
  cases: List<(Split?, Width, Text)> = [
    (none, :full, "536"),
    (none, :half, "268"),
    (none, :quarter, "134"),
    (:halves, :full, "254 254"),
    (:halves, :half, "127 127"),
    (:halves, :quarter, "63 63"),
    (:wide_left, :full, "332 175"),
    (:wide_right, :half, "87 166"),
    (:thirds, :full, "158 163 158"),
  ]

  (split, width, expected) = cases[each(0..cases.size)]
  expect pixels(split, width) == expected
}

test "a blocked picture's description is dark on a light row, and white on a solid one" {
  (tone, color) = each((Tone.plain, "#2a2a28"), (Tone.tinted, "#2a2a28"), (Tone.solid, "#ffffff"))
  message = compose(issue_of([Row { ..row_of(:picture(seed_packets())), tone }]))
  expect values(message, "img", "style")[0].ends_with(";color:{color}")
}
