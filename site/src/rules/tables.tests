import html
import ./blocks { Block, Button, Columns, Heading }
import ./prose { Prose }
import ./rows { Row }

fn markup_of(typed: Row) -> Text {
  band = items.band_of(typed)
  tokens.write(row(layout.merge(layout.lay_out(band)), Look(Theme {}, band)))
}

fn tag_names(markup: Str) -> Text {
  html.tokens(markup)
    .filter_map(it => if it is :start(tag) { some(tag.name) } else { none })
    .join(" ")
}

test "a heading on a solid row is one cell, styled inline" {
  heading = Row {
    body: :single(:heading(Heading { title: "Hi" })),
    tone: :solid,
    is_centered: true,
  }

  expect markup_of(heading)
    == `<tr><td style="padding:30px 32px;background:#2f6142;text-align:center">`
      + `<h2 style="margin:0;font:bold 26px/32px Georgia,serif;color:#ffffff">Hi</h2>`
      + "</td></tr>\n"
}

test "a column's blocks are the rows of a table, and a button is a table in one of those" {
  left: List<Block> = [:list(Prose("Hoe\nSow")), :button(Button { label: "Go", address: "a.org" })]
  markup = markup_of(Row { body: :columns(Columns(:wide_left, [left, []])) })
  expect tag_names(markup) == "tr td div table tr td ul li li tr td table tr td a div"
  expect markup.contains(`<!--[if mso]><td width="36%" valign="top"><![endif]-->`)
}

test "a centered row says so again in each nested cell" {
  left: List<Block> = [:heading(Heading { title: "Hi" })]
  columns = Columns(:halves, [left, []])
  expect markup_of(Row { body: :columns(columns), is_centered: true })
    .contains(`<td style="padding:10px 14px;text-align:center"><h2`)
}
