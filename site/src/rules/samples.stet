// The newsletters to start from.
import ./blocks { Block, Button, Columns, Heading, Quote, Story, Unsubscribe }
import ./newsletter { Newsletter }
import ./prose { Prose }
import ./rows { Row, Rows }
import ./stretch { Stretch }

pub fn blank() -> Newsletter { Newsletter { rows: Rows(Unsubscribe {}) } }

// Its limit is far tighter than Gmail's, so that a few more rows will show what happens there.
pub fn example() -> Newsletter {
  var all = Rows(Unsubscribe {
    reason: Prose("You get this because you have a plot at Alder Lane, or would like one."),
    label: "Unsubscribe",
    address: "alderlane.example/unsubscribe",
  })

  for position, row in example_rows() { all.insert(position, row) }

  Newsletter { rows: all, limit: 8000 }
}

fn example_rows() -> List<Row> {
  masthead = Heading {
    label: "ALDER LANE GARDENS · MARCH",
    title: "The Watering Can",
    is_large: true,
  }

  booking = Button { label: "Book a table at the swap", address: "alderlane.example/swap" }
  saying = Quote {
    words: "“I came for the tomatoes and stayed for the gossip.”",
    speaker: "ZOË, PLOT 14",
  }

  [
    Row { body: :single(:heading(masthead)), tone: :solid, is_centered: true },
    Row { body: :single(lead_story()) },
    Row { body: :single(:button(booking)), is_centered: true },
    Row { body: :columns(diary()), tone: :tinted },
    Row { body: :columns(jobs()) },
    Row { body: :single(:quote(saying)), tone: :solid, is_centered: true },
  ]
}

fn lead_story() -> Block {
  text = "Bring your spare packets, your saved beans and that envelope marked “squash?” to the big "
    + "shed on Saturday, March 13. Last year we sent 400 packets to new homes.\n\n"
    + "Nothing to trade? Come anyway, and read our guide to saving seed for next time."

  var body = Prose(text)
  body.toggle_bold(stretch_of("Saturday, March 13", text))
  link = body.add_link(stretch_of("our guide to saving seed", text))
  body.set_address(link, "alderlane.example/seeds")
  :story(Story { title: "The seed swap is back", body })
}

fn diary() -> Columns {
  Columns(:thirds, [
    [story("MARCH 6", "Work party", "We’re mending the fence. Gloves & tea provided.")],
    [story("MARCH 13", "Seed swap", "From ten until the flapjacks run out.")],
    [story("MARCH 27", "Pond day", "Count the frogspawn. Children welcome.")],
  ])
}

fn jobs() -> Columns {
  Columns(:halves, [
    [
      story("", "To do this month", ""),
      :list(
        Prose(
          "Sow peas and broad beans\nChit the early potatoes\nMulch the fruit bushes\nReturn the wheelbarrow"
        )
      ),
    ],
    [
      story("", "Spare an hour?", "The seedlings in the greenhouse need watering on Tuesdays."),
      :button(Button { label: "Write to Tom", address: "tom@alderlane.example" }),
    ],
  ])
}

fn story(label: Str, title: Str, text: Str) -> Block {
  :story(Story { label, title, body: Prose(text) })
}

fn stretch_of(words: Str, text: Str) -> Stretch {
  from = text.cut_text(words).0.char_count()
  Stretch { from, to: from + words.char_count() }
}
