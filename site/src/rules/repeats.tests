// What the plain edition makes of an address that's linked more than once.
import json
import ./blocks { Block, Button, Columns, Picture, Story, Unsubscribe }
import ./message { compose }
import ./newsletter { Newsletter }
import ./pictures { seed_packets }
import ./prose { Prose }
import ./rows { Body, Row, Rows }
import ./samples { fingerprint }
import ./stretch { Stretch }

const swap = "a.example/swap"
const club = "club@a.example"
const three_footnotes = "[1] https://a.example/swap\n[2] mailto:club@a.example\n[3] *|UNSUB|*\n"

fn issue_of(bodies: [Body]) -> Newsletter {
  var all = Rows(Unsubscribe { address: "*|UNSUB|*" })
  for position, body in bodies { all.insert(position, Row { body }) }

  Newsletter { rows: all }
}

fn plain_of(bodies: [Body]) -> Text { compose(issue_of(bodies)).plain.text }

fn button(label: Str, address: Str) -> Block { :button(Button { label, address }) }

// They're labeled A, B and so on.
fn buttons_to(addresses: [Str]) -> List<Body> {
  List.filled_by(addresses.size, at => Body.single(button("ABCDEF"[at..at + 1], addresses[at])))
}

// Each link is from one character up to another.
fn linked(text: Str, links: [(Size, Size, Str)]) -> Prose {
  var prose = Prose(text)
  for (from, to, address) in links {
    link = prose.add_link(Stretch { from, to })
    prose.set_address(link, address)
  }

  prose
}

pub fn swap_issue() -> Newsletter {
  story = Story { title: "Swap", body: linked("Read about the swap here.", [(11, 19, swap)]) }
  issue_of([
    :single(:picture(seed_packets())),
    :single(:story(story)),
    :single(button("Book", swap)),
  ])
}

pub const swap_issue_in_plain = """
  (Seed packets on a table [1])
  Photo: the garden club [2]

  Swap
  ----

  Read about the swap [1] here.

  Book [1]

  Unsubscribe [3]

  [1] https://a.example/swap
  [2] mailto:club@a.example
  [3] *|UNSUB|*

  """

test "a picture, a story and a button share a footnote, and the HTML is as it was" {
  message = compose(swap_issue())
  expect message.plain.text == swap_issue_in_plain and message.plain.byte_count() == 194
  expect fingerprint(message.html.text) == "9d854910fd1ebf76"
}

test "addresses that are typed differently, but shown alike, are one" {
  expect plain_of(buttons_to([swap, club, " HTTPS://a.example/swap ", "mailto:club@a.example"]))
    == "A [1]\n\nB [2]\n\nC [1]\n\nD [2]\n\nUnsubscribe [3]\n\n{three_footnotes}"
}

test "any other difference makes two" {
  text = plain_of(buttons_to([
    "https://a.example/swap",
    "http://a.example/swap",
    "https://A.example/swap",
    "https://a.example/Swap",
    "https://a.example/swap/",
    "https://a.example/swap#tea",
  ]))
  expect text.size == 239
  expect text
    == "A [1]\n\nB [2]\n\nC [3]\n\nD [4]\n\nE [5]\n\nF [6]\n\nUnsubscribe [7]\n\n"
      + "[1] https://a.example/swap\n[2] http://a.example/swap\n[3] https://A.example/swap\n"
      + "[4] https://a.example/Swap\n[5] https://a.example/swap/\n[6] https://a.example/swap#tea\n"
      + "[7] *|UNSUB|*\n"
}

test "a number is shown on each line of its link, and even beside itself" {
  (green, ending) = each(
    (club, "greenhouse [2] [1]\n\nUnsubscribe [3]\n\n{three_footnotes}"),
    (swap, "greenhouse [1] [1]\n\nUnsubscribe [2]\n\n[1] https://a.example/swap\n[2] *|UNSUB|*\n"),
  )
  list = linked("Peas\nBeans", [(0, 10, swap)])
  story = Story { body: linked("greenhouse", [(0, 5, green), (5, 10, swap)]) }
  expect plain_of([:single(:list(list)), :single(:story(story))])
    == "* Peas [1]\n* Beans [1]\n\n{ending}"
}

test "a link that's left out takes no number, and columns are numbered from the left" {
  decoration = Picture { address: "a.example/swap.jpg", link: swap }
  columns = Columns(:halves, [[button("Write", club), button("Book", swap)], [button("Ask", club)]])
  expect plain_of([:single(:picture(decoration)), :columns(columns)])
    == "Write [1]\n\nBook [2]\n\nAsk [1]\n\nUnsubscribe [3]\n\n"
      + "[1] mailto:club@a.example\n[2] https://a.example/swap\n[3] *|UNSUB|*\n"
}

test "in a saved draft, a number comes before the spaces that its link ends in" {
  peas = linked("Peas and beans", [(0, 5, "a.example/p"), (5, 8, "a.example/a")])
  spaced = linked("a b  c", [(2, 5, "a.example/p")])
  issue = issue_of([peas, spaced].map(body => Body.single(:story(Story { body }))))
  expect compose(json.decode<Newsletter>(json.encode(issue))).plain.text
    == "Peas [1] and [2] beans\n\na b [1]  c\n\nUnsubscribe [3]\n\n"
      + "[1] https://a.example/p\n[2] https://a.example/a\n[3] *|UNSUB|*\n"
}
