// What the plain edition makes of an address that's linked more than once.
import json
import ./blocks { Columns, Picture, Story }
import ./fixtures {
  button, fingerprint, issue_of, row_of, swap_issue, swap_issue_in_plain, with_links,
}
import ./message { compose }
import ./newsletter { Newsletter }
import ./rows { Row }

const swap = "a.example/swap"
const club = "club@a.example"
const three_footnotes = "[1] https://a.example/swap\n[2] mailto:club@a.example\n[3] *|UNSUB|*\n"

fn plain_of(above: [Row]) -> Text { compose(issue_of(above)).plain.text }

// They're labeled A, B and so on.
fn buttons_to(addresses: [Str]) -> List<Row> {
  List.filled_by(addresses.size, at => row_of(button("ABCDEF"[at..at + 1], addresses[at])))
}

test "a picture, a story and a button share a footnote, and the HTML is as it was" {
  message = compose(swap_issue())
  expect message.plain.text == swap_issue_in_plain and message.plain.byte_count() == 194
  expect fingerprint(message.html.text) == "9d854910fd1ebf76"
}

test "addresses that are typed differently, but shown alike, are one" {
  expect plain_of(buttons_to([swap, club, " HTTPS://a.example/swap ", "mailto:club@a.example"]))
    == "A [1]\n\nB [2]\n\nC [1]\n\nD [2]\n\nUnsubscribe [3]\n\n{three_footnotes}"
}

test "any other difference makes two" {
  text = plain_of(buttons_to([
    "https://a.example/swap",
    "http://a.example/swap",
    "https://A.example/swap",
    "https://a.example/Swap",
    "https://a.example/swap/",
    "https://a.example/swap#tea",
  ]))
  expect text.size == 239
  expect text
    == "A [1]\n\nB [2]\n\nC [3]\n\nD [4]\n\nE [5]\n\nF [6]\n\nUnsubscribe [7]\n\n"
      + "[1] https://a.example/swap\n[2] http://a.example/swap\n[3] https://A.example/swap\n"
      + "[4] https://a.example/Swap\n[5] https://a.example/swap/\n[6] https://a.example/swap#tea\n"
      + "[7] *|UNSUB|*\n"
}

test "a number is shown on each line of its link, and even beside itself" {
  (green, ending) = each(
    (club, "greenhouse [2] [1]\n\nUnsubscribe [3]\n\n{three_footnotes}"),
    (swap, "greenhouse [1] [1]\n\nUnsubscribe [2]\n\n[1] https://a.example/swap\n[2] *|UNSUB|*\n"),
  )
  list = with_links("Peas\nBeans", [("Peas\nBeans", swap)])
  story = Story { body: with_links("greenhouse", [("green", green), ("house", swap)]) }
  expect plain_of([row_of(:list(list)), row_of(:story(story))])
    == "* Peas [1]\n* Beans [1]\n\n{ending}"
}

test "a link that's left out takes no number, and columns are numbered from the left" {
  decoration = Picture { address: "a.example/swap.jpg", link: swap }
  columns = Columns(:halves, [[button("Write", club), button("Book", swap)], [button("Ask", club)]])
  expect plain_of([row_of(:picture(decoration)), Row { body: :columns(columns) }])
    == "Write [1]\n\nBook [2]\n\nAsk [1]\n\nUnsubscribe [3]\n\n"
      + "[1] mailto:club@a.example\n[2] https://a.example/swap\n[3] *|UNSUB|*\n"
}

test "in a saved draft, a number comes before the spaces that its link ends in" {
  peas = with_links("Peas and beans", [("Peas ", "a.example/p"), ("and", "a.example/a")])
  spaced = with_links("a b  c", [("b  ", "a.example/p")])
  issue = issue_of([peas, spaced].map(body => row_of(:story(Story { body }))))
  expect compose(json.decode<Newsletter>(json.encode(issue))).plain.text
    == "Peas [1] and [2] beans\n\na b [1]  c\n\nUnsubscribe [3]\n\n"
      + "[1] https://a.example/p\n[2] https://a.example/a\n[3] *|UNSUB|*\n"
}
