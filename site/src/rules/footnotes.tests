import json
import unicode
import ./blocks { Block, Columns, Heading, Picture, Quote, Story }
import ./fixtures {
  button, fingerprint, issue_of, row_of, swap_issue, swap_issue_in_plain, with_links,
}
import ./items { band_of }
import ./message { compose }
import ./newsletter { Newsletter }
import ./prose { Prose }
import ./rows { Row }
import ./stretch { Stretch }

fn printed(all: [Block]) -> Text {
  sections = all.map(block => plain.section(band_of(row_of(block))))
  print(sections).map(piece => piece.text).join("")
}

test "each kind of block has a plain form" {
  expect printed([
    :heading(Heading { label: "May", title: "Café" }),
    :story(Story { title: "Beans", body: Prose("One\nTwo\n\nThree") }),
    :list(Prose("Hoe\nSow")),
    :divider,
    :quote(Quote { words: "Dig.", speaker: "Ann" }),
  ]) == """
    May
    Café
    ====

    Beans
    -----

    One
    Two

    Three

    * Hoe
    * Sow

    * * *

    > Dig.

    Ann


    """
}

test "every new address gets the next number, and words with no address get none" {
  body = with_links("Our map.", [("map", "b.org/?x&y")])
  expect printed([
    button("Join", "a.org"),
    button("Soon", "javascript:go()"),
    :story(Story { body }),
    button("Join now", "a.org"),
  ]) == """
    Join [1]

    Soon

    Our map [2].

    Join now [1]

    [1] https://a.org
    [2] https://b.org/?x&y

    """
}

// Each of the linked words leads to an address of its own.
fn first_line(text: Str, linked: [Str]) -> Text {
  addresses = List.filled_by(linked.size, at => "a.org/{at}")
  body = with_links(text, List.filled_by(linked.size, at => (linked[at], addresses[at][..])))
  printed([:story(Story { body })]).cut('\n').0
}

test "a number waits for the end of the word that its link ends in" {
  expect first_line("See the maps.", ["map"]) == "See the maps [1]."
  expect first_line("Tom’s plot", ["Tom"]) == "Tom’s [1] plot"
  expect first_line("Tom's plot", ["Tom'"]) == "Tom's [1] plot"
  expect first_line("greenhouse key", ["green", "house"]) == "greenhouse [1] [2] key"
  expect first_line("greenhouse key", ["green", "house key"]) == "greenhouse [1] key [2]"
  expect first_line("cafe\u{301}s", ["cafe"]) == "cafe\u{301}s [1]"
  expect first_line("请看地图再来。谢谢", ["地图"]) == "请看地图再来 [1]。谢谢"
}

test "a number stays with a link that doesn't end inside a word" {
  expect first_line("map-making", ["map"]) == "map [1]-making"
  expect first_line("map-making", ["map-"]) == "map- [1]making"
  expect first_line("the plots’ map", ["plots"]) == "the plots [1]’ map"
  expect first_line("map\ns", ["map"]) == "map [1]"
}

test "a number comes before the spaces that end a button, a description or a line of a link" {
  (typed, shown) = each(("\u{a0}", "\u{a0}"), ("\u{1}", " "), (" \u{2003}", " \u{2003}"))
  lines = "Peas{typed}\nBeans\t"
  expect printed([
    button("Join{typed}", "a.org/0"),
    :picture(Picture { address: "a.org/map.png", description: "Map{typed}", link: "a.org/0" }),
    :story(Story { body: with_links(lines, [(lines, "a.org/0")]) }),
  ])
    == "Join [1]{shown}\n\n(Map [1]{shown})\n\nPeas [1]{shown}\nBeans [1] \n\n[1] https://a.org/0\n"
}

table Word   | text: Str {
  short      | "a"
  ordinary   | "map"
  accented   | "e\u{301}té"
  numeric    | "4b٣"
  possessive | "Tom’s"
  clipped    | "o'n'o"
  devanagari | "नक्शा"
  unspaced   | "地图𠮷"
}

// What comes between two words.
table Break     | text: Str {
  space         | " "
  two_spaces    | "  "
  unbreakable   | "\u{a0}\u{202f}"
  ideographic   | "。\u{3000}"
  zero_width    | "\u{200b}"
  hyphen        | "-"
  underscore    | "_"
  emoji         | "🌱"
  closing_quote | "’,"
  opening_quote | "('"
  two_quotes    | "''"
}

type Change = nothing | link | no_link | weight

test "wherever links and bold start and stop, a number is right after its link's last word" (
  pairs: List<(Word, Break)>,
  changes: List<Change>,
) {
  if pairs.is_empty() or changes.is_empty() { return }

  // A number can only come after one of these, and not if it's a space.
  units = pairs.flat_map(((word, gap)) => ["{word.text}"] + gap.text.char_list().map(it => "{it}"))
  var body = Prose(units.join("")), start: Size? = none
  size = body.text.char_count()
  for at in 0..size {
    change = changes[at % changes.size]
    if change is :weight { body.toggle_bold(Stretch { from: at, to: size }) }
    if change is not :link | :no_link { continue }

    if start is some(from) and not body.words_in(Stretch { from, to: at }).is_blank() {
      link = body.add_link(Stretch { from, to: at })
      body.set_address(link, "a.org/{link % 3}")
    }

    start = if change is :link { at } else { none }
  }

  ends = body.links.map(link => {
    (words, _) = unicode.split_suffix_where(body.words_in(link.over), it => "{it}".is_blank())
    link.over.from + words.char_count()
  })

  var expected = "", done = 0
  for unit in units {
    expected.add(unit)
    for index, end in ends {
      if done < end <= done + unit.char_count() { expected.add(" [{index % 3 + 1}]") }
    }

    done += unit.char_count()
  }

  expect printed([:story(Story { body })]).cut('\n').0 == expected
}

// The rest are about whole editions, most of which link to an address more than once.
const swap = "a.example/swap"
const club = "club@a.example"
const three_footnotes = "[1] https://a.example/swap\n[2] mailto:club@a.example\n[3] *|UNSUB|*\n"

fn plain_of(above: [Row]) -> Text { compose(issue_of(above)).plain.text }

// They're labeled A, B and so on.
fn buttons_to(addresses: [Str]) -> List<Row> {
  List.filled_by(addresses.size, at => row_of(button("ABCDEF"[at..at + 1], addresses[at])))
}

test "a picture, a story and a button share a footnote, and the HTML is as it was" {
  message = compose(swap_issue())
  expect message.plain.text == swap_issue_in_plain and message.plain.byte_count() == 194
  expect fingerprint(message.html.text) == "9d854910fd1ebf76"
}

test "addresses that are typed differently, but shown alike, are one" {
  expect plain_of(buttons_to([swap, club, " HTTPS://a.example/swap ", "mailto:club@a.example"]))
    == "A [1]\n\nB [2]\n\nC [1]\n\nD [2]\n\nUnsubscribe [3]\n\n{three_footnotes}"
}

test "addresses that are shown with any difference get a footnote each" {
  text = plain_of(buttons_to([
    "https://a.example/swap",
    "http://a.example/swap",
    "https://A.example/swap",
    "https://a.example/Swap",
    "https://a.example/swap/",
    "https://a.example/swap#tea",
  ]))
  expect text.size == 239
  expect text
    == "A [1]\n\nB [2]\n\nC [3]\n\nD [4]\n\nE [5]\n\nF [6]\n\nUnsubscribe [7]\n\n"
      + "[1] https://a.example/swap\n[2] http://a.example/swap\n[3] https://A.example/swap\n"
      + "[4] https://a.example/Swap\n[5] https://a.example/swap/\n[6] https://a.example/swap#tea\n"
      + "[7] *|UNSUB|*\n"
}

test "a number is shown on each line of its link, and even beside itself" {
  (green, ending) = each(
    (club, "greenhouse [2] [1]\n\nUnsubscribe [3]\n\n{three_footnotes}"),
    (swap, "greenhouse [1] [1]\n\nUnsubscribe [2]\n\n[1] https://a.example/swap\n[2] *|UNSUB|*\n"),
  )
  list = with_links("Peas\nBeans", [("Peas\nBeans", swap)])
  story = Story { body: with_links("greenhouse", [("green", green), ("house", swap)]) }
  expect plain_of([row_of(:list(list)), row_of(:story(story))])
    == "* Peas [1]\n* Beans [1]\n\n{ending}"
}

test "a link that's left out takes no number, and columns are numbered from the left" {
  decoration = Picture { address: "a.example/swap.jpg", link: swap }
  columns = Columns(:halves, [[button("Write", club), button("Book", swap)], [button("Ask", club)]])
  expect plain_of([row_of(:picture(decoration)), Row { body: :columns(columns) }])
    == "Write [1]\n\nBook [2]\n\nAsk [1]\n\nUnsubscribe [3]\n\n"
      + "[1] mailto:club@a.example\n[2] https://a.example/swap\n[3] *|UNSUB|*\n"
}

test "in a saved draft, a number comes before the spaces that its link ends in" {
  peas = with_links("Peas and beans", [("Peas ", "a.example/p"), ("and", "a.example/a")])
  spaced = with_links("a b  c", [("b  ", "a.example/p")])
  issue = issue_of([peas, spaced].map(body => row_of(:story(Story { body }))))
  expect compose(json.decode<Newsletter>(json.encode(issue))).plain.text
    == "Peas [1] and [2] beans\n\na b [1]  c\n\nUnsubscribe [3]\n\n"
      + "[1] https://a.example/p\n[2] https://a.example/a\n[3] *|UNSUB|*\n"
}
