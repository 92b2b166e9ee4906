import unicode
import ./blocks { Block, Button, Heading, Picture, Quote, Story }
import ./items { band_of }
import ./prose { Prose }
import ./rows { Row }
import ./stretch { Stretch }

fn printed(all: [Block]) -> Text {
  sections = all.map(block => plain.section(band_of(Row { body: :single(block) })))
  print(sections).map(piece => piece.text).join("")
}

test "each kind of block has a plain form" {
  expect printed([
    :heading(Heading { label: "May", title: "Café" }),
    :story(Story { title: "Beans", body: Prose("One\nTwo\n\nThree") }),
    :list(Prose("Hoe\nSow")),
    :divider,
    :quote(Quote { words: "Dig.", speaker: "Ann" }),
  ]) == """
    May
    Café
    ====

    Beans
    -----

    One
    Two

    Three

    * Hoe
    * Sow

    * * *

    > Dig.

    Ann


    """
}

test "every new address gets the next number, and words with no address get none" {
  var body = Prose("Our map.")
  link = body.add_link(Stretch { from: 4, to: 7 })
  body.set_address(link, "b.org/?x&y")
  expect printed([
    :button(Button { label: "Join", address: "a.org" }),
    :button(Button { label: "Soon", address: "javascript:go()" }),
    :story(Story { body }),
    :button(Button { label: "Join now", address: "a.org" }),
  ]) == """
    Join [1]

    Soon

    Our map [2].

    Join now [1]

    [1] https://a.org
    [2] https://b.org/?x&y

    """
}

// Each link is from one character up to another.
fn story_with(text: Str, links: [(Size, Size)]) -> Block {
  var body = Prose(text)
  for (from, to) in links {
    link = body.add_link(Stretch { from, to })
    body.set_address(link, "a.org/{link}")
  }

  :story(Story { body })
}

fn first_line(text: Str, links: [(Size, Size)]) -> Text {
  printed([story_with(text, links)]).cut('\n').0
}

test "a number waits for the end of the word that its link ends in" {
  expect first_line("See the maps.", [(8, 11)]) == "See the maps [1]."
  expect first_line("Tom’s plot", [(0, 3)]) == "Tom’s [1] plot"
  expect first_line("Tom's plot", [(0, 4)]) == "Tom's [1] plot"
  expect first_line("greenhouse key", [(0, 5), (5, 10)]) == "greenhouse [1] [2] key"
  expect first_line("greenhouse key", [(0, 5), (5, 14)]) == "greenhouse [1] key [2]"
  expect first_line("cafe\u{301}s", [(0, 4)]) == "cafe\u{301}s [1]"
  expect first_line("请看地图再来。谢谢", [(2, 4)]) == "请看地图再来 [1]。谢谢"
}

test "any other number stays with its link" {
  expect first_line("map-making", [(0, 3)]) == "map [1]-making"
  expect first_line("map-making", [(0, 4)]) == "map- [1]making"
  expect first_line("the plots’ map", [(4, 9)]) == "the plots [1]’ map"
  expect first_line("map\ns", [(0, 3)]) == "map [1]"
}

test "a number comes before the spaces that end a button, a description or a line of a link" {
  (typed, shown) = each(("\u{a0}", "\u{a0}"), ("\u{1}", " "), (" \u{2003}", " \u{2003}"))
  expect printed([
    :button(Button { label: "Join{typed}", address: "a.org/0" }),
    :picture(Picture { address: "a.org/map.png", description: "Map{typed}", link: "a.org/0" }),
    story_with("Peas{typed}\nBeans\t", [(0, 11 + typed.char_count())]),
  ])
    == "Join [1]{shown}\n\n(Map [1]{shown})\n\nPeas [1]{shown}\nBeans [1] \n\n[1] https://a.org/0\n"
}

table Word   | text: Str {
  short      | "a"
  ordinary   | "map"
  accented   | "e\u{301}té"
  numeric    | "4b٣"
  possessive | "Tom’s"
  clipped    | "o'n'o"
  devanagari | "नक्शा"
  unspaced   | "地图𠮷"
}

// What comes between two words.
table Break     | text: Str {
  space         | " "
  two_spaces    | "  "
  unbreakable   | "\u{a0}\u{202f}"
  ideographic   | "。\u{3000}"
  zero_width    | "\u{200b}"
  hyphen        | "-"
  underscore    | "_"
  emoji         | "🌱"
  closing_quote | "’,"
  opening_quote | "('"
  two_quotes    | "''"
}

type Change = nothing | link | no_link | weight

test "wherever links and bold start and stop, a number is right after its link's last word" (
  pairs: List<(Word, Break)>,
  changes: List<Change>,
) {
  if pairs.is_empty() or changes.is_empty() { return }

  // A number can only come after one of these, and not if it's a space.
  units = pairs.flat_map(((word, gap)) => ["{word.text}"] + gap.text.char_list().map(it => "{it}"))
  var body = Prose(units.join("")), start: Size? = none
  size = body.text.char_count()
  for at in 0..size {
    change = changes[at % changes.size]
    if change is :weight { body.toggle_bold(Stretch { from: at, to: size }) }
    if change is not :link | :no_link { continue }

    if start is some(from) and not body.words_in(Stretch { from, to: at }).is_blank() {
      link = body.add_link(Stretch { from, to: at })
      body.set_address(link, "a.org/{link % 3}")
    }

    start = if change is :link { at } else { none }
  }

  ends = body.links.map(link => {
    (words, _) = unicode.split_suffix_where(body.words_in(link.over), it => "{it}".is_blank())
    link.over.from + words.char_count()
  })

  var expected = "", done = 0
  for unit in units {
    expected.add(unit)
    for index, end in ends {
      if done < end <= done + unit.char_count() { expected.add(" [{index % 3 + 1}]") }
    }

    done += unit.char_count()
  }

  expect printed([:story(Story { body })]).cut('\n').0 == expected
}
