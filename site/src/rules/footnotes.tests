import unicode
import ./blocks { Block, Heading, Picture, Quote, Story }
import ./fixtures { button, row_of, with_links }
import ./items { band_of }
import ./prose { Prose }
import ./stretch { Stretch }

fn printed(all: [Block]) -> Text {
  sections = all.map(block => plain.section(band_of(row_of(block))))
  print(sections).map(piece => piece.text).join("")
}

test "each kind of block has a plain form" {
  expect printed([
    :heading(Heading { label: "May", title: "Café" }),
    :story(Story { title: "Beans", body: Prose("One\nTwo\n\nThree") }),
    :list(Prose("Hoe\nSow")),
    :divider,
    :quote(Quote { words: "Dig.", speaker: "Ann" }),
  ]) == """
    May
    Café
    ====

    Beans
    -----

    One
    Two

    Three

    * Hoe
    * Sow

    * * *

    > Dig.

    Ann


    """
}

test "every new address gets the next number, and words with no address get none" {
  body = with_links("Our map.", [("map", "b.org/?x&y")])
  expect printed([
    button("Join", "a.org"),
    button("Soon", "javascript:go()"),
    :story(Story { body }),
    button("Join now", "a.org"),
  ]) == """
    Join [1]

    Soon

    Our map [2].

    Join now [1]

    [1] https://a.org
    [2] https://b.org/?x&y

    """
}

// Each of the linked words leads to an address of its own.
fn first_line(text: Str, linked: [Str]) -> Text {
  addresses = List.filled_by(linked.size, at => "a.org/{at}")
  body = with_links(text, List.filled_by(linked.size, at => (linked[at], addresses[at][..])))
  printed([:story(Story { body })]).cut('\n').0
}

test "a number waits for the end of the word that its link ends in" {
  expect first_line("See the maps.", ["map"]) == "See the maps [1]."
  expect first_line("Tom’s plot", ["Tom"]) == "Tom’s [1] plot"
  expect first_line("Tom's plot", ["Tom'"]) == "Tom's [1] plot"
  expect first_line("greenhouse key", ["green", "house"]) == "greenhouse [1] [2] key"
  expect first_line("greenhouse key", ["green", "house key"]) == "greenhouse [1] key [2]"
  expect first_line("cafe\u{301}s", ["cafe"]) == "cafe\u{301}s [1]"
  expect first_line("请看地图再来。谢谢", ["地图"]) == "请看地图再来 [1]。谢谢"
}

test "any other number stays with its link" {
  expect first_line("map-making", ["map"]) == "map [1]-making"
  expect first_line("map-making", ["map-"]) == "map- [1]making"
  expect first_line("the plots’ map", ["plots"]) == "the plots [1]’ map"
  expect first_line("map\ns", ["map"]) == "map [1]"
}

test "a number comes before the spaces that end a button, a description or a line of a link" {
  (typed, shown) = each(("\u{a0}", "\u{a0}"), ("\u{1}", " "), (" \u{2003}", " \u{2003}"))
  lines = "Peas{typed}\nBeans\t"
  expect printed([
    button("Join{typed}", "a.org/0"),
    :picture(Picture { address: "a.org/map.png", description: "Map{typed}", link: "a.org/0" }),
    :story(Story { body: with_links(lines, [(lines, "a.org/0")]) }),
  ])
    == "Join [1]{shown}\n\n(Map [1]{shown})\n\nPeas [1]{shown}\nBeans [1] \n\n[1] https://a.org/0\n"
}

table Word   | text: Str {
  short      | "a"
  ordinary   | "map"
  accented   | "e\u{301}té"
  numeric    | "4b٣"
  possessive | "Tom’s"
  clipped    | "o'n'o"
  devanagari | "नक्शा"
  unspaced   | "地图𠮷"
}

// What comes between two words.
table Break     | text: Str {
  space         | " "
  two_spaces    | "  "
  unbreakable   | "\u{a0}\u{202f}"
  ideographic   | "。\u{3000}"
  zero_width    | "\u{200b}"
  hyphen        | "-"
  underscore    | "_"
  emoji         | "🌱"
  closing_quote | "’,"
  opening_quote | "('"
  two_quotes    | "''"
}

type Change = nothing | link | no_link | weight

test "wherever links and bold start and stop, a number is right after its link's last word" (
  pairs: List<(Word, Break)>,
  changes: List<Change>,
) {
  if pairs.is_empty() or changes.is_empty() { return }

  // A number can only come after one of these, and not if it's a space.
  units = pairs.flat_map(((word, gap)) => ["{word.text}"] + gap.text.char_list().map(it => "{it}"))
  var body = Prose(units.join("")), start: Size? = none
  size = body.text.char_count()
  for at in 0..size {
    change = changes[at % changes.size]
    if change is :weight { body.toggle_bold(Stretch { from: at, to: size }) }
    if change is not :link | :no_link { continue }

    if start is some(from) and not body.words_in(Stretch { from, to: at }).is_blank() {
      link = body.add_link(Stretch { from, to: at })
      body.set_address(link, "a.org/{link % 3}")
    }

    start = if change is :link { at } else { none }
  }

  ends = body.links.map(link => {
    (words, _) = unicode.split_suffix_where(body.words_in(link.over), it => "{it}".is_blank())
    link.over.from + words.char_count()
  })

  var expected = "", done = 0
  for unit in units {
    expected.add(unit)
    for index, end in ends {
      if done < end <= done + unit.char_count() { expected.add(" [{index % 3 + 1}]") }
    }

    done += unit.char_count()
  }

  expect printed([:story(Story { body })]).cut('\n').0 == expected
}
