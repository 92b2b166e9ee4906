import ./blocks { Block, Button, Heading, Quote, Story }
import ./items { band_of }
import ./prose { Prose }
import ./rows { Row }
import ./stretch { Stretch }

fn printed(all: [Block]) -> Text {
  sections = all.map(block => plain.section(band_of(Row { body: :single(block) })))
  print(sections).map(piece => piece.text).join("")
}

test "each kind of block has a plain form" {
  expect printed([
    :heading(Heading { label: "May", title: "Café" }),
    :story(Story { title: "Beans", body: Prose("One\nTwo\n\nThree") }),
    :list(Prose("Hoe\nSow")),
    :divider,
    :quote(Quote { words: "Dig.", speaker: "Ann" }),
  ]) == """
    May
    Café
    ====

    Beans
    -----

    One
    Two

    Three

    * Hoe
    * Sow

    * * *

    > Dig.

    Ann


    """
}

test "every link gets the next number, and words with no address get none" {
  var body = Prose("Our map.")
  link = body.add_link(Stretch { from: 4, to: 7 })
  body.set_address(link, "b.org/?x&y")
  expect printed([
    :button(Button { label: "Join", address: "a.org" }),
    :button(Button { label: "Soon", address: "javascript:go()" }),
    :story(Story { body }),
    :button(Button { label: "Join now", address: "a.org" }),
  ]) == """
    Join [1]

    Soon

    Our map [2].

    Join now [3]

    [1] https://a.org
    [2] https://b.org/?x&y
    [3] https://a.org

    """
}
