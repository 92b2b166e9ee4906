import ./fixtures { with_links }

fn invitation() -> Prose { with_links("🌱 Sign here today", [("here", "example.org")]) }

// `typed` has a bar where the caret ends up.
fn linked_after(typed: Str) -> List<Text> {
  var prose = invitation()
  caret = typed.cut('|').0.char_count()
  prose.retype(typed.replace("|", ""), Stretch { from: caret, to: caret })
  prose.links.map(link => copy prose.words_in(link.over))
}

fn bold_words(prose: Prose) -> List<Text> {
  prose.runs().filter(run => run.is_bold).map(run => run.text)
}

test "a link stays on its words while the text around them changes" {
  typed = each(
    "🌱 Do s|ign here today",
    "|Sign here today",
    "🌱 Sign h|here today",
    "🌱 Sign heree| today",
    "🌱 Sign here|",
  )
  expect linked_after(typed) == ["here"]
}

test "a link takes in edits to its own words, and goes when they do" {
  expect linked_after("🌱 Sign hee|re today") == ["heere"]
  expect linked_after("🌱 Sign up| today") == ["up"]
  expect linked_after("🌱 Sign he|day") == ["he"]
  expect linked_after("🌱 Si|re today") == ["re"]
  expect linked_after("🌱 Sign | today") == []
  expect linked_after("Something else altogether|") == []
}

test "an edit accounts for every character" (
  before: List<Char>,
  after: List<Char>,
  start: u8,
  caret: u8,
) {
  change = Edit.between(before, after, Stretch { from: start, to: caret })
  (from, to) = (change.removed.from, change.removed.to)
  expect before[..from] + after[from..from + change.added_count] + before[to..] == after
}

test "bold can be taken off the middle of a stretch" {
  var prose = Prose { text: "one two three" }
  prose.toggle_bold(Stretch { from: 0, to: 13 })
  prose.toggle_bold(Stretch { from: 3, to: 8 })
  expect bold_words(prose) == ["one", "three"]
}

test "a link that's partly bold is still one link" {
  var prose = invitation()
  prose.toggle_bold(Stretch { from: 2, to: 9 })
  expect bold_words(prose) == ["Sign ", "here"]
}

test "links are kept in reading order, and a wider one keeps the address" {
  var prose = invitation()
  expect prose.add_link(Stretch { from: 0, to: 1 }) == 0
  expect prose.add_link(Stretch { from: 2, to: 11 }) == 1
  expect prose.links.map(link => link.address) == ["", "example.org"]
}

test "a selection loses the spaces at its ends" {
  expect invitation().tightened(Stretch { from: 1, to: 7 }) == Stretch { from: 2, to: 6 }
  expect invitation().tightened(Stretch { from: 1, to: 2 }) is none
}

test "a selection never reaches outside the text" {
  expect invitation().tightened(Stretch { from: 11, to: 40 }) == Stretch { from: 12, to: 17 }
  expect invitation().tightened(Stretch { from: 17, to: 6 }) is none
}

test "lines are split, blank ones are empty, and control characters are spaces" {
  lines = Prose { text: "**a**\tb\n \n<i>c" }.lines()
  expect lines == [[Phrase { words: "**a** b" }], [], [Phrase { words: "<i>c" }]]
}

// "olé ok" has six characters, in seven bytes.
fn is_read(bold: [(Int, Int)], links: [(Int, Int)]) -> Bool {
  saved_bold = bold.map(saved_stretch).join(",")
  saved_links = links.map(it => `{"over":` + saved_stretch(it) + "}").join(",")
  saved = "\{\"text\":\"olé ok\",\"bold\":[{saved_bold}],\"links\":[{saved_links}]}"
  json.try_decode<Prose>(saved) is not none
}

fn saved_stretch(ends: (Int, Int)) -> Text { json.fill(`{"from":?,"to":?}`, ends.0, ends.1) }

test "a saved text is read only if its bold and links lie inside it" {
  expect is_read([(3, 6), (0, 4)], [(0, 6)])

  outside = each((4, 7), (9, 12), (2, 2), (5, 1), (-1, 2))
  expect not is_read([outside], []) and not is_read([], [outside])
}

test "a saved text is read only if its links are apart, and in order" {
  expect is_read([], [(0, 3), (3, 6)])
  expect not is_read([], [(0, 4), (3, 6)])
  expect not is_read([], [(0, 6), (2, 3)])
  expect not is_read([], [(3, 6), (0, 3)])
}

fn pasted(take prose: Prose, over: Stretch, copied: Prose) -> Prose {
  text = prose.words_in(Stretch { from: 0, to: over.from })
    + copied.text
    + prose.words_in(Stretch { from: over.to, to: prose.text.char_count() })
  prose.retype(text, Stretch { from: over.from, to: over.from + copied.text.char_count() })
  prose.mark_pasted(over.from, copied)
  prose
}

fn links_of(prose: Prose) -> List<Text> {
  prose.links.map(link => "{prose.words_in(link.over)}→{link.address}")
}

test "inside a link, pasted words keep their own link, and the rest join that one" {
  middle = Stretch { from: 9, to: 9 }
  expect links_of(pasted(invitation(), middle, with_links("(map)", [("map", "a.org")])))
    == ["he(→example.org", "map→a.org", ")re→example.org"]
  expect links_of(pasted(invitation(), middle, with_links("(map)", [("map", "example.org")])))
    == ["he(map)re→example.org"]
}

test "a link that's pasted over all of another takes its place" {
  copied = with_links("(map)", [("map", "a.org")]).excerpt(Stretch { from: 1, to: 4 })
  expect links_of(pasted(invitation(), Stretch { from: 7, to: 11 }, copied)) == ["map→a.org"]
}

test "a link that a paste splits keeps its weight" {
  var copied = with_links("(map)", [("map", "a.org")])
  copied.toggle_bold(Stretch { from: 0, to: 5 })
  expect bold_words(pasted(invitation(), Stretch { from: 9, to: 9 }, copied)) == ["map"]
}

type Place = Size where it <= 8
type Marking = bold(Place, Place) | link(Place, Place)

test "however a text is marked, cutting words and putting them back changes no phrase" (
  markings: List<Marking>,
  one_end: Place,
  other_end: Place,
) {
  var prose = Prose("aa🌱a aab")
  for count, marking in markings {
    match marking {
      :bold(from, to) if from < to => prose.toggle_bold(Stretch { from, to })
      :link(from, to) if from < to => {
        link = prose.add_link(Stretch { from, to })
        prose.set_address(link, "a.org/{count}")
      }
      else => {}
    }
  }

  (from, to) = (min(one_end, other_end), max(one_end, other_end))
  if from < to { check_put_back(prose, from, to) }
}

test "cutting part of a link on partly bold words and putting it back changes no phrase" {
  prose = Prose { ..invitation(), bold: [Stretch { from: each(7, 8), to: each(9, 13) }] }
  check_put_back(prose, each(7, 9), each(10, 12))
}

fn check_put_back(prose: Prose, from: Size, to: Size) {
  var cut = copy prose
  (characters, caret) = (prose.text.char_list(), Stretch { from, to: from })
  cut.even_out_links()
  cut.retype(Text.from_chars(characters[..from] + characters[to..]), caret)
  expect pasted(cut, caret, prose.excerpt(Stretch { from, to })).lines() == prose.lines()
}
