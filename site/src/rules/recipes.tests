// Builds a newsletter from generated values, as a person would, and notes the lines that it should
// say. In those, a link is ⟦words→address⟧ bold is «words», and a picture is
// ⟪description@address⟫.
import ./blocks {
  Block, Button, Columns, Heading, Picture, Quote, Split, Story, Unsubscribe, Width,
}
import ./newsletter { Newsletter }
import ./prose { Prose }
import ./rows { Body, Row, Rows, Tone }
import ./stretch { Stretch }
import ./theme { Theme }

pub table Word | text: Str {
  ordinary     | "beans"
  accented     | "crème🌱"
  script       | "<script>alert(1)</script>"
  closing      | `"></a></td></table>`
  entity       | "&amp;&#60;"
  comment      | "<!--[if]>-->"
  markdown     | "**[a](b)**"
  missing      | ""
}

pub table Gap | text: Str {
  space       | " "
  joined      | ""
  unusual     | "\u{a0}\t\u{1}"
  line        | "\n"
  paragraph   | "\n\n"
  blank_line  | "\r\n \n"
}

pub type Target = whole | site | repeated | mailbox | merge_tag | blank | script | two_words

// What's typed in a field of one line, or a part of a longer text.
pub data Snippet {
  first: Word = :missing,
  gap: Gap = :joined,
  second: Word = :missing,
  target: Target? = none,
  is_bold: Bool = false,
}

// Nothing comes between these, so their links can touch.
pub type Snippets = List<Snippet> where it.size <= 5

pub type BlockRecipe =
  | heading(label: Snippet, title: Snippet, is_large: Bool)
  | story(label: Snippet, title: Snippet, body: Snippets)
  | list(Snippets)
  | quote(words: Snippet, speaker: Snippet)
  | button(Snippet)
  | divider
  | picture(source: Snippet, description: Snippet, caption: Snippets, Width)

pub type BodyRecipe =
  | single(BlockRecipe)
  | columns(Split, left: List<BlockRecipe>, middle: List<BlockRecipe>, right: List<BlockRecipe>)

pub data RowRecipe { body: BodyRecipe, tone: Tone = :plain, is_centered: Bool = false }

// The unsubscribe row comes between `above` and `below`.
pub data Recipe {
  above: List<RowRecipe> = [],
  reason: Snippets = [],
  way_out: Snippet = Snippet {},
  below: List<RowRecipe> = [],
  theme: Theme = Theme {},
  merges_wrappers: Bool = true,
}

pub fn build(recipe: Recipe) -> (Newsletter, List<Text>) {
  var typist = Typist {}
  above = recipe.above.map(it => typist.row(it))
  var all = Rows(typist.unsubscribe(recipe.reason, recipe.way_out))
  for position, row in above { all.insert(position, row) }
  for row in recipe.below { all.insert(all.all.size, typist.row(row)) }

  issue = Newsletter { rows: all, theme: recipe.theme, merges_wrappers: recipe.merges_wrappers }
  (issue, typist.expected)
}

type Typist { expected: List<Text> = [], link_count: Int = 0 }

fn Typist.row(edit self, recipe: RowRecipe) -> Row {
  body: Body = match recipe.body {
    :single(block) => :single(@block(block))
    :columns(:thirds, left, middle, right) => @columns(:thirds, [left, middle, right])
    :columns(split, left, _, right) => @columns(split, [left, right])
  }

  Row { body, tone: recipe.tone, is_centered: recipe.is_centered }
}

fn Typist.columns(edit self, split: Split, stacks: [List<BlockRecipe>]) -> Body {
  :columns(Columns(split, stacks.map(stack => stack.map(block => @block(block)))))
}

fn Typist.block(edit self, recipe: BlockRecipe) -> Block {
  match recipe {
    :heading(label, title, is_large) =>
      :heading(Heading { label: @field(label), title: @field(title), is_large })
    :story(label, title, body) =>
      :story(Story { label: @field(label), title: @field(title), body: @prose(body) })
    :list(lines) => :list(@prose(lines))
    :quote(words, speaker) => {
      unmarked = @prose([Snippet { ..words, target: none, is_bold: false }])
      :quote(Quote { words: unmarked.text, speaker: @field(speaker) })
    }
    :button(label) => {
      (address, leads_to) = @address(label)
      :button(Button { label: @field(label, leads_to), address })
    }
    :divider => :divider
    :picture(source, description, caption, width) => {
      :picture(Picture { ..@picture(source, description), caption: @prose(caption), width })
    }
  }
}

fn Typist.picture(edit self, source: Snippet, description: Snippet) -> Picture {
  (address, loads) = @address(source)
  (link, leads_to) = @address(description)
  if source.target is not some(:whole | :site | :repeated) {
    return Picture { address, description: @field(description, leads_to), link }
  }

  typed = text_of(description)
  shown = loads else panic("that's a site's address")
  @expected.push(
    if is_blank(typed) {
      "⟪@{shown}⟫"
    } else {
      linked("⟪{spaced(typed.trim())}@{shown}⟫", leads_to)
    }
  )
  Picture { address, description: typed, link }
}

fn Typist.unsubscribe(edit self, why: [Snippet], way_out: Snippet) -> Unsubscribe {
  reason = @prose(why)
  (address, leads_to) = @address(way_out)
  if is_blank(text_of(way_out)) { @expected.push(linked("Unsubscribe", leads_to)) }
  Unsubscribe { reason, label: @field(way_out, leads_to), address }
}

fn Typist.field(edit self, snippet: Snippet, leads_to: Text? = none) -> Text {
  typed = text_of(snippet)
  if not is_blank(typed) { @expected.push(linked(spaced(typed.trim()), leads_to)) }
  typed
}

fn Typist.prose(edit self, snippets: [Snippet]) -> Prose {
  var prose = Prose(), marked = ""
  for snippet in snippets {
    from = prose.text.char_count()
    added = Stretch { from, to: from + text_of(snippet).char_count() }
    if added.is_empty() { continue }

    prose.retype(prose.text + text_of(snippet), added)
    if snippet.is_bold { prose.toggle_bold(added) }
    (address, leads_to) = @address(snippet)
    if snippet.target is not none {
      link = prose.add_link(added)
      prose.set_address(link, address)
    }

    parts = text_of(snippet).split('\n').map(part => linked(spaced(part), leads_to))
    marked.add(parts.map(part => if snippet.is_bold { "«{part}»" } else { part }).join("\n"))
  }

  for line in marked.replace("«»", "").replace("»«", "").split('\n') {
    if not is_blank(without_bold(line)) { @expected.push(line) }
  }

  prose
}

// What's typed as the address, and where that should lead. The number tells links apart.
// A `repeated` link leads to one of three pages, each of which is typed in two ways.
fn Typist.address(edit self, snippet: Snippet) -> (Text, Text?) {
  @link_count += 1
  page = "a.org/{@link_count}?{snippet.first.text}"
  match snippet.target else :blank {
    :whole => ("https://{page}", "https://{page}")
    :site => (" {page} ", "https://{page}")
    :repeated => {
      shared = "a.org/{@link_count % 3}"
      (if @link_count % 2 == 0 { shared } else { "HTTPS://{shared}" }, "https://{shared}")
    }
    :mailbox => ("tom{@link_count}@a.org", "mailto:tom{@link_count}@a.org")
    :merge_tag => ("*|UNSUB|*", "*|UNSUB|*")
    :blank => ("", none)
    :script => ("javascript:{page}", none)
    :two_words => ("{page} more", none)
  }
}

fn text_of(snippet: Snippet) -> Text {
  "{snippet.first.text}{snippet.gap.text}{snippet.second.text}"
}

fn spaced(typed: Str) -> Text { typed.split_in(ascii_set("\t\r\n\u{1}")).join(" ") }

fn is_blank(typed: Str) -> Bool { spaced(typed).is_blank() }

fn linked(words: Str, leads_to: Text?) -> Text {
  if leads_to is some(address) and not is_blank(words) { "⟦{words}→{address}⟧" } else { words }
}

pub fn without_bold(line: Str) -> Text { line.replace("«", "").replace("»", "") }

// The cases that are easiest to get wrong, so that no run depends on drawing them.
pub fn awkward() -> Recipe {
  body: Snippets = [
    Snippet { first: :ordinary, target: :merge_tag },
    Snippet { first: :accented, target: :merge_tag },
    Snippet { first: :entity, gap: :paragraph, second: :script, target: :mailbox, is_bold: true },
    Snippet { gap: :space, target: :whole },
    Snippet { first: :markdown, gap: :blank_line, second: :ordinary, target: :script },
  ]
  story = BlockRecipe.story(Snippet { gap: :unusual }, Snippet {}, body)
  buttons: List<BlockRecipe> = [
    :button(Snippet { target: :site }),
    :button(Snippet { first: :closing, target: :site }),
  ]

  Recipe {
    above: [RowRecipe { body: :single(:list([])) }],
    way_out: Snippet { target: :two_words },
    below: [RowRecipe { body: :columns(:thirds, [story, :divider], [], buttons) }],
  }
}

// Pictures that are linked, unlinked, decoration and left out, with and without captions.
pub fn illustrated() -> Recipe {
  source = Snippet { first: :closing, target: :site }
  hostile = Snippet { first: :closing, gap: :line, second: :accented, target: :whole }
  caption: Snippets = [Snippet { gap: :line, second: :entity, target: :mailbox, is_bold: true }]
  left: List<BlockRecipe> = [
    :picture(source, Snippet { gap: :unusual, target: :site }, caption, :half),
    :picture(source, Snippet { first: :script, target: :script }, [], :quarter),
  ]
  right: List<BlockRecipe> = [
    :picture(Snippet { target: :merge_tag }, hostile, caption, :full),
    :picture(source, hostile, [], :full),
  ]

  Recipe {
    above: [RowRecipe { body: :single(:picture(source, hostile, caption, :full)) }],
    below: [RowRecipe { body: :columns(:halves, left, [], right) }],
  }
}
