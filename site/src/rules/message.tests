// These read the exports back with Stet's HTML tokenizer, which shares no code with the writer.
import html
import ./blocks { Block, Button, Columns, Entry, Heading, Quote, Story, Unsubscribe }
import ./prose { Prose }
import ./rows { Row, Rows, Tone }
import ./stretch { Stretch }

table Word | text: Str {
  ordinary | "beans"
  accented | "crème🌱"
  script   | "<script>alert(1)</script>"
  closing  | `"></a></td></table>`
  entity   | "&amp;&#60;"
  comment  | "<!--[if]>-->"
  markdown | "**[a](b)**"
}

type Kind = heading | story | list | quote | button | divider
data Recipe { kind: Kind, first: Word, second: Word }
data RowRecipe { left: List<Recipe>, right: List<Recipe>, tone: Tone }

// Makes a block, and notes each word that it should say. A link is noted after its words.
fn block_from(recipe: Recipe, edit expected: List<Text>) -> Block {
  (first, second) = (recipe.first.text, recipe.second.text)
  address = "https://a.org/{expected.size}?{first}"
  text = "{first} {second}"
  var prose = Prose(text)
  prose.toggle_bold(Stretch { from: 0, to: 3 })
  link = prose.add_link(Stretch { from: first.char_count() + 1, to: text.char_count() })
  prose.set_address(link, address)

  if recipe.kind is :story { expected += ["Label", "Title"] }
  if recipe.kind is not :divider { expected += [first, second] }
  if recipe.kind is :story | :list | :button { expected.push("→{address}") }
  match recipe.kind {
    :heading => :heading(Heading { label: first, title: second })
    :story => :story(Story { label: "Label", title: "Title", body: prose })
    :list => :list(prose)
    :quote => :quote(Quote { words: first, speaker: second })
    :button => :button(Button { label: text, address })
    :divider => :divider
  }
}

fn row_from(recipe: RowRecipe, edit expected: List<Text>) -> Row {
  left = recipe.left.map(it => Entry { id: 0, block: block_from(it, edit expected) })
  if left is [only] { return Row { body: :single(only.block), tone: recipe.tone } }

  right = recipe.right.map(it => Entry { id: 0, block: block_from(it, edit expected) })
  Row { body: :columns(Columns { split: :halves, stacks: [left, right] }), tone: recipe.tone }
}

// Also checks that every tag is closed, in the right order.
fn read_html(markup: Str) -> List<Text> {
  var shown = "", address = "", open = List<Text>()
  for token in html.tokens(markup) {
    match token {
      :start(tag) => {
        if not html.is_void(tag.name) { open.push(tag.name) }
        if tag.get("href") is some(href) { address = href }
      }
      :end(name) => {
        expect open.pop() == name
        if name == "a" { shown.add(" →{address}") } else if name != "b" { shown.add(" ") }
      }
      :text(text) => shown.add(text)
      :comment(_) => {}
    }
  }

  shown.words().list().map(word => "{word}")
}

// Replaces each footnote's number with its address, and leaves out bullets and underlines.
fn read_plain(text: Str) -> List<Text> {
  (body, some(rest)) = text.cut_text("\n[1] ") else panic("there are no footnotes")
  notes = "[1] {rest}"
  body.words()
    .list()
    .filter(word => not word.trim_chars(ascii_set("=-*>")).is_empty())
    .map(word => {
      note = notes.lines().first_where(line => line.starts_with("{word} ")) else return "{word}"
      "→{note[word.size + 1..]}"
    })
}

fn only_unsubscribe() -> Rows { Rows(Unsubscribe { address: "a.org/stop" }) }

test "both exports say just what was typed" (recipes: List<RowRecipe>, merges_wrappers: Bool) {
  var all = only_unsubscribe(), expected = List<Text>()
  for index, recipe in recipes { all.insert(index, row_from(recipe, edit expected)) }

  expected += ["Unsubscribe", "→https://a.org/stop"]
  message = compose(Newsletter { rows: all, merges_wrappers })
  expect read_html(message.html.text) == expected
  expect read_plain(message.plain.text) == expected
}

test "the warning starts one byte short of the unsubscribe row's end" {
  var all = only_unsubscribe()
  all.insert(1, Row { body: :single(:divider) })
  message = compose(Newsletter { rows: all })

  ending = "Unsubscribe</a></p></td></tr>\n"
  end = message.html.text.cut_text(ending).0.size + ending.size
  expect end < message.html.byte_count()
  expect message.loses_unsubscribe(end - 1) and not message.loses_unsubscribe(end)
}

test "there's a warning if only the plain edition's unsubscribe footnote is cut" {
  var all = only_unsubscribe()
  all.insert(1, Row { body: :single(:quote(Quote { words: "dig ".repeat(1000) })) })
  message = compose(Newsletter { rows: all })
  expect message.loses_unsubscribe(3000) and not message.html.cuts(all.unsubscribe_id(), 3000)
}
