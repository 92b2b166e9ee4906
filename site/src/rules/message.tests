// These read the exports back with Stet's HTML tokenizer, which shares no code with the writer.
import html
import unicode
import ./blocks { Quote }
import ./fixtures { button, issue_of, row_of }
import ./recipes { Recipe }

const harmless_tags: List<Text> =
  "html head meta body table tr td div h1 h2 h3 p ul li b a img".words().map(it => "{it}")

// The lines, as recipes.tests writes them. Also checks that every tag is closed, in order, and that
// nothing but a picture could be loaded.
fn read_html(markup: Str) -> List<Text> {
  var shown = "", address = "", open = List<Text>()
  for token in html.tokens(markup) {
    match token {
      :start(tag) => {
        expect harmless_tags.has(tag.name) and not (tag.get("style") else "").contains("url(")
        if tag.get("src") is some(source) {
          expect tag.name == "img"
          shown.add("⟪{tag.get("alt") else panic("a picture has no alt")}@{source}⟫")
          continue
        }

        if not html.is_void(tag.name) { open.push(tag.name) }
        if tag.get("href") is some(href) { address = href }
        shown.add(if tag.name == "a" { "⟦" } else if tag.name == "b" { "«" } else { "\n" })
      }
      :end(name) => {
        expect open.pop() == name
        shown.add(if name == "a" { "→{address}⟧" } else if name == "b" { "»" } else { "\n" })
      }
      // A line end in the markup doesn't start a line on the screen.
      :text(text) => shown.add(text.replace("\n", ""))
      :comment(_) => {}
    }
  }

  expect open == []
  shown.replace("»«", "").split('\n').filter(line => not line.is_empty()).map(line => "{line}")
}

// Replaces each footnote's number with its address, and leaves out bullets and underlines. Also
// checks that the numbers count up from 1, that each is used, and first used in its turn, and that
// no address is listed twice.
fn read_plain(text: Str) -> List<Text> {
  (body, footnotes) = text.cut_last_text("\n\n")
  var shown = "", rest = "{body}", listed = Set<Text>()
  for index, line in (footnotes else "").lines() {
    address = line.strip_prefix("[{index + 1}] ") else panic("a footnote is out of order")
    expect listed.add(address)

    number = " [{index + 1}]"
    (before, some(after)) = rest.cut_text(number) else panic("a number is missing")
    shown.add("{before}→{address}⟧")
    rest = after.replace(number, "→{address}⟧")
  }

  shown.add(rest)
  shown.split('\n')
    .filter(line => line != "* * *" and not line.trim_chars(ascii_set("=-")).is_empty())
    .map(line => "{line.trim_prefix("* ").trim_prefix("> ")}")
}

fn check_exports(recipe: Recipe) {
  (issue, expected) = recipes.build(recipe)
  message = compose(issue)
  expect read_html(message.html.text) == expected

  // Plain text has no bold, and doesn't show where a link starts.
  expect read_plain(message.plain.text)
    == expected
      .filter_map(line => described(recipes.without_bold(line).replace("⟦", "")))
      .map(line => with_whole_words(with_spaces_last(line)))
}

// A picture is its description and its link, in brackets. Decoration has no line.
fn described(line: Str) -> Text? {
  (description, some(rest)) =
    (line.strip_prefix("⟪") else return "{line}").cut('@') else panic("a picture has an address")
  if description.is_empty() { none } else { "({description}{rest.cut_text("⟫").1 else ""})" }
}

// Moves a link's end back over the spaces before it.
fn with_spaces_last(line: Str) -> Text {
  line.split_text("⟧")
    .map(part => {
      (words, some(address)) = part.cut_text("→") else return "{part}"
      (kept, spaces) = unicode.split_suffix_where(words, it => it is ' ' | '\u{a0}')
      "{kept}→{address}⟧{spaces}"
    })
    .join("")
}

// Moves a link's end that's between two letters or digits along to the end of the word. A recipe
// has no apostrophes.
fn with_whole_words(line: Str) -> Text {
  var shown = "", waiting = "", is_in_address = false, was_in_word = false
  for character in line.chars {
    if is_in_address or character == '→' {
      waiting.push_char(character)
      is_in_address = character != '⟧'
      continue
    }

    is_in_word = character is 'a'..='z' | 'A'..='Z' | '0'..='9' | 'è'
    if not (was_in_word and is_in_word) { shown.add(replace(edit waiting, "")) }
    shown.push_char(character)
    was_in_word = is_in_word
  }

  shown + waiting
}

test "both exports say just what was typed" (recipe: Recipe) { check_exports(recipe) }

test "both exports keep touching links, a link over a line end, and the words of refused links" {
  recipe = Recipe { ..recipes.awkward(), merges_wrappers: each(true, false) }
  expect recipes.build(recipe).1 == [
    "Unsubscribe",
    "⟦beans→*|UNSUB|*⟧⟦crème🌱→*|UNSUB|*⟧«⟦&amp;&#60;→mailto:tom4@a.org⟧»",
    "«⟦<script>alert(1)</script>→mailto:tom4@a.org⟧» **[a](b)** ",
    "beans",
    `⟦"></a></td></table>→https://a.org/8?"></a></td></table>⟧`,
  ]
  check_exports(recipe)
}

test "both exports say just what was typed in a picture, whatever is missing from it" {
  recipe = Recipe { ..recipes.illustrated(), merges_wrappers: each(true, false) }
  expect recipes.build(recipe).1.count(line => line.contains("⟪")) == 4
  check_exports(recipe)
}

const stop = "a.org/stop"

// It makes the plain edition's footnotes come later than the HTML's unsubscribe row.
const long_quote = row_of(:quote(Quote { words: "dig ".repeat(1000) }))

test "the warning starts one byte short of the unsubscribe row's end" {
  message = compose(issue_of([], below: [row_of(:divider)], way_out: stop))

  ending = "Unsubscribe</a></p></td></tr>\n"
  end = message.html.text.cut_text(ending).0.size + ending.size
  expect end < message.html.byte_count()
  expect message.loses_unsubscribe(end - 1) and not message.loses_unsubscribe(end)
}

test "there's a warning if only the plain edition's unsubscribe footnote is cut" {
  issue = issue_of([], below: [long_quote], way_out: stop)
  message = compose(issue)
  expect message.loses_unsubscribe(3000)
    and not message.html.cuts(issue.rows.unsubscribe_id(), 3000)
}

test "a footnote that the unsubscribe block shares counts, whichever row linked to it first" {
  var issue = issue_of([], below: [long_quote, row_of(button("Book", "a.org/swap"))], way_out: stop)
  issue.rows.insert(each(0, 1), row_of(button("Leave", stop)))
  message = compose(issue)

  // The last footnote isn't one that the block needs.
  expect message.plain.text.ends_with("\n\n[1] https://a.org/stop\n[2] https://a.org/swap\n")
  end = message.plain.byte_count() - "[2] https://a.org/swap\n".size
  expect not message.html.cuts(issue.rows.unsubscribe_id(), end - 1)
  expect message.loses_unsubscribe(end - 1) and not message.loses_unsubscribe(end)
}
