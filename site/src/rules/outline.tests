import html
import sim
import ./fates { fate_of_row }
import ./message { Message, compose }
import ./newsletter { Limit, Newsletter }
import ./recipes { Recipe }
import ./samples

// The words and pictures, with scissors for the mark.
fn text_of(nodes: [Shown], shows_lost: Bool = false) -> Text {
  nodes
    .map(node => match node {
      :element(it) => text_of(it.children, shows_lost)
      :anchor(it) => text_of(it.children, shows_lost)
      :picture(it) => {
        picture = "⟪{it.description}@{it.source.text}⟫"
        shown = if it.arrival is :whole or shows_lost { picture } else { "" }
        if it.arrival is :lost_under_mark { "✂{shown}" } else { shown }
      }
      :words(words) => words
      :lost_words(words) => if shows_lost { words } else { "" }
      :cut => "✂"
    })
    .join("")
}

// What a tokenizer finds in markup that's been cut off, leaving out any half of a tag or an entity.
fn text_in(markup: Str) -> Text {
  whole = without_unfinished(without_unfinished(markup, '<', '>'), '&', ';')
  texts = html.tokens(whole).filter_map(token => match token {
    :text(text) => some("{text}")
    :start(tag) => some("⟪{try tag.get("alt")}@{try tag.get("src")}⟫")
    else => none
  })

  texts.join("").replace("\n", "")
}

fn without_unfinished(markup: Str, start: Ascii, end: Ascii) -> Str {
  if markup.cut_last(start) is (before, some(rest)) and not rest.has(end) { before } else { markup }
}

// The preview has one mark, where the export's words really stop, and shows the rest as lost.
fn check_mark(editions: Message, limit: Limit) {
  var shown = List<Shown>()
  for position in 0..editions.row_count() {
    shown += of(editions.tokens_of_row(position), fate_of_row(editions, position, limit))
  }

  export = editions.html.text
  kept = text_in(export.first_bytes(limit))
  mark = if limit < export.size { "✂" } else { "" }
  expect text_of(shown, shows_lost: false) == kept + mark
  expect text_of(shown, shows_lost: true) == kept + mark + text_in(export)[kept.size..]
}

test "at every limit, the one mark is where the export's words really stop" {
  set_time_limit(120s)
  issue = each(
    samples.example(),
    samples.blank(),
    recipes.build(recipes.awkward()).0,
    recipes.build(recipes.illustrated()).0,
  )
  editions = compose(Newsletter { ..issue, merges_wrappers: each(true, false) })
  for limit in 1..=editions.html.byte_count() + 1 { check_mark(editions, limit) }
}

test "in any newsletter, the one mark is where the export's words really stop" (recipe: Recipe) {
  set_time_limit(120s)
  editions = compose(recipes.build(recipe).0)
  for _ in 0..8 {
    check_mark(editions, 1 + Sim.below(editions.html.byte_count()))
  }
}
