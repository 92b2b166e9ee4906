import html
import ./message { compose }
import ./samples

// The words that are kept, with scissors for the mark.
fn kept_text(nodes: [Shown]) -> Text {
  nodes
    .map(node => match node {
      :element(it) => kept_text(it.children)
      :anchor(it) => kept_text(it.children)
      :words(words) => words
      :lost_words(_) => ""
      :cut => "✂"
    })
    .join("")
}

// What a tokenizer finds in markup that's been cut off, leaving out any half of a tag or an entity.
fn text_in(markup: Str) -> Text {
  whole = without_unfinished(without_unfinished(markup, '<', '>'), '&', ';')
  texts = html.tokens(whole).filter_map(it => if it is :text(text) { some(text) } else { none })
  texts.join("").replace("\n", "")
}

fn without_unfinished(markup: Str, start: Ascii, end: Ascii) -> Str {
  if markup.cut_last(start) is (before, some(rest)) and not rest.has(end) { before } else { markup }
}

test "at every limit, the one mark is where the export's words really stop" {
  set_time_limit(120s)
  example = compose(samples.example())
  for limit in 1..=example.html.byte_count() {
    var shown = ""
    for position in 0..example.markup.size - 2 {
      fate = fate_of_row(example.html, position, limit)
      shown.add(kept_text(of(example.markup[position + 1].tokens, fate)))
    }

    mark = if limit < example.html.byte_count() { "✂" } else { "" }
    expect shown == text_in(example.html.text.first_bytes(limit)) + mark
  }
}
