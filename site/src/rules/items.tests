import ./blocks { Block, Button, Columns, Heading, Picture, Story }

fn outline(row: Row) -> List<Text> {
  items = band_of(row).columns.flat_map(column => column.items())
  items.map(item => {
    words = item.words()
    if item.is_tight { "tight {item.role.name}: {words}" } else { "{item.role.name}: {words}" }
  })
}

test "a story has a label, a title and paragraphs, whose lines stay together" {
  story = Story { label: "May", title: " Beans ", body: Prose("\nOne\nTwo\n\n\nThree\n") }
  expect outline(Row { body: :single(:story(story)) }) == [
    "label: May",
    "tight subheading: Beans",
    "paragraph: One",
    "tight paragraph: Two",
    "paragraph: Three",
  ]
}

test "each column is read to its foot before the next" {
  left: List<Block> = [:heading(Heading { title: "A" }), :button(Button { label: "B" })]
  right: List<Block> = [:list(Prose("C"))]
  row = Row { body: :columns(Columns(:halves, [left, right])) }
  expect outline(row) == ["heading: A", "button: B", "bullet: C"]
}

test "a blank block says nothing, unless it's the unsubscribe block" {
  expect outline(Row { body: :single(:story(Story { title: " " })) }) == []
  expect outline(Row { body: :single(:button(Button { address: "example.org" })) }) == []
  expect outline(Row { body: :unsubscribe(Unsubscribe { label: " " }) })
    == ["small_print: Unsubscribe"]
}

test "a caption starts right under the description, and has lines as a story does" {
  picture = Picture { description: " Our\tshed ", caption: Prose("\n\nOne\nTwo\n\nThree") }
  expect outline(Row { body: :single(:picture(picture)) }) == [
    "paragraph: Our shed",
    "tight small_print: One",
    "tight small_print: Two",
    "small_print: Three",
  ]
}
