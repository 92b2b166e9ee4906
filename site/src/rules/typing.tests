import ./fixtures { with_links }

type Place = Size where it <= 8

// A move puts the caret somewhere, or selects the words between two places.
type Key = letter(is_space: Bool) | backspace | delete | enter | move(Place, Place)

data Cell { character: Char, is_linked: Bool }

// A field with one link, which goes letter by letter as README.md says.
type Model { cells: List<Cell>, selection: Stretch, is_over_link: Bool = false, new_count: Int = 0 }

fn Model.press(edit self, key: Key) {
  selected = @cells[@selection.from..@selection.to].map(cell => cell.is_linked)
  @cells.remove_range(@selection.from, @selection.to)
  var at = @selection.from
  is_inside = @cells.get(at - 1)?.is_linked == true and @cells.get(at)?.is_linked == true

  match key {
    :letter(is_space) => {
      if not selected.is_empty() { @is_over_link = not selected.has(false) }
      character = if is_space { ' ' } else { 'a' }
      @cells.insert(at, Cell { character, is_linked: @is_over_link or is_inside })
      @new_count += 1
      at += 1
    }
    :enter => {
      @cells.insert(at, Cell { character: '\n', is_linked: is_inside })
      @stop()
      at += 1
    }
    :backspace if selected.is_empty() and at > 0 => {
      at -= 1
      _ = @cells.remove(at)
      if @new_count == 0 { @stop() } else { @new_count -= 1 }
    }
    :delete if selected.is_empty() and at < @cells.size => {
      _ = @cells.remove(at)
      if @new_count == 0 { @stop() }
    }
    else => {}
  }

  @selection = Stretch { from: at, to: at }
}

fn Model.select(edit self, one_end: Size, other_end: Size) {
  (a, b) = (min(one_end, @cells.size), min(other_end, @cells.size))
  @selection = Stretch { from: min(a, b), to: max(a, b) }
  @stop()
}

fn Model.stop(edit self) {
  @is_over_link = false
  @new_count = 0
}

// The link is bold too. Its letters are like the new ones, so the texts alone don't show an edit.
fn check_keys(keys: [Key]) {
  link = Stretch { from: 2, to: 6 }
  var prose = with_links("a a🌱 aa ", [("a🌱 a", "a.org")]), typing = Typing()
  prose.toggle_bold(link)

  characters = prose.text.char_list()
  cells = List.filled_by(characters.size, at => Cell {
    character: characters[at],
    is_linked: link.has(at),
  })

  var model = Model { cells, selection: link }

  for key in keys {
    if key is :move(one_end, other_end) {
      model.select(one_end, other_end)
      typing.notice(:pointer)
      continue
    }

    typing.before_input(model.selection)
    model.press(key)
    text = Text.from_chars(model.cells.map(cell => cell.character))
    prose = typing.retype(prose, Input { text, caret: model.selection.to }, none).prose

    marks = prose.runs()
      .flat_map(run => run.text.char_list().map(_ => (run.link is not none, run.is_bold)))
    expect marks == model.cells.map(cell => (cell.is_linked, cell.is_linked))
    expect prose.links.size <= 1 and prose.links.all(it => it.address == "a.org")
  }
}

test "whatever keys are pressed, just the words typed over or inside a link's own join it" (
  keys: List<Key>,
) {
  check_keys(keys)
}

test "any five keys over all of a link, over a part of it or past it link just the right words" {
  (from, to) = each((2, 6), (2, 3), (3, 4), (5, 6), (2, 7), (1, 4), (4, 4), (6, 6))
  choices: List<Key> = [:letter(false), :backspace, :delete, :enter]
  for run in 0..choices.size.pow(5) {
    check_keys(
      [Key.move(from, to)]
        + List.filled_by(5, at => choices[run / choices.size.pow(at) % choices.size])
    )
  }
}

// In "a map b", where "map" is a link. Each step has what the input method selects, and puts there.
fn linked_after_composing(steps: [(Size, Size, Str)]) -> List<Text> {
  var prose = with_links("a map b", [("map", "a.org")]), typing = Typing()
  for (from, to, word) in steps {
    text = prose.text[..from] + word + prose.text[to..]
    input = Input { text, caret: from + word.size, is_composing: true }
    typing.before_input(Stretch { from, to })
    prose = typing.retype(prose, input, none).prose
  }

  prose.links.map(link => copy prose.words_in(link.over))
}

test "a slip that's corrected with an input method keeps the link that it's typed over" {
  expect linked_after_composing([(2, 5, "y"), (2, 3, ""), (2, 2, "p"), (2, 3, "pl")]) == ["pl"]
  expect linked_after_composing([(2, 5, "o "), (4, 4, "y"), (4, 5, ""), (4, 4, "p")]) == ["o p"]
}

test "an input method that backspaces through a link's own word removes the link" {
  expect linked_after_composing([(2, 5, "ma"), (2, 4, "m"), (2, 3, ""), (2, 2, "p")]) == []
}

test "a run of keys ends when the caret may have moved, but not at any other key" {
  (move, linked) = each(
    (Move.pointer, "x"),
    (Move.key("ArrowUp"), "x"),
    (Move.key("End"), "x"),
    (Move.caret_at(2), "x"),
    (Move.caret_at(3), "xy"),
    (Move.key("Tab"), "xy"),
  )
  var prose = with_links("a map b", [("map", "a.org")]), typing = Typing()
  typing.before_input(Stretch { from: 2, to: 5 })
  prose = typing.retype(prose, Input { text: "a x b", caret: 3 }, none).prose

  typing.notice(move)
  typing.before_input(Stretch { from: 3, to: 3 })
  prose = typing.retype(prose, Input { text: "a xy b", caret: 4 }, none).prose
  expect prose.words_in(prose.links[0].over) == linked
}
