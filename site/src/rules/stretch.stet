// Stretches of a text, and how they move when the text is edited.

// The characters from `from` up to, but not including, `to`.
pub data Stretch { from: Size, to: Size }

pub fn Stretch.is_empty(self) -> Bool { @from >= @to }

pub fn Stretch.has(self, position: Int) -> Bool { @from <= position < @to }

// Whether it's one or more of the characters of this text.
pub fn Stretch.is_inside(self, text: Str) -> Bool { @from < @to <= text.char_count() }

pub fn Stretch.overlaps(self, other: Stretch) -> Bool { @from < other.to and other.from < @to }

pub fn Stretch.moved(self, shift: Int) -> Stretch {
  Stretch { from: @from + shift, to: @to + shift }
}

pub fn Stretch.within(self, bounds: Stretch) -> Stretch? {
  shared = Stretch { from: max(@from, bounds.from), to: min(@to, bounds.to) }
  if shared.is_empty() { none } else { shared }
}

pub fn Stretch.without(self, hole: Stretch) -> List<Stretch> {
  before = Stretch { from: @from, to: min(@to, hole.from) }
  after = Stretch { from: max(@from, hole.to), to: @to }
  [before, after].filter(part => not part.is_empty())
}

// One edit of a text, which replaced the characters in `removed` with some others.
pub data Edit { removed: Stretch, added_count: Size }

// Where the words that were typed over this selection are, now that the text is longer by `growth`.
// If the caret shows that something else was edited, as by the Delete key, only the caret is known.
pub fn Stretch.typed_over(self, growth: Int, caret: Size) -> Stretch {
  Stretch { from: if @to + growth == caret { min(@from, caret) } else { caret }, to: caret }
}

// Works out the edit from its result. Different edits can give the same text, so `typed` settles
// which it was. That ends at the caret, and its characters are new even if they're like the old.
pub fn Edit.between(before: [Char], after: [Char], typed: Stretch) -> Edit {
  claim turns(result, before, after)

  // It takes in nothing past the caret, and starts with the typing or at the first difference.
  claim if is_same_past(typed.to, before, after) {
    result.removed.from + result.added_count == typed.to
  }

  claim result.removed.from <= typed.from
  claim result.removed.from == typed.from
    or result.removed.is_empty()
    or result.added_count == 0
    or before[result.removed.from] != after[result.removed.from]

  shorter = min(before.size, after.size)

  var kept_at_end = 0
  while kept_at_end < min(shorter, after.size - typed.to)
      and before[before.size - 1 - kept_at_end] == after[after.size - 1 - kept_at_end] {
    kept_at_end += 1
  }

  var from = 0
  while from < min(shorter - kept_at_end, typed.from) and before[from] == after[from] { from += 1 }

  Edit {
    removed: Stretch { from, to: before.size - kept_at_end },
    added_count: after.size - kept_at_end - from,
  }
}

// The edit accounts for every difference between the two texts.
spec fn turns(change: Edit, before: [Char], after: [Char]) -> Bool {
  (from, to) = (change.removed.from, change.removed.to)
  from <= to <= before.size
    and after.size == from + change.added_count + before.size - to
    and after[..from] == before[..from]
    and after[from + change.added_count..] == before[to..]
}

spec fn is_same_past(caret: Size, before: [Char], after: [Char]) -> Bool {
  kept = after.size - caret
  0 <= kept <= before.size and before[before.size - kept..] == after[caret..]
}

// How far a stretch's words have moved, if the typing was all after them or all before them.
pub spec fn drift(part: Stretch, before: [Char], after: [Char], typed: Stretch) -> Int? {
  claim if result is some(shift) {
    0 <= part.from + shift <= part.to + shift <= after.size
      and part.to <= before.size
      and after[part.from + shift..part.to + shift] == before[part.from..part.to]
  }

  growth = after.size - before.size
  if not (is_same_past(typed.to, before, after) and part.from < part.to <= before.size) {
    return none
  }

  if part.to <= min(typed.from, min(typed.to, typed.to - growth))
      and after[..part.to] == before[..part.to] {
    return 0
  }

  if part.from + growth >= typed.to { growth } else { none }
}

pub spec fn Stretch.is_moved(self, was: Stretch, shift: Int) -> Bool {
  @from == was.from + shift and @to == was.to + shift
}

// Whether it starts or ends part of the way through `other`.
pub spec fn Stretch.splits(self, other: Stretch) -> Bool {
  other.from < @from < other.to or other.from < @to < other.to
}

// Where the same words are after an edit, or none if they're all gone. What's typed inside a
// stretch joins it, and what's typed at either end doesn't.
pub fn Stretch.after(self, change: Edit) -> Stretch? {
  removed = change.removed
  if @to <= removed.from { return self }

  added_end = removed.from + change.added_count
  shift = added_end - removed.to
  if @from >= removed.to { return @moved(shift) }

  moved = Stretch {
    from: if @from <= removed.from { @from } else { added_end },
    to: if @to >= removed.to { @to + shift } else { removed.from },
  }

  if moved.is_empty() { none } else { moved }
}
