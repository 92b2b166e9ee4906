// Where words end, so that a footnote's number neither splits one nor is parted from it.
import unicode

// A word is a run of letters, accents and digits, with any apostrophe between two of them.
fn is_in_word(before: Char?, character: Char?, after: Char?) -> Bool {
  is_word_char(character)
    or (character is some('\'' | '’') and is_word_char(before) and is_word_char(after))
}

fn is_word_char(character: Char?) -> Bool { character is some(it) and unicode.is_word_char(it) }

// The first place, from this one on, that isn't inside a word.
pub fn next_break(text: [Char], from: Size) -> Size {
  require from <= text.size
  claim result == first_break(text, from)

  var at = from
  while is_in_word(text.get(at - 2), text.get(at - 1), text.get(at))
      and is_in_word(text.get(at - 1), text.get(at), text.get(at + 1)) {
    invariant at <= text.size and first_break(text, at) == first_break(text, from)

    at += 1
  }

  at
}

pub spec fn first_break(text: [Char], from: Int) -> Int {
  decreases text.size - from
  claim from <= result <= max(from, text.size)
  claim not splits_word(text, result) and every at in from..result { splits_word(text, at) }

  if splits_word(text, from) { first_break(text, from + 1) } else { from }
}

spec fn splits_word(text: [Char], at: Int) -> Bool {
  is_in_word(text.get(at - 2), text.get(at - 1), text.get(at))
    and is_in_word(text.get(at - 1), text.get(at), text.get(at + 1))
}

// Where some words end, not counting the spaces after them, of whatever kind.
pub fn end_before_spaces(text: [Char]) -> Size {
  claim result == visible_end(text)

  last = text.find_last_where(it => not Text.from_chars([it]).is_blank()) else return 0
  last + 1
}

pub spec fn visible_end(text: [Char]) -> Int {
  claim 0 <= result <= text.size
  claim result == 0 or not is_blank_char(u32(text[result - 1]))
  claim every at in result..text.size { is_blank_char(u32(text[at])) }

  last = text.last() else return 0
  if is_blank_char(u32(last)) { visible_end(text[..text.size - 1]) } else { text.size }
}
