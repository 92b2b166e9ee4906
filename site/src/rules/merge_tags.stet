// A mailing service replaces a merge tag, such as *|UNSUB|*, with each reader's own link.
part of address

// These can be an address, or any part of one.
table InlineTag | opening: Str | closing: Str {
  bars          | "*|"         | "|*"
  braces        | `{{`         | `}}`
  triple_braces | `{{{`        | `}}}`
}

// Other services' tags, which are only known as a whole address. In one that `is_roomy`, the name
// may have dots in it, and a space on either side.
table LoneTag   | opening: Str | closing: Str | is_roomy: Bool {
  braces        | `{{`         | `}}`         | true
  brace_percent | `{%`         | `%}`         | true
  brace_dollar  | `{$`         | `}`          | false
  percent       | "%"          | "%"          | false
  percents      | "%%"         | "%%"         | false
  squares       | "[["         | "]]"         | false
}

pub fn has_inline_tag(text: Str) -> Bool { InlineTag.all.any(tag => text.contains(tag.opening)) }

fn starts_with_inline_tag(text: Str) -> Bool {
  InlineTag.all.any(tag => text.starts_with(tag.opening))
}

fn are_tags_closed(text: Str) -> Bool {
  InlineTag.all.all(tag => is_closed(text, tag.opening, tag.closing))
}

fn is_closed(text: Str, opening: Str, closing: Str) -> Bool {
  require not opening.is_empty()
  claim if result and text.starts_with(opening) { text.contains(closing) }

  rest = text.cut_text(opening).1 else return true
  rest.split_text(opening).all(tag => tag.contains(closing) and not tag.starts_with(closing))
}

fn is_lone_tag(text: Str) -> Bool {
  claim result == is_name_in_brackets(text)

  LoneTag.all.any(tag => tag.matches(text))
}

fn LoneTag.matches(self, text: [u8]) -> Bool {
  claim result
    == if @is_roomy {
      is_dotted_name_in(text, @opening, @closing)
    } else {
      is_name_in(text, @opening, @closing) and not text.has('.')
    }

  var from = @opening.size, to = text.size - @closing.size
  if not (from < to and text.starts_with(@opening) and text.ends_with(@closing)) { return false }
  if @is_roomy and text[from] == ' ' { from += 1 }
  if @is_roomy and text[to - 1] == ' ' { to -= 1 }
  from < to
    and text[from..to].any(byte => byte != '.')
    and text[from..to].all(
      it => it is 'a'..='z' | 'A'..='Z' | '0'..='9' | '_' or (@is_roomy and it == '.')
    )
}
