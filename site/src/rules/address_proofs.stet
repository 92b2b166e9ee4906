// Which addresses `Address.read` is proved to accept, and the terms that its claims are stated in.
// None of this is built into the page. The spec functions repeat some of the code on purpose, so
// that one slip can't change both.
part of address

// The last two open a merge tag.
spec fn allowed_starts() -> List<Text> { ["https://", "http://", "mailto:", "tel:", "*|", `{{`] }

// A link leads to what was typed. Only a scheme is ever added, or put in lower case.
spec fn stands_for(address: Str, typed: Str) -> Bool {
  (address == typed and is_name_in_brackets(typed))
    or address == "https://{typed}"
    or address == "mailto:{typed}"
    or any start in allowed_starts() {
      start.size < typed.size
        and typed.bytes[..start.size].lower_ascii() == start.bytes
        and address.bytes == start.bytes + typed.bytes[start.size..]
    }
}

// A site's address is accepted with its scheme, even in capitals.
pub proof fn accepts_whole_address(typed: Str, scheme: Str, site: Str, path: Str) {
  require unicode.trim(typed) == "{scheme}{site}{path}"
  require scheme.lower_ascii() is "https://" | "http://"
  require is_one_word("{scheme.lower_ascii()}{site}{path}") and is_domain(site) and is_path(path)
  claim Address.read(typed) is some(address)
    and address.text == "{scheme.lower_ascii()}{site}{path}"

  site_leads_somewhere("{scheme.lower_ascii()}{site}{path}", scheme.lower_ascii(), site, path)
  scheme_is_lowered(typed, scheme, "{site}{path}")
}

// An email address is accepted with its scheme, even in capitals.
pub proof fn accepts_whole_mailbox(typed: Str, scheme: Str, person: Str, site: Str) {
  require unicode.trim(typed) == "{scheme}{person}@{site}" and scheme.lower_ascii() == "mailto:"
  require is_one_word("mailto:{person}@{site}") and is_ordinary_person(person) and is_domain(site)
  claim Address.read(typed) is some(address) and address.text == "mailto:{person}@{site}"

  mailbox_leads_somewhere("mailto:{person}@{site}", person, site)
  scheme_is_lowered(typed, scheme, "{person}@{site}")
}

proof fn scheme_is_lowered(typed: Str, start: Str, rest: Str) {
  require unicode.trim(typed) == "{start}{rest}" and is_one_word("{start.lower_ascii()}{rest}")
  require safe_starts.has(start.lower_ascii()) and not rest.is_empty()
  require leads_somewhere("{start.lower_ascii()}{rest}")
  claim Address.read(typed) is some(address) and address.text == "{start.lower_ascii()}{rest}"

  text = unicode.trim(typed)
  lower = start.lower_ascii()
  prove every at in 0..start.size { text[at].lower_ascii() == lower[at] }
  if lower.bytes.find(':') is some(colon) {
    prove start.bytes[colon..] == lower.bytes[colon..]
    prove text.bytes.find(':') == colon
    prove every safe in safe_starts {
      if text.starts_with(safe) { safe == lower and start == lower }
    }
  }

  prove completed(text) == "{lower}{rest}"
}

// A site's name leads to that site, with any path, query or fragment that follows it.
pub proof fn accepts_site(typed: Str, site: Str, path: Str) {
  require unicode.trim(typed) == "{site}{path}" and is_one_word("https://{site}{path}")
  require is_domain(site) and is_path(path)
  claim Address.read(typed) is some(address) and address.text == "https://{site}{path}"

  text = unicode.trim(typed)
  dot = site.bytes.find('.') else return
  prove text[dot] == '.'
  prove every at in 0..site.size { is_in_name(text[at]) or text[at] == '.' }
  prove every start in safe_starts { not text.starts_with(start) }
  prove text.cut_in(ascii_set("/?#")).0 == site
  prove site.trim_chars(ascii_set(".")) == site
  prove completed(text) == "https://{site}{path}"
  site_leads_somewhere(completed(text), "https://", site, path)
}

proof fn site_leads_somewhere(text: Str, scheme: Str, site: Str, path: Str) {
  require text == "{scheme}{site}{path}" and scheme is "https://" | "http://"
  require is_domain(site) and is_path(path)
  claim leads_somewhere(text)

  prove text.bytes.find(':') == scheme.size - 3
  prove every at in 0..site.size { text[scheme.size + at] == site[at] }
  prove place_in(text) == site

  start = scheme.size + site.size
  tags_in_path_are_closed(text, start, "*|", "|*")
  tags_in_path_are_closed(text, start, `{{`, `}}`)
  tags_in_path_are_closed(text, start, `{{{`, `}}}`)

  domain_is_a_site(site)
  prove is_server(site)
}

proof fn tags_in_path_are_closed(text: Str, start: Size, opening: Str, closing: Str) {
  require start <= text.size and not opening.is_empty() and not closing.is_empty()
  require every at in 0..start { text[at] != opening[0] }
  require closes_every_tag(text.bytes[start..], opening, closing)
  claim is_closed(text, opening, closing)

  (before, some(rest)) = text.cut_text(opening) else return
  rest_is_closed(text.bytes[start..], before.size - start, opening, closing)
  parts_are_closed(rest, opening, closing)
}

proof fn rest_is_closed(text: [u8], at: Int, opening: [u8], closing: [u8]) {
  require opening.size > 0 and appears_at(text, opening, at)
  require closes_every_tag(text, opening, closing)

  spec rest = text[at + opening.size..]
  claim finishes_tag(rest, opening, closing) and closes_every_tag(rest, opening, closing)
}

proof fn parts_are_closed(rest: [u8], opening: [u8], closing: [u8]) {
  require opening.size > 0 and closing.size > 0
  require finishes_tag(rest, opening, closing) and closes_every_tag(rest, opening, closing)
  decreases rest.size
  claim every tag in rest.text_parts(opening) {
    tag.contains(closing) and not tag.starts_with(closing)
  }

  next = first_split_index(rest, opening, 0)
  if next < 0 { return }

  parts_are_closed(rest[next + opening.size..], opening, closing)
}

proof fn domain_is_a_site(site: Str) {
  require is_domain(site)
  claim is_site(site)
}

// An email address leads to a message to that person.
pub proof fn accepts_mailbox(typed: Str, person: Str, site: Str) {
  require unicode.trim(typed) == "{person}@{site}" and is_one_word("mailto:{person}@{site}")
  require is_ordinary_person(person) and is_domain(site)
  claim Address.read(typed) is some(address) and address.text == "mailto:{person}@{site}"

  text = unicode.trim(typed)
  dot = site.bytes.find('.') else return
  prove text[person.size] == '@' and text[person.size + 1 + dot] == '.'
  prove every byte in text.bytes { byte is not ':' | '/' | '?' | '#' | '*' | '{' }
  prove every start in safe_starts { not text.starts_with(start) }
  prove text.cut_in(ascii_set("/?#")).0 == text
  prove text.trim_end_chars(ascii_set(".")) == text
  prove text.trim_chars(ascii_set(".")).has('.')
  prove completed(text) == "mailto:{person}@{site}"
  mailbox_leads_somewhere(completed(text), person, site)
}

proof fn mailbox_leads_somewhere(text: Str, person: Str, site: Str) {
  require text == "mailto:{person}@{site}" and is_ordinary_person(person) and is_domain(site)
  claim leads_somewhere(text)

  prove text.bytes.find(':') == 6
  prove every byte in text.bytes { byte is not '/' | '?' | '#' | '*' | '{' | ',' }

  place = place_in(text)
  prove place == "{person}@{site}"
  prove place.bytes.find('@') == person.size
  domain_is_a_site(site)
  prove is_mailbox(place)
}

// A merge tag that's the whole address is kept just as it was typed.
pub proof fn accepts_lone_tag(typed: Str) {
  require is_name_in_brackets(unicode.trim(typed))
  claim Address.read(typed) is some(address) and address.text == unicode.trim(typed)
}

spec fn is_name_in_brackets(text: [u8]) -> Bool {
  is_dotted_name_in(text, `{{`, `}}`)
    or is_dotted_name_in(text, `{%`, `%}`)
    or not text.has('.')
      and (is_name_in(text, `{$`, `}`)
        or is_name_in(text, "%", "%")
        or is_name_in(text, "%%", "%%")
        or is_name_in(text, "[[", "]]"))
}

// The name may have a space on either side.
spec fn is_dotted_name_in(text: [u8], opening: [u8], closing: [u8]) -> Bool {
  is_name_in(text, opening, closing)
    or is_name_in(text, opening + " ".bytes, closing)
    or is_name_in(text, opening, " ".bytes + closing)
    or is_name_in(text, opening + " ".bytes, " ".bytes + closing)
}

spec fn is_name_in(text: [u8], opening: [u8], closing: [u8]) -> Bool {
  (from, to) = (opening.size, text.size - closing.size)
  text.starts_with(opening)
    and text.ends_with(closing)
    and (any at in from..to { text[at] != '.' })
    and every at in from..to { text[at] is 'a'..='z' | 'A'..='Z' | '0'..='9' | '_' | '.' }
}

// Any path, query or fragment that has no unclosed merge tag.
spec fn is_path(path: Str) -> Bool {
  (path.is_empty() or path[0] is '/' | '?' | '#')
    and closes_every_tag(path, "*|", "|*")
    and closes_every_tag(path, `{{`, `}}`)
    and closes_every_tag(path, `{{{`, `}}}`)
}

spec fn closes_every_tag(text: [u8], opening: [u8], closing: [u8]) -> Bool {
  every at in 0..text.size {
    if appears_at(text, opening, at) { finishes_tag(text[at + opening.size..], opening, closing) }
  }
}

// The tag isn't empty, and it's closed before another opens.
spec fn finishes_tag(rest: [u8], opening: [u8], closing: [u8]) -> Bool {
  not rest.starts_with(closing) and any end in 0..rest.size {
    appears_at(rest, closing, end)
      and every at in 0..end + closing.size { not appears_at(rest, opening, at) }
  }
}

spec fn is_ordinary_person(person: Str) -> Bool {
  not person.is_empty()
    and every byte in person.bytes { is_in_name(byte) or byte is '.' | '+' | '_' | '\'' }
}

// Two or more names, with dots between them.
spec fn is_domain(site: Str) -> Bool {
  site.has('.')
    and not site.contains("..")
    and is_in_name(site[0])
    and is_in_name(site[site.size - 1])
    and every byte in site.bytes { is_in_name(byte) or byte == '.' }
}

// The bytes from 128 up are those of other alphabets, but for the two that begin punctuation.
spec fn is_in_name(byte: u8) -> Bool {
  byte is 'a'..='z' | 'A'..='Z' | '0'..='9' | '-' or (byte >= 128 and byte is not 0xc2 | 0xe2)
}

spec fn is_one_word(text: Str) -> Bool {
  (every byte in text.bytes { byte > ' ' }) and every code in utf8_chars(text.bytes) {
    not is_blank_char(code)
      and code is not 0x7f..=0x9f
      and not unicode.is_default_ignorable_spec(code)
  }
}
