// Where a link leads. A link is the one place where something typed goes inside a tag, so only an
// Address may be used for one.
import unicode

// The last two begin a mailing service's merge tag, such as *|UNSUB|*, which the service replaces
// with each reader's own link.
const safe_starts: List<Text> = ["https://", "http://", "mailto:", "tel:", "*|", `{{`]

const merge_tags: List<(Text, Text)> = [("*|", "|*"), (`{{`, `}}`), (`{{{`, `}}}`)]

// Other services' tags, which are only known as a whole address. In one that `is_roomy`, the name
// may have dots in it, and a space on either side.
table LoneTag   | opening: Str | closing: Str | is_roomy: Bool {
  braces        | `{{`         | `}}`         | true
  brace_percent | `{%`         | `%}`         | true
  brace_dollar  | `{$`         | `}`          | false
  percent       | "%"          | "%"          | false
  percents      | "%%"         | "%%"         | false
  squares       | "[["         | "]]"         | false
}

// These come along when an address is copied out of a sentence.
const typographic_marks: List<Text> = ["“", "”", "„", "‘", "’", "«", "»", "…", "–", "—"]

pub type Address { pub readonly text: Text }
  // No link can run a script.
  claim not @text.starts_with("javascript:") and not @text.starts_with("data:")
  claim is_name_in_brackets(@text) or any start in safe_starts { @text.starts_with(start) }
  // An address can't forge a footnote, either on a line of its own or further along the same one.
  claim every byte in @text.bytes { byte >= ' ' }
  claim every character in @text.chars { character == ' ' or not character.is_space() }
  claim if @text.has(' ') { is_name_in_brackets(@text) and not @text.has('[') }
  // It's just what it looks like, with nothing in it that can't be seen.
  claim every character in @text.chars { not unicode.is_default_ignorable(character) }
  // A mailing service wouldn't fill in a merge tag that isn't closed.
  claim if @text.starts_with("*|") { @text.contains("|*") }
  claim if @text.starts_with(`{{`) { @text.contains(`}}`) }

// Reads an address as a person would type it, and adds "https://" or "mailto:" if it's left out.
pub fn Address.read(typed: Str) -> Address? {
  claim if result is some(address) { stands_for(address.text, unicode.trim(typed)) }
  claim if typed.is_empty() { result is none }

  trimmed = unicode.trim(typed)
  if is_lone_tag(trimmed) { return Address { text: trimmed } }

  text = completed(trimmed)
  if has_gap(text) { return none }
  if not safe_starts.any(start => text.starts_with(start) and text.size > start.size) {
    return none
  }

  if leads_somewhere(text) { Address { text } } else { none }
}

fn is_lone_tag(text: Str) -> Bool {
  claim result == is_name_in_brackets(text)

  LoneTag.all.any(tag => tag.matches(text))
}

fn LoneTag.matches(self, text: [u8]) -> Bool {
  claim result
    == if @is_roomy {
      is_dotted_name_in(text, @opening, @closing)
    } else {
      is_name_in(text, @opening, @closing) and not text.has('.')
    }

  var from = @opening.size, to = text.size - @closing.size
  if not (from < to and text.starts_with(@opening) and text.ends_with(@closing)) { return false }
  if @is_roomy and text[from] == ' ' { from += 1 }
  if @is_roomy and text[to - 1] == ' ' { to -= 1 }
  from < to
    and text[from..to].any(byte => byte != '.')
    and text[from..to].all(
      it => it is 'a'..='z' | 'A'..='Z' | '0'..='9' | '_' or (@is_roomy and it == '.')
    )
}

// Text that's pasted can bring along a space or a line end that isn't ASCII's, or can't be seen.
fn has_gap(text: Str) -> Bool {
  claim if is_one_word(text) { not result }

  text.bytes.any(byte => byte <= ' ')
    or text.char_list()
      .any(it => it.is_space() or it is '\u{7f}'..='\u{9f}' or unicode.is_default_ignorable(it))
}

// Whether it names a site, a mailbox or a number, or has a merge tag that will become one.
fn leads_somewhere(text: Str) -> Bool {
  claim every tag in merge_tags {
    if result and text.starts_with(tag.0) { text.contains(tag.1) }
  }

  if not merge_tags.all(tag => is_closed(text, tag.0, tag.1)) { return false }
  place = place_in(text)
  if merge_tags.any(tag => place.contains(tag.0)) { return true }

  // A message with no mailbox is one for the reader to send to a friend.
  if text.starts_with("mailto:") { return place.is_empty() or place.split(',').all(is_mailbox) }
  if text.starts_with("tel:") { return place.bytes.any(byte => byte.is_digit()) }
  is_server(place)
}

// What's between the scheme and any path, query or fragment.
fn place_in(text: Str) -> Str {
  if text.starts_with("*|") or text.starts_with(`{{`) { return text }
  (text.cut(':').1 else "").trim_prefix("//").cut_in(ascii_set("/?#")).0
}

fn is_closed(text: Str, opening: Str, closing: Str) -> Bool {
  require not opening.is_empty()
  claim if result and text.starts_with(opening) { text.contains(closing) }

  rest = text.cut_text(opening).1 else return true
  rest.split_text(opening).all(tag => tag.contains(closing) and not tag.starts_with(closing))
}

fn is_mailbox(place: Str) -> Bool {
  (person, some(site)) = place.cut('@') else return false
  is_person = not person.is_empty() and person.find_in(ascii_set(`<>()[]";:`)) is none
  is_person and is_site(site) and site.has('.') and not site.ends_with(".")
}

// A site may have a user before it and a port after it, or be an IPv6 address in brackets.
fn is_server(place: Str) -> Bool {
  server = place.cut_last('@').1 else place
  if server.starts_with("[") { return server.has(':') and server.has(']') }

  (site, port) = server.cut(':')
  is_site(site) and (port else "80").parse_digits(10) is not none
}

fn is_site(name: Str) -> Bool {
  not (name.is_empty() or name.starts_with(".") or name.contains(".."))
    and name.bytes.all(it => it is 'a'..='z' | 'A'..='Z' | '0'..='9' | '-' | '_' | '.' or it >= 128)
    and not typographic_marks.any(mark => name.contains(mark))
}

fn completed(typed: Str) -> Text {
  claim every start in safe_starts {
    if result.starts_with(start) and result.size > start.size { stands_for(result, typed) }
  }

  if safe_starts.any(start => typed.starts_with(start)) { return typed }

  (host, _) = typed.cut_in(ascii_set("/?#"))
  if typed.cut(':') is (scheme, some(rest)) and not scheme.has('.') {
    return "{scheme.lower_ascii()}:{rest}"
  }

  if not host.trim_chars(ascii_set(".")).has('.') { return typed }
  if host.has('@') { "mailto:{typed}" } else { "https://{typed}" }
}

// A link leads to what was typed. Only a scheme is ever added, or put in lower case.
spec fn stands_for(address: Str, typed: Str) -> Bool {
  (address == typed and is_name_in_brackets(typed))
    or address == "https://{typed}"
    or address == "mailto:{typed}"
    or any start in safe_starts {
      start.size < typed.size
        and typed.bytes[..start.size].lower_ascii() == start.bytes
        and address.bytes == start.bytes + typed.bytes[start.size..]
    }
}

// A site's address is accepted with its scheme, even in capitals.
pub proof fn accepts_whole_address(typed: Str, scheme: Str, site: Str, path: Str) {
  require unicode.trim(typed) == "{scheme}{site}{path}"
  require scheme.lower_ascii() is "https://" | "http://"
  require is_one_word("{scheme.lower_ascii()}{site}{path}") and is_domain(site) and is_path(path)
  claim Address.read(typed) is some(address)
    and address.text == "{scheme.lower_ascii()}{site}{path}"

  site_leads_somewhere("{scheme.lower_ascii()}{site}{path}", scheme.lower_ascii(), site, path)
  scheme_is_lowered(typed, scheme, "{site}{path}")
}

// So is an email address.
pub proof fn accepts_whole_mailbox(typed: Str, scheme: Str, person: Str, site: Str) {
  require unicode.trim(typed) == "{scheme}{person}@{site}" and scheme.lower_ascii() == "mailto:"
  require is_one_word("mailto:{person}@{site}") and is_ordinary_person(person) and is_domain(site)
  claim Address.read(typed) is some(address) and address.text == "mailto:{person}@{site}"

  mailbox_leads_somewhere("mailto:{person}@{site}", person, site)
  scheme_is_lowered(typed, scheme, "{person}@{site}")
}

proof fn scheme_is_lowered(typed: Str, start: Str, rest: Str) {
  require unicode.trim(typed) == "{start}{rest}" and is_one_word("{start.lower_ascii()}{rest}")
  require safe_starts.has(start.lower_ascii()) and not rest.is_empty()
  require leads_somewhere("{start.lower_ascii()}{rest}")
  claim Address.read(typed) is some(address) and address.text == "{start.lower_ascii()}{rest}"

  text = unicode.trim(typed)
  lower = start.lower_ascii()
  prove every at in 0..start.size { text[at].lower_ascii() == lower[at] }
  if lower.bytes.find(':') is some(colon) {
    prove start.bytes[colon..] == lower.bytes[colon..]
    prove text.bytes.find(':') == colon
    prove every safe in safe_starts {
      if text.starts_with(safe) { safe == lower and start == lower }
    }
  }

  prove completed(text) == "{lower}{rest}"
}

// A site's name leads to that site, with any path, query or fragment that follows it.
pub proof fn accepts_site(typed: Str, site: Str, path: Str) {
  require unicode.trim(typed) == "{site}{path}" and is_one_word("https://{site}{path}")
  require is_domain(site) and is_path(path)
  claim Address.read(typed) is some(address) and address.text == "https://{site}{path}"

  text = unicode.trim(typed)
  dot = site.bytes.find('.') else return
  prove text[dot] == '.'
  prove every at in 0..site.size { is_in_name(text[at]) or text[at] == '.' }
  prove every start in safe_starts { not text.starts_with(start) }
  prove text.cut_in(ascii_set("/?#")).0 == site
  prove site.trim_chars(ascii_set(".")) == site
  prove completed(text) == "https://{site}{path}"
  site_leads_somewhere(completed(text), "https://", site, path)
}

pub proof fn site_leads_somewhere(text: Str, scheme: Str, site: Str, path: Str) {
  require text == "{scheme}{site}{path}" and scheme is "https://" | "http://"
  require is_domain(site) and is_path(path)
  claim leads_somewhere(text)

  prove text.bytes.find(':') == scheme.size - 3
  prove every at in 0..site.size { text[scheme.size + at] == site[at] }
  prove place_in(text) == site

  start = scheme.size + site.size
  tags_in_path_are_closed(text, start, "*|", "|*")
  tags_in_path_are_closed(text, start, `{{`, `}}`)
  tags_in_path_are_closed(text, start, `{{{`, `}}}`)

  domain_is_a_site(site)
  prove is_server(site)
}

proof fn tags_in_path_are_closed(text: Str, start: Size, opening: Str, closing: Str) {
  require start <= text.size and not opening.is_empty() and not closing.is_empty()
  require every at in 0..start { text[at] != opening[0] }
  require closes_every_tag(text.bytes[start..], opening, closing)
  claim is_closed(text, opening, closing)

  (before, some(rest)) = text.cut_text(opening) else return
  rest_is_closed(text.bytes[start..], before.size - start, opening, closing)
  parts_are_closed(rest, opening, closing)
}

proof fn rest_is_closed(text: [u8], at: Int, opening: [u8], closing: [u8]) {
  require opening.size > 0 and appears_at(text, opening, at)
  require closes_every_tag(text, opening, closing)

  spec rest = text[at + opening.size..]
  claim finishes_tag(rest, opening, closing) and closes_every_tag(rest, opening, closing)
}

proof fn parts_are_closed(rest: [u8], opening: [u8], closing: [u8]) {
  require opening.size > 0 and closing.size > 0
  require finishes_tag(rest, opening, closing) and closes_every_tag(rest, opening, closing)
  decreases rest.size
  claim every tag in rest.text_parts(opening) {
    tag.contains(closing) and not tag.starts_with(closing)
  }

  next = first_split_index(rest, opening, 0)
  if next < 0 { return }

  parts_are_closed(rest[next + opening.size..], opening, closing)
}

proof fn domain_is_a_site(site: Str) {
  require is_domain(site)
  claim is_site(site)
}

// An email address leads to a message to that person.
pub proof fn accepts_mailbox(typed: Str, person: Str, site: Str) {
  require unicode.trim(typed) == "{person}@{site}" and is_one_word("mailto:{person}@{site}")
  require is_ordinary_person(person) and is_domain(site)
  claim Address.read(typed) is some(address) and address.text == "mailto:{person}@{site}"

  text = unicode.trim(typed)
  dot = site.bytes.find('.') else return
  prove text[person.size] == '@' and text[person.size + 1 + dot] == '.'
  prove every byte in text.bytes { byte is not ':' | '/' | '?' | '#' | '*' | '{' }
  prove every start in safe_starts { not text.starts_with(start) }
  prove text.cut_in(ascii_set("/?#")).0 == text
  prove text.trim_end_chars(ascii_set(".")) == text
  prove text.trim_chars(ascii_set(".")).has('.')
  prove completed(text) == "mailto:{person}@{site}"
  mailbox_leads_somewhere(completed(text), person, site)
}

pub proof fn mailbox_leads_somewhere(text: Str, person: Str, site: Str) {
  require text == "mailto:{person}@{site}" and is_ordinary_person(person) and is_domain(site)
  claim leads_somewhere(text)

  prove text.bytes.find(':') == 6
  prove every byte in text.bytes { byte is not '/' | '?' | '#' | '*' | '{' | ',' }

  place = place_in(text)
  prove place == "{person}@{site}"
  prove place.bytes.find('@') == person.size
  domain_is_a_site(site)
  prove is_mailbox(place)
}

// A merge tag that's the whole address is kept just as it was typed.
pub proof fn accepts_lone_tag(typed: Str) {
  require is_name_in_brackets(unicode.trim(typed))
  claim Address.read(typed) is some(address) and address.text == unicode.trim(typed)
}

spec fn is_name_in_brackets(text: [u8]) -> Bool {
  is_dotted_name_in(text, `{{`, `}}`)
    or is_dotted_name_in(text, `{%`, `%}`)
    or not text.has('.')
      and (is_name_in(text, `{$`, `}`)
        or is_name_in(text, "%", "%")
        or is_name_in(text, "%%", "%%")
        or is_name_in(text, "[[", "]]"))
}

// The name may have a space on either side.
spec fn is_dotted_name_in(text: [u8], opening: [u8], closing: [u8]) -> Bool {
  is_name_in(text, opening, closing)
    or is_name_in(text, opening + " ".bytes, closing)
    or is_name_in(text, opening, " ".bytes + closing)
    or is_name_in(text, opening + " ".bytes, " ".bytes + closing)
}

spec fn is_name_in(text: [u8], opening: [u8], closing: [u8]) -> Bool {
  (from, to) = (opening.size, text.size - closing.size)
  text.starts_with(opening)
    and text.ends_with(closing)
    and (any at in from..to { text[at] != '.' })
    and every at in from..to { text[at] is 'a'..='z' | 'A'..='Z' | '0'..='9' | '_' | '.' }
}

// Any path, query or fragment that has no unclosed merge tag.
spec fn is_path(path: Str) -> Bool {
  (path.is_empty() or path[0] is '/' | '?' | '#')
    and closes_every_tag(path, "*|", "|*")
    and closes_every_tag(path, `{{`, `}}`)
    and closes_every_tag(path, `{{{`, `}}}`)
}

spec fn closes_every_tag(text: [u8], opening: [u8], closing: [u8]) -> Bool {
  every at in 0..text.size {
    if appears_at(text, opening, at) { finishes_tag(text[at + opening.size..], opening, closing) }
  }
}

// The tag isn't empty, and it's closed before another opens.
spec fn finishes_tag(rest: [u8], opening: [u8], closing: [u8]) -> Bool {
  not rest.starts_with(closing) and any end in 0..rest.size {
    appears_at(rest, closing, end)
      and every at in 0..end + closing.size { not appears_at(rest, opening, at) }
  }
}

spec fn is_ordinary_person(person: Str) -> Bool {
  not person.is_empty()
    and every byte in person.bytes { is_in_name(byte) or byte is '.' | '+' | '_' | '\'' }
}

// Two or more names, with dots between them.
spec fn is_domain(site: Str) -> Bool {
  site.has('.')
    and not site.contains("..")
    and is_in_name(site[0])
    and is_in_name(site[site.size - 1])
    and every byte in site.bytes { is_in_name(byte) or byte == '.' }
}

// The bytes from 128 up are those of other alphabets, but for the two that begin punctuation.
spec fn is_in_name(byte: u8) -> Bool {
  byte is 'a'..='z' | 'A'..='Z' | '0'..='9' | '-' or (byte >= 128 and byte is not 0xc2 | 0xe2)
}

spec fn is_one_word(text: Str) -> Bool {
  (every byte in text.bytes { byte > ' ' }) and every code in utf8_chars(text.bytes) {
    not is_blank_char(code)
      and code is not 0x7f..=0x9f
      and not unicode.is_default_ignorable_spec(code)
  }
}
