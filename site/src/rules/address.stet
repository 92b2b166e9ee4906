// Where a link leads. A link is the one place where something typed goes inside a tag, so only an
// Address may be used for one.
import unicode

part merge_tags, address_proofs

const schemes: List<Text> = ["https://", "http://", "mailto:", "tel:"]
const safe_starts: List<Text> = schemes + InlineTag.all.map(tag => "{tag.opening}")

// These come along when an address is copied out of a sentence.
const typographic_marks: List<Text> = ["“", "”", "„", "‘", "’", "«", "»", "…", "–", "—"]

pub type Address { pub readonly text: Text }
  // No link can run a script.
  claim not @text.starts_with("javascript:") and not @text.starts_with("data:")
  claim is_name_in_brackets(@text) or any start in allowed_starts() { @text.starts_with(start) }
  // An address can't forge a footnote, either on a line of its own or further along the same one.
  claim every byte in @text.bytes { byte >= ' ' }
  claim every character in @text.chars { character == ' ' or not character.is_space() }
  claim if @text.has(' ') { is_name_in_brackets(@text) and not @text.has('[') }
  // It's just what it looks like, with nothing in it that can't be seen.
  claim every character in @text.chars { not unicode.is_default_ignorable(character) }
  // A mailing service wouldn't fill in a merge tag that isn't closed.
  claim if @text.starts_with("*|") { @text.contains("|*") }
  claim if @text.starts_with(`{{`) { @text.contains(`}}`) }

// Reads an address as a person would type it, and adds "https://" or "mailto:" if it's left out.
pub fn Address.read(typed: Str) -> Address? {
  claim if result is some(address) { stands_for(address.text, unicode.trim(typed)) }
  claim if typed.is_empty() { result is none }

  trimmed = unicode.trim(typed)
  if is_lone_tag(trimmed) { return Address { text: trimmed } }

  text = completed(trimmed)
  if has_gap(text) { return none }
  if not safe_starts.any(start => text.starts_with(start) and text.size > start.size) {
    return none
  }

  if leads_somewhere(text) { Address { text } } else { none }
}

// Text that's pasted can bring along a space or a line end that isn't ASCII's, or can't be seen.
fn has_gap(text: Str) -> Bool {
  claim if is_one_word(text) { not result }

  text.bytes.any(byte => byte <= ' ')
    or text.char_list()
      .any(it => it.is_space() or it is '\u{7f}'..='\u{9f}' or unicode.is_default_ignorable(it))
}

// Whether it names a site, a mailbox or a number, or has a merge tag that will become one.
fn leads_somewhere(text: Str) -> Bool {
  claim every tag in InlineTag.all {
    if result and text.starts_with(tag.opening) { text.contains(tag.closing) }
  }

  if not are_tags_closed(text) { return false }
  place = place_in(text)
  if has_inline_tag(place) { return true }

  // A message with no mailbox is one for the reader to send to a friend.
  if text.starts_with("mailto:") { return place.is_empty() or place.split(',').all(is_mailbox) }
  if text.starts_with("tel:") { return place.bytes.any(byte => byte.is_digit()) }
  is_server(place)
}

// What's between the scheme and any path, query or fragment.
fn place_in(text: Str) -> Str {
  if starts_with_inline_tag(text) { return text }
  (text.cut(':').1 else "").trim_prefix("//").cut_in(ascii_set("/?#")).0
}

fn is_mailbox(place: Str) -> Bool {
  (person, some(site)) = place.cut('@') else return false
  is_person = not person.is_empty() and person.find_in(ascii_set(`<>()[]";:`)) is none
  is_person and is_site(site) and site.has('.') and not site.ends_with(".")
}

// A site may have a user before it and a port after it, or be an IPv6 address in brackets.
fn is_server(place: Str) -> Bool {
  server = place.cut_last('@').1 else place
  if server.starts_with("[") { return server.has(':') and server.has(']') }

  (site, port) = server.cut(':')
  is_site(site) and (port else "80").parse_digits(10) is not none
}

fn is_site(name: Str) -> Bool {
  not (name.is_empty() or name.starts_with(".") or name.contains(".."))
    and name.bytes.all(it => it is 'a'..='z' | 'A'..='Z' | '0'..='9' | '-' | '_' | '.' or it >= 128)
    and not typographic_marks.any(mark => name.contains(mark))
}

fn completed(typed: Str) -> Text {
  claim every start in safe_starts {
    if result.starts_with(start) and result.size > start.size { stands_for(result, typed) }
  }

  if safe_starts.any(start => typed.starts_with(start)) { return typed }

  (host, _) = typed.cut_in(ascii_set("/?#"))
  if typed.cut(':') is (scheme, some(rest)) and not scheme.has('.') {
    return "{scheme.lower_ascii()}:{rest}"
  }

  if not host.trim_chars(ascii_set(".")).has('.') { return typed }
  if host.has('@') { "mailto:{typed}" } else { "https://{typed}" }
}
