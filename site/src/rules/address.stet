// Where a link leads. A link is the one place where something typed goes inside a tag, so only an
// Address may be used for one.
import unicode

// The last two begin a mailing service's merge tag, such as *|UNSUB|*, which the service replaces
// with each reader's own link.
const safe_starts: List<Text> = ["https://", "http://", "mailto:", "tel:", "*|", `{{`]

pub type Address { pub readonly text: Text }
  // No link can run a script.
  claim not @text.starts_with("javascript:") and not @text.starts_with("data:")
  claim any start in safe_starts { @text.starts_with(start) }
  // A footnote's address is one word, so it can't spill onto a line of its own.
  claim every byte in @text.bytes { byte > ' ' }
  claim every character in @text.chars { not character.is_space() }
  // It's just what it looks like, with nothing in it that can't be seen.
  claim every character in @text.chars { not unicode.is_default_ignorable(character) }
  // A mailing service wouldn't fill in a merge tag that isn't closed.
  claim if @text.starts_with("*|") { @text.contains("|*") }
  claim if @text.starts_with(`{{`) { @text.contains(`}}`) }

// Reads an address as a person would type it, and adds "https://" or "mailto:" if it's left out.
pub fn Address.read(typed: Str) -> Address? {
  claim if result is some(address) { stands_for(address.text, unicode.trim(typed)) }
  claim if typed.is_empty() { result is none }

  text = completed(unicode.trim(typed))
  if has_gap(text) { return none }
  if not safe_starts.any(start => text.starts_with(start) and text.size > start.size) {
    return none
  }

  Address { text }
}

// Text that's pasted can bring along a space or a line end that isn't ASCII's, or can't be seen.
fn has_gap(text: Str) -> Bool {
  claim if is_one_word(text) { not result }

  text.bytes.any(byte => byte <= ' ')
    or text.char_list().any(it => it.is_space() or it is '\u{200b}' | '\u{feff}')
}

fn completed(typed: Str) -> Text {
  if safe_starts.any(start => typed.starts_with(start)) { return typed }

  (host, _) = typed.cut_in(ascii_set("/?#"))
  if typed.cut(':') is (scheme, some(rest)) and not scheme.has('.') {
    return "{scheme.lower_ascii()}:{rest}"
  }

  if not host.trim_chars(ascii_set(".")).has('.') { return typed }
  if host.has('@') { "mailto:{typed}" } else { "https://{typed}" }
}

// A link leads to what was typed. Only a scheme is ever added, or put in lower case.
spec fn stands_for(address: Str, typed: Str) -> Bool {
  address == "https://{typed}" or address == "mailto:{typed}" or any start in safe_starts {
    start.size < typed.size
      and typed.bytes[..start.size].lower_ascii() == start.bytes
      and address.bytes == start.bytes + typed.bytes[start.size..]
  }
}

// A whole address is accepted, even with its scheme in capitals.
pub proof fn accepts_whole_address(typed: Str, start: Str, rest: Str) {
  require unicode.trim(typed) == "{start}{rest}" and is_one_word("{start.lower_ascii()}{rest}")
  require safe_starts.has(start.lower_ascii()) and not rest.is_empty()
  claim Address.read(typed) is some(address) and address.text == "{start.lower_ascii()}{rest}"

  text = unicode.trim(typed)
  lower = start.lower_ascii()
  prove every at in 0..start.size { text[at].lower_ascii() == lower[at] }
  if lower.bytes.find(':') is some(colon) {
    prove start.bytes[colon..] == lower.bytes[colon..]
    prove text[colon] == ':'
    prove every at in 0..colon { text[at] is not ':' | '.' }
    prove text.bytes.find(':') == colon
    prove every safe in safe_starts {
      if text.starts_with(safe) { safe == lower and start == lower }
    }
  } else {
    prove start == lower
  }

  prove completed(text) == "{lower}{rest}"
}

// A site's name leads to that site, with any path, query or fragment that follows it.
pub proof fn accepts_site(typed: Str, site: Str, path: Str) {
  require unicode.trim(typed) == "{site}{path}" and is_one_word("https://{site}{path}")
  require is_domain(site) and (path.is_empty() or path[0] is '/' | '?' | '#')
  claim Address.read(typed) is some(address) and address.text == "https://{site}{path}"

  text = unicode.trim(typed)
  dot = site.bytes.find('.') else return
  prove text[dot] == '.'
  prove every at in 0..site.size { is_in_name(text[at]) or text[at] == '.' }
  prove every start in safe_starts { not text.starts_with(start) }
  prove text.cut_in(ascii_set("/?#")).0 == site
  prove site.trim_chars(ascii_set(".")) == site
  prove completed(text) == "https://{site}{path}"
}

// An email address leads to a message to that person.
pub proof fn accepts_mailbox(typed: Str, person: Str, site: Str) {
  require unicode.trim(typed) == "{person}@{site}" and is_one_word("mailto:{person}@{site}")
  require is_domain(site)
  require every byte in person.bytes { is_in_name(byte) or byte is '.' | '+' | '_' | '\'' }
  claim Address.read(typed) is some(address) and address.text == "mailto:{person}@{site}"

  text = unicode.trim(typed)
  dot = site.bytes.find('.') else return
  prove text[person.size] == '@' and text[person.size + 1 + dot] == '.'
  prove every byte in text.bytes { byte is not ':' | '/' | '?' | '#' | '*' | '{' }
  prove every start in safe_starts { not text.starts_with(start) }
  prove text.cut_in(ascii_set("/?#")).0 == text
  prove text.trim_end_chars(ascii_set(".")) == text
  prove text.trim_chars(ascii_set(".")).has('.')
  prove completed(text) == "mailto:{person}@{site}"
}

// Two or more names, with dots between them.
spec fn is_domain(site: Str) -> Bool {
  site.has('.')
    and is_in_name(site[0])
    and is_in_name(site[site.size - 1])
    and every byte in site.bytes { is_in_name(byte) or byte == '.' }
}

// The bytes from 128 up are those of other alphabets.
spec fn is_in_name(byte: u8) -> Bool {
  byte is 'a'..='z' | 'A'..='Z' | '0'..='9' | '-' or byte >= 128
}

spec fn is_one_word(text: Str) -> Bool {
  (every byte in text.bytes { byte > ' ' })
    and every code in utf8_chars(text.bytes) { not is_blank_char(code) }
}
