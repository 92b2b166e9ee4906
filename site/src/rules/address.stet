// Where a link leads. A link is the one place where something typed goes inside a tag, so only an
// Address may be used for one.
import unicode

// The last two begin a mailing service's merge tag, such as *|UNSUB|*, which the service replaces
// with each reader's own link.
const safe_starts: List<Text> = ["https://", "http://", "mailto:", "tel:", "*|", `{{`]

pub type Address { pub readonly text: Text }
  // No link can run a script.
  claim not @text.starts_with("javascript:") and not @text.starts_with("data:")
  claim any start in safe_starts { @text.starts_with(start) }
  // A footnote's address is one word, so it can't spill onto a line of its own.
  claim every byte in @text.bytes { byte > ' ' }
  claim every character in @text.chars { not character.is_space() }

// Reads an address as a person would type it, and adds "https://" or "mailto:" if it's left out.
pub fn Address.read(typed: Str) -> Address? {
  text = completed(unicode.trim(typed))
  if has_gap(text) { return none }
  if not safe_starts.any(start => text.starts_with(start) and text.size > start.size) {
    return none
  }

  Address { text }
}

// Text that's pasted can bring along a space or a line end that isn't ASCII's, or can't be seen.
fn has_gap(text: Str) -> Bool {
  text.bytes.any(byte => byte <= ' ')
    or text.char_list().any(it => it.is_space() or it is '\u{200b}' | '\u{feff}')
}

fn completed(typed: Str) -> Text {
  if safe_starts.any(start => typed.starts_with(start)) { return typed }

  (host, _) = typed.cut_in(ascii_set("/?#"))
  if typed.cut(':') is (scheme, some(rest)) and not scheme.has('.') {
    return "{scheme.lower_ascii()}:{rest}"
  }

  if not host.trim_chars(ascii_set(".")).has('.') { return typed }
  if host.has('@') { "mailto:{typed}" } else { "https://{typed}" }
}
