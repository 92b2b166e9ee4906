// Where a link leads. A link is the one place where something typed goes inside a tag, so only an
// Address may be used for one.

// The last two begin a mailing service's merge tag, such as *|UNSUB|*, which the service replaces
// with each reader's own link.
const safe_starts: List<Text> = ["https://", "http://", "mailto:", "tel:", "*|", `{{`]

pub type Address { pub readonly text: Text }
  // No link can run a script.
  claim not @text.starts_with("javascript:") and not @text.starts_with("data:")
  claim any start in safe_starts { @text.starts_with(start) }
  // A footnote's address is one word, so it can't spill onto a line of its own.
  claim every byte in @text.bytes { byte > ' ' }

// Reads an address as a person would type it, and adds "https://" or "mailto:" if it's left out.
pub fn Address.read(typed: Str) -> Address? {
  text = completed(typed.trim())
  if text.bytes.any(byte => byte <= ' ') { return none }
  if not safe_starts.any(start => text.starts_with(start) and text.size > start.size) {
    return none
  }

  Address { text }
}

fn completed(typed: Str) -> Text {
  if safe_starts.any(start => typed.starts_with(start)) { return typed }

  (host, _) = typed.cut_in(ascii_set("/?#"))
  if typed.cut(':') is (scheme, some(rest)) and not scheme.has('.') {
    return "{scheme.lower_ascii()}:{rest}"
  }

  if not host.trim_chars(ascii_set(".")).has('.') { return typed }
  if host.has('@') { "mailto:{typed}" } else { "https://{typed}" }
}
