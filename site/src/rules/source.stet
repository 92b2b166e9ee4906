// Where a picture comes from. It's the one thing that an export loads, so only a Source may be used
// for one.
import ./address { Address, has_inline_tag }

const scheme = "https://"

pub type Source { pub readonly text: Text }
  claim @text.starts_with("https://")
  // A mailing service would put something else in a merge tag's place.
  claim not @text.contains("*|") and not @text.contains(`{{`)

// It's read as a link's address is. That takes "logo.png" for a site, so a path has to follow.
pub fn Source.read(typed: Str) -> Source? {
  claim (result is not none) == (Address.read(typed) is some(address) and is_usable(address.text))
  claim if result is some(source) {
    Address.read(typed) is some(address) and source.text == address.text
  }

  text = (try Address.read(typed)).text
  if not text.starts_with(scheme) or has_inline_tag(text) { return none }

  rest = text.bytes[scheme.size..]
  end_of_site = try rest.find_in(ascii_set("/?#"))
  if rest[end_of_site] == '/' and end_of_site + 1 < rest.size { Source { text } } else { none }
}

spec fn is_usable(address: Str) -> Bool {
  address.starts_with("https://")
    and not address.contains("*|")
    and not address.contains(`{{`)
    and any slash in 8..address.size - 1 {
      address[slash] == '/' and every at in 8..slash { address[at] is not '/' | '?' | '#' }
    }
}
