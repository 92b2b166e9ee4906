// The pieces that the HTML edition is made of, and the only code that turns them into bytes.
import ./address { Address }
import ./items { Wording }
import ./source { Source }

part fitting

// There's no `a` or `href` here, so the only way to write a link is with a Wording. Nor is there an
// `img` or a `src`, so the only way to load anything is with a Figure.
pub type Tag = html | head | meta | body | table | tr | td | div | h1 | h2 | h3 | p | ul | li | b

pub type Name =
  | charset
  | name
  | content
  | role
  | width
  | valign
  | align
  | cellpadding
  | cellspacing
  | style

pub data Attribute { name: Name, value: Text }

// A picture's link is its description's, so decoration can't have one.
pub data Figure { source: Source, description: Wording?, attributes: List<Attribute> }

pub fn Figure.alt(self) -> Str {
  if @description is some(wording) { wording.words } else { "" }
}

pub fn Figure.link(self) -> Address? { (try @description).link }

// Only Outlook reads what's between `outlook_start` and `outlook_end`. The style of a wording or a
// picture is for its link, if it has one.
pub type Token =
  | doctype
  | open(Tag, List<Attribute>)
  | close(Tag)
  | wording(Wording, style: Text)
  | picture(Figure, style: Text)
  | outlook_start
  | outlook_end
  | line_end

pub spec fn said(tokens: [Token]) -> List<Wording> {
  tokens.flat_map(token => match token {
    :wording(wording, _) => [wording]
    :picture(figure, _) => if figure.description is some(wording) { [wording] } else { [] }
    else => []
  })
}

pub spec fn pictured(tokens: [Token]) -> List<Source> {
  tokens.flat_map(token => if token is :picture(figure, _) { [figure.source] } else { [] })
}

pub fn write(tokens: [Token]) -> Text {
  claim result.bytes == written(tokens)

  var html = ""
  for token in tokens { html.add(write_token(token)) }

  html
}

pub fn write_token(token: Token) -> Text {
  claim result.bytes == written_token(token)

  match token {
    :doctype => "<!doctype html>"
    :open(tag, attributes) => "<{tag.name}{write_attributes(attributes)}>"
    :close(tag) => "</{tag.name}>"
    :wording(wording, style) => write_link(wording.link, style, escape(wording.words))
    :picture(figure, style) => write_link(figure.link(), style, write_figure(figure))
    :outlook_start => "<!--[if mso]>"
    :outlook_end => "<![endif]-->"
    :line_end => "\n"
  }
}

const link_end = "</a>"

fn write_link(link: Address?, style: Str, take inside: Text) -> Text {
  claim result.bytes == linked(link, style.bytes, inside.bytes)

  address = link else return inside
  "<a href=\"{escape(address.text)}\" style=\"{escape(style)}\">{inside}{link_end}"
}

fn write_figure(figure: Figure) -> Text {
  claim result.bytes == written_figure(figure)

  (source, alt) = (escape(figure.source.text), escape(figure.alt()))
  "<img src=\"{source}\" alt=\"{alt}\"{write_attributes(figure.attributes)}>"
}

fn write_attributes(attributes: [Attribute]) -> Text {
  claim result.bytes == attributes.flat_map(written_attribute)

  var html = ""
  for attribute in attributes {
    html.add(" {attribute.name.name}=\"{escape(attribute.value)}\"")
  }

  html
}

pub fn escape(text: Str) -> Text {
  claim result.bytes == escaped(text.bytes)

  var bytes = List<u8>()
  for byte in text.bytes {
    match byte {
      '&' => bytes.extend("&amp;")
      '<' => bytes.extend("&lt;")
      '>' => bytes.extend("&gt;")
      '"' => bytes.extend("&quot;")
      else => bytes.push(byte)
    }
  }

  bytes.utf8() else panic("only ASCII was replaced")
}

pub spec fn written(tokens: [Token]) -> [u8] { tokens.flat_map(written_token) }

pub spec fn written_token(token: Token) -> List<u8> {
  match token {
    :doctype => tagged("!doctype html".bytes)
    :open(tag, attributes) => tagged(tag.name.bytes + attributes.flat_map(written_attribute))
    :close(tag) => tagged("/".bytes + tag.name.bytes)
    :wording(wording, style) => linked(wording.link, style.bytes, escaped(wording.words.bytes))
    :picture(figure, style) => linked(figure.link(), style.bytes, written_figure(figure))
    :outlook_start => tagged("!--[if mso]".bytes)
    :outlook_end => tagged("![endif]--".bytes)
    :line_end => "\n".bytes
  }
}

pub spec fn linked(link: Address?, style: [u8], inside: [u8]) -> [u8] {
  address = link else return inside
  tagged("a href=".bytes + quoted(address.text.bytes) + " style=".bytes + quoted(style))
    + inside
    + "</a>".bytes
}

pub spec fn written_figure(figure: Figure) -> [u8] {
  tagged(
    "img src=".bytes
      + quoted(figure.source.text.bytes)
      + " alt=".bytes
      + quoted(figure.alt().bytes)
      + figure.attributes.flat_map(written_attribute)
  )
}

pub spec fn tagged(inside: [u8]) -> [u8] { "<".bytes + inside + ">".bytes }

pub spec fn quoted(value: [u8]) -> [u8] { "\"".bytes + escaped(value) + "\"".bytes }

pub spec fn written_attribute(attribute: Attribute) -> List<u8> {
  " {attribute.name.name}=".bytes + quoted(attribute.value.bytes)
}

pub spec fn escaped(text: [u8]) -> [u8] {
  // Nothing that's typed can open a tag, close one or end an attribute.
  claim every byte in result { byte is not '<' | '>' | '"' }

  text.flat_map(byte => match byte {
    '&' => "&amp;".bytes
    '<' => "&lt;".bytes
    '>' => "&gt;".bytes
    '"' => "&quot;".bytes
    else => [byte]
  })
}
