// Nests a row's tokens into the tree that the preview draws, so that the preview has the export's
// own tables and styles.
import ./tokens { Attribute, Tag, Token }

pub data Element { tag: Tag, style: Text, children: List<Shown> = [] }
pub data Anchor { address: Text, style: Text, children: List<Shown> }
pub type Shown = element(Element) | anchor(Anchor) | words(Text)

pub fn of(row: [Token]) -> List<Shown> {
  var open: List<Element> = [Element { tag: :table, style: "" }]
  var is_for_outlook = false
  for token in row {
    match token {
      :outlook_start => is_for_outlook = true
      :outlook_end => is_for_outlook = false
      :open(tag, attributes) if not is_for_outlook =>
        open.push(Element { tag, style: as_style(attributes) })
      :close(_) if not is_for_outlook => {
        closed = open.pop() else panic("a tag is opened before it's closed")
        open[open.size - 1].children.push(:element(closed))
      }
      :wording(wording, style) => {
        children: List<Shown> = [:words(wording.words)]
        open[open.size - 1].children += match wording.link {
          some(address) => [Shown.anchor(Anchor { address: address.text, style, children })]
          none => children
        }
      }
      else => {}
    }
  }

  open[0].children
}

// The preview sheds the page's own styles, and these attributes lose their effect along with those.
fn as_style(attributes: [Attribute]) -> Text {
  attributes
    .map(attribute => match attribute.name {
      :style => "{attribute.value};"
      :width => "width:{attribute.value};"
      :cellspacing => "border-spacing:{attribute.value};"
      :align => "margin-inline:auto;"
      else => ""
    })
    .join("")
}
