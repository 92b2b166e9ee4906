// Nests a row's tokens into the tree that the preview draws, so that the preview has the export's
// own tables and styles, and finds the letter at which the limit cuts it off.
import ./address { Address }
import ./fates { Fate }
import ./items { Wording }
import ./source { Source }
import ./tokens { Attribute, Figure, Tag, Token, is_within, size_within, write_token }

pub data Element { tag: Tag, style: Text, children: List<Shown> = [] }
pub data Anchor { address: Text, style: Text, children: List<Shown> }

// A picture is lost whole. If the limit falls in it or just before it, the mark is at its top.
pub type Arrival = whole | lost_under_mark | lost

pub data ShownPicture { source: Source, description: Text, style: Text, arrival: Arrival }

pub type Shown =
  | element(Element)
  | anchor(Anchor)
  | picture(ShownPicture)
  | words(Text)
  | lost_words(Text)
  | cut

pub fn of(row: [Token], fate: Fate) -> List<Shown> {
  mark: Mark = match fate {
    :kept => :out_of_reach
    :cut(room) => :ahead(room)
    :lost => :behind
  }

  var builder = Builder { mark }
  for token in row { builder.read(token) }

  builder.open[0].children
}

// The sheet, the row and the row's own cell.
const depth_of_cell = 3

// Where the mark is, as seen from the next token. One that's `ahead` is that many bytes on. A row
// that's kept never reaches it, and a row that's lost starts with it behind.
type Mark = out_of_reach | ahead(Int) | behind

// `open` has the elements that haven't been closed.
type Builder {
  mark: Mark,
  open: List<Element> = [Element { tag: :table, style: "" }],
  is_for_outlook: Bool = false,
}

fn Builder.read(edit self, token: Token) {
  match token {
    :outlook_start => @is_for_outlook = true
    :outlook_end => @is_for_outlook = false
    :open(tag, attributes) if not @is_for_outlook =>
      @open.push(Element { tag, style: as_style(attributes) })
    :close(_) if not @is_for_outlook => @close()
    :wording(wording, style) => @add_wording(wording, style)
    :picture(figure, style) => @add_picture(figure, style)
    else => {}
  }

  if @mark is :ahead(room) { @mark = :ahead(room - write_token(token).size) }
}

fn Builder.add(edit self, shown: Shown) { @open[@open.size - 1].children.push(shown) }

fn Builder.close(edit self) {
  // If the row loses only tags, the mark goes after its last words.
  if @open.size == depth_of_cell and @mark is :ahead(_) { @add(:cut) }

  closed = @open.pop() else panic("a tag is opened before it's closed")
  @add(:element(closed))
}

fn Builder.add_wording(edit self, wording: Wording, style: Str) {
  kept = match @mark {
    :out_of_reach => wording.words.size
    :ahead(room) => size_within(wording, style, room)
    :behind => 0
  }

  var children = List<Shown>()
  if kept > 0 { children.push(:words(wording.words[..kept])) }
  if kept < wording.words.size {
    if @mark is :ahead(_) { children.push(:cut) }
    children.push(:lost_words(wording.words[kept..]))
    @mark = :behind
  }

  @add_linked(wording.link, style, children)
}

fn Builder.add_picture(edit self, figure: Figure, link_style: Str) {
  arrival: Arrival = match @mark {
    :out_of_reach => :whole
    :ahead(room) => if is_within(figure, link_style, room) { :whole } else { :lost_under_mark }
    :behind => :lost
  }

  if arrival is :lost_under_mark { @mark = :behind }

  picture = ShownPicture {
    source: figure.source,
    description: figure.alt(),
    style: as_style(figure.attributes),
    arrival,
  }

  @add_linked(figure.link(), link_style, [:picture(picture)])
}

fn Builder.add_linked(edit self, link: Address?, style: Str, take children: List<Shown>) {
  match link {
    some(address) => @add(:anchor(Anchor { address: address.text, style, children }))
    none => for child in children { @add(child) }
  }
}

// The preview sheds the page's own styles, and these attributes lose their effect along with those.
fn as_style(attributes: [Attribute]) -> Text {
  attributes
    .map(attribute => match attribute.name {
      :style => "{attribute.value};"
      :width => "width:{attribute.value};"
      :cellspacing => "border-spacing:{attribute.value};"
      :align => "margin-inline:auto;"
      else => ""
    })
    .join("")
}
