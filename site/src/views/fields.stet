// Fields of one line.
import ../rules/address { Address }
import ../rules/source { Source }

// A block's main field takes the focus if it's empty when it appears, so a new block is ready to
// type in.
pub view LineField(
  label: Str,
  text: Str,
  on.change: Text,
  example: Str = "",
  is_main: Bool = false,
) {
  var takes_focus = is_main and text.is_empty()

  <label>
    {label}
    <input value={text} placeholder={example} autofocus={@takes_focus} on.input={on.change(value)}/>
  </label>
}

pub view AddressField(label: Str, typed: Str, on.retype: Text, ...input) {
  live destination = Address.read(typed)
  live is_wrong = @destination is none and not typed.is_blank()

  <label>
    {label}
    <input
      aria-label={label}
      inputmode="url"
      autocapitalize="off"
      spellcheck="false"
      placeholder="example.org/page"
      value={typed}
      on.input={on.retype(value)}
      ...
    />
    <small class="address-hint" class.danger={@is_wrong}>
      if @destination is some(destination) {
        "Leads to {destination.text}"
      } else if @is_wrong {
        "That isn’t a web or email address, so it won’t be linked."
      } else {
        "Add a web or email address to make this a link."
      }
    </small>
  </label>
}

// This takes the focus just once, or it would take it back from the handle as its block is moved.
pub view SourceField(typed: Str, on.retype: Text) {
  var takes_focus = typed.is_empty()
  live source = Source.read(typed)

  <label>
    "Picture’s address"
    <input
      aria-label="Picture’s address"
      inputmode="url"
      autocapitalize="off"
      spellcheck="false"
      placeholder="example.org/photo.jpg"
      autofocus={@takes_focus}
      value={typed}
      on.focus={@takes_focus = false}
      on.input={on.retype(value)}
    />
    <small class="address-hint" class.danger={@source is none and not typed.is_blank()}>
      if @source is some(source) {
        "Loads from {source.text}"
      } else {
        "It has to be on the web, as https://example.org/photo.jpg is. "
        "That takes https, a / and more after the site, and no merge tag."
      }
    </small>
  </label>
}
