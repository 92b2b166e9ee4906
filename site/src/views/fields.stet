// Fields of one line.
import ../rules/address { Address }
import ../rules/source { Source }

// A block's main field wants the caret while it's empty, and draft.offer_caret gives it.
pub view LineField(
  label: Str,
  text: Str,
  on.change: Text,
  example: Str = "",
  is_main: Bool = false,
) {
  <label>
    {label}
    <input
      value={text}
      placeholder={example}
      data-wants-caret={is_main and text.is_empty()}
      on.input={on.change(value)}
    />
  </label>
}

pub view AddressField(label: Str, typed: Str, on.retype: Text, ...input) {
  live destination = Address.read(typed)
  live is_wrong = @destination is none and not typed.is_blank()

  <label>
    {label}
    <input
      aria-label={label}
      inputmode="url"
      autocapitalize="off"
      spellcheck="false"
      placeholder="example.org/page"
      value={typed}
      on.input={on.retype(value)}
      ...
    />
    <small class="address-hint" class.danger={@is_wrong}>
      if @destination is some(destination) {
        "Leads to {destination.text}"
      } else if @is_wrong {
        "That isn’t a web or email address, so it won’t be linked."
      } else {
        "Add a web or email address to make this a link."
      }
    </small>
  </label>
}

pub view SourceField(typed: Str, on.retype: Text) {
  live source = Source.read(typed)

  <label>
    "Picture’s address"
    <input
      aria-label="Picture’s address"
      inputmode="url"
      autocapitalize="off"
      spellcheck="false"
      placeholder="example.org/photo.jpg"
      data-wants-caret={typed.is_empty()}
      value={typed}
      on.input={on.retype(value)}
    />
    <small class="address-hint" class.danger={@source is none and not typed.is_blank()}>
      if @source is some(source) {
        "Loads from {source.text}"
      } else {
        "It has to be on the web, as https://example.org/photo.jpg is. "
        "That takes https, a / and more after the site, and no merge tag."
      }
    </small>
  </label>
}
