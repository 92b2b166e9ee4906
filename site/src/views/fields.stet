// Fields of one line.
import ../rules/address { Address }
import ../rules/source { Source }

pub view LineField(
  label: Str,
  text: Str,
  on.change: Text,
  example: Str = "",
  wants_caret: Bool = false,
) {
  <label>
    {label}
    <input
      value={text}
      placeholder={example}
      data-wants-caret={wants_caret}
      on.input={on.change(value)}
    />
  </label>
}

pub view AddressField(label: Str, typed: Str, on.retype: Text, ...input) {
  live destination = Address.read(typed)
  live is_wrong = @destination is none and not typed.is_blank()

  <HintedField
    label={label}
    example="example.org/page"
    typed={typed}
    is_wrong={@is_wrong}
    on.retype={on.retype(value)}
    ...
  >
    if @destination is some(destination) {
      "Leads to {destination.text}"
    } else if @is_wrong {
      "That isn’t a web or email address, so it won’t be linked."
    } else {
      "Add a web or email address to make this a link."
    }
  </HintedField>
}

pub view SourceField(typed: Str, wants_caret: Bool, on.retype: Text) {
  live source = Source.read(typed)

  <HintedField
    label="Picture’s address"
    example="example.org/photo.jpg"
    typed={typed}
    is_wrong={@source is none and not typed.is_blank()}
    data-wants-caret={wants_caret}
    on.retype={on.retype(value)}
  >
    if @source is some(source) {
      "Loads from {source.text}"
    } else {
      "It has to be on the web, as https://example.org/photo.jpg is. "
      "That takes https, a / and more after the site, and no merge tag."
    }
  </HintedField>
}

// A field for an address of either kind, with `children` as the hint beneath it. The hint is inside
// the label, so aria-label keeps it out of the field's name.
view HintedField(
  label: Str,
  example: Str,
  typed: Str,
  is_wrong: Bool,
  on.retype: Text,
  children: view(),
  ...input,
) {
  <label>
    {label}
    <input
      aria-label={label}
      inputmode="url"
      autocapitalize="off"
      spellcheck="false"
      placeholder={example}
      value={typed}
      on.input={on.retype(value)}
      ...
    />
    <small class="address-hint" class.danger={is_wrong}>children()</small>
  </label>
}
