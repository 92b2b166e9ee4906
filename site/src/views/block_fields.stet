// The fields of each kind of block.
import ../rules/blocks { Block, Button, Heading, Picture, Quote, Story, Unsubscribe, Width }
import ../rules/kinds
import ./fields { AddressField, LineField, SourceField }
import ./prose_field { ProseField }

// Each kind of block passes `wants_caret` on to its main field, where draft.offer_caret finds it.
pub view BlockFields(block: Block, on.change: Block) {
  live wants_caret = kinds.wants_caret(block)

  match block {
    :heading(heading) => <HeadingFields
      heading={heading}
      wants_caret={@wants_caret}
      on.change={on.change(:heading(value))}
    />
    :story(story) => <StoryFields
      story={story}
      wants_caret={@wants_caret}
      on.change={on.change(:story(value))}
    />
    :list(lines) => <ProseField
      label="One item to a line"
      content={lines}
      wants_caret={@wants_caret}
      on.change={on.change(:list(value))}
    />
    :quote(quote) => <QuoteFields
      quote={quote}
      wants_caret={@wants_caret}
      on.change={on.change(:quote(value))}
    />
    :button(button) => <ButtonFields
      button={button}
      wants_caret={@wants_caret}
      on.change={on.change(:button(value))}
    />
    :divider => {}
    :picture(picture) => <PictureFields
      picture={picture}
      wants_caret={@wants_caret}
      on.change={on.change(:picture(value))}
    />
  }
}

view HeadingFields(heading: Heading, wants_caret: Bool, on.change: Heading) {
  <LineField
    label="Small line above"
    example="Optional"
    text={heading.label}
    on.change={on.change(Heading { ..heading, label: value })}
  />
  <LineField
    label="Title"
    text={heading.title}
    wants_caret={wants_caret}
    on.change={on.change(Heading { ..heading, title: value })}
  />
  <label>
    <input
      type="checkbox"
      role="switch"
      checked={heading.is_large}
      on.change={on.change(Heading { ..heading, is_large: checked })}
    />
    "Masthead size"
  </label>
}

view StoryFields(story: Story, wants_caret: Bool, on.change: Story) {
  <LineField
    label="Small line above"
    example="Optional, such as a date"
    text={story.label}
    on.change={on.change(Story { ..story, label: value })}
  />
  <LineField
    label="Title"
    text={story.title}
    wants_caret={wants_caret}
    on.change={on.change(Story { ..story, title: value })}
  />
  <ProseField
    label="Text"
    content={story.body}
    on.change={on.change(Story { ..story, body: value })}
  />
}

view QuoteFields(quote: Quote, wants_caret: Bool, on.change: Quote) {
  <LineField
    label="What was said"
    text={quote.words}
    wants_caret={wants_caret}
    on.change={on.change(Quote { ..quote, words: value })}
  />
  <LineField
    label="Who said it"
    example="Optional"
    text={quote.speaker}
    on.change={on.change(Quote { ..quote, speaker: value })}
  />
}

view ButtonFields(button: Button, wants_caret: Bool, on.change: Button) {
  <LineField
    label="Words on the button"
    text={button.label}
    wants_caret={wants_caret}
    on.change={on.change(Button { ..button, label: value })}
  />
  <AddressField
    label="Address"
    typed={button.address}
    on.retype={on.change(Button { ..button, address: value })}
  />
}

view PictureFields(picture: Picture, wants_caret: Bool, on.change: Picture) {
  <SourceField
    typed={picture.address}
    wants_caret={wants_caret}
    on.retype={on.change(Picture { ..picture, address: value })}
  />
  <LineField
    label="Description"
    example="For readers who can’t see the picture"
    text={picture.description}
    on.change={on.change(Picture { ..picture, description: value })}
  />
  <AddressField
    label="Link on the picture"
    typed={picture.link}
    on.retype={on.change(Picture { ..picture, link: value })}
  />
  <ProseField
    label="Caption"
    content={picture.caption}
    on.change={on.change(Picture { ..picture, caption: value })}
  />
  <div class="row">
    "Width"
    <div class="segmented" role="group" aria-label="Width">
      for width in Width.all {
        <button
          class="small"
          aria-pressed={picture.width == width}
          on.click={on.change(Picture { ..picture, width })}
        >
          {width.label}
        </button>
      }
    </div>
  </div>
  <small class="muted">"The picture’s file isn’t counted in the message’s size."</small>
}

pub view UnsubscribeFields(block: Unsubscribe, on.change: Unsubscribe) {
  <ProseField
    label="Why they get this"
    content={block.reason}
    on.change={on.change(Unsubscribe { ..block, reason: value })}
  />
  <LineField
    label="Words of the link"
    example="Unsubscribe"
    text={block.label}
    on.change={on.change(Unsubscribe { ..block, label: value })}
  />
  <AddressField
    label="Address, or a merge tag such as *|UNSUB|*"
    typed={block.address}
    on.retype={on.change(Unsubscribe { ..block, address: value })}
  />
}
