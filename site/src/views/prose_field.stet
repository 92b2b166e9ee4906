// A text area whose words can be made bold or linked. They're marked on a copy of the text that
// lies behind it, so the field itself only ever holds plain text.
import browser
import icons { Icon }
import page
import ../draft
import ../rules/prose { Prose }
import ../rules/stretch { Stretch }
import ../rules/typing { Input, Typing }
import ./fields { AddressField }

// The words that were last cut or copied from any of these fields. The clipboard has only their
// letters.
var last_copied: Prose? = none

pub view ProseField(label: Str, content: Prose, on.change: Prose, wants_caret: Bool = false) {
  var id = page.uuid()
  var lacks_selection = false
  var typing = Typing()
  live shown = content.without_returns()

  fn selection() -> Stretch { selection_in("prose-{@id}") }

  fn selected_words() -> Stretch? {
    words = content.tightened(selection())
    @lacks_selection = words is none
    words
  }

  fn remember_selection() {
    selected = selection()
    if not selected.is_empty() { @last_copied = @shown.excerpt(selected) }
  }

  fn retype(text: Str, event: TextEvent) {
    input = Input {
      text,
      caret: selection().to,
      is_cut: event.input_type == "deleteByCut",
      is_composing: event.is_composing,
    }

    retyped = @typing.retype(@shown, input, @last_copied)

    // Moving words takes two steps to undo, however soon the paste follows the cut.
    if retyped.is_copied_words { draft.end_burst() }
    @lacks_selection = false
    on.change(retyped.prose)
  }

  fn toggle_bold() {
    var changed = content
    changed.toggle_bold(selected_words() else return)
    on.change(changed)
    Window.focus("prose-{@id}")
  }

  fn add_link() {
    var changed = content
    index = changed.add_link(selected_words() else return)
    on.change(changed)
    Window.focus("link-{@id}-{index}")
  }

  fn set_address(index: Size, typed: Str) {
    var changed = content
    changed.set_address(index, typed)
    on.change(changed)
  }

  fn unlink(index: Size) {
    var changed = content
    changed.remove_link(index)
    on.change(changed)
    Window.focus("prose-{@id}")
  }

  fn run_shortcut(key: KeyEvent) {
    if key.alt or not (key.ctrl or key.meta) { return }
    match key.key.lower_ascii() {
      "b" => toggle_bold()
      "k" => add_link()
      else => return
    }

    key.prevent_default()
  }

  <div>
    <div class="row tools">
      <label for="prose-{@id}">{label}</label>
      <small class="end warning" role="status">
        if @lacks_selection { "Select some words first." }
      </small>
      <button class="ghost small" on.click={toggle_bold()}><Icon name={icons.bold}/>"Bold"</button>
      <button class="ghost small" on.click={add_link()}><Icon name={icons.link}/>"Link"</button>
    </div>
    <div class="layers">
      <Marks content={@shown}/>
      <textarea
        id="prose-{@id}"
        value={@shown.text}
        data-wants-caret={wants_caret}
        on.pointerdown={@typing.notice(:pointer)}
        on.selectionchange={@typing.notice(:caret_at(selection().to))}
        on.beforeinput={@typing.before_input(selection())}
        on.copy={remember_selection()}
        on.cut={remember_selection()}
        on.paste={@typing.before_paste(selection(), event.text)}
        on.input={retype(value, event)}
        on.keydown={
          @typing.notice(:key(event.key))
          run_shortcut(event)
        }
      ></textarea>
    </div>
  </div>
  for index, link in content.links key index {
    words = content.words_in(link.over)
    <div class="link-row">
      <AddressField
        id="link-{@id}-{index}"
        label="Link on “{words}”"
        typed={link.address}
        on.retype={set_address(index, value)}
      />
      <button
        class="ghost icon"
        aria-label="Unlink “{words}”"
        data-tip="Remove the link"
        on.click={unlink(index)}
      >
        <Icon name={icons.unlink}/>
      </button>
    </div>
  }
}

// This also gives the field its height. The last line end keeps an empty last line from collapsing.
view Marks(content: Prose) {
  <div class="marks" aria-hidden="true">
    for index, run in content.runs() key index {
      <span class.heavy={run.is_bold} class.linked={run.link is not none}>{run.text}</span>
    }
    "\n"
  </div>
}

// The browser counts in UTF-16 units, and a Stretch counts characters.
fn selection_in(id: Str) -> Stretch {
  field = document.get_element_by_id(id)?.as<HTMLTextAreaElement>() else panic("the field is drawn")
  Stretch {
    from: String.slice(field.value, 0, field.selection_start).char_count(),
    to: String.slice(field.value, 0, field.selection_end).char_count(),
  }
}
