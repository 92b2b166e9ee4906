// A text area whose words can be made bold or linked. They're marked on a copy of the text that
// lies behind it, so the field itself only ever holds plain text.
import browser
import icons { Icon }
import page
import ../draft
import ../rules/prose { Prose }
import ../rules/stretch { Stretch }
import ../rules/typing { Input, Typing }
import ./fields { AddressField }

// The words that were last cut or copied from any of these fields. The clipboard has only their
// letters.
var last_copied: Prose? = none

pub view ProseField(label: Str, content: Prose, on.change: Prose, is_main: Bool = false) {
  var id = page.uuid()
  var lacks_selection = false
  var latest: Typing? = none
  var replaced: Stretch? = none
  var paste_start: Size? = none
  live shown = content.without_returns()

  fn selection() -> Stretch { selection_in("prose-{@id}") }

  fn selected_words() -> Stretch? {
    words = content.tightened(selection())
    @lacks_selection = words is none
    words
  }

  fn remember_selection() {
    selected = selection()
    if not selected.is_empty() { @last_copied = @shown.excerpt(selected) }
  }

  fn before_paste(text: Str) {
    @replaced = selection()
    if not text.is_empty() { @paste_start = selection().from }
  }

  fn retype(text: Str, event: TextEvent) {
    caret = selection().to
    var before = copy @shown
    if event.input_type == "deleteByCut" { before.even_out_links() }
    selected = @replaced.take() else Stretch { from: caret, to: caret }
    input = Input { selection: selected, text, caret, is_composing: event.is_composing }
    typed = typing.after(@latest, before, input)
    @latest = typed

    var changed = copy typed.prose
    if @paste_start.take() is some(start)
        and @last_copied is some(copied)
        and changed.words_in(Stretch { from: start, to: caret }) == copied.text {
      changed.mark_pasted(start, copied)
      draft.end_burst()

      // If the next key counted as typing these words again, they'd lose what they brought.
      if copied != Prose(copied.text) { @latest = none }
    }

    @lacks_selection = false
    on.change(changed)
  }

  fn toggle_bold() {
    var changed = content
    changed.toggle_bold(selected_words() else return)
    on.change(changed)
    Window.focus("prose-{@id}")
  }

  fn add_link() {
    var changed = content
    index = changed.add_link(selected_words() else return)
    on.change(changed)
    Window.focus("link-{@id}-{index}")
  }

  fn set_address(index: Size, typed: Str) {
    var changed = content
    changed.set_address(index, typed)
    on.change(changed)
  }

  fn unlink(index: Size) {
    var changed = content
    changed.remove_link(index)
    on.change(changed)
    Window.focus("prose-{@id}")
  }

  // The browser tells of a change of selection late, so it can miss a move that's soon undone.
  fn press(key: KeyEvent) {
    if key.key is "Home" | "End" | "PageUp" | "PageDown" or key.key.starts_with("Arrow") {
      @latest = none
    }

    if key.alt or not (key.ctrl or key.meta) { return }
    match key.key.lower_ascii() {
      "b" => toggle_bold()
      "k" => add_link()
      else => return
    }

    key.prevent_default()
  }

  <div>
    <div class="row tools">
      <label for="prose-{@id}">{label}</label>
      <small class="end warning" role="status">
        if @lacks_selection { "Select some words first." }
      </small>
      <button class="ghost small" on.click={toggle_bold()}><Icon name={icons.bold}/>"Bold"</button>
      <button class="ghost small" on.click={add_link()}><Icon name={icons.link}/>"Link"</button>
    </div>
    <div class="layers">
      <Marks content={@shown}/>
      <textarea
        id="prose-{@id}"
        value={@shown.text}
        data-wants-caret={is_main and content.text.is_empty()}
        on.pointerdown={@latest = none}
        on.selectionchange={if @latest?.caret != selection().to { @latest = none }}
        on.beforeinput={@replaced = selection()}
        on.copy={remember_selection()}
        on.cut={remember_selection()}
        on.paste={before_paste(event.text)}
        on.input={retype(value, event)}
        on.keydown={press(event)}
      ></textarea>
    </div>
  </div>
  for index, link in content.links key index {
    words = content.words_in(link.over)
    <div class="link-row">
      <AddressField
        id="link-{@id}-{index}"
        label="Link on “{words}”"
        typed={link.address}
        on.retype={set_address(index, value)}
      />
      <button
        class="ghost icon"
        aria-label="Unlink “{words}”"
        data-tip="Remove the link"
        on.click={unlink(index)}
      >
        <Icon name={icons.unlink}/>
      </button>
    </div>
  }
}

// This also gives the field its height. The last line end keeps an empty last line from collapsing.
view Marks(content: Prose) {
  <div class="marks" aria-hidden="true">
    for index, run in content.runs() key index {
      <span class.heavy={run.is_bold} class.linked={run.link is not none}>{run.text}</span>
    }
    "\n"
  </div>
}

// The browser counts in UTF-16 units, and a Stretch counts characters.
fn selection_in(id: Str) -> Stretch {
  field = document.get_element_by_id(id)?.as<HTMLTextAreaElement>() else panic("the field is drawn")
  Stretch {
    from: String.slice(field.value, 0, field.selection_start).char_count(),
    to: String.slice(field.value, 0, field.selection_end).char_count(),
  }
}
