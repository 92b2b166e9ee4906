// The tabs that show the newsletter in each of its forms.
import icons { Icon }
import extra/code_view
import widgets/tabs
import ../draft
import ../rules/styles
import ./cut_mark { CutMark }
import ./gauge { Gauge }
import ./sheet { Sheet }
import ./stage { Stage }
import ./warnings { UnsubscribeWarnings }

table Form | label: Str {
  wide     | "Wide"
  narrow   | "Narrow"
  plain    | "Plain text"
  html     | "HTML"
}

var shown = if Window.size().0 < styles.sheet_width { Form.narrow } else { Form.wide }

// Each form opens at the row that's being edited, or else at the cut.
fn show(form: Form) {
  @shown = form
  if form is :wide | :narrow and draft.open_row is some(id) {
    Window.scroll_into_view("shown-{id}")
  } else {
    stage.scroll_to_mark()
  }
}

pub view Preview() {
  <section class="preview" aria-label="Preview">
    <Gauge/>
    <UnsubscribeWarnings/>
    <div class="bar">
      <tabs.Tabs
        id="forms"
        aria-label="Preview as"
        items={Form.all}
        selected={@shown}
        on.select={show(value)}
      >
        view label(form) {
          match form {
            :wide => <Icon name={icons.monitor}/>
            :narrow => <Icon name={icons.smartphone}/>
            :plain => <Icon name={icons.file_text}/>
            :html => <Icon name={icons.code}/>
          }
          {form.label}
        }
      </tabs.Tabs>
      if @shown is :wide | :narrow { <PictureSwitch/> }
    </div>
    <Stage id="forms" key={@shown}>
      match @shown {
        :wide | :narrow => <Sheet is_narrow={@shown == :narrow}/>
        :plain => <PlainText/>
        :html => <HtmlText/>
      }
    </Stage>
  </section>
}

view PictureSwitch() {
  <label>
    <input
      type="checkbox"
      role="switch"
      checked={draft.shows_pictures}
      on.change={draft.show_pictures(checked)}
    />
    "Show pictures"
  </label>
}

view PlainText() {
  <div class="typescript">
    (kept, lost) = draft.editions.plain.split_at(draft.current.limit)
    <span class="kept">{kept}</span>
    if not lost.is_empty() {
      <CutMark/>
      <span class="lost">{lost}</span>
    }
  </div>
}

view HtmlText() {
  <div class="html-text">
    (kept, lost) = draft.editions.html.split_at(draft.current.limit)
    <code_view.Lines text={kept} language="html" title="The HTML edition" wrap/>
    if not lost.is_empty() {
      <div class="gap"><CutMark/></div>
      <div class="lost">
        <code_view.Lines
          text={lost}
          title="What’s cut off"
          first_number={u32(kept.count("\n") + 1)}
          wrap
        />
      </div>
    }
  </div>
}
