// The tabs that show the newsletter in each of its forms.
import icons { Icon }
import extra/code_view
import widgets/tabs
import ../draft
import ./gauge { Gauge }
import ./sheet { Sheet }
import ./warnings { UnsubscribeWarning }

table Form | label: Str {
  wide     | "Wide"
  narrow   | "Narrow"
  plain    | "Plain text"
  source   | "HTML"
}

var shown = Form.wide

pub view Preview() {
  <section class="preview" aria-label="Preview">
    <Gauge/>
    <UnsubscribeWarning/>
    <tabs.Tabs
      id="forms"
      aria-label="Preview as"
      items={Form.all}
      selected={@shown}
      on.select={@shown = value}
    >
      view label(form) {
        match form {
          :wide => <Icon name={icons.monitor}/>
          :narrow => <Icon name={icons.smartphone}/>
          :plain => <Icon name={icons.file_text}/>
          :source => <Icon name={icons.code}/>
        }
        {form.label}
      }
    </tabs.Tabs>
    <tabs.Panel id="forms" class="stage" key={@shown}>
      match @shown {
        :wide | :narrow => <Sheet is_narrow={@shown == :narrow}/>
        :plain => <PlainText/>
        :source => <Source/>
      }
    </tabs.Panel>
  </section>
}

view PlainText() {
  <pre class="typescript">{draft.editions.plain.text}</pre>
}

view Source() {
  <div class="source">
    <code_view.Lines text={draft.editions.html.text} language="html" title="The HTML edition" wrap/>
  </div>
}
