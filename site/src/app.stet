// Pennypost, a composer for email newsletters.
import site
import viewport
import extra/panes { Pane, Panes }
import widgets/shortcuts
import widgets/tabs
import widgets/toasts
import widgets/tooltips
import ./draft
import ./views/preview { Preview }
import ./views/row_list { RowList }
import ./views/side_tabs { SideTabs }
import ./views/top_bar { TopBar }
import ./views/warnings { UnsubscribeWarnings }

const config = site.Config { base: "./" }

const least_width_for_panes = 1000

const side_by_side = [
  Pane { label: "Editor", size: 450, least: 380, most: 760 },
  Pane { label: "Preview", least: 480 },
]

// These work in fields too. The browser has one history for all of those, which would bring a
// story's words back without their links.
fn press(key: KeyEvent) {
  match shortcuts.keys_of(key) else "" {
    "mod+z" => draft.undo_step()
    "mod+shift+z" | "mod+y" => draft.redo_step()
    else => return
  }

  key.prevent_default()
}

view Page() {
  <div
    class="app"
    on.keydown={press(event)}
    on.pointerdown={draft.end_burst()}
    on.focusin={draft.end_burst()}
  >
    <TopBar/>
    if draft.is_unreadable {
      <p class="alert warning" role="alert">
        "Your saved draft couldn’t be read, so this is the example."
      </p>
    }
    <main>
      if viewport.width >= least_width_for_panes { <SideBySide/> } else { <OneAtATime/> }
    </main>
    <toasts.ToastList/>
    <tooltips.Tooltips/>
  </div>
}

view SideBySide() {
  <Panes panes={side_by_side}>
    view pane(index) {
      if index == 0 { <RowList/> } else { <Preview/> }
    }
  </Panes>
}

view OneAtATime() {
  <tabs.Panel id="sides" class="showing">
    match draft.side {
      :write => {
        <UnsubscribeWarnings/>
        <RowList/>
      }
      :preview => <Preview/>
    }
  </tabs.Panel>
  <SideTabs id="sides"/>
}
