// Pennypost, a composer for email newsletters.
import site
import extra/panes { Pane, Panes }
import widgets/toasts
import widgets/tooltips
import ./views/preview { Preview }
import ./views/row_list { RowList }
import ./views/top_bar { TopBar }

const config = site.Config { base: "./" }

const side_by_side = [
  Pane { label: "Editor", size: 450, least: 380, most: 760 },
  Pane { label: "Preview", least: 480 },
]

view Page() {
  <div class="app">
    <TopBar/>
    <main>
      <Panes panes={side_by_side}>
        view pane(index) {
          if index == 0 { <RowList/> } else { <Preview/> }
        }
      </Panes>
    </main>
    <toasts.ToastList/>
    <tooltips.Tooltips/>
  </div>
}
