// Pennypost, a composer for email newsletters.
import site
import ./views/preview { Preview }

const config = site.Config { base: "./" }

view Page() {
  <div class="app"><Preview/></div>
}
