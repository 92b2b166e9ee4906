// Starting a newsletter, keeping one in a file, and downloading its editions.
import browser
import icons { Icon }
import json
import uploads
import widgets/dialog
import widgets/menus { Menu, MenuItem }
import ../draft
import ../exporting { Format }
import ../rules/newsletter { Newsletter }
import ../rules/samples

pub view FileMenu() {
  var is_opening = false

  <Menu class="ghost">
    view label() { "File" <Icon name={icons.chevron_down}/> }
    <MenuItem on.click={start_over(samples.blank())}>"Start a blank newsletter"</MenuItem>
    <MenuItem on.click={start_over(samples.example())}>"Start from the example"</MenuItem>
    <hr/>
    <MenuItem on.click={@is_opening = true}>"Open a draft…"</MenuItem>
    <MenuItem on.click={save_draft()}>"Save the draft to a file"</MenuItem>
    <hr/>
    for format in Format.all {
      <MenuItem on.click={exporting.download(format)}>"Download the {format.label}"</MenuItem>
    }
  </Menu>
  if @is_opening { <OpenDialog on.close={@is_opening = false}/> }
  <dialog.ConfirmDialog/>
}

action start_over(fresh: Newsletter) {
  skip if running

  detail = "This browser keeps one draft. To keep this one too, save it to a file first."
  if await dialog.confirm("Replace this newsletter?", detail: detail, accept: "Replace") {
    draft.start_from(fresh)
  }
}

fn save_draft() {
  Files.download(File([json.encode(draft.current)], "newsletter-draft.json"))
}

view OpenDialog(on.close) {
  var refused_name: Text? = none

  action open(file: File) {
    restart if running

    text = await Files.read_text(file)
    if text is some(saved) and json.try_decode<Newsletter>(saved) is some(opened) {
      draft.show_pictures(false)
      draft.start_from(opened)
      await on.close()
    } else {
      @refused_name = Files.name(file)
    }
  }

  fn open_first(files: [File]) {
    if files.first() is some(file) { open(file) }
  }

  <dialog.Dialog aria-label="Open a draft" on.close={on.close()}>
    <h2>"Open a draft"</h2>
    <p>"It takes the place of the newsletter that’s here. Undo brings that back."</p>
    <uploads.DropZone class="empty" on.files={open_first(value)}>
      <p>"Drop a draft that Pennypost saved, such as last month’s."</p>
      <uploads.FileButton
        class="primary"
        accept=".json"
        multiple={false}
        on.files={open_first(value)}
      >
        "Choose a file"
      </uploads.FileButton>
    </uploads.DropZone>
    if @refused_name is some(name) {
      <p class="alert danger" role="alert">"{name} isn’t a Pennypost draft."</p>
    }
    <footer><button type="button" on.click={on.close()}>"Cancel"</button></footer>
  </dialog.Dialog>
}
