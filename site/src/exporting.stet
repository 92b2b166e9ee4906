// Getting the editions out of the page.
import browser
import widgets/toasts
import ./draft
import ./rules/edition { Edition }
import ./rules/notes

pub table Format | label: Str   | file_name: Str {
  html           | "HTML"       | "newsletter.html"
  plain          | "plain text" | "newsletter.txt"
}

pub action copy_out(format: Format) {
  queue if running

  exported = edition_in(format)
  if await Clipboard.write(exported.text) {
    toasts.show(
      "Copied the {format.label}, {exported.byte_count().with_noun("byte", "bytes")}.",
      kind: :success,
    )
    point_out_notes()
  } else {
    toasts.show("This browser wouldn’t copy it. Download it from the File menu.", kind: :error)
  }
}

pub fn download(format: Format) {
  Files.download(File([edition_in(format).text], format.file_name))
  point_out_notes()
}

fn point_out_notes() {
  count = draft.current.rows.all.count(row => not notes.for_row(row).is_empty())
  if count > 0 {
    toasts.show(
      "Before you send it, see the notes on {count.with_noun("row", "rows")}.",
      kind: :warning,
    )
  }
}

fn edition_in(format: Format) -> Edition {
  match format {
    :html => draft.editions.html
    :plain => draft.editions.plain
  }
}
