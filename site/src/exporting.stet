// Getting the editions out of the page.
import browser
import widgets/toasts
import ./draft
import ./rules/edition { Edition }

pub table Format | label: Str   | file_name: Str {
  html           | "HTML"       | "newsletter.html"
  plain          | "plain text" | "newsletter.txt"
}

pub action copy_out(format: Format) {
  queue if running

  exported = edition_in(format)
  if await Clipboard.write(exported.text) {
    toasts.show(
      "Copied the {format.label}, {exported.byte_count().with_noun("byte", "bytes")}.",
      kind: :success,
    )
  } else {
    toasts.show("This browser wouldn’t copy it. Download it from the File menu.", kind: :error)
  }
}

pub fn download(format: Format) {
  Files.download(File([edition_in(format).text], format.file_name))
}

fn edition_in(format: Format) -> Edition {
  match format {
    :html => draft.editions.html
    :plain => draft.editions.plain
  }
}
