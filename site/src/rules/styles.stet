// The HTML edition's inline styles. Some mail programs don't pass a font or a color down into a
// table, so every line of text has its own. Nothing that's typed goes into a style.
import ./blocks { Width }
import ./items { Band, Role }
import ./theme { Theme, Typeface }

pub const sheet_width = 600

const white: Literal = "#ffffff"

// How one row looks, or one column of it.
pub data Look {
  typeface: Typeface,
  is_centered: Bool,
  background: Literal,
  accent: Literal,
  on_accent: Literal = white,
  ink: Literal = "#2a2a28",
  faint_ink: Literal = "#5e5e59",
  column_percent: Int = 100,
}

pub fn Look.new(theme: Theme, band: Band) -> Look {
  accent = theme.palette.accent
  on_white = Look {
    typeface: theme.typeface,
    is_centered: band.is_centered,
    background: white,
    accent,
  }

  match band.tone {
    :plain => on_white
    :tinted => Look { ..on_white, background: theme.palette.tint }
    :solid => Look {
      ..on_white,
      background: accent,
      accent: white,
      on_accent: accent,
      ink: white,
      faint_ink: white,
    }
  }
}

pub fn Look.row(self) -> Text {
  alignment = if @is_centered { "center" } else { "left" }
  "background:{@background};text-align:{alignment}"
}

// A mail program that removes the doctype starts each nested table aligned to the left again.
pub fn Look.nested_cell(self, padding: Str) -> Text {
  if @is_centered { "{padding};text-align:center" } else { padding }
}

pub fn Look.item(self, role: Role) -> Text {
  (titles, text) = (@typeface.titles, @typeface.text)
  match role {
    :label => "font:bold 13px/22px {text};letter-spacing:1px;color:{@accent}"
    :title => "font:bold 38px/46px {titles};color:{@ink}"
    :heading => "font:bold 26px/32px {titles};color:{@ink}"
    :subheading => "font:bold 20px/26px {titles};color:{@ink}"
    :paragraph | :bullet => "font:16px/24px {text};color:{@ink}"
    :quotation => "font:italic 22px/30px {titles};color:{@ink}"
    :small_print => "font:13px/20px {text};color:{@faint_ink}"
    :button =>
      "font:bold 16px/20px {text};color:{@on_accent};background:{@accent};border-radius:6px"
    :rule => "border-top:2px solid {@accent}"
  }
}

// The font and the color are for the description, which shows if the picture is blocked.
pub fn Look.picture(self, width: Width) -> Text {
  margin = if @is_centered { "0 auto" } else { "0" }
  "display:block;width:{width.percent}%;height:auto;margin:{margin};border:0;{@item(:paragraph)}"
}

pub fn Look.list(self) -> Text {
  if @is_centered {
    "margin:0;padding:0;list-style-position:inside"
  } else {
    "margin:0;padding:0 0 0 20px"
  }
}

pub const button_padding = "12px 22px"

pub fn Look.link(self, role: Role) -> Text {
  if role is not :button { return "color:{@accent};text-decoration:underline" }
  "display:block;padding:{button_padding};color:{@on_accent};text-decoration:none"
}

// Columns stack on a phone with no style sheet, which many mail programs would remove. In less than
// 480px the calc is huge, so max-width wins, and in more it's negative, so min-width does.
pub fn lane(percent: Int) -> Text {
  "display:inline-block;vertical-align:top;width:{percent}%;min-width:{percent}%;max-width:100%;"
    + "width:calc(230400px - 48000%)"
}

pub fn sheet() -> Text {
  "max-width:{sheet_width}px;table-layout:fixed;word-break:break-word"
}
