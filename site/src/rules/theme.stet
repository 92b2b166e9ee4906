// The colors and typefaces that a newsletter can have.

pub table Palette | label: Str | accent: Literal | tint: Literal | backdrop: Literal {
  fern            | "Fern"     | "#2f6142"       | "#eef5e9"     | "#dfe7da"
  harbor          | "Harbor"   | "#1f5582"       | "#eaf3fa"     | "#dbe5ee"
  brick           | "Brick"    | "#a63d29"       | "#fcf0e9"     | "#efe2d9"
  plum            | "Plum"     | "#6d3475"       | "#f7eef8"     | "#e8ddea"
  ochre           | "Ochre"    | "#855a07"       | "#fcf5e0"     | "#eee6cf"
  slate           | "Slate"    | "#2b313a"       | "#f1f2f4"     | "#e1e3e7"
}

// Mail programs don't load fonts, so these are ones that readers already have.
pub table Typeface | label: Str | titles: Literal    | text: Literal {
  classic          | "Classic"  | "Georgia,serif"    | "Arial,sans-serif"
  bookish          | "Bookish"  | "Georgia,serif"    | "Georgia,serif"
  modern           | "Modern"   | "Arial,sans-serif" | "Arial,sans-serif"
}

pub data Theme { palette: Palette = :fern, typeface: Typeface = :classic }
