fn read(typed: Str) -> Text? { Source.read(typed)?.text }

test "a picture's address is completed as a link's is" {
  expect read(" a.example/swap.jpg ") == "https://a.example/swap.jpg"
  expect read("HTTPS://a.example/i?id=7&w=600") == "https://a.example/i?id=7&w=600"
}

test "anything may follow the slash, even what would be a merge tag as a whole address" {
  path = each("x", "?id=7", "/", "caf%C3%A9.jpg", "%logo%", "[[logo]]", `x"onerror="alert(1)`)
  expect read("a.example:8443/{path}") == "https://a.example:8443/{path}"
}

test "anything but an https address with a path and no merge tag is refused" {
  typed = each(
    "",
    "logo.png",
    "photos/logo.png",
    "https://a.example/",
    "https://a.example?file=/swap.jpg",
    "https://a.example#/swap.jpg",
    "https:///swap.jpg",
    "//a.example/swap.jpg",
    "http://a.example/swap.jpg",
    `C:\photos\swap.jpg`,
    "data:image/png;base64,AAAA",
    "club@a.example",
    "a.example/two words.jpg",
    "https://a.example/*|LOGO|*",
    "https://*|SITE|*/logo.png",
    `https://a.example/{{logo}}.png`,
    `https://a.example/i?for={{{reader}}}`,
    "*|LOGO|*",
    "%logo%",
  )
  expect read(typed) is none
}
