fn read(typed: Str) -> Text? { Address.read(typed)?.text }

test "a whole address is kept as it was typed" {
  typed = each(
    "https://example.org/A?b=1&c=2",
    "http://example.org",
    "mailto:tom@example.org",
    "tel:+441632960123",
    "*|UNSUB|*",
    `{{list.unsubscribe}}`,
  )
  expect read(typed) == typed
}

test "what people leave out is added" {
  expect read(" example.org/seeds ") == "https://example.org/seeds"
  expect read("example.org:8080/@tom") == "https://example.org:8080/@tom"
  expect read("tom@example.org?subject=Stop") == "mailto:tom@example.org?subject=Stop"
  expect read("HTTPS://example.org/Seeds") == "https://example.org/Seeds"
}

test "a site is reached however it's spelled, and whatever follows it" {
  scheme = each("", "https://", "HTTPS://")
  site = each("a.org", "Www.Alder-Lane.example", "jardín.example", "tel.example:8080")
  path = each("", "/", "?to=tom@a.org", "#3:15", "/Café/https://b.org")
  expect read("{scheme}{site}{path}") == "https://{site}{path}"
}

test "a space that's pasted with an address isn't part of it" {
  space = each("\t", "\u{a0}", "\u{3000}", "\u{feff}")
  expect read("{space}example.org/seeds{space}") == "https://example.org/seeds"
  expect read("{space}https://example.org") == "https://example.org"
}

test "a bare word, a path, a script or anything with a gap in it is refused as an address" {
  typed = each(
    "",
    "seeds",
    "seeds.",
    "https://",
    "/local/path.html",
    "example.org/two words",
    "https://example.org/\n[2] https://forged.example",
    "https://example.org/\u{2028}[2]\u{a0}https://forged.example",
    "example.org/seeds\u{200b}",
    "javascript:alert(document.cookie)",
    " JavaScript:alert(1)",
    "java\tscript:alert(1)",
    "data:text/html,<b>.",
  )
  expect read(typed) is none
}

test "an address that can't work is refused" {
  typed = each("*|UNSUB|", "<tom@a.org>", "\u{202a}tom@a.org\u{202c}", "https://https://a.org")
  expect read(typed) is none
}

test "no slip in copying an address leaves it a link" {
  good = each("a.org", "www.a.org", "https://a.org", "tom@a.org", "mailto:tom@a.org")
  expect read(good) is not none

  (before, after) = each(
    ("<", ">"),
    ("(", ")"),
    ("[", "]"),
    ("\{", "}"),
    ("%", "%"),
    ("\"", "\""),
    ("“", "”"),
    ("", ","),
    ("", ";"),
    ("", "…"),
    ("", "..uk"),
    ("@", ""),
    ("https://https://", ""),
    ("\u{200e}", ""),
    ("", "?a\u{ad}b"),
    ("", "?\u{7f}"),
  )
  expect read("{before}{good}{after}") is none
}

test "an address that stops before it names anywhere isn't a link" {
  whole = each("*|UNSUB|*", `{{list.stop}}`, `{{{stop}}}`, "mailto:t.lee@a.o", "tel:+4")
  expect read(whole) == whole
  for end in 0..whole.size { expect read(whole[..end]) is none }
}

test "an unusual address that works is kept" {
  typed = each(
    "http://intranet/notes",
    "https://tom:secret@a.org:8443/",
    "http://[2001:db8::1]:80/",
    "http://192.0.2.1",
    "https://my_plot.a.org./(old),new",
    "https://उदाहरण.भारत",
    "https://i❤.ws",
    "http://*|UNSUB|*",
    "*|LIST:URL|*/stop",
    `https://www.{{site}}/stop?who={{email}}`,
    "mailto:o'neil+plot@a.org,sue@b.org?subject=Hi",
    "mailto:?subject=Read%20this",
    "mailto:*|LIST:EMAIL|*",
    "tel:(01632)960-123",
    "tel:*|PHONE|*",
  )
  expect read(typed) == typed
}

test "a merge tag has to be closed wherever it is" {
  start = each("https://a.org/stop?who=", "*|LIST:URL|*/", `{{site}}/`)
  tag = each("*|EMAIL|*", `{{email}}`)
  expect read("{start}{tag}") == "{start}{tag}"
  for end in 2..tag.size { expect read("{start}{tag[..end]}") is none }
}

test "a path may have bars and braces that aren't a merge tag's" {
  path = each("/map?pins=1|2", `/d?id={AB-12}`, `/{`, "/|*", `?q={"a":{"b":1}}`, `/{{id}}|{`)
  expect read("{each("", "https://")}a.example{path}") == "https://a.example{path}"
}

test "anything that's only like a merge tag is refused" {
  typed = each(
    `{{ }}`,
    `{{ two words }}`,
    `{$unsubscribe`,
    "%unsubscribe",
    "%%unsubscribe%",
    "%a.org%",
    "%x%javascript:alert(1)",
    "*|UNSUB",
    "%",
    "%%",
    "%%%",
    "%%%%",
    `{%}`,
    `{{ . }}`,
    `{{  stop }}`,
    "\{\{\tstop }}",
    "\{\{\u{a0}stop }}",
    `{$ stop }`,
    `{$list.stop}`,
    `{% stop }}`,
    "[[arrêt]]",
    `{{ site }}/stop`,
    `a.org/{{ stop }}`,
    "%x%\n[2] %y%",
  )
  expect read(typed) is none
}
