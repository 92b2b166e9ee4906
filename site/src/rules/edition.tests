// Row 1 takes bytes 2 to 6, and row 2 takes 6 to 10 and then 11 to 13.
fn example() -> Edition {
  Edition([
    Piece { text: "<>" },
    Piece { rows: [1], text: "olé" },
    Piece { rows: [2], text: "🌱" },
    Piece { text: "\n" },
    Piece { rows: [2], text: "ok" },
    Piece { text: "." },
  ])
}

test "sizes and positions are in bytes, and not in characters" {
  expect example().text == "<>olé🌱\nok."
  expect example().byte_count() == 14
  expect example().start_of(2) == 6
}

test "a row that ends exactly at the limit isn't cut" {
  expect example().cuts(1, 5) and not example().cuts(1, 6)
  expect example().cuts(2, 12) and not example().cuts(2, 13)
}

test "a piece that's shared is cut from each of its rows, and from no other" {
  edition = Edition([Piece { rows: [2], text: "a" }, Piece { rows: [1, 3], text: "bc" }])
  expect [1, 2, 3].map(row => edition.cuts(row, 2)) == [true, false, true]
  expect [1, 2, 3].all(row => not edition.cuts(row, 3))
}

test "a limit keeps each character that fits whole, and no more" {
  edition = example()
  expect [0, 4, 5, 6, 9, 10, 13, 14, 15].map(limit => Int(edition.split_at(limit).0.size))
    == [0, 4, 4, 6, 6, 10, 13, 14, 14]
  expect edition.split_at(9).1 == "🌱\nok."
}
