// An edition as it's exported, which remembers the rows that each of its bytes came from.

// Several rows may share a piece. One with no rows is part of the frame around them.
pub data Piece { rows: List<Int> = [], text: Text }

pub spec fn joined(pieces: [Piece]) -> [u8] { pieces.flat_map(piece => piece.text.bytes) }

// `ends` has the offset in `text` at which each piece ends.
pub type Edition { pub readonly pieces: List<Piece>, pub readonly text: Text, ends: List<Size> }
  claim @text.bytes == joined(@pieces)
  claim @ends.size == @pieces.size
  claim every index, end in @ends { end == joined(@pieces[..index + 1]).size }

pub fn Edition.new(take pieces: List<Piece>) -> Edition {
  claim result.pieces == pieces

  var text = "", ends = List<Size>()
  for piece in pieces {
    text.add(piece.text)
    ends.push(text.size)
  }

  Edition { pieces, text, ends }
}

pub fn Edition.byte_count(self) -> Size {
  claim result == @text.bytes.size

  @text.size
}

pub fn Edition.size_of(self, row: Int) -> Int {
  @pieces.sum(piece => if piece.rows.has(row) { piece.text.size } else { 0 })
}

// How many bytes of the export come before this piece.
pub fn Edition.start_of(self, index: Size) -> Size {
  require index < @pieces.size
  claim result == joined(@pieces[..index]).size

  if index == 0 { 0 } else { @ends[index - 1] }
}

// What a limit keeps and what it loses. A character that it would cut in two is lost.
pub fn Edition.split_at(self, limit: Int) -> (Str, Str) {
  require limit >= 0
  claim result.0.size <= limit and result.0.bytes + result.1.bytes == @text.bytes

  // It keeps every character that fits.
  claim every end in 0..=min(limit, @text.size) {
    if @text.is_boundary(end) { end <= result.0.size }
  }

  kept = @text.first_bytes(limit)
  (kept, @text[kept.size..])
}

// Whether cutting the export off after `limit` bytes would lose any of this row.
pub fn Edition.cuts(self, row: Int, limit: Int) -> Bool {
  claim result == any index, piece in @pieces {
    piece.rows.has(row) and joined(@pieces[..index + 1]).size > limit
  }

  for index, piece in @pieces {
    if piece.rows.has(row) and @ends[index] > limit { return true }
  }

  false
}

// Whether someone who's shown only the first `limit` bytes gets every piece of this row, whole.
pub spec fn arrives(edition: Edition, row: Int, limit: Int) -> Bool {
  every index, piece in edition.pieces {
    start = joined(edition.pieces[..index]).size
    if piece.rows.has(row) {
      appears_at(edition.text.bytes, piece.text.bytes, start) and start + piece.text.size <= limit
    }
  }
}

pub proof fn uncut_rows_arrive(edition: Edition, row: Int, limit: Int) {
  claim arrives(edition, row, limit) == not edition.cuts(row, limit)
}
