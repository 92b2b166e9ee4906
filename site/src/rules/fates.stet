// Chooses the row in which the wide and narrow previews mark the cut.
import ./edition { joined }
import ./message { Message }
import ./newsletter { Limit }

// What the limit does to a row. The one that's `cut` keeps that many bytes, and shows the mark.
pub type Fate = kept | cut(Int) | lost

// A cut in the frame is marked in the nearest row.
pub fn fate_of_row(message: Message, position: Size, limit: Limit) -> Fate {
  require position < message.row_count()

  claim never panics

  // A row is shown whole only if all of it arrives, and as lost only if none of it does. The pieces
  // before it are the start of the frame and the rows above.
  spec pieces = message.html.pieces
  claim match result {
    :kept => joined(pieces[..position + 2]).size <= limit
    :cut(room) => joined(pieces[..position + 1]).size + room == limit
    :lost => joined(pieces[..position + 1]).size > limit
  }

  (start, end) = (message.start_of_row(position), message.end_of_row(position))
  is_last = position == message.row_count() - 1
  if limit >= (if is_last { message.html.byte_count() } else { end }) { return :kept }
  if limit >= start or position == 0 { :cut(limit - start) } else { :lost }
}

// An export that's over the limit has its mark in exactly one row, and one that fits has none.
pub proof fn one_row_is_cut(message: Message, limit: Limit) {
  spec count = message.markup.size - 2  // The frame has a start and an end.
  claim (limit < message.html.text.size)
    == any position in 0..count { fate_of_row(message, position, limit) is :cut(_) }
  claim every later in 0..count {
    every earlier in 0..later {
      fate_of_row(message, earlier, limit) is :kept or fate_of_row(message, later, limit) is :lost
    }
  }

  cut_comes_before_loss(message, limit, count - 1)
}

proof fn cut_comes_before_loss(message: Message, limit: Limit, last: Size) {
  require last < message.row_count()
  claim fate_of_row(message, last, limit) is :kept
    or any position in 0..=last { fate_of_row(message, position, limit) is :cut(_) }

  if last > 0 { cut_comes_before_loss(message, limit, last - 1) }
}
