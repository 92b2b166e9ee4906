// Whether readers have a way out, whatever the limit. message.stet says if the limit cuts it off.
import ./address { Address }
import ./blocks { Unsubscribe }
import ./rows { Rows }
import ./typed

pub fn is_dead(way_out: Unsubscribe) -> Bool { Address.read(way_out.address) is none }

// Whether the red warning about the unsubscribe link's address is due.
pub fn lacks_way_out(rows: Rows) -> Bool {
  claim result == any row in rows.all {
    row.body is :unsubscribe(block) and Address.read(block.address) is none
  }

  // If there's no warning, a reader has something to click on in that row.
  claim result
    or any letter in typed.in_row(rows.all[rows.unsubscribe_position()]) { letter.link is not none }

  row = rows.all[rows.unsubscribe_position()]
  :unsubscribe(way_out) = row.body else panic("that's the unsubscribe row")
  proof typed.unsubscribe_is_linked(way_out)
  is_dead(way_out)
}
