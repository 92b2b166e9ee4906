// The whole document, which is what's saved.
import json { Json }
import ./rows { Rows }
import ./theme { Theme }

// How many bytes a mail program shows before it cuts a message off.
pub type Limit = Int where it >= 1, "Enter a whole number of bytes, 1 or more."

// Gmail clips a message at about 102 KB.
pub const gmail_limit: Limit = 102_000

pub data Newsletter {
  rows: Rows,
  theme: Theme = Theme {},
  limit: Limit = gmail_limit,
  merges_wrappers: Bool = true,
}

pub Newsletter is Json
