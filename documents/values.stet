// A JSON document as a scrub sees it: its volatile fields are picked out, and its members sorted.

import ./instants { Instant }
import ./sorting { SortKey }

// A volatile field as it was written: a string's contents, or a number's digits.
pub data Spelling { text: Text, is_number: Bool = false }

pub data Time { spelling: Spelling, instant: Instant }

// A name or a string in which only the UUIDs are volatile.
pub data Passage { text: Str, key: SortKey }

pub data Member { name: Passage, value: Value }

pub type Value =
  | keyword(Str)
  | number(Str)
  | text(Passage)
  | id(Spelling)
  | time(Time)
  | list(List<Value>)
  | object(List<Member>)
  | ignored(original: Text)  // This is JSON text, which only the table may use.
