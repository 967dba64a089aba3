// Reads the listed times in one document, and checks that they can be ranked against each other.

import json { Node }
import ./instants { TimeUnit }
import ./parsing { JsonError, path_to }
import ./values { Spelling, Time }

pub type TimeReader {
  unit: TimeUnit,
  has_read_string: Bool = false,
  first_out_of_range: JsonError? = none,
}

pub fn TimeReader.new(unit: TimeUnit) -> TimeReader { TimeReader { unit } }

pub fn TimeReader.read(edit self, take spelling: Spelling, node: Node) -> Time fails JsonError {
  instant = {
    if spelling.is_number {
      instants.from_number(spelling.text, @unit)
    } else {
      instants.from_text(spelling.text)
    }
  } catch e {
    fail match e {
      :unreadable => JsonError.unreadable_time(path_to(node))
      :too_fine => JsonError.time_too_fine(path_to(node))
    }
  }

  if not spelling.is_number {
    @has_read_string = true
  } else if @first_out_of_range is none and not instant.has_four_digit_year() {
    @first_out_of_range = JsonError.time_out_of_range(path_to(node))
  }

  Time { spelling, instant }
}

// Numbers keep their order in any unit, so the wrong one only matters beside a string.
pub fn TimeReader.check_unit(self) fails JsonError {
  if @has_read_string and @first_out_of_range is some(fault) { fail fault }
}
