// The package's own walk, which writes a document's snapshot.

import ../scrub { Scrubber }
import ./escapes { Kind }
import ./layout { Layout }
import ./uuids
import ./values { Spelling, Time, Value }

pub fn write(document: Value, edit visit: Scrubber<Spelling, Time>) -> Text {
  var out = Layout.new()
  write_value(document, edit visit, edit out)
  out.text
}

fn write_value(value: Value, edit visit: Scrubber<Spelling, Time>, edit out: Layout) {
  match value {
    :keyword(literal) | :number(literal) => out.add_literal(literal)
    :text(passage) => out.add_string(scrub_text(passage.text, edit visit))
    :id(spelling) => write_placeholder(:id, visit.id(spelling).number, spelling, edit out)
    :time(time) => write_placeholder(:time, visit.time(time).number, time.spelling, edit out)
    :list(items) => {
      out.open("[")
      for item in items {
        out.start_item()
        write_value(item, edit visit, edit out)
      }

      out.close("]")
    }
    :object(members) => {
      out.open("\{")
      for member in members {
        name = scrub_text(member.name.text, edit visit)
        is_lone_number = members.size == 1 and member.value is :number(_)
        out.start_member(if is_lone_number { escapes.escape_name(name) } else { name })
        write_value(member.value, edit visit, edit out)
      }

      out.close("}")
    }
  }
}

fn scrub_text(text: Str, edit visit: Scrubber<Spelling, Time>) -> Text {
  uuids.replace_each(escapes.escape(text), found => visit.id(Spelling { text: found }).text())
}

fn write_placeholder(kind: Kind, number: Int, original: Spelling, edit out: Layout) {
  if not original.is_number { return out.add_string("<{kind.name} {number}>") }
  out.open("\{")
  out.start_member("<{kind.name}>")
  out.add_literal("{number}")
  out.close("}")
}
