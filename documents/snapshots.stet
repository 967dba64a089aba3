// The package's own walk, which writes a document's snapshot.

import ../scrub { Scrubber }
import ./escapes { Kind }
import ./identifiers
import ./ignoring { Collector, IgnoredValues }
import ./layout { Layout }
import ./uuids
import ./values { Spelling, Time, Value }

pub data Snapshot { text: Text, ignored: IgnoredValues }

pub fn write(
  document: Value,
  edit visit: Scrubber<Spelling, Time>,
  take ignored: Collector,
) -> Snapshot {
  var out = Layout.new()
  write_value(document, edit visit, edit ignored, edit out)
  Snapshot { text: out.text, ignored: ignored.finish() }
}

fn write_value(
  value: Value,
  edit visit: Scrubber<Spelling, Time>,
  edit ignored: Collector,
  edit out: Layout,
) {
  match value {
    :keyword(literal) | :number(literal) => out.add_literal(literal)
    :text(passage) => out.add_string(ignored.escape(scrub_text(passage.text, edit visit)))
    :ignored(original) => out.add_string(ignored.hide(original))
    :id(spelling) if spelling.is_number => write_as_object(:id, visit.id(spelling).number, edit out)
    :id(spelling) => out.add_string(visit.id(spelling).text())
    :time(time) if time.spelling.is_number =>
      write_as_object(:time, visit.time(time).number, edit out)
    :time(time) => out.add_string(visit.time(time).text())
    :list(items) => {
      out.open("[")
      for position, item in items {
        out.start_item()
        var inner = ignored.enter()
        write_value(item, edit visit, edit inner, edit out)
        ignored.leave(:item(position), inner)
      }

      out.close("]")
    }
    :object(members) => {
      out.open("\{")
      for member in members {
        name = scrub_text(member.name.text, edit visit)
        if members.size == 1 and member.value is :number(_) {
          out.start_member(escapes.escape_whole(:lone_name, name))
        } else {
          out.start_member(name)
        }

        var inner = ignored.enter()
        write_value(member.value, edit visit, edit inner, edit out)
        ignored.leave(:member(name), inner)
      }

      out.close("}")
    }
  }
}

fn scrub_text(text: Str, edit visit: Scrubber<Spelling, Time>) -> Text {
  uuids.replace_each(escapes.escape(text), found => {
    if identifiers.is_unset(found) { found } else { visit.id(Spelling { text: found }).text() }
  })
}

// A number's placeholder is an object, so that it can be told from a string's.
fn write_as_object(kind: Kind, number: Int, edit out: Layout) {
  out.open("\{")
  out.start_member(kind.member_name())
  out.add_literal("{number}")
  out.close("}")
}
