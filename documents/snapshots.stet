// The package's own walk, which writes a document's snapshot.

import ../scrub { Scrubber }
import ./escapes { Kind }
import ./layout { Layout }
import ./uuids
import ./values { Spelling, Time, Value }

// The JSON text of each ignored value, in the snapshot's order. In a scrub that lists no name to
// ignore, "<ignored>" is no placeholder, and so it isn't escaped.
pub data Ignored { has_names: Bool, originals: List<Text> = [] }

pub data Snapshot { text: Text, ignored: Ignored }

pub fn write(
  document: Value,
  has_ignored_names: Bool,
  edit visit: Scrubber<Spelling, Time>,
) -> Snapshot {
  var out = Layout.new(), ignored = Ignored { has_names: has_ignored_names }
  write_value(document, edit visit, edit ignored, edit out)
  Snapshot { text: out.text, ignored }
}

fn write_value(
  value: Value,
  edit visit: Scrubber<Spelling, Time>,
  edit ignored: Ignored,
  edit out: Layout,
) {
  match value {
    :keyword(literal) | :number(literal) => out.add_literal(literal)
    :text(passage) => {
      text = scrub_text(passage.text, edit visit)
      out.add_string(if ignored.has_names { escapes.escape_ignored(text) } else { text })
    }
    :ignored(original) => {
      ignored.originals.push(original)
      out.add_string(escapes.ignored)
    }
    :id(spelling) => write_placeholder(:id, visit.id(spelling).number, spelling, edit out)
    :time(time) => write_placeholder(:time, visit.time(time).number, time.spelling, edit out)
    :list(items) => {
      out.open("[")
      for item in items {
        out.start_item()
        write_value(item, edit visit, edit ignored, edit out)
      }

      out.close("]")
    }
    :object(members) => {
      out.open("\{")
      for member in members {
        name = scrub_text(member.name.text, edit visit)
        is_lone_number = members.size == 1 and member.value is :number(_)
        out.start_member(if is_lone_number { escapes.escape_name(name) } else { name })
        write_value(member.value, edit visit, edit ignored, edit out)
      }

      out.close("}")
    }
  }
}

fn scrub_text(text: Str, edit visit: Scrubber<Spelling, Time>) -> Text {
  uuids.replace_each(escapes.escape(text), found => visit.id(Spelling { text: found }).text())
}

fn write_placeholder(kind: Kind, number: Int, original: Spelling, edit out: Layout) {
  if not original.is_number { return out.add_string("<{kind.name} {number}>") }
  out.open("\{")
  out.start_member("<{kind.name}>")
  out.add_literal("{number}")
  out.close("}")
}
