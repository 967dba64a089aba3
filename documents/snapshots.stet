// The package's own walk, which writes a document's snapshot.

import ../scrub { Scrubber }
import ./escapes { Kind }
import ./layout { Layout }
import ./places { Branch, Place }
import ./uuids
import ./values { Spelling, Time, Value }

// A document's ignored values. In a scrub that lists no name to ignore, "<ignored>" is no
// placeholder, and so it isn't escaped.
pub data Ignored { has_names: Bool, count: Size = 0, root: Place = :empty }

pub data Snapshot { text: Text, ignored: Ignored }

pub fn write(
  document: Value,
  has_ignored_names: Bool,
  edit visit: Scrubber<Spelling, Time>,
) -> Snapshot {
  var out = Layout.new(), ignored = Ignored { has_names: has_ignored_names }
  ignored.root = write_value(document, edit visit, edit ignored, edit out)
  Snapshot { text: out.text, ignored }
}

// Returns the ignored values that it left out.
fn write_value(
  value: Value,
  edit visit: Scrubber<Spelling, Time>,
  edit ignored: Ignored,
  edit out: Layout,
) -> Place {
  match value {
    :keyword(literal) | :number(literal) => out.add_literal(literal)
    :text(passage) => {
      text = scrub_text(passage.text, edit visit)
      out.add_string(if ignored.has_names { escapes.escape_whole(:string, text) } else { text })
    }
    :ignored(original) => {
      ignored.count += 1
      out.add_string(escapes.ignored)
      return :value(original)
    }
    :id(spelling) if spelling.is_number => write_as_object(:id, visit.id(spelling).number, edit out)
    :id(spelling) => out.add_string(visit.id(spelling).text())
    :time(time) if time.spelling.is_number =>
      write_as_object(:time, visit.time(time).number, edit out)
    :time(time) => out.add_string(visit.time(time).text())
    :list(items) => {
      var branches = List<Branch<Int>>()
      out.open("[")
      for position, item in items {
        out.start_item()
        place = write_value(item, edit visit, edit ignored, edit out)
        if place is not :empty { branches.push(Branch { step: position, place }) }
      }

      out.close("]")
      if not branches.is_empty() { return :items(branches) }
    }
    :object(members) => {
      var branches = List<Branch<Text>>()
      out.open("\{")
      for member in members {
        name = scrub_text(member.name.text, edit visit)
        is_lone_number = members.size == 1 and member.value is :number(_)
        out.start_member(if is_lone_number { escapes.escape_whole(:lone_name, name) } else { name })
        place = write_value(member.value, edit visit, edit ignored, edit out)
        if place is not :empty { branches.push(Branch { step: name, place }) }
      }

      out.close("}")
      if not branches.is_empty() { return :members(branches) }
    }
  }

  :empty
}

fn scrub_text(text: Str, edit visit: Scrubber<Spelling, Time>) -> Text {
  uuids.replace_each(escapes.escape(text), found => {
    if values.is_unset(found) { found } else { visit.id(Spelling { text: found }).text() }
  })
}

// A number's placeholder is an object, so that it can be told from a string's.
fn write_as_object(kind: Kind, number: Int, edit out: Layout) {
  out.open("\{")
  out.start_member(kind.member_name())
  out.add_literal("{number}")
  out.close("}")
}
