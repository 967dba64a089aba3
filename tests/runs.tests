// Writes a template as two runs of a service would. The runs always differ in harmless ways: the
// case of UUIDs, escapes, time zones, the UUIDs that are keys and the order of members.
import random { Rng }
import time { Timestamp }
import ./responses { zeros }
import ./templates { Name, Pick, Piece, Template, draw_value, one_in }

// What each of the three picks becomes.
pub type Mapping = [Pick; 3]

// How a run changes a template's identifiers and times.
pub data Changes {
  uuids: Mapping = [0, 1, 2],
  serials: Mapping = [0, 1, 2],
  times: Mapping = [0, 1, 2],
  unset: Pick? = none,  // The run doesn't fill in this UUID or serial, wherever it's in a string.
}

pub fn first_run(template: Template) -> Text {
  var rng = random.new(1)
  run = Run { changes: Changes {}, key_digits: [3, 4, 5], shuffles_members: false }
  run.write(template, edit rng)
}

pub fn second_run(template: Template, changes: Changes) -> Text {
  var rng = random.new(2)
  run = Run { changes, key_digits: [9, 8, 7], shuffles_members: true }
  run.write(template, edit rng)
}

data Run {
  changes: Changes,
  key_digits: [Int; 3],  // The first digit of each UUID key.
  shuffles_members: Bool,
}

fn Run.write(self, template: Template, edit rng: Rng) -> Text {
  match template {
    :literal(json) => json
    :string(pieces) => quoted(pieces.map(piece => @write_piece(piece, edit rng)).join(""), edit rng)
    :serial(pick, :number) => "{@serial(pick)}"
    :serial(pick, :string) => if @changes.unset == pick { `""` } else { "\"{@serial(pick)}\"" }
    :time(pick, :number) => "{@nanos(pick)}e-9"
    :time(pick, :string) =>
      "\"{Timestamp.from_nanos(@nanos(pick)).format_with_offset(rng.below(1000) - 500)}\""
    :list(items) => "[{items.map(item => @write(item, edit rng)).join(", ")}]"
    :object(members) => @write_object(members, edit rng)

    // It has the same sort of identifiers and times as the rest, and debug members of its own.
    :unpredictable(depth) =>
      @write(draw_value(:fixed("at"), depth, :unpredictable, edit rng), edit rng)
  }
}

fn Run.serial(self, pick: Pick) -> Int { 70 + @changes.serials[pick] }

// The times are a nanosecond apart, across the turn of an hour.
fn Run.nanos(self, pick: Pick) -> Int { 1_799_229_599_999_999_999 + @changes.times[pick] }

fn Run.write_piece(self, piece: Piece, edit rng: Rng) -> Text {
  match piece {
    :text(text) => text
    :uuid(pick) if @changes.unset == pick => zeros
    :uuid(pick) => uuid_in_either_case(@changes.uuids[pick], edit rng)
  }
}

fn Run.write_object(self, members: [(Name, Template)], edit rng: Rng) -> Text {
  var written = members.map(((name, value)) => {
    spelled = match name {
      :fixed(text) => text
      :uuid_key(key) => uuid_in_either_case(@key_digits[key], edit rng)
    }

    "\"{spelled}\":{@write(value, edit rng)}"
  })

  // Members that tie keep their given order, so those are the ones that a run mustn't reorder.
  if @shuffles_members and not has_tie(members) { rng.shuffle(edit written) }
  "\{{written.join(",\n")}}"
}

fn uuid_in_either_case(first_digit: Int, edit rng: Rng) -> Text {
  uuid = "{first_digit}f2b8c1e-9a4d-4e7b-8c21-5d6f7a8b9c0d"
  if one_in(2, edit rng) { uuid.upper_ascii() } else { uuid }
}

// Half of the time, it adds escapes that aren't needed.
fn quoted(contents: Str, edit rng: Rng) -> Text {
  plain = "\"{contents}\""
  if one_in(2, edit rng) { plain.replace("<", `\u003c`).replace("-", `\u002d`) } else { plain }
}

fn has_tie(members: [(Name, Template)]) -> Bool {
  Set.of(members.map(outline_member)).size < members.size
}

// Describes a template's ordinary data, with just the kind of each volatile field, in a way that
// doesn't depend on the order of members.
fn outline(template: Template) -> Text {
  match template {
    :literal(json) => json
    :string(pieces) => "\"{pieces.map(outline_piece).join("")}\""
    :serial(_, :string) => "\"{any_identifier}\""
    :serial(_, :number) => "(numeric identifier)"
    :time(_, form) => "({form.name} time)"
    :list(items) => "[{items.map(outline).join(",")}]"
    :object(members) => "\{{members.map(outline_member).sorted().join(",")}}"
    :unpredictable(_) => "(ignored)"
  }
}

const any_identifier = "(identifier)"

fn outline_piece(piece: Piece) -> Text {
  if piece is :text(text) { text } else { any_identifier }
}

fn outline_member(member: (Name, Template)) -> Text {
  (name, value) = member
  "{if name is :fixed(text) { text } else { any_identifier }}:{outline(value)}"
}
