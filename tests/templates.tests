// Draws a random template: a JSON document whose volatile fields are left for a run of a service to
// fill in (see runs.tests). Its identifiers are in members named id, and its times in those named
// at.
import random { Rng }
import ./responses { zeros }

// A template picks from three UUIDs, three serial numbers and three times.
pub type Pick = Int where 0 <= it <= 2

pub type Form = number | string

// A piece of a string.
pub type Piece = text(Text) | uuid(Pick)

// An object's UUID keys aren't among the UUIDs in strings, so that no run makes two of them alike.
pub type Name = fixed(Text) | uuid_key(Pick)

pub type Template =
  | literal(json: Text)
  | string(List<Piece>)
  | serial(Pick, Form)
  | time(Pick, Form)
  | list(List<Template>)
  | object(List<(Name, Template)>)
  | unpredictable(depth: Int)  // Each run draws a value of its own for this.

// Whether some objects have a member named debug, and what it holds.
pub type DebugMembers = absent | unpredictable | masked

// The string in a debug member that was masked by hand.
pub const mask = "MASK"

// With one seed, `:unpredictable` and `:masked` give templates that differ only in those values.
pub fn draw(seed: u64, debug: DebugMembers) -> Template {
  var rng = random.new(seed)
  draw_object(3, debug, edit rng)
}

// Draws the value of a member with this name.
pub fn draw_value(name: Name, depth: Int, debug: DebugMembers, edit rng: Rng) -> Template {
  match one_of(if depth == 0 { leaves } else { shapes }, edit rng) {
    :constant => :literal(one_of(["null", "true", "\{}"], edit rng))
    :scalar(form) => draw_scalar(name, form, edit rng)
    :list => :list(List.filled_by(rng.below(4), _ => draw_value(name, depth - 1, debug, edit rng)))
    :object => draw_object(depth, debug, edit rng)
  }
}

type Shape = constant | scalar(Form) | list | object

// Here and below, a choice is repeated to make it likelier.
const leaves: List<Shape> = [:constant, :scalar(:number), :scalar(:string)]
const shapes: List<Shape> = leaves + [Shape.list, :object, :object, :object]

fn draw_object(depth: Int, debug: DebugMembers, edit rng: Rng) -> Template {
  var names = List<Name>()
  for name in ["id", "at", "<id>", "<!id>", "<time 1>", zeros] {
    if one_in(3, edit rng) { names.push(:fixed(name)) }
  }

  if debug != :absent and one_in(2, edit rng) { names.push(:fixed("debug")) }
  for key in 0..rng.below(4) { names.push(:uuid_key(key)) }

  :object(names.map(name => {
    value: Template = match (name, debug) {
      (:fixed("debug"), :masked) => :literal("\"{mask}\"")
      (:fixed("debug"), :unpredictable) => :unpredictable(depth - 1)
      else => draw_value(name, depth - 1, debug, edit rng)
    }

    (name, value)
  }))
}

fn draw_scalar(name: Name, form: Form, edit rng: Rng) -> Template {
  match (name, form) {
    (:fixed("id"), :number) => :serial(draw_pick(edit rng), :number)
    (:fixed("id"), :string) => draw_listed_string(edit rng)
    (:fixed("at"), _) => :time(draw_pick(edit rng), form)
    (_, :number) => draw_ordinary_literal(edit rng)
    (_, :string) => draw_unlisted_string(edit rng)
  }
}

// Draws a number, or a whole string that looks like an ignored value.
fn draw_ordinary_literal(edit rng: Rng) -> Template {
  :literal(one_of(["1", "1.0", `"<ignored>"`, `"<!ignored>"`], edit rng))
}

// Mixes UUIDs with text that looks like a placeholder, or like part of one.
fn draw_unlisted_string(edit rng: Rng) -> Template {
  patterns: List<Text> = [
    "<id 1>",
    "<!id 1>",
    "<id ",
    "<id>",
    ">",
    "/",
    "_{zeros}_",
    "_UUID_",
    "_UUID_",
  ]
  var pieces = List<Piece>()
  for _ in 0..rng.below(4) {
    pieces.append(pick_uuids(one_of(patterns, edit rng), edit rng))
  }

  :string(pieces)
}

// A listed string picks from the same UUIDs as the others, so that either can refer to the other.
fn draw_listed_string(edit rng: Rng) -> Template {
  if one_in(6, edit rng) { return :string([:text(one_of(["", zeros], edit rng))]) }
  if one_in(4, edit rng) { return :serial(draw_pick(edit rng), :string) }

  patterns = ["UUID", "UUID", "order-UUID", "UUID.pdf", "UUID/UUID", "<id 1> UUID"]
  :string(pick_uuids(one_of(patterns, edit rng), edit rng))
}

// Picks a UUID for each place where the pattern says "UUID".
fn pick_uuids(pattern: Str, edit rng: Rng) -> List<Piece> {
  var pieces = List<Piece>()
  for text in pattern.split_text("UUID") {
    if not pieces.is_empty() { pieces.push(:uuid(draw_pick(edit rng))) }
    pieces.push(:text(text))
  }

  pieces
}

fn draw_pick(edit rng: Rng) -> Pick { rng.below(3) }

fn one_of<T: Copy>(choices: [T], edit rng: Rng) -> T { choices[rng.below(choices.size)] }

pub fn one_in(count: Int, edit rng: Rng) -> Bool { rng.below(count) == 0 }

// The picks that a template uses, by kind.
pub data Picks {
  uuids: List<Pick> = [],
  string_serials: List<Pick> = [],
  numeric_serials: List<Pick> = [],
  times: List<Pick> = [],
}

pub fn Template.picks(self) -> Picks {
  var picks = Picks {}
  picks.add_from(self)
  picks
}

fn Picks.add_from(edit self, template: Template) {
  match template {
    :literal(_) | :unpredictable(_) => {}
    :string(pieces) => for piece in pieces {
      if piece is :uuid(pick) { @uuids.push(pick) }
    }
    :serial(pick, :string) => @string_serials.push(pick)
    :serial(pick, :number) => @numeric_serials.push(pick)
    :time(pick, _) => @times.push(pick)
    :list(items) => for item in items { @add_from(item) }
    :object(members) => for (_, value) in members { @add_from(value) }
  }
}
