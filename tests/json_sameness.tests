// Checks which JSON documents share a snapshot. It writes one random document as two runs of a
// service would, and works out from those runs alone whether they differ in a way that matters.
import random { Rng }
import time { Timestamp }
import ./responses { scrubbed, zeros }

// A document picks from three UUIDs, three numbered identifiers and three times.
type Pick = Int where 0 <= it <= 2

// Whether some objects have a member named debug, and whether it holds noise or just "MASK".
type Debugging = off | noisy | masked

data Run {
  uuids: [Pick; 3],
  numbers: [Pick; 3],
  times: [Pick; 3],
  shape: Rng,  // This is the same for both runs.
  noise: Rng,
  shuffles: Bool,
  debugging: Debugging = :off,
  unset: Pick? = none,  // The run forgets to fill in this identifier, wherever it's in a string.
  has_forgotten: Bool = false,
  used: List<(Text, Int, Int)> = [],  // The kind, the pick and what it became, for each field.
}

// `ordinary` leaves out the identifiers and times, and doesn't depend on member order.
data Written { json: Text, ordinary: Text }

fn plain(json: Str) -> Written { Written { json, ordinary: json } }

fn Run.pick(edit self, kind: Str, choices: [Pick; 3]) -> Int {
  picked = @shape.below(3)
  @used.push((kind, picked, choices[picked]))
  choices[picked]
}

fn Run.uuid(edit self, number: Int) -> Text {
  uuid = "{number}f2b8c1e-9a4d-4e7b-8c21-5d6f7a8b9c0d"
  if @noise.below(2) == 0 { uuid.upper_ascii() } else { uuid }
}

// Picks an identifier, or returns none if it's the one that the run leaves unset.
fn Run.pick_id(edit self, kind: Str, choices: [Pick; 3]) -> Int? {
  picked = @pick(kind, choices)
  if @unset != picked { return picked }
  @has_forgotten = true
  none
}

fn Run.pick_uuid(edit self) -> Text { @uuid(@pick_id("uuid", @uuids) else return zeros) }

fn Run.string(edit self) -> Written {
  var contents = "", ordinary = ""
  for _ in 0..@shape.below(4) {
    part = ["<id 1>", "<!id 1>", "<id ", "<id>", ">", "/", "_{zeros}_", "", ""][@shape.below(9)]
    contents.add(if part == "" { "_{@pick_uuid()}_" } else { part })
    ordinary.add(if part == "" { "#" } else { part })
  }

  if @noise.below(2) == 0 {
    contents = contents.replace("<", `\u003c`).replace("-", `\u002d`)
  }

  Written { json: "\"{contents}\"", ordinary: "\"{ordinary}\"" }
}

// A listed string draws on the same UUIDs as the others, so that either can refer to the other.
fn Run.listed_string(edit self) -> Written {
  if @shape.below(6) == 0 {
    return plain(if @shape.below(2) == 0 { `""` } else { "\"{zeros}\"" })
  }

  if @shape.below(4) == 0 {
    number = @pick_id("number", @numbers) else return plain(`""`)
    return Written { json: "\"{70 + number}\"", ordinary: `"#"` }
  }

  pattern = [`"#"`, `"#"`, `"order-#"`, `"#.pdf"`, `"#/#"`, `"<id 1> #"`][@shape.below(6)]
  var text: Text = pattern
  while text.has('#') { text = text.replace_first("#", @pick_uuid()) }
  Written { json: text, ordinary: pattern }
}

fn Run.field(edit self, name: Str, is_number: Bool) -> Written {
  if name == `"id"` and is_number {
    return Written { json: "{70 + @pick("number", @numbers)}", ordinary: "id number" }
  }

  if name == `"id"` { return @listed_string() }

  nanos = 1_799_229_599_999_999_999 + @pick("time", @times)
  if is_number {
    return Written { json: "{nanos}e-9", ordinary: "time number" }
  }

  spelled = Timestamp.from_nanos(nanos).format_with_offset(@noise.below(1000) - 500)
  Written { json: "\"{spelled}\"", ordinary: "time string" }
}

fn Run.value(edit self, name: Str, depth: Int) -> Written {
  kind = @shape.below(if depth == 0 { 3 } else { 7 })
  match kind {
    0 => plain(["null", "true", "\{}"][@shape.below(3)])
    1 | 2 if name is `"id"` | `"at"` => @field(name, kind == 1)
    1 => plain(["1", "1.0", `"<ignored>"`, `"<!ignored>"`][@shape.below(4)])
    2 => @string()
    3 => {
      items = List.filled_by(@shape.below(4), _ => @value(name, depth - 1))
      Written {
        json: "[{items.map(item => item.json).join(", ")}]",
        ordinary: "[{items.map(item => item.ordinary).join(",")}]",
      }
    }
    else => @object(depth)
  }
}

// Noise has the same sort of identifiers and times as the rest, and debug members of its own.
fn Run.debug_value(edit self, depth: Int) -> Written {
  if @debugging == :masked { return plain(`"MASK"`) }
  shape = random.new(u64(@noise.below(1_000_000)))
  var other = Run { ..self, shape, used: [] }
  Written { json: other.value(`"at"`, depth).json, ordinary: "ignored" }
}

fn Run.object(edit self, depth: Int) -> Written {
  var names: List<Written> = [`"id"`, `"at"`, `"<id>"`, `"<!id>"`, `"<time 1>"`].map(plain)
  names.push(plain("\"{zeros}\""))
  names.retain(_ => @shape.below(3) == 0)
  if @debugging != :off and @shape.below(2) == 0 { names.push(plain(`"debug"`)) }

  // These names aren't picks, so that no run makes two of them alike.
  for key in 0..@shape.below(4) {
    uuid = @uuid(if @shuffles { 9 - key } else { 3 + key })
    names.push(Written { json: "\"{uuid}\"", ordinary: "#" })
  }

  var members = names.map(name => {
    value = if name.json == `"debug"` {
      @debug_value(depth - 1)
    } else {
      @value(name.json, depth - 1)
    }

    Written { json: "{name.json}:{value.json}", ordinary: "{name.ordinary}:{value.ordinary}" }
  })

  ordinary = members.map(member => member.ordinary).sorted()

  // Members that tie keep their given order, so those are the ones that a run mustn't reorder.
  if @shuffles and Set.of(ordinary).size == members.size { @noise.shuffle(edit members) }
  Written {
    json: "\{{members.map(member => member.json).join(",\n")}}",
    ordinary: "\{{ordinary.join(",")}}",
  }
}

fn Run.snapshot(edit self) -> Text {
  ignored: List<Text> = if @debugging == :noisy { ["debug"] } else { [] }
  scrubbed(@object(3).json, ["id"], ["at"], ignored: ignored).snapshot
}

fn is_harmless(used: [(Text, Int, Int)]) -> Bool {
  used.all(((kind, a, new_a)) => used.all(((other, b, new_b)) => {
    kind != other
      or ((a == b) == (new_a == new_b) and (kind != "time" or (a < b) == (new_a < new_b)))
  }))
}

fn first_run(seed: u64, debugging: Debugging) -> Run {
  same: [Pick; 3] = [0, 1, 2]
  Run {
    uuids: same,
    numbers: same,
    times: same,
    shape: random.new(seed),
    noise: random.new(1),
    shuffles: false,
    debugging,
  }
}

fn expect_sameness(seed: u64, uuids: [Pick; 3], numbers: [Pick; 3], times: [Pick; 3]) {
  for debugging in [Debugging.off, Debugging.noisy] {
    var first = first_run(seed, debugging)
    var second = Run { ..first, uuids, numbers, times, noise: random.new(2), shuffles: true }
    is_shared = first.snapshot() == second.snapshot()
    expect is_shared == is_harmless(second.used)
  }
}

test "renaming, respelling and reordering members never change a snapshot" (seed: u64) {
  expect_sameness(seed, [2, 0, 1], [1, 0, 2], [0, 1, 2])
}

test "merging two identifiers changes a snapshot" (
  seed: u64,
  uuids: [Pick; 3],
  numbers: [Pick; 3],
) {
  expect_sameness(seed, uuids, numbers, [0, 1, 2])
}

test "leaving an identifier unset changes a snapshot" (seed: u64, unset: Pick) {
  var first = first_run(seed, :off)
  var second = Run { ..first, unset, noise: random.new(2), shuffles: true }
  is_shared = first.snapshot() == second.snapshot()
  expect is_shared == not second.has_forgotten
}

test "a retiming changes a snapshot unless it keeps order and ties" (seed: u64, times: [Pick; 3]) {
  expect_sameness(seed, [0, 1, 2], [0, 1, 2], times)
}

test "ignoring a member shows all that masking it by hand would" (seed: u64) {
  var noisy = first_run(seed, :noisy), masked = first_run(seed, :masked)
  escaped =
    masked.snapshot().replace("<!ignored>", "<!!ignored>").replace("<ignored>", "<!ignored>")
  expect noisy.snapshot() == escaped.replace("MASK", "<ignored>")
}
