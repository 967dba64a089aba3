// Checks that restoring gives an ignored value back as it was, in its own place or nowhere.
import json { Sample }
import random { Rng }
import scrub { WrongTable, scrub_json }
import ./responses { scrubbed, unspaced, with_uuids }

fn restored(document: Str, snapshot: Str) -> Text {
  scrubbed(document, ignored: ["ms", "token"]).table.restore(snapshot)
}

test "nothing inside an ignored value is a fault, and it's all restored" {
  text =
    with_uuids(`{"at":"2027-01-06T10:00:00Z","debug":{"at":"just now","n":1,"n":2,"span":"@B"}}`)
  result = scrub_json(text, times: ["at"], ignored: ["debug"])
  expect unspaced(result.snapshot) == `{"at":"<time 1>","debug":"<ignored>"}`
  expect result.table.identifiers().is_empty()
  expect result.table.restore(result.snapshot) == text
}

test "odd JSON inside an ignored value comes back as it was" {
  value = with_uuids(
    each(
      `{"@A":1,"@a":2}`,
      `{"at":[1e308,1e-10,1E+99999999999999999999,-0.0]}`,
      `{"\ud83d":"\udc00","\ud83d":"\\ud83d\n"}`,
      "\"\u{d7ff}\u{e001}\"",
      `["<id 1>","<!id 1>",{"<id>":1},"<!ignored>"]`,
    )
  )
  text = "\{\"debug\":{value}}"
  result = scrub_json(text, times: ["at"], ignored: ["debug"])
  expect unspaced(result.snapshot) == `{"debug":"<ignored>"}`
  expect result.table.restore(result.snapshot) == text
}

test "any value can be ignored, and is restored" (sample: Sample) {
  document = "\{\"debug\":{sample.tree().json()}}"
  result = scrub_json(document, ["a"], [""], ignored: ["debug"])
  expect result.snapshot == "\{\n  \"debug\": \"<ignored>\"\n}"
  expect result.table.restore(result.snapshot) == document
}

const timings = `{"n":1,"ms":[ 1.50, "\u0041" ],"a":{"ms":null}}`
const timings_snapshot = `{"a":{"ms":"<ignored>"},"ms":"<ignored>","n":1}`

test "each ignored value goes back in its own place, without its spacing" {
  snapshot = each(
    timings_snapshot,
    json.pretty(timings_snapshot, "\t"),
    timings_snapshot.replace("<", `\u003c`),
  )
  expect restored(timings, snapshot) == `{"a":{"ms":null},"ms":[1.50,"A"],"n":1}`
}

test "a snapshot with more or fewer ignored values is refused" {
  (right, wrong) = each(
    (`"n":1`, `"n":"<ignored>"`),
    (`{"ms":"<ignored>"}`, "\{}"),
    (`{"ms":"<ignored>"}`, `{"ms":"<!ignored>"}`),
  )
  expect restored(timings, timings_snapshot.replace(right, wrong)) fails WrongTable {}
}

test "the string <ignored> is a placeholder only to the table of a call that ignores a name" {
  snapshot = `{"n":"<ignored>"}`
  expect scrubbed(`{"n":1}`).table.restore(snapshot) == snapshot
  expect scrubbed(`{"n":1}`, ignored: ["ms"]).table.restore(snapshot) fails WrongTable {}
}

test "a stray ignored value is reported before a later fault, and a missing one after it" {
  document = `{"a":{"ms":1},"b":{"ms":2}}`
  expect restored(document, `{"a":"<ignored>","n":1,"n":2}`) fails WrongTable {}
  missing = `{"a":{},"b":{"ms":"<ignored>"},"n":1,"n":2}`
  expect restored(document, missing) fails :repeated_name("n")
}

test "a snapshot whose ignored values have moved is refused" {
  (document, snapshot) = each(
    (
      `{"9":{"token":"ann"},"10":{"token":"bo"}}`,
      `{"9":{"token":"<ignored>"},"10":{"token":"<ignored>"}}`,
    ),
    (`{"ms":17,"token":"x9"}`, `{"token":"<ignored>","ms":"<ignored>"}`),
    (`[{"ms":1},{}]`, `[{},{"ms":"<ignored>"}]`),
  )
  expect restored(document, snapshot) fails WrongTable {}
}

test "ordinary data beside an ignored value can be edited and moved" {
  expect restored(`{"ms":17,"n":1}`, `{"n":2,"ms":"<ignored>"}`) == `{"n":2,"ms":17}`
}

test "a place goes by the snapshot's names, however they're escaped" {
  document = `{"@a":{"<id 1>\ud83d":{"ms":17}}}`
  expect restored(document, `{"\u003cid 1>":{"<!id 1>\uD83D":{"\u006ds":"<ignored>"}}}`)
    == with_uuids(document)
  expect restored(
    document,
    `{"to <id 1>":{"<!id 1>\ud83d":{"ms":"<ignored>"}}}`,
  ) fails WrongTable {}
}

type Shape = ordinary | ignored | list(List<Shape>) | object(List<(Text, Shape)>)

// These are in a snapshot's order. Some could be confused with a position or with two steps.
const names: List<Text> = ["", "0", "0.ms", "1", "ms", "token"]

fn draw(edit rng: Rng, depth: Int) -> Shape {
  if depth == 0 { return :ordinary }
  if rng.below(3) == 0 {
    return :list(List.filled_by(rng.below(3), _ => draw(edit rng, depth - 1)))
  }

  chosen = names.filter(_ => rng.below(3) == 0)
  :object(chosen.map(name => {
    (name, if name is "ms" | "token" { Shape.ignored } else { draw(edit rng, depth - 1) })
  }))
}

// Edits a few of its values, at any depth.
fn Shape.edited(self, edit rng: Rng) -> Shape {
  match (self, rng.below(24)) {
    (_, 0) => :list([self])
    (_, 1) => :object([(names[rng.below(names.size)], self)])
    (_, 2) => draw(edit rng, 1)
    (:list(items), 3) => :list(items.reversed())
    (:list(items), 4) => :list([Shape.ordinary] + items)
    (:list(items), 5) => :list(items + [Shape.ordinary])
    (:list(items), 6) => :object(List.filled_by(items.size, i => ("{i}", items[i])))
    (:list(items), _) => :list(items.map(item => item.edited(edit rng)))
    (:object(members), 3) => :object(members.reversed())
    (:object(members), 4) => :object([("new", Shape.ordinary)] + members)
    (:object(members), 5) =>
      :object(members.map(((name, value)) => (name.replace("1", "2"), value)))
    (:object(members), 6) => :list(members.map(member => member.1))
    (:object(members), _) => :object(members.map(((name, value)) => (name, value.edited(edit rng))))
    else => self
  }
}

// Writes it as JSON. `ignored` is given each ignored value's place, and returns its string.
fn Shape.json(self, place: Str, ignored: fn(Str) -> Text) -> Text {
  match self {
    :ordinary => "1"
    :ignored => json.quote(ignored(place))
    :list(items) =>
      json.raw_list(List.filled_by(items.size, i => items[i].json("{place}[{i}]", ignored)))
    :object(members) => {
      written = members.map(((name, value)) => "\"{name}\":{value.json("{place}/{name}", ignored)}")
      "\{{written.join(",")}}"
    }
  }
}

// In a document, each ignored value says what its own place is.
fn Shape.document(self) -> Text { @json("", place => place) }

fn Shape.places(self) -> List<Text> {
  var places = List<Text>()
  _ = @json("", place => {
    places.push(place)
    ""
  })

  places
}

test "an edited snapshot is restored exactly when its ignored values haven't moved" (seed: u64) {
  var rng = random.new(seed)
  original = draw(edit rng, 3)
  for _ in 0..10 {
    edited = original.edited(edit rng)
    snapshot = edited.json("", _ => "<ignored>")
    if edited.places() == original.places() {
      expect restored(original.document(), snapshot) == edited.document()
    } else {
      expect restored(original.document(), snapshot) fails WrongTable {}
    }
  }
}
