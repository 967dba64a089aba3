// Checks that restoring puts an ignored value in its own place or nowhere.
import json
import random { Rng }
import scrub { WrongTable }
import ./responses { scrubbed, with_uuids }

fn restored(document: Str, snapshot: Str) -> Text {
  scrubbed(document, ignored: ["ms", "token"]).table.restore(snapshot)
}

test "a snapshot whose ignored values have moved is refused" {
  (document, snapshot) = each(
    (
      `{"9":{"token":"ann"},"10":{"token":"bo"}}`,
      `{"9":{"token":"<ignored>"},"10":{"token":"<ignored>"}}`,
    ),
    (`{"ms":17,"token":"x9"}`, `{"token":"<ignored>","ms":"<ignored>"}`),
    (`[{"ms":1},{}]`, `[{},{"ms":"<ignored>"}]`),
  )
  expect restored(document, snapshot) fails WrongTable {}
}

test "ordinary data can still be edited and moved" {
  expect restored(`{"ms":17,"n":1}`, `{"n":2,"ms":"<ignored>"}`) == `{"n":2,"ms":17}`
}

test "a place goes by the snapshot's names, however they're escaped" {
  document = `{"@a":{"<id 1>\ud83d":{"ms":17}}}`
  expect restored(document, `{"\u003cid 1>":{"<!id 1>\uD83D":{"\u006ds":"<ignored>"}}}`)
    == with_uuids(document)
  expect restored(
    document,
    `{"to <id 1>":{"<!id 1>\ud83d":{"ms":"<ignored>"}}}`,
  ) fails WrongTable {}
}

type Shape = ordinary | ignored | list(List<Shape>) | object(List<(Text, Shape)>)

// These are in a snapshot's order. Some could be confused with a position or with two steps.
const names: List<Text> = ["", "0", "0.ms", "1", "ms", "token"]

fn draw(edit rng: Rng, depth: Int) -> Shape {
  if depth == 0 { return :ordinary }
  if rng.below(3) == 0 {
    return :list(List.filled_by(rng.below(3), _ => draw(edit rng, depth - 1)))
  }

  chosen = names.filter(_ => rng.below(3) == 0)
  :object(chosen.map(name => {
    (name, if name is "ms" | "token" { Shape.ignored } else { draw(edit rng, depth - 1) })
  }))
}

// Edits a few of its values, at any depth.
fn Shape.edited(self, edit rng: Rng) -> Shape {
  match (self, rng.below(24)) {
    (_, 0) => :list([self])
    (_, 1) => :object([(names[rng.below(names.size)], self)])
    (_, 2) => draw(edit rng, 1)
    (:list(items), 3) => :list(items.reversed())
    (:list(items), 4) => :list([Shape.ordinary] + items)
    (:list(items), 5) => :list(items + [Shape.ordinary])
    (:list(items), 6) => :object(List.filled_by(items.size, i => ("{i}", items[i])))
    (:list(items), _) => :list(items.map(item => item.edited(edit rng)))
    (:object(members), 3) => :object(members.reversed())
    (:object(members), 4) => :object([("new", Shape.ordinary)] + members)
    (:object(members), 5) =>
      :object(members.map(((name, value)) => (name.replace("1", "2"), value)))
    (:object(members), 6) => :list(members.map(member => member.1))
    (:object(members), _) => :object(members.map(((name, value)) => (name, value.edited(edit rng))))
    else => self
  }
}

// Writes it as JSON. `ignored` is given each ignored value's place, and returns its string.
fn Shape.json(self, place: Str, ignored: fn(Str) -> Text) -> Text {
  match self {
    :ordinary => "1"
    :ignored => json.quote(ignored(place))
    :list(items) =>
      json.raw_list(List.filled_by(items.size, i => items[i].json("{place}[{i}]", ignored)))
    :object(members) => {
      written = members.map(((name, value)) => "\"{name}\":{value.json("{place}/{name}", ignored)}")
      "\{{written.join(",")}}"
    }
  }
}

// In a document, each ignored value says what its own place is.
fn Shape.document(self) -> Text { @json("", place => place) }

fn Shape.places(self) -> List<Text> {
  var places = List<Text>()
  _ = @json("", place => {
    places.push(place)
    ""
  })

  places
}

test "an edited snapshot is restored exactly when its ignored values haven't moved" (seed: u64) {
  var rng = random.new(seed)
  original = draw(edit rng, 3)
  for _ in 0..10 {
    edited = original.edited(edit rng)
    snapshot = edited.json("", _ => "<ignored>")
    if edited.places() == original.places() {
      expect restored(original.document(), snapshot) == edited.document()
    } else {
      expect restored(original.document(), snapshot) fails WrongTable {}
    }
  }
}
