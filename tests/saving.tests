import json { Json, Tree }
import scrub { IdPlaceholder, Restorer, Scrubber, TimePlaceholder, Visitor, id, time }

data Note<Id: Owned, Time: Owned> { id: Id, written_at: Time, text: Text }

Note<Id: Json, Time: Json> is Json

fn walk<V: Visitor>(note: Note<V.Id, V.Time>, edit visit: V) -> Note<V.NewId, V.NewTime> {
  Note { id: visit.id(note.id), written_at: visit.time(note.written_at), text: note.text }
}

test "a snapshot can be saved as JSON, read back and restored" {
  note = Note<Text, Int> { id: "n-81", written_at: 1700, text: "<id 1>" }
  scrubbed = Scrubber<Text, Int>.scrub(note, walk)
  saved = json.encode(scrubbed.snapshot)
  expect saved == `{"id":{"<id>":1},"written_at":{"<time>":1},"text":"<id 1>"}`
  expect scrubbed.table.restore(json.decode<Note<IdPlaceholder, TimePlaceholder>>(saved), walk)
    == note
}

test "a time's placeholder isn't read from a string, a number or an identifier's" {
  expect json.try_decode<TimePlaceholder>(each(`"<time 1>"`, "1", `{"<id>":1}`, `{"<time>":0}`))
    is none
}

test "no other JSON is read as an identifier's placeholder" {
  expect json.try_decode<IdPlaceholder>(each(`"<id 1>"`, "1", `{"<time>":1}`, `{"<id>":0}`)) is none
}

// A web service's response, with no type of its own. Its users' identifiers begin with "usr_".

fn hide_users(response: Tree, edit visit: Scrubber<Text, Int>) -> Tree {
  match response {
    :text(name) if name.starts_with("usr_") => json.parse(json.encode(visit.id(name))).tree()
    :list(items) => :list(items.map(item => hide_users(item, edit visit)))
    else => response
  }
}

fn show_users(snapshot: Tree, edit visit: Restorer<Text, Int>) -> Tree {
  if json.try_decode<IdPlaceholder>(snapshot.json()) is some(user) { return :text(visit.id(user)) }
  match snapshot {
    :list(items) => :list(items.map(item => show_users(item, edit visit)))
    else => snapshot
  }
}

test "an ordinary object that has a placeholder's member among others is restored" {
  response = json.parse(`["usr_81",{"<id>":1,"name":"Ann"}]`).tree()
  scrubbed = Scrubber.scrub(response, hide_users)
  expect scrubbed.table.restore(scrubbed.snapshot, show_users) == response
}

test "in untyped JSON, an ordinary object that's exactly a placeholder's passes for one" {
  scrubbed = Scrubber.scrub(json.parse(`["usr_81",{"<id>":1}]`).tree(), hide_users)
  repeated = Scrubber.scrub(json.parse(`["usr_81","usr_81"]`).tree(), hide_users)
  expect scrubbed.snapshot == repeated.snapshot
  expect scrubbed.table.restore(scrubbed.snapshot, show_users) fails scrub.WrongTable {}
}

// Every object of up to two of these members, which may have the same name.
fn small_objects() -> List<Text> {
  var members = List<Text>()
  for name in ["<id>", "<time>", "number", "name"] {
    for value in ["1", "2", "0", "-1", "1.5", `"1"`, "null", "[1]"] {
      members.push("{json.quote(name)}:{value}")
    }
  }

  pairs = members.flat_map(first => members.map(second => "{first},{second}"))
  ([""] + members + pairs).map(inside => "\{{inside}}")
}

test "JSON is read as a placeholder exactly when it's how that placeholder is written" {
  for object in small_objects() {
    expect json.try_decode<IdPlaceholder>(object)
      == [id(1), id(2)].first_where(it => json.encode(it) == object)
    expect json.try_decode<TimePlaceholder>(object)
      == [time(1), time(2)].first_where(it => json.encode(it) == object)
  }
}

test "any placeholder reads back, however its JSON is spaced" (number: scrub.Number) {
  pair = (id(number), time(number))
  expect json.decode<(IdPlaceholder, TimePlaceholder)>(json.pretty(json.encode(pair))) == pair
}

// A case that holds nothing is written as its name, but a placeholder never is.
expect json.try_decode<IdPlaceholder>(each(`"<id>"`, `["<id>",1]`)) is none
