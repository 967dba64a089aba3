import ./names { Roles }
import ./parsing
import ./reading

const a = "3f2b8c1e-9a4d-4e7b-8c21-5d6f7a8b9c0d"
const b = "07bc5e92-1c3a-4f60-b7d4-2e8a91c0f5d3"

expect key_of("/A/{a}").zeroed == "/A/00000000-0000-0000-0000-000000000000"
expect key_of("{uuids.zeros}/{a}/x{uuids.zeros}/{uuids.zeros}").unset == [0, 2]
expect key_of(a) == whole_identifier_key

fn sorted_names(object: Str) -> List<Text> {
  document = parsing.parse(object, parsing.max_depth)
  value = reading.read_document(document.root(), Roles.new(["id"], ["at"], ["ms"]), :seconds)
  :object(members) = value else panic("it's an object")
  members.map(member => copy member.name.text)
}

test "names are sorted by code point, with each UUID as all zeros" {
  expect sorted_names(`{"😀":0,"\uffff":0,"a":0,"\n":0,"Z":0,"":0}`)
    == ["", "\n", "Z", "a", "\u{ffff}", "😀"]
  expect sorted_names("\{\"1\":0,\"{b}/y\":0,\"{a}/x\":0,\"0\":0}") == ["0", "{a}/x", "{b}/y", "1"]
}

fn keyed(first: Str, second: Str) -> Text { "\{\"{a}\":{first},\"{b}\":{second}}" }

test "members that tie are sorted by the ordinary data in their values" {
  ascending: List<Text> = [
    "false",
    "null",
    "1",
    "1.0",
    "10",
    "9",
    "\"{a}/x\"",
    "\"{b}/y\"",
    "[]",
    "[1]",
    "[1,1]",
    "[2]",
    "\{}",
    `{"at":9}`,
    `{"at":"1970-01-01T00:00:00Z"}`,
    `{"id":9}`,
    `{"n":1,"id":9}`,
    `{"id":1,"n":2}`,
    "\{\"id\":\"/{a}\"}",
    `{"id":"1"}`,
    "\{\"id\":\"{a}\",\"n\":1}",
    `{"id":"1","n":2}`,
    "\{\"id\":\"order-{a}\"}",
    "\{\"id\":\"user-{b}\"}",
    `{"ms":9,"n":1}`,
    `{"ms":1,"n":2}`,
  ]
  for i, later in ascending {
    for earlier in ascending[..i] {
      expect sorted_names(keyed(earlier, later)) == [a, b]
      expect sorted_names(keyed(later, earlier)) == [b, a]
    }
  }
}

test "members that differ only in identifiers, times and ignored values keep their given order" {
  for (x, y) in [(`{"id":1}`, `{"id":2}`), (`{"at":1}`, `{"at":2}`), (`{"ms":1}`, `{"ms":[]}`)] {
    expect sorted_names(keyed(x, y)) == [a, b] and sorted_names(keyed(y, x)) == [a, b]
  }

  expect sorted_names(keyed("\"{a}\"", "\"{b}\"")) == [a, b]
}
