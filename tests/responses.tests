// Helpers for the tests of JSON text.
import json
import scrub { ScrubbedJson, TimeUnit, scrub_json }

pub const a = "3f2b8c1e-9a4d-4e7b-8c21-5d6f7a8b9c0d"
pub const b = "07bc5e92-1c3a-4f60-b7d4-2e8a91c0f5d3"
pub const zeros = "00000000-0000-0000-0000-000000000000"

// @A and @B stand for two UUIDs, @a for the first in upper case, and @Z for the all-zero one.
pub fn with_uuids(text: Str) -> Text {
  text.replace("@A", a).replace("@a", a.upper_ascii()).replace("@B", b).replace("@Z", zeros)
}

// Every document that's scrubbed is also restored, from its snapshot with and without spacing.
pub fn scrubbed(
  text: Str,
  ids: [Text] = [],
  times: [Text] = [],
  time_unit: TimeUnit = :seconds,
  ignored: [Text] = [],
) -> ScrubbedJson {
  document = with_uuids(text)
  result = scrub_json(document, ids, times, time_unit, ignored)
  for snapshot in [result.snapshot, unspaced(result.snapshot)] {
    expect is_same_value(result.table.restore(snapshot), document)
  }

  result
}

// `json.equals` keeps numbers' spellings apart, but only `normalize` takes halves of surrogate
// pairs.
fn is_same_value(x: Str, y: Str) -> Bool {
  json.normalize(x) == json.normalize(y) and (json.has_lone_surrogate(x) or json.equals(x, y))
}

// Returns the snapshot without its spacing.
pub fn snapshot_of(
  text: Str,
  ids: [Text] = [],
  times: [Text] = [],
  time_unit: TimeUnit = :seconds,
  ignored: [Text] = [],
) -> Text {
  unspaced(scrubbed(text, ids, times, time_unit, ignored).snapshot)
}

pub fn unspaced(text: Str) -> Text {
  (json.RawJson.read_json(text) else panic("it's JSON")).json()
}
