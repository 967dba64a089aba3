// Checks which JSON texts a scrub refuses, and what its failure says.
import scrub { scrub_json }
import ./responses { scrubbed, with_uuids }

test "a scrub's failure says where in the document its fault is" {
  expect scrub_json(`{"log":[{"at":"2027-02-30T00:00:00Z"}]}`, times: [
    "at",
  ]) fails :unreadable_time("log[0].at")
  expect scrub_json(`{"at":"2027-01-06T10:00:00"}`, times: ["at"]) fails :unreadable_time("at")
  expect scrub_json(`{"at":1.0000000001}`, times: ["at"]) fails :time_too_fine("at")
  expect scrub_json(`{"at":[1,[2,"3"]]}`, times: ["at"]) fails :unreadable_time("at[1][1]")
  expect scrub_json(`{"n":1,"n":2}`) fails :repeated_name("n")
  expect scrub_json(`[0,{"n":1,"m":1,"\u006e":1}]`) fails :repeated_name("[1].n")
  expect scrub_json(with_uuids(`{"m":{"@A":1,"@a":2}}`)) fails :names_scrubbed_alike(
    "m.3F2B8C1E-9A4D-4E7B-8C21-5D6F7A8B9C0D"
  )
  expect scrub_json(`{"n":1,}`) fails :not_json(1, 8)
  expect scrub_json("[\n\"é\" 1]") fails :not_json(2, 5)
  expect scrub_json("") fails :not_json(1, 1)
  expect scrub_json("\{}", ids: ["id", "at"], times: ["at"]) fails :listed_twice("at")
}

test "a name in two lists is reported before bad syntax, and that before a bad time" {
  expect scrub_json(`{"at":"now",}`, ids: ["at"], times: ["at"]) fails :listed_twice("at")
  expect scrub_json(`{"at":"now",}`, times: ["at"]) fails :not_json(1, 13)
}

test "the fault that's reported is the first in the document's order, and not the snapshot's" {
  text = `{"z":{"at":"now"},"a":{"n":1,"n":2}}`
  expect scrub_json(text, times: ["at"]) fails :unreadable_time("z.at")
}

test "a time that's out of range is reported after any other fault" {
  repeated = `{"at":[1799229600000,"2027-01-06T10:00:00Z"],"n":1,"n":2}`
  expect scrub_json(repeated, times: ["at"]) fails :repeated_name("n")
  unreadable = `{"at":[1799229600000,"2027-01-06T10:00:00Z",1e308]}`
  expect scrub_json(unreadable, times: ["at"]) fails :unreadable_time("at[2]")
}

fn message_for(text: Str) -> Text {
  _ = scrub_json(text, times: ["at"]) catch e { return "{e}" }
  "no failure"
}

test message_for {
  `{"n":1,}`               => "the text stops being JSON at line 1, column 8"
  `{"m":{"n":1,"n":2}}`    => "the member name at m.n is repeated"
  `{"log":[{"at":"now"}]}` => "the time at log[0].at can't be read"
  `{"at":1e-10}`           => "the time at at is finer than a nanosecond"
}

test "the message for names that differ only in a UUID's case gives the second one" {
  expect message_for(with_uuids(`{"m":{"@A":1,"@a":2}}`))
    == with_uuids("the member name at m.@a differs from an earlier one only in a UUID's case")
}

test "the message for a document that's too deep gives the limit" {
  expect message_for("[".repeat(101) + "]".repeat(101))
    == "the document is nested more than 100 levels deep"
}

test "100 levels are scrubbed and indented, and more are refused" {
  deepest = "[".repeat(99) + `{"id":7}` + "]".repeat(99)
  expect scrubbed(deepest, ["id"]).snapshot.lines().has("  ".repeat(101) + `"<id>": 1`)
  expect scrub_json("[{deepest}]") fails :too_deep
  expect scrub_json("[".repeat(100_000) + "]".repeat(100_000)) fails :too_deep
}
