// Checks which JSON texts a scrub refuses, and what its failure says.
import scrub { scrub_json }
import ./responses { scrubbed, with_uuids }

test "a scrub's failure says where in the document its fault is" {
  expect scrub_json(`{"log":[{"at":"2027-02-30T00:00:00Z"}]}`, times: [
    "at",
  ]) fails :unreadable_time("log[0].at")
  expect scrub_json(`{"at":"2027-01-06T10:00:00"}`, times: ["at"]) fails :unreadable_time("at")
  expect scrub_json(`{"at":1.0000000001}`, times: ["at"]) fails :time_too_fine("at")
  expect scrub_json(`{"at":[1,[2,"3"]]}`, times: ["at"]) fails :unreadable_time("at[1][1]")
  expect scrub_json(`{"n":1,"n":2}`) fails :repeated_name("n")
  expect scrub_json(`[0,{"n":1,"m":1,"\u006e":1}]`) fails :repeated_name("[1].n")
  expect scrub_json(with_uuids(`{"m":{"@A":1,"@a":2}}`)) fails :names_scrubbed_alike(
    "m.3F2B8C1E-9A4D-4E7B-8C21-5D6F7A8B9C0D"
  )
  expect scrub_json(`{"n":1,}`) fails :not_json(1, 8)
  expect scrub_json("[\n\"é\" 1]") fails :not_json(2, 5)
  expect scrub_json("") fails :not_json(1, 1)
  expect scrub_json("\{}", ids: ["id", "at"], times: ["at"]) fails :listed_twice("at")
}

fn message_for(text: Str) -> Text {
  _ = scrub_json(text, times: ["at"]) catch e { return "{e}" }
  "no failure"
}

test message_for {
  `{"n":1,}`               => "the text stops being JSON at line 1, column 8"
  `{"m":{"n":1,"n":2}}`    => "the member name at m.n is repeated"
  `{"log":[{"at":"now"}]}` => "the time at log[0].at can't be read"
  `{"at":1e-10}`           => "the time at at is finer than a nanosecond"
}

test "100 levels are scrubbed and indented, and more are refused" {
  deepest = "[".repeat(99) + `{"id":7}` + "]".repeat(99)
  expect scrubbed(deepest, ["id"]).snapshot.lines().has("  ".repeat(101) + `"<id>": 1`)
  expect scrub_json("[{deepest}]") fails :too_deep
  expect scrub_json("[".repeat(100_000) + "]".repeat(100_000)) fails :too_deep
}
