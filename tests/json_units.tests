// Checks that a numeric time in the wrong unit is refused, if it would be ranked against a string.
import scrub { TimeUnit }
import ./responses { snapshot_of }

// Returns the snapshot, or else the failure's message.
fn answer_for(text: Str, unit: TimeUnit = :seconds) -> Text {
  snapshot_of(text, [], ["created", "paid", "at"], unit, ["debug"]) catch e { "{e}" }
}

fn refusal_at(path: Str) -> Text {
  "the time at {path} is outside the years 0000 to 9999, so the unit may be wrong"
}

test "milliseconds that are read as seconds are refused beside a string" {
  text = `{"paid":1799229600000,"created":"2027-01-06T11:00:00Z"}`
  expect answer_for(text) == refusal_at("paid")
  expect answer_for(text, :milliseconds) == `{"created":"<time 2>","paid":{"<time>":1}}`
}

test "beside a string, a number has to be in the years 0000 to 9999" {
  text = `{"at":["2027-01-06T10:00:00Z",253402300799.999999999,-62167219200]}`
  expect answer_for(text) == `{"at":["<time 2>",{"<time>":3},{"<time>":1}]}`
  expect answer_for(text.replace("253402300799.999999999", "253402300800")) == refusal_at("at[1]")
  expect answer_for(text.replace("-62167219200", "-62167219200.5")) == refusal_at("at[2]")
}

test "a string that's unlisted or ignored puts no limit on the numbers" {
  text = `{"created":1799229600000000001,"paid":1799229600000000000,"due":"2027-02-01T00:00:00Z"}`
  expect answer_for(text, each(TimeUnit.all))
    == `{"created":{"<time>":2},"due":"2027-02-01T00:00:00Z","paid":{"<time>":1}}`
  expect answer_for(`{"at":1e20,"debug":{"at":"2027-02-01T00:00:00Z"}}`)
    == `{"at":{"<time>":1},"debug":"<ignored>"}`
}
