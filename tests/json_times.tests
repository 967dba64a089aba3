// Checks how the times in JSON text are ranked, and that a number in the wrong unit is refused if
// it would be ranked against a string.
import scrub { TimeUnit, scrub_json }
import ./responses { scrubbed, snapshot_of, unspaced, with_uuids }

test "times rank by their exact instant" {
  text =
    `{"at":[1799229600,"2027-01-06T10:00:00Z",1799229600.000000001,"2027-01-06T04:59:59-05:00"]}`
  expect snapshot_of(text, times: ["at"])
    == `{"at":[{"<time>":2},"<time 2>",{"<time>":3},"<time 1>"]}`
  expect snapshot_of(text.replace(".000000001", ".000001"), times: ["at"], time_unit: :milliseconds)
    == `{"at":[{"<time>":1},"<time 4>",{"<time>":2},"<time 3>"]}`
}

test "a leap second ranks between the seconds on either side of it" {
  text = `{"at":["2017-01-01T00:00:00Z","2016-12-31T23:59:60Z",1483228799.999999999,1483228800]}`
  result = scrubbed(text, times: ["at"])
  expect unspaced(result.snapshot) == `{"at":["<time 3>","<time 2>",{"<time>":1},{"<time>":3}]}`
  expect result.table.timestamps().values()
    == ["1483228799.999999999", "2016-12-31T23:59:60Z", "2017-01-01T00:00:00Z"]
}

test "an object in a member that's listed as a time is searched as usual" {
  text = `{"at":{"by":"@A","at":[null,true,5],"day":"2027-01-06T10:00:00Z","n":5}}`
  expect snapshot_of(text, times: ["at"])
    == `{"at":{"at":[null,true,{"<time>":1}],"by":"<id 1>","day":"2027-01-06T10:00:00Z","n":5}}`
}

test "a listed time that's the all-zero UUID can't be read" {
  expect scrub_json(with_uuids(`{"at":"@Z"}`), times: ["at"]) fails :unreadable_time("at")
}

test "a numeric time is read up to about 1.7e29 seconds either side of 1970" {
  expect snapshot_of(`{"at":[1.7e29,-1.7e29]}`, times: ["at"])
    == `{"at":[{"<time>":2},{"<time>":1}]}`
  too_large = each("1.71e29", "-1.71e29", "1e308")
  expect scrub_json("\{\"at\":{too_large}}", times: ["at"]) fails :unreadable_time("at")
}

// Returns the snapshot, or else the failure's message.
fn answer_for(text: Str, unit: TimeUnit = :seconds) -> Text {
  snapshot_of(text, [], ["created", "paid", "at"], unit, ["debug"]) catch e { "{e}" }
}

fn refusal_at(path: Str) -> Text {
  "the time at {path} is outside the years 0000 to 9999, so the unit may be wrong"
}

test "milliseconds that are read as seconds are refused beside a string" {
  text = `{"paid":1799229600000,"created":"2027-01-06T11:00:00Z"}`
  expect scrub_json(text, times: ["created", "paid"]) fails :time_out_of_range("paid")
  expect answer_for(text) == refusal_at("paid")
  expect answer_for(text, :milliseconds) == `{"created":"<time 2>","paid":{"<time>":1}}`
}

test "beside a string time, a numeric one has to be in the years 0000 to 9999" {
  text = `{"at":["2027-01-06T10:00:00Z",253402300799.999999999,-62167219200]}`
  expect answer_for(text) == `{"at":["<time 2>",{"<time>":3},{"<time>":1}]}`
  expect answer_for(text.replace("253402300799.999999999", "253402300800")) == refusal_at("at[1]")
  expect answer_for(text.replace("-62167219200", "-62167219200.5")) == refusal_at("at[2]")
}

test "a string time that's unlisted or ignored puts no limit on numeric times" {
  text = `{"created":1799229600000000001,"paid":1799229600000000000,"due":"2027-02-01T00:00:00Z"}`
  expect answer_for(text, each(TimeUnit.all))
    == `{"created":{"<time>":2},"due":"2027-02-01T00:00:00Z","paid":{"<time>":1}}`
  expect answer_for(`{"at":1e20,"debug":{"at":"2027-02-01T00:00:00Z"}}`)
    == `{"at":{"<time>":1},"debug":"<ignored>"}`
}

// The first and last instants of those years, their neighbors, and a day in 2027 that's read in the
// right unit and in wrong ones.
table Numeral | seconds: Str             | milliseconds: Str        | is_in_range: Bool {
  far_before  | "-1e20"                  | "-1e23"                  | false
  just_before | "-62167219200.000000001" | "-62167219200000.000001" | false
  first       | "-62167219200"           | "-62167219200000"        | true
  today       | "1799229600"             | "1799229600000"          | true
  last        | "253402300799.999999999" | "253402300799999.999999" | true
  just_after  | "2.534023008e11"         | "253402300800000"        | false
  finer_unit  | "1799229600000"          | "1799229600000000"       | false
  nanoseconds | "1799229600000000000"    | "1799229600000000000"    | false
}

// An offset can take a string outside those years, and it's still read.
table Spelled | json: Str {
  earliest    | `"0000-01-01T00:00:00+23:59"`
  today       | `"2027-01-06T10:00:00Z"`
  latest      | `"9999-12-31T23:59:59-23:59"`
}

type Written = number(Numeral) | string(Spelled)
type Holder = at | unlisted | debug

test "the first numeric time that's out of range is refused, wherever the string time is" (
  fields: List<(Holder, Written)>,
  unit: TimeUnit,
) {
  var members = List<Text>(), out_of_range = List<Text>(), has_string = false
  for i, (holder, written) in fields {
    value = match written {
      :number(number) => if unit == :seconds { number.seconds } else { number.milliseconds }
      :string(string) => string.json
    }

    // The names count down, so the document's order isn't the snapshot's.
    name = "m{fields.size - i}"
    inner = if holder == :debug { "\{\"at\":{value}}" } else { value }
    members.push("\"{name}\":\{\"{holder.name}\":[{inner}]}")
    if holder != :at { continue }
    match written {
      :number(number) => if not number.is_in_range { out_of_range.push("{name}.at[0]") }
      :string(_) => has_string = true
    }
  }

  answer = answer_for("\{{members.join(",")}}", unit)
  if has_string and out_of_range.first() is some(path) {
    expect answer == refusal_at(path)
  } else {
    expect answer.starts_with("\{")
  }
}
