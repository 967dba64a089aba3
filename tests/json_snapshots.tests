import scrub { id, scrub_json, time }
import ./responses { a, b, scrubbed, snapshot_of, with_uuids }

test "a response is sorted, indented and scrubbed" {
  result = scrubbed(
    `{"url":"/users/@B/orders/@A","paid":"2027-01-06T10:00:00.5Z","id":"@a","created":"2027-01-06T11:00:00+01:00","total":12.50,"due":"2027-02-01T00:00:00Z"}`,
    ids: ["id"],
    times: ["created", "paid"],
  )
  expect result.snapshot == """
    \{
      "created": "<time 1>",
      "due": "2027-02-01T00:00:00Z",
      "id": "<id 1>",
      "paid": "<time 2>",
      "total": 12.50,
      "url": "/users/<id 2>/orders/<id 1>"
    }
    """
  expect result.table.identifiers().map((key, text) => (key, text))
    == [(id(1), a.upper_ascii()), (id(2), b)]
  expect result.table.timestamps().map((key, text) => (key, text))
    == [(time(1), "2027-01-06T11:00:00+01:00"), (time(2), "2027-01-06T10:00:00.5Z")]
}

test "each member and item has a line, whatever the input's spacing and escapes" {
  expect scrubbed("\t[ [],\{ } ,[true],\r\n\{\"\\u0069d\":7}, \"\\u00e9\\/\\u000a\",-0E+1]", [
    "id",
  ]).snapshot == """
    [
      [],
      \{},
      [
        true
      ],
      \{
        "id": \{
          "<id>": 1
        }
      },
      "é/\\n",
      -0E+1
    ]
    """
}

test "identifiers are equal when their text is, and only a UUID's case is ignored" {
  expect snapshot_of(`{"refs":["7",8,null,["ab","AB"],{"n":8,"id":8}],"id":7,"ID":7}`, [
    "id", "refs",
  ])
    == `{"ID":7,"id":{"<id>":1},"refs":["<id 1>",{"<id>":2},null,["<id 3>","<id 4>"],{"id":{"<id>":2},"n":8}]}`
  expect snapshot_of(`{"id":["o-@A","o-@a","@A","@a",7,7.0,"",false]}`, ["id", "id"])
    == `{"id":["o-<id 1>","o-<id 1>","<id 1>","<id 1>",{"<id>":2},{"<id>":3},"",false]}`
  expect snapshot_of(`{"id":["o@A","o@a"]}`, ["id"]) == `{"id":["<id 1>","<id 2>"]}`
}

test "times rank by their exact instant" {
  text =
    `{"at":[1799229600,"2027-01-06T10:00:00Z",1799229600.000000001,"2027-01-06T04:59:59-05:00"]}`
  expect snapshot_of(text, times: ["at"])
    == `{"at":[{"<time>":2},"<time 2>",{"<time>":3},"<time 1>"]}`
  expect snapshot_of(text.replace(".000000001", ".000001"), times: ["at"], time_unit: :milliseconds)
    == `{"at":[{"<time>":1},"<time 4>",{"<time>":2},"<time 3>"]}`
}

test "a numeric time is read up to about 1.7e29 seconds either side of 1970" {
  expect snapshot_of(`{"at":[1.7e29,-1.7e29]}`, times: ["at"])
    == `{"at":[{"<time>":2},{"<time>":1}]}`
  too_large = each("1.71e29", "-1.71e29", "1e308")
  expect scrub_json("\{\"at\":{too_large}}", times: ["at"]) fails :unreadable_time("at")
}

test "an object keyed by UUIDs is sorted by its ordinary data" {
  first = `{"owner":"@A","users":{"@A":{"name":"Ann"},"@B":{"name":"Bo"}}}`
  second = `{"users":{"@A":{"name":"Bo"},"@B":{"name":"Ann"}},"owner":"@B"}`
  expect snapshot_of(each(first, second))
    == `{"owner":"<id 1>","users":{"<id 1>":{"name":"Ann"},"<id 2>":{"name":"Bo"}}}`
  expect snapshot_of(first.replace_first("@A", "@B"))
    == `{"owner":"<id 1>","users":{"<id 2>":{"name":"Ann"},"<id 1>":{"name":"Bo"}}}`
}

test "a UUID is replaced wherever no letter or digit touches it" {
  expect snapshot_of(`["@A.pdf","x@A","@A0","user_@a,@B","<b>1 < 2</b>"]`)
    == with_uuids(`["<id 1>.pdf","x@A","@A0","user_<id 1>,<id 2>","<b>1 < 2</b>"]`)
  expect snapshot_of(`"\n@A\u0041 \u0033f2b8c1e-9a4d-4e7b-8c21-5d6f7a8b9c0d\n@A"`)
    == with_uuids(`"\n@AA <id 1>\n<id 1>"`)
}

test "ordinary text and objects never pass for placeholders" {
  texts = [`{"id":"@A","x":"@A"}`, `{"id":"@A","x":"<id 1>"}`, `{"id":7}`, `{"id":{"<id>":1}}`]
  snapshots = texts.map(text => snapshot_of(text, ["id"]))
  expect snapshots == [
    `{"id":"<id 1>","x":"<id 1>"}`,
    `{"id":"<id 1>","x":"<!id 1>"}`,
    `{"id":{"<id>":1}}`,
    `{"id":{"<!id>":1}}`,
  ]
  for snapshot in snapshots { expect snapshot_of(snapshot, ["id"]) != snapshot }
  expect snapshot_of(`{"<id 1>":{"<!time>":2},"@A":"<id @A>"}`)
    == `{"<id 1>":"<id <id 1>>","<!id 1>":{"<!!time>":2}}`
}

test "what only resembles a placeholder stays" {
  text = each(`"<id>"`, `{"<id>":"1"}`, `{"<id>":1,"name":"Ann"}`, `{"<time>":[1]}`, "null", "1.0")
  expect snapshot_of(text) == text
}

test "a fault says where it is" {
  expect scrub_json(`{"log":[{"at":"2027-02-30T00:00:00Z"}]}`, times: [
    "at",
  ]) fails :unreadable_time("log[0].at")
  expect scrub_json(`{"at":"2027-01-06T10:00:00"}`, times: ["at"]) fails :unreadable_time("at")
  expect scrub_json(`{"at":1.0000000001}`, times: ["at"]) fails :time_too_fine("at")
  expect scrub_json(`{"at":[1,[2,"3"]]}`, times: ["at"]) fails :unreadable_time("at[1][1]")
  expect scrub_json(`{"n":1,"n":2}`) fails :repeated_name("n")
  expect scrub_json(`[0,{"n":1,"m":1,"\u006e":1}]`) fails :repeated_name("[1].n")
  expect scrub_json(with_uuids(`{"m":{"@A":1,"@a":2}}`)) fails :names_scrubbed_alike(
    "m.3F2B8C1E-9A4D-4E7B-8C21-5D6F7A8B9C0D"
  )
  expect scrub_json(`{"n":1,}`) fails :not_json(1, 8)
  expect scrub_json("[\n\"é\" 1]") fails :not_json(2, 5)
  expect scrub_json("") fails :not_json(1, 1)
  expect scrub_json("\{}", ids: ["id", "at"], times: ["at"]) fails :listed_twice("at")
}

fn message_for(text: Str) -> Text {
  _ = scrub_json(text, times: ["at"]) catch e { return "{e}" }
  "no failure"
}

test message_for {
  `{"n":1,}`               => "the text stops being JSON at line 1, column 8"
  `{"m":{"n":1,"n":2}}`    => "the member name at m.n is repeated"
  `{"log":[{"at":"now"}]}` => "the time at log[0].at can't be read"
  `{"at":1e-10}`           => "the time at at is finer than a nanosecond"
}

test "100 levels are scrubbed and indented, and more are refused" {
  deepest = "[".repeat(99) + `{"id":7}` + "]".repeat(99)
  expect scrubbed(deepest, ["id"]).snapshot.lines().has("  ".repeat(101) + `"<id>": 1`)
  expect scrub_json("[{deepest}]") fails :too_deep
  expect scrub_json("[".repeat(100_000) + "]".repeat(100_000)) fails :too_deep
}

// JavaScript writes half of a surrogate pair when it cuts a string inside an emoji.
test "halves of surrogate pairs are kept, and sorted by code point" {
  text = `{"\ue000":"\uD83D","\udc00":"\\ud83d\ud83d\ude00\ude00","\ud800":"\ufffd","\ud7ff\ue001":"\ud83d@A"}`
  expect snapshot_of(text)
    == "\{\"\u{d7ff}\u{e001}\":\"\\ud83d<id 1>\",\"\\ud800\":\"\u{fffd}\",\"\\udc00\":\"\\\\ud83d😀\\ude00\",\"\u{e000}\":\"\\ud83d\"}"
}

test "halves of surrogate pairs work in identifiers, and show in tables and paths" {
  result = scrubbed(`{"\ud7ff":["\ud83d","\ud83e","\ufffd","\uD83D"]}`, ["\u{d7ff}"])
  expect result.table.identifiers().values() == [`\ud83d`, `\ud83e`, "\u{fffd}"]
  expect scrub_json(`{"\ud83d":1,"\uD83D":2}`) fails :repeated_name(`\ud83d`)
  expect scrub_json(`["\ud83d",]`) fails :not_json(1, 11)
  expect snapshot_of("\"\u{d7ff}\"") == snapshot_of(`"\ud7ff"`)
}

test "a long name's path may be cut anywhere" {
  name = "n".repeat(each(90..101)) + `\ud83d`
  expect scrub_json("\{\"{name}\":\{\"at\":\"\"}}", times: ["at"]) fails :unreadable_time(_)
}
