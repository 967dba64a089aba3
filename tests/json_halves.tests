// Checks halves of surrogate pairs, which JavaScript writes when it cuts a string inside an emoji.
import scrub { scrub_json }
import ./responses { scrubbed, snapshot_of }

test "halves of surrogate pairs are kept, and sorted by code point" {
  text = `{"\ue000":"\uD83D","\udc00":"\\ud83d\ud83d\ude00\ude00","\ud800":"\ufffd","\ud7ff\ue001":"\ud83d@A"}`
  expect snapshot_of(text)
    == "\{\"\u{d7ff}\u{e001}\":\"\\ud83d<id 1>\",\"\\ud800\":\"\u{fffd}\",\"\\udc00\":\"\\\\ud83d😀\\ude00\",\"\u{e000}\":\"\\ud83d\"}"
}

test "halves of surrogate pairs work in identifiers, and show in tables and paths" {
  result = scrubbed(`{"\ud7ff":["\ud83d","\ud83e","\ufffd","\uD83D"]}`, ["\u{d7ff}"])
  expect result.table.identifiers().values() == [`\ud83d`, `\ud83e`, "\u{fffd}"]
  expect scrub_json(`{"\ud83d":1,"\uD83D":2}`) fails :repeated_name(`\ud83d`)
  expect scrub_json(`["\ud83d",]`) fails :not_json(1, 11)
  expect snapshot_of("\"\u{d7ff}\"") == snapshot_of(`"\ud7ff"`)
}

test "a long name's path may be cut anywhere" {
  name = "n".repeat(each(90..101)) + `\ud83d`
  expect scrub_json("\{\"{name}\":\{\"at\":\"\"}}", times: ["at"]) fails :unreadable_time(_)
}
