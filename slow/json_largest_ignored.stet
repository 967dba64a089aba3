// Ignores a value that fills the largest document, and refuses one that's a byte longer. It needs
// several GiB of memory, so run it by hand:
// `stet build slow/json_largest_ignored.stet -o tmp/largest`.
import json
import scrub { scrub_json }

fn document_of(size: Int) -> Text { "\{\"debug\":\"{"x".repeat(size - `{"debug":""}`.size)}\"}" }

fn main() {
  largest = document_of(json.max_size)
  scrubbed = scrub_json(largest, ignored: ["debug"])
  if scrubbed.snapshot != "\{\n  \"debug\": \"<ignored>\"\n}" { panic("it wasn't ignored") }
  if scrubbed.table.restore(scrubbed.snapshot) != largest { panic("it wasn't restored") }
  Console.print("restored a document of {largest.size.with_commas()} bytes")

  _ = scrub_json(document_of(json.max_size + 1), ignored: ["debug"]) catch :too_large { return }
  panic("a document that's too large was accepted")
}
