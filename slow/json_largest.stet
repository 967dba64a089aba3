// Scrubs a document whose snapshot is just under 1 GiB, and one whose snapshot is just over. It
// needs several GiB of memory, so run it by hand:
// `stet build slow/json_largest.stet -o tmp/largest`.
import json
import scrub { scrub_json }

// At this depth, each zero takes 203 bytes of the snapshot.
fn deep_zeros(count: Int) -> Text { "[".repeat(100) + "0,".repeat(count) + "0" + "]".repeat(100) }

fn main() {
  largest = deep_zeros(json.max_size / 203 - 200)
  scrubbed = scrub_json(largest)
  if scrubbed.table.restore(scrubbed.snapshot) != largest { panic("it wasn't restored") }
  Console.print("restored a snapshot of {scrubbed.snapshot.size.with_commas()} bytes")

  _ = scrub_json(deep_zeros(json.max_size / 203)) catch :too_large { return }
  panic("a snapshot that can't be restored was returned")
}
