// Checks which JSON documents share a snapshot. Each test draws a template, has two runs write it,
// and works out from the template alone whether they differ in a way that matters.
import ./responses { scrubbed }
import ./runs { Changes, Mapping, first_run, second_run }
import ./templates { DebugMembers, Pick, Template, draw, mask }

// Debug members are ignored if they're unpredictable.
fn snapshot_of(document: Str, debug: DebugMembers) -> Text {
  ignored: List<Text> = if debug == :unpredictable { ["debug"] } else { [] }
  scrubbed(document, ["id"], ["at"], ignored: ignored).snapshot
}

fn keeps_snapshot(template: Template, debug: DebugMembers, changes: Changes) -> Bool {
  snapshot_of(first_run(template), debug) == snapshot_of(second_run(template, changes), debug)
}

fn is_one_to_one(mapping: Mapping, picks: [Pick]) -> Bool {
  picks.all(a => picks.all(b => (a == b) == (mapping[a] == mapping[b])))
}

fn keeps_order(mapping: Mapping, picks: [Pick]) -> Bool {
  picks.all(a => picks.all(b => (a < b) == (mapping[a] < mapping[b])))
}

const with_and_without_debug = [DebugMembers.absent, :unpredictable]

test "renaming, respelling and reordering members never change a snapshot" (seed: u64) {
  for debug in with_and_without_debug {
    expect keeps_snapshot(draw(seed, debug), debug, Changes {
      uuids: [2, 0, 1],
      serials: [1, 0, 2],
    })
  }
}

test "merging two identifiers changes a snapshot" (seed: u64, uuids: Mapping, serials: Mapping) {
  for debug in with_and_without_debug {
    template = draw(seed, debug)
    picks = template.picks()
    merges_none = is_one_to_one(uuids, picks.uuids)
      and is_one_to_one(serials, picks.string_serials + picks.numeric_serials)
    expect keeps_snapshot(template, debug, Changes { uuids, serials }) == merges_none
  }
}

test "leaving an identifier unset changes a snapshot" (seed: u64, unset: Pick) {
  template = draw(seed, :absent)
  picks = template.picks()
  is_in_a_string = picks.uuids.has(unset) or picks.string_serials.has(unset)
  expect keeps_snapshot(template, :absent, Changes { unset }) == not is_in_a_string
}

test "a retiming changes a snapshot unless it keeps order and ties" (seed: u64, times: Mapping) {
  for debug in with_and_without_debug {
    template = draw(seed, debug)
    picks = template.picks().times
    is_harmless = keeps_order(times, picks) and is_one_to_one(times, picks)
    expect keeps_snapshot(template, debug, Changes { times }) == is_harmless
  }
}

test "ignoring a member shows all that masking it by hand would" (seed: u64) {
  ignored = snapshot_of(first_run(draw(seed, :unpredictable)), :unpredictable)
  masked = snapshot_of(first_run(draw(seed, :masked)), :masked)
  escaped = masked.replace("<!ignored>", "<!!ignored>").replace("<ignored>", "<!ignored>")
  expect ignored == escaped.replace(mask, "<ignored>")
}
