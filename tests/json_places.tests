// Checks that restoring puts an ignored value in its own place or nowhere.
import scrub { WrongTable }
import ./responses { scrubbed }

fn restored(document: Str, snapshot: Str) -> Text {
  scrubbed(document, ignored: ["ms", "token"]).table.restore(snapshot)
}

test "a snapshot whose ignored values have moved is refused" {
  (document, snapshot) = each(
    (
      `{"9":{"token":"ann"},"10":{"token":"bo"}}`,
      `{"9":{"token":"<ignored>"},"10":{"token":"<ignored>"}}`,
    ),
    (`{"ms":17,"token":"x9"}`, `{"token":"<ignored>","ms":"<ignored>"}`),
    (`[{"ms":1},{}]`, `[{},{"ms":"<ignored>"}]`),
  )
  expect restored(document, snapshot) fails WrongTable {}
}

test "ordinary data can still be edited and moved" {
  expect restored(`{"ms":17,"n":1}`, `{"n":2,"ms":"<ignored>"}`) == `{"n":2,"ms":17}`
}
