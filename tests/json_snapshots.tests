// Checks how a JSON snapshot is laid out.
import scrub { id, time }
import ./responses { a, b, scrubbed }

test "a response is sorted, indented and scrubbed" {
  result = scrubbed(
    `{"url":"/users/@B/orders/@A","paid":"2027-01-06T10:00:00.5Z","id":"@a","created":"2027-01-06T11:00:00+01:00","total":12.50,"due":"2027-02-01T00:00:00Z"}`,
    ids: ["id"],
    times: ["created", "paid"],
  )
  expect result.snapshot == """
    \{
      "created": "<time 1>",
      "due": "2027-02-01T00:00:00Z",
      "id": "<id 1>",
      "paid": "<time 2>",
      "total": 12.50,
      "url": "/users/<id 2>/orders/<id 1>"
    }
    """
  expect result.table.identifiers().map((key, text) => (key, text))
    == [(id(1), a.upper_ascii()), (id(2), b)]
  expect result.table.timestamps().map((key, text) => (key, text))
    == [(time(1), "2027-01-06T11:00:00+01:00"), (time(2), "2027-01-06T10:00:00.5Z")]
}

test "each member and item has a line, whatever the input's spacing and escapes" {
  expect scrubbed("\t[ [],\{ } ,[true],\r\n\{\"\\u0069d\":7}, \"\\u00e9\\/\\u000a\",-0E+1]", [
    "id",
  ]).snapshot == """
    [
      [],
      \{},
      [
        true
      ],
      \{
        "id": \{
          "<id>": 1
        }
      },
      "é/\\n",
      -0E+1
    ]
    """
}
