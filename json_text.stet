// Scrubs JSON text, with no type or walk from the user. The details are in documents/.
part of scrub

pub type JsonError = parsing.JsonError
pub type TimeUnit = instants.TimeUnit

pub data ScrubbedJson { snapshot: Text, table: JsonTable }

// What a JSON snapshot's placeholders replaced.
pub type JsonTable { fields: Table<values.Spelling, values.Time>, ignored: ignoring.IgnoredValues }

// Returns the document's snapshot, as sorted and indented JSON text, and its table. It replaces the
// strings and numbers in the members that `ids` and `times` name, and every UUID elsewhere. In a
// listed identifier that contains a UUID, it replaces just the UUID. An empty string and the
// all-zero UUID aren't identifiers, so they stay.
//
// A time is an RFC 3339 string, or a number of `time_unit` since 1970. The whole value of a member
// that `ignored` names is shown as "<ignored>".
pub fn scrub_json(
  text: Str,
  ids: [Text] = [],
  times: [Text] = [],
  time_unit: TimeUnit = :seconds,
  ignored: [Text] = [],
) -> ScrubbedJson fails JsonError {
  roles = names.Roles.new(ids, times, ignored)
  parsed = parsing.parse(text, parsing.max_depth)
  document = reading.read_document(parsed.root(), roles, time_unit)
  scrubbed = Scrubber<values.Spelling, values.Time>.scrub_by(
    document,
    (value, edit visit) => snapshots.write(value, edit visit, ignoring.Collector.new(ignored)),
    spelling => identifiers.key_of(spelling.text),
    field => field.instant,
  ) catch _ {
    panic("the walk is steady, and an instant is never a NaN")
  }

  // Indenting can grow a document past what the parser takes, and then it couldn't be restored.
  if scrubbed.snapshot.text.size > json.max_size { fail JsonError.too_large }

  ScrubbedJson {
    snapshot: halves.show(scrubbed.snapshot.text),
    table: JsonTable { fields: take scrubbed.table, ignored: take scrubbed.snapshot.ignored },
  }
}

// Returns what each identifier's placeholder stands for, from <id 1> up, as it was first spelled.
pub fn JsonTable.identifiers(self) -> Map<IdPlaceholder, Text> {
  Map.of(@fields.identifiers().entry_list(), entry => (entry.key, halves.show(entry.value.text)))
}

// Returns what each time's placeholder stands for, from <time 1> up, as it was first spelled.
pub fn JsonTable.timestamps(self) -> Map<TimePlaceholder, Text> {
  Map.of(@fields.timestamps().entry_list(), entry => (entry.key, entry.value.spelling.text))
}

// Returns the document that was scrubbed, with no spacing and with its members in the snapshot's
// order. The snapshot may have been reindented, but its ignored values can't have moved.
pub fn JsonTable.restore(self, snapshot: Str) -> Text fails WrongTable | JsonError {
  parsed = parsing.parse(snapshot, parsing.max_depth + 1)
  halves.show(
    @fields.restore(
      parsed.root(),
      (root, edit visit) => originals.write(root, edit visit, @ignored.cursor()),
    )
  )
}
