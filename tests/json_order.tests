// Checks the order of members whose names tie. documents/sorting.tests has the finer points.
import ./responses { snapshot_of, with_uuids }

test "an object keyed by UUIDs is sorted by its ordinary data" {
  first = `{"owner":"@A","users":{"@A":{"name":"Ann"},"@B":{"name":"Bo"}}}`
  second = `{"users":{"@A":{"name":"Bo"},"@B":{"name":"Ann"}},"owner":"@B"}`
  expect snapshot_of(each(first, second))
    == `{"owner":"<id 1>","users":{"<id 1>":{"name":"Ann"},"<id 2>":{"name":"Bo"}}}`
  expect snapshot_of(first.replace_first("@A", "@B"))
    == `{"owner":"<id 1>","users":{"<id 2>":{"name":"Ann"},"<id 1>":{"name":"Bo"}}}`
}

test "the all-zero UUID goes before a placeholder that it would tie with" {
  expect snapshot_of(each(`{"@A":1,"@Z":1}`, `{"@Z":1,"@B":1}`))
    == with_uuids(`{"@Z":1,"<id 1>":1}`)
  expect snapshot_of(each(`{"@A":"@B","@B":"@Z"}`, `{"@B":"@Z","@A":"@B"}`))
    == with_uuids(`{"<id 1>":"@Z","<id 2>":"<id 1>"}`)
}

test "members sort by their names' text, then by which UUIDs are all zeros, then by value" {
  expect snapshot_of(`{"@Z/b":1,"@A/a":1}`) == with_uuids(`{"<id 1>/a":1,"@Z/b":1}`)
  expect snapshot_of(`{"@A/@A":1,"@A/@Z":2,"@Z/@A":3,"@Z/@Z":4}`)
    == with_uuids(`{"@Z/@Z":4,"@Z/<id 1>":3,"<id 1>/@Z":2,"<id 1>/<id 1>":1}`)
}
