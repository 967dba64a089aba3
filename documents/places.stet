// Keeps each ignored value under the member names and array positions that lead to it. They're in a
// tree, since a whole path for each would repeat a long name for every value below it.

// The ignored values at or below one place in a snapshot, as JSON text. It lists just the items and
// members that have any, in the snapshot's order and by the snapshot's names.
pub type Place =
  | empty
  | value(original: Text)
  | items(List<Branch<Int>>)
  | members(List<Branch<Text>>)

pub data Branch<Step: Owned> { step: Step, place: Place }

const empty = Place.empty

// The branches of one array or object that are still to be followed.
pub type Branches<Step: Owned> { rest: [Branch<Step>] }

pub fn Place.by_position(self) -> Branches<Int> {
  if self is :items(rest) { Branches { rest } } else { Branches { rest: [] } }
}

pub fn Place.by_name(self) -> Branches<Text> {
  if self is :members(rest) { Branches { rest } } else { Branches { rest: [] } }
}

// Follows the next branch if it has this step. Otherwise no ignored value belongs there, or not
// yet.
pub fn Branches.follow(edit self, is_step: fn(Step) -> Bool) -> read Place {
  next = @rest.first() else return empty
  if not is_step(next.step) { return empty }
  @rest = @rest[1..]
  next.place
}
