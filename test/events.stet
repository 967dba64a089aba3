// The value that the scripts scrub, and its walk.
import scrub { Visitor }

pub data Event<Id: Owned, Time: Owned> { task: Id, at: Time }

pub fn walk<V: Visitor>(
  events: List<Event<V.Id, V.Time>>,
  edit visit: V,
) -> List<Event<V.NewId, V.NewTime>> {
  events.map(event => Event { task: visit.id(event.task), at: visit.time(event.at) })
}
