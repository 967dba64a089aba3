// A value for the other tests to scrub: the event history of a workflow.
import scrub { Visitor }

pub type Event<Id: Owned, Time: Owned> =
  | started(Id, Time)
  | spawned(Id, Id)
  | woke(Time)
  | noted(Text)

pub fn walk<V: Visitor>(
  events: List<Event<V.Id, V.Time>>,
  edit visit: V,
) -> List<Event<V.NewId, V.NewTime>> {
  events.map(event => match event {
    :started(task, at) => :started(visit.id(task), visit.time(at))
    :spawned(parent, child) => :spawned(visit.id(parent), visit.id(child))
    :woke(at) => :woke(visit.time(at))
    :noted(note) => :noted(note)
  })
}
