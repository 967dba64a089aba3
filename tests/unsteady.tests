// A walk runs twice, and numbers are handed out by position. So a walk that strays on its second
// run would get numbers that belong to other fields, and has to be refused.
import scrub { Fields, IdPlaceholder, Scrubber, TimePlaceholder, id, time }

data Task { name: Text, due: Int }

// The first run's placeholders don't have the times' order, so it visits the names in another one.
fn walk_names_by_due_time(
  tasks: List<Task>,
  edit visit: Scrubber<Text, Int>,
) -> List<IdPlaceholder> {
  dated = tasks.map(task => (visit.time(task.due), task.name))
  dated.sorted_by(pair => pair.0).map(pair => visit.id(pair.1))
}

test "a walk that sorts its identifiers by time placeholders is refused" {
  // Unchecked, this would give "a", "a" and "b" the placeholders 1, 2 and 2.
  tasks: List<Task> = [
    Task { name: "b", due: 3 },
    Task { name: "a", due: 1 },
    Task { name: "a", due: 2 },
  ]
  expect Scrubber.scrub(tasks, walk_names_by_due_time) fails :unsteady_walk
}

data Job { owner: Text, queued_at: Int }

fn walk_first_job_of_each_owner(
  jobs: List<Job>,
  edit visit: Scrubber<Text, Int>,
) -> List<TimePlaceholder> {
  var owners = Set<IdPlaceholder>(), times = List<TimePlaceholder>()
  for job in jobs {
    owner = visit.id(job.owner)
    if not owners.has(owner) { times.push(visit.time(job.queued_at)) }
    owners.add(owner)
  }

  times
}

test "a walk that chooses its fields by their placeholders is refused" {
  jobs: List<Job> = [Job { owner: "a", queued_at: 2 }, Job { owner: "a", queued_at: 1 }]
  expect Scrubber.scrub(jobs, walk_first_job_of_each_owner) fails :unsteady_walk
  expect "{scrub.ScrubError.unsteady_walk}"
    == "the walk didn't visit the fields that were listed, by you or by its first run"
}

data Runs { first: Fields<Text, Int>, second: Fields<Text, Int> }

// Visits whatever it's told to on each run. It tells them apart by visiting one identifier twice,
// since only the second run gives those the same placeholder.
fn walk_as_told(
  runs: Runs,
  edit visit: Scrubber<Text, Int>,
) -> (List<IdPlaceholder>, List<TimePlaceholder>) {
  fields = if visit.id("probe") == visit.id("probe") { runs.second } else { runs.first }
  (fields.ids.map(name => visit.id(name)), fields.times.map(at => visit.time(at)))
}

// Every list of up to three of these items, so two lists may differ in size, contents or order.
fn short_lists<T: Copy + Owned>(items: [T]) -> List<List<T>> {
  var lists: List<List<T>> = [[]]
  for a in items {
    lists.push([a])
    for b in items {
      lists.push([a, b])
      for c in items { lists.push([a, b, c]) }
    }
  }

  lists
}

fn expect_refused_if_runs_differ(runs: Runs) {
  if runs.first == runs.second {
    expect Scrubber.scrub(runs, walk_as_told) succeeds
  } else {
    expect Scrubber.scrub(runs, walk_as_told) fails :unsteady_walk
  }
}

test "a second run with other, reordered, more or fewer identifiers is refused" {
  lists = short_lists<Text>(["a", "b", "c"])
  for first in lists {
    for second in lists {
      expect_refused_if_runs_differ(Runs {
        first: Fields { ids: first, times: [2, 1] },
        second: Fields { ids: second, times: [2, 1] },
      })
    }
  }
}

test "a second run with other, reordered, more or fewer times is refused" {
  lists = short_lists<Int>([10, 20, 30])
  for first in lists {
    for second in lists {
      expect_refused_if_runs_differ(Runs {
        first: Fields { ids: ["a", "b"], times: first },
        second: Fields { ids: ["a", "b"], times: second },
      })
    }
  }
}

test "the runs are compared by the user's keys, and the table keeps the second run's spellings" {
  first = Fields<Text, Int> { ids: ["a", "b"], times: [2000, 1000] }
  respelled = Fields<Text, Int> { ids: ["A", "B"], times: [2999, 1999] }
  scrubbed = scrub_loosely(Runs { first, second: respelled })
  expect scrubbed.snapshot == ([id(2), id(3)], [time(2), time(1)])
  expect scrubbed.table.identifiers().values() == ["probe", "A", "B"]
  expect scrubbed.table.timestamps().values() == [1999, 2999]

  strayed = each(Fields { ..first, ids: ["B", "A"] }, Fields { ..first, times: [1999, 2999] })
  expect scrub_loosely(Runs { first, second: strayed }) fails :unsteady_walk
}

fn scrub_loosely(
  runs: Runs,
) -> scrub.Scrubbed<Text, Int, (List<IdPlaceholder>, List<TimePlaceholder>)> {
  Scrubber.scrub_by(runs, walk_as_told, name => name.lower_ascii(), ms => ms / 1000)
}

test "a NaN that only the second run visits is refused" {
  expect Scrubber<Text, F64>.scrub(0.0 / 0.0, (late, edit visit) => {
    visit.time(if visit.id("probe") == visit.id("probe") { late } else { 1.0 })
  }) fails :unsteady_walk
}
