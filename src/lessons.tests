fn Collection.write(edit self, author: SchoolId, number: Size, lesson: Str) -> Frozen<Change> {
  change = Frozen.of(@draft(ChangeId { author, number }, lesson, 1))
  @add(change)
  change
}

test "edits that cross are both kept, until someone who has both edits again" {
  var gulu = Collection.new(), lira = Collection.new()
  first = gulu.write(0, 1, "maps")
  second = lira.write(1, 1, "maps")
  gulu.add(second)
  expect gulu.versions("maps") == [first.id, second.id]

  merged = gulu.write(0, 2, "maps")
  lira.add(merged)
  expect lira.versions("maps") == [merged.id]

  lira.add(first)  // This comes late, and doesn't bring the old version back.
  expect lira.versions("maps") == [merged.id]
  expect lira.has(first.id) and not lira.is_current(first)
}

type Three = Int where 0 <= it < 3
type Topic = maps | verbs
type Step = write(Three, Topic) | pass(from: Three, to: Three, which: u8)

// The model keeps, for each change, the full set of changes that it descends from.
test "a lesson shows just the versions that no change here descends from" (steps: List<Step>) {
  var schools = List.filled(3, Collection.new())
  var ancestors = Map<ChangeId, Set<ChangeId>>()
  for at, step in steps {
    match step {
      :write(author, topic) => {
        var seen = Set<ChangeId>()
        for id, change in schools[author].changes {
          if change.lesson != topic.name { continue }
          seen.add(id)
          seen.add_all(ancestors[id])
        }

        ancestors[schools[author].write(author, at + 1, topic.name).id] = seen
      }
      :pass(from, to, which) => {
        held = schools[from].changes.values()
        if held.size > 0 { schools[to].add(held[Int(which) % held.size]) }
      }
    }

    for school in schools {
      for topic in Topic.all {
        held = school.changes.keys().filter(id => school.changes[id].lesson == topic.name)
        latest = held.filter(id => not held.any(other => ancestors[other].has(id)))
        expect school.versions(topic.name) == latest.sorted_by(id => (id.author, id.number))
      }
    }
  }
}
