// The shared lesson collection. Changes may arrive in any order and any number of times, and the
// lessons come out the same.

// A school's position in the list of schools.
pub type SchoolId = Size

// Each school numbers its own changes from 1.
pub data ChangeId { author: SchoolId, number: Size }

pub const max_parts = 1000

pub type PartCount = Int where 1 <= it <= max_parts

// A whole new version of one lesson, so it's of use without the changes that came before it.
pub data Change {
  id: ChangeId,
  lesson: Text,
  size: Size,  // The bytes that it takes on a stick.
  part_count: PartCount,
  is_urgent: Bool,  // Its author's mark, which later versions don't inherit.
  // Each author's last change to the lesson, up to and with this one.
  history: Map<SchoolId, Size>,
}

// Whether this is `other`, or a later version that descends from it. Both are of the same lesson.
fn Change.includes(self, other: Change) -> Bool {
  @history.get(other.id.author) is some(last) and last >= other.id.number
}

// Whether this is of the same lesson as `other`, and is it or descends from it.
pub spec fn Change.covers(self, other: Change) -> Bool {
  @lesson == other.lesson
    and @history.get(other.id.author) is some(last)
    and last >= other.id.number
}

// Whether two changes' histories make sense together. Each has its own change, a later version has
// all of an earlier one's, and they don't both descend from each other.
pub spec fn Change.agrees_with(self, other: Change) -> Bool {
  @covers(self)
    and if @covers(other) {
      reaches(@history, other.history) and (@id == other.id or not other.covers(self))
    }
}

// Whether `history` goes at least as far as `earlier` for every author.
pub spec fn reaches(history: Map<SchoolId, Size>, earlier: Map<SchoolId, Size>) -> Bool {
  every author, number in earlier { history.get(author) is some(last) and last >= number }
}

pub type Collection {
  pub readonly changes: Map<ChangeId, Frozen<Change>>,
  // The changes that no other includes. A lesson has several after edits that crossed in the post.
  current: Map<Text, List<Frozen<Change>>>,
}
  claim every id, change in @changes { change.id == id }

  // A lesson shows only changes that are here, and none that another of them has replaced.
  claim every lesson, versions in @current {
    versions.all_distinct(version => version.id)
      and every version in versions { version.lesson == lesson and @holds(version) }
  }
  claim every _, versions in @current {
    every version in versions {
      every other in versions { version.id == other.id or not version.covers(other) }
    }
  }

  // Every change is shown, or else a later version is.
  claim if @is_consistent() {
    every _, change in @changes {
      @current.get(change.lesson) is some(versions)
        and any version in versions { version.covers(change) }
    }
  }

// Network proves that this is true at every school.
pub spec fn Collection.is_consistent(self) -> Bool {
  every _, change in @changes {
    every _, other in @changes { change.agrees_with(other) }
  }
}

// Whether the change is here, and no other that's here descends from it. This doesn't depend on the
// order in which they came.
pub spec fn Collection.is_latest(self, id: ChangeId) -> Bool {
  @changes.get(id) is some(change)
    and every _, other in @changes { other.id == id or not other.covers(change) }
}

pub fn Collection.new() -> Collection { Collection { changes: Map(), current: Map() } }

pub fn Collection.has(self, id: ChangeId) -> Bool { @changes.has(id) }

// Whether this very change is here, with the same lesson, size, mark and history.
pub spec fn Collection.holds(self, change: Frozen<Change>) -> Bool {
  @changes.get(change.id) is some(saved) and identical(saved, change)
}

// Whether the change is here, or a later version that descends from it.
pub spec fn Collection.knows_of(self, change: Change) -> Bool {
  any _, held in @changes { held.covers(change) }
}

// Whether every change in `earlier` is still here, unaltered and in the order it was saved.
pub spec fn Collection.keeps(self, earlier: Collection) -> Bool {
  earlier.changes.keys().is_prefix_of(@changes.keys())
    and every _, change in earlier.changes { @holds(change) }
}

pub fn Collection.add(edit self, change: Frozen<Change>) {
  claim every id: ChangeId { @has(id) == (id == change.id or (old self).has(id)) }
  claim if (old self).has(change.id) { identical(self, old self) } else { @holds(change) }
  claim @keeps(old self)

  if @has(change.id) { return }
  @changes[change.id] = change
  edit versions = @current.get_or_insert(change.lesson, [])
  if versions.any(version => version.includes(change)) { return }
  versions.retain(version => not change.includes(version))
  versions.push(change)
}

// Whether the change's history has the change itself, and for the other authors, just what's in the
// histories of the lesson's versions here.
pub spec fn Collection.leads_to(self, change: Change) -> Bool {
  change.history.get(change.id.author) == change.id.number
    and (every author, number in change.history {
      author == change.id.author or any _, held in @changes {
        held.lesson == change.lesson and held.history.get(author) == number
      }
    })
    and every _, held in @changes {
      every author, number in held.history {
        if held.lesson == change.lesson and author != change.id.author {
          change.history.get(author) is some(last) and last >= number
        }
      }
    }
}

// Returns a change that would replace every version of the lesson that's here.
pub fn Collection.draft(
  self,
  id: ChangeId,
  lesson: Str,
  size: Size,
  part_count: PartCount = 1,
  is_urgent: Bool = false,
) -> Change {
  claim result.id == id and result.lesson == lesson and result.size == size
  claim result.part_count == part_count and result.is_urgent == is_urgent
  claim if @is_consistent() { @leads_to(result) }

  var history = Map<SchoolId, Size>()
  if @current.get(lesson) is some(versions) { history = joined_histories(versions) }
  prove every _, held in @changes {
    if @is_consistent() and held.lesson == lesson { reaches(history, held.history) }
  } by {
    prove every version in @current[lesson] {
      if version.covers(held) { reaches(history, held.history) }
    } by {
      prove @holds(version)
      prove reaches(version.history, held.history)
    }
  }

  history[id.author] = id.number
  Change { id, lesson, size, part_count, is_urgent, history }
}

// Each author's last change in any of the versions' histories.
fn joined_histories(versions: [Frozen<Change>]) -> Map<SchoolId, Size> {
  claim every author, number in result {
    any version in versions { version.history.get(author) == number }
  }

  claim every version in versions { reaches(result, version.history) }

  var history = Map<SchoolId, Size>()
  for at, version in versions {
    invariant every author, number in history {
      any each in versions { each.history.get(author) == number }
    }

    invariant every each in versions[..at] { reaches(history, each.history) }

    for author, number in version.history {
      invariant every school, last in history {
        any each in versions { each.history.get(school) == last }
      }

      invariant every each in versions[..at] { reaches(history, each.history) }
      invariant every school, last in version.history {
        _rest.has(school) or (history.get(school) is some(joined) and joined >= last)
      }

      edit last = history.get_or_insert(author, number)
      last = max(last, number)
    }
  }

  history
}

// Whether no change here has replaced this one, which needn't be here itself.
pub fn Collection.is_current(self, change: Change) -> Bool {
  claim if @is_consistent()
      and every _, held in @changes { change.agrees_with(held) and held.agrees_with(change) } {
    result == every id, held in @changes { id == change.id or not held.covers(change) }
  }

  versions = @current.get(change.lesson) else return true
  versions.all(version => version.id == change.id or not version.includes(change))
}

// The current versions of a lesson, in an order that's the same at every school.
pub fn Collection.versions(self, lesson: Str) -> List<ChangeId> {
  claim if @is_consistent() {
    every id: ChangeId {
      result.has(id) == (@is_latest(id) and @changes[id].lesson == lesson)
    }
  }

  versions = @current.get(lesson) else return []
  versions.map(version => version.id).sorted_by(id => (id.author, id.number))
}
