// The shared lesson collection. Changes may arrive in any order and any number of times, and the
// lessons come out the same.

// A school's position in the list of schools.
pub type SchoolId = Size

// Each school numbers its own changes from 1.
pub data ChangeId { author: SchoolId, number: Size }

// A whole new version of one lesson, so it's of use without the changes that came before it.
pub data Change {
  id: ChangeId,
  lesson: Text,
  size: Size,  // The bytes that it takes on a stick.
  // Each author's last change to the lesson, up to and with this one.
  history: Map<SchoolId, Size>,
}

// Whether this is `other`, or a later version that descends from it. Both are of the same lesson.
fn Change.includes(self, other: Change) -> Bool {
  @history.get(other.id.author) is some(last) and last >= other.id.number
}

pub type Collection {
  pub readonly changes: Map<ChangeId, Frozen<Change>>,
  // The changes that no other includes. A lesson has several after edits that crossed in the post.
  current: Map<Text, List<Frozen<Change>>>,
}
  claim every id, change in @changes { change.id == id }

pub fn Collection.new() -> Collection { Collection { changes: Map(), current: Map() } }

pub fn Collection.has(self, id: ChangeId) -> Bool { @changes.has(id) }

// Whether this very change is here, with the same lesson, size and history.
pub spec fn Collection.holds(self, change: Frozen<Change>) -> Bool {
  @changes.get(change.id) is some(saved) and identical(saved, change)
}

// Whether every change in `earlier` is still here, unaltered and in the order it was saved.
pub spec fn Collection.keeps(self, earlier: Collection) -> Bool {
  earlier.changes.keys().is_prefix_of(@changes.keys())
    and every _, change in earlier.changes { @holds(change) }
}

pub fn Collection.add(edit self, change: Frozen<Change>) {
  claim every id: ChangeId { @has(id) == (id == change.id or (old self).has(id)) }
  claim if (old self).has(change.id) { identical(self, old self) } else { @holds(change) }
  claim @keeps(old self)

  if @has(change.id) { return }
  @changes[change.id] = change
  edit versions = @current.get_or_insert(change.lesson, [])
  if versions.any(version => version.includes(change)) { return }
  versions.retain(version => not change.includes(version))
  versions.push(change)
}

// Returns a change that would replace every version of the lesson that's here.
pub fn Collection.draft(self, id: ChangeId, lesson: Str, size: Size) -> Change {
  var history = Map<SchoolId, Size>()
  if @current.get(lesson) is some(versions) {
    for version in versions {
      for author, number in version.history {
        edit last = history.get_or_insert(author, number)
        last = max(last, number)
      }
    }
  }

  history[id.author] = id.number
  Change { id, lesson, size, history }
}

pub fn Collection.is_current(self, change: Change) -> Bool {
  @current.get(change.lesson) is some(versions) and versions.any(each => each.id == change.id)
}

// The current versions of a lesson, in an order that's the same at every school.
pub fn Collection.versions(self, lesson: Str) -> List<ChangeId> {
  versions = @current.get(lesson) else return []
  versions.map(version => version.id).sorted_by(id => (id.author, id.number))
}
