// Changes travel as parts. One that isn't split is its own only part.
import ./lessons { Change, ChangeId, PartCount }

// Part `number` of the `count` that a change has.
pub data PartId { change: ChangeId, number: PartCount = 1, count: PartCount = 1 }
  where number <= count

pub fn PartId.is_split(self) -> Bool { @count > 1 }

// Whether this is one of the change's `count` parts.
pub spec fn PartId.is_of(self, change: ChangeId, count: Int) -> Bool {
  @change == change and @count == count
}

pub fn PartId.follows(self, other: PartId) -> Bool {
  @change == other.change and @number == other.number + 1
}

// All the parts of one change, taken together.
pub data Whole { change: ChangeId, count: PartCount }

pub fn whole_of(change: Change) -> Whole { Whole { change: change.id, count: change.part_count } }

pub fn PartId.whole(self) -> Whole { Whole { change: @change, count: @count } }

pub fn Whole.part(self, number: PartCount) -> PartId {
  require number <= @count

  PartId { change: @change, number, count: @count }
}

// Whether `has` is true of each of its parts.
pub fn Whole.all_parts(self, has: fn(PartId) -> Bool) -> Bool {
  claim result == every id: PartId {
    if id.is_of(@change, @count) { has(id) }
  }

  // Parts mostly come in order, so one that's missing is found soonest from the end.
  for at in reverse 0..@count {
    invariant every id: PartId {
      if id.is_of(@change, @count) and id.number > at { has(id) }
    }

    if not has(@part(at + 1)) { return false }
  }

  true
}

pub type Part {
  pub readonly id: PartId,
  pub readonly change: Frozen<Change>,
  pub readonly size: Size,
}
  claim @id.change == @change.id and @id.count == @change.part_count

// The size above which a change is split.
pub type PartSize = Size where it > 0

// Returns none if there would be too many.
pub fn count_parts(size: Size, part_size: PartSize?) -> PartCount? {
  claim (result is none) == (part_size is some(most) and size > 1000 * most)

  if part_size is some(most) and size > most { PartCount.of(size.ceil_div(most)) } else { 1 }
}

pub fn split(change: Frozen<Change>, part_size: PartSize?) -> List<Part> {
  require count_parts(change.size, part_size) == change.part_count
  claim result.size == change.part_count
  claim every at, part in result { identical(part.change, change) and part.id.number == at + 1 }
  claim every id: PartId {
    if id.is_of(change.id, change.part_count) { result[id.number - 1].id == id }
  }

  claim (result.size > 1) == (part_size is some(most) and change.size > most)

  // Every part but the last is full, and the last has all that's left.
  claim every at in 0..result.size - 1 { result[at].size == part_size }
  claim if part_size is some(most) and change.size > 0 {
    every part in result { 0 < part.size <= most }
  }

  claim result.sum(part => part.size) == change.size

  count = change.part_count
  full: Size = part_size else change.size
  List.filled_by(count, at => Part {
    id: PartId { change: change.id, number: at + 1, count },
    change,
    size: if at + 1 < count { full } else { change.size - at * full },
  })
}
