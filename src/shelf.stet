// All the parts that a school has saved, in the order it saved them, whether or not their changes
// are complete.
import ./lessons { Change, ChangeId }
import ./parts { Part, PartId, Whole, whole_of }

pub type Shelf { pub readonly parts: Map<PartId, Part> }
  claim every id, part in @parts { part.id == id }

pub fn Shelf.new() -> Shelf { Shelf { parts: Map() } }

pub fn Shelf.has(self, id: PartId) -> Bool { @parts.has(id) }

pub fn Shelf.has_whole(self, whole: Whole) -> Bool {
  claim result == @has_every_part(whole.change, whole.count)

  whole.all_parts(id => @has(id))
}

pub spec fn Shelf.has_every_part(self, change: ChangeId, count: Int) -> Bool {
  every id: PartId {
    if id.is_of(change, count) { @has(id) }
  }
}

// How many of the change's parts are here.
pub fn Shelf.count_of(self, change: Change) -> Size {
  var count = 0
  for at in 0..change.part_count {
    if @has(whole_of(change).part(at + 1)) { count += 1 }
  }

  count
}

// Whether this very part is here, with the same change and size.
pub spec fn Shelf.holds(self, part: Part) -> Bool {
  @parts.get(part.id) is some(saved) and identical(saved, part)
}

// Whether every part in `earlier` is still here, unaltered and in the order it was saved.
pub spec fn Shelf.keeps(self, earlier: Shelf) -> Bool {
  earlier.parts.keys().is_prefix_of(@parts.keys())
    and every _, part in earlier.parts { @holds(part) }
}

pub fn Shelf.add(edit self, part: Part) {
  claim every id: PartId { @has(id) == (id == part.id or (old self).has(id)) }
  claim if (old self).has(part.id) { identical(self, old self) } else { @holds(part) }
  claim @keeps(old self)

  // It completes no other change.
  claim every id: PartId {
    if @has_every_part(id.change, id.count) {
      (old self).has_every_part(id.change, id.count) or part.id.is_of(id.change, id.count)
    }
  }

  if not @has(part.id) { @parts[part.id] = part }
}

pub fn Shelf.add_all(edit self, parts: [Part]) {
  claim every part in parts { @has(part.id) }
  claim every _, saved in @parts {
    (old self).holds(saved) or any part in parts { identical(part, saved) }
  }

  claim @keeps(old self)

  for part in parts { @add(part) }
}
