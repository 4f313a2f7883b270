// The lemmas behind Network's claims.
part of network

// A receipt says nothing that a longer one from the same school doesn't.
proof fn longer_lists_all(shorter: Receipt, longer: Receipt, schools: [School]) {
  require is_snapshot(shorter, schools), is_snapshot(longer, schools)
  require shorter.school == longer.school, shorter.ids.size <= longer.ids.size
  claim every id: PartId {
    if shorter.lists(id) { longer.lists(id) }
  }

  // Both list their school's shelf from its start.
  prove shorter.ids.keys().is_prefix_of(longer.ids.keys())
}

proof fn marks_all(school: School, receipt: Receipt, schools: [School]) {
  require every _, known in school.receipts { is_snapshot(known, schools) }
  require is_snapshot(receipt, schools), school.has_caught_up_with(receipt)
  claim every id: PartId {
    if receipt.lists(id) { school.has_receipt(receipt.school, id) }
  }

  longer_lists_all(receipt, school.receipts[receipt.school], schools)
}

proof fn snapshot_is_true(receipt: Receipt, schools: [School]) {
  about is_true(receipt, schools)
  claim if is_snapshot(receipt, schools) { is_true(receipt, schools) }
}

// Passing changes on makes no new history.
proof fn copying_keeps_histories(before: [School], after: [School]) {
  require histories_agree(before), after.size == before.size
  require every at, school in after {
    school.edit_count == before[at].edit_count
      and every _, change in school.collection.changes { is_genuine(change, before) }
  }

  claim histories_agree(after)
}

// Nothing descends from a new change. And if it descends from another, that's by way of one that
// its author holds, so it has all of that one's history.
proof fn new_change_agrees(change: Change, other: Frozen<Change>, schools: [School]) {
  require histories_agree(schools), is_next(change, schools), is_genuine(other, schools)
  claim change.agrees_with(other) and other.agrees_with(change)
  claim change.covers(other)
    == (other.lesson == change.lesson and schools[change.id.author].collection.knows_of(other))

  spec author = schools[change.id.author]
  prove has_written_history(other, schools) and agrees_with_all(other, schools)

  // No history has the new number yet.
  prove not other.covers(change)
  if change.covers(other) {
    // The author holds `other` itself if it wrote it, and otherwise took that entry from a version.
    prove author.collection.knows_of(other)

    prove every _, held in author.collection.changes {
      if held.covers(other) { reaches(change.history, other.history) }
    } by {
      prove held.agrees_with(other)
    }
  }
}

// Whether this is what its author's next edit of the lesson would be.
spec fn is_next(change: Change, schools: [School]) -> Bool {
  change.id.author < schools.size
    and change.id.number == schools[change.id.author].edit_count + 1
    and schools[change.id.author].collection.leads_to(change)
}

proof fn editing_keeps_histories(before: [School], after: [School], new: Frozen<Change>) {
  require histories_agree(before), is_next(new, before), after.size == before.size
  require every at, school in after {
    school.edit_count == before[at].edit_count + if at == new.id.author { 1 } else { 0 }
  }

  require every school in after {
    every _, change in school.collection.changes {
      identical(change, new) or is_genuine(change, before)
    }
  }

  claim histories_agree(after)

  prove new.agrees_with(new)
  prove has_written_history(new, after)
  prove every school in after {
    every _, change in school.collection.changes {
      new.agrees_with(change) and change.agrees_with(new)
    }
  } by {
    if not identical(change, new) { new_change_agrees(new, change, before) }
  }
}
