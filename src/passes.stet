// Notes which urgent changes have gone past each part that was left waiting, so that they can't
// keep it off for ever.
import ./lessons { ChangeId }
import ./parts { PartId }

// A part can be overdue once this many have, each on a different load. A single batch of exams, or
// one that keeps being lost, doesn't get that far, since the same change is noted each time.
const most_passes = 9

// A part that was left behind though the next stop lacks it, and the urgent change in that line
// that was saved last.
pub data Pass { id: PartId, by: ChangeId }

pub type Passes { passed_by: Map<PartId, Set<ChangeId>> = Map() }

pub fn Passes.new() -> Passes { Passes {} }

pub fn Passes.record(edit self, pass: Pass) {
  @passed_by.get_or_insert(pass.id, Set()).add(pass.by)
}

pub fn Passes.is_passed_too_often(self, id: PartId) -> Bool {
  @passed_by.get(id) is some(changes) and changes.size >= most_passes
}
