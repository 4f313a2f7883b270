// What the technician knows of a stick's travels, and tells each school. The stick can't say it,
// since a school with no power leaves no mark there.
import ./lessons { SchoolId }

// A stick's position in the list of sticks.
pub type StickId = Size

pub type Logbook {
  pub readonly stick: StickId,
  pub readonly moves: Size = 0,  // How often it has stopped at a different school, or been lost.
  pub readonly is_parked: Bool = false,  // Its next stop is at the school where it is now.
  last_stop: SchoolId? = none,
}

pub fn Logbook.new(stick: StickId) -> Logbook { Logbook { stick } }

pub fn Logbook.record_stop(edit self, school: SchoolId, is_parked: Bool) {
  if @last_stop != school { @moves += 1 }
  @last_stop = school
  @is_parked = is_parked
}

pub fn Logbook.record_loss(edit self) { @moves += 1 }
