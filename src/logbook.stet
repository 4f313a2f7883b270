// What the technician knows of a stick's travels, and tells each school. The stick can't say it,
// since a school with no power leaves no mark there.
import ./lessons { SchoolId }

// A stick's position in the list of sticks.
pub type StickId = Size

// One or two power cuts are ordinary mishaps. After this many in a row, a school has gone silent.
const stops_until_silent = 3

// What's planned for a stick after a stop.
pub type Departure =
  | parked                                 // Its next stop is at this same school.
  | out_and_back(between: List<SchoolId>)  // It comes back on this trip, after these stops.
  | onward

pub type Logbook {
  pub readonly stick: StickId,
  pub readonly moves: Size = 0,  // How often it has stopped at a different school, or been lost.
  pub readonly departure: Departure = :onward,  // From the school where it is now.
  last_stop: SchoolId? = none,
  unfinished_loads: Map<SchoolId, Size> = Map(),  // At each school, since it last finished one.
}

pub fn Logbook.new(stick: StickId) -> Logbook { Logbook { stick } }

pub fn Logbook.record_stop(edit self, school: SchoolId, departure: Departure) {
  if @last_stop != school { @moves += 1 }
  @last_stop = school
  @departure = departure
}

pub fn Logbook.record_load(edit self, school: SchoolId, is_finished: Bool) {
  edit unfinished = @unfinished_loads.get_or_insert(school, 0)
  unfinished = if is_finished { 0 } else { unfinished + 1 }
}

pub fn Logbook.silent_schools(self) -> List<SchoolId> {
  @unfinished_loads.keys().filter(school => @unfinished_loads[school] >= stops_until_silent)
}

pub fn Logbook.record_loss(edit self) { @moves += 1 }
