// A plain model of the timetable, which goes through the calendar one day at a time. It shares only
// types with timetable.stet, so that a slip there isn't repeated here.
import ./lessons { SchoolId }
import ./logbook { Departure, StickId }
import ./plan { MishapKind, Plan, Trip }
import ./timetable { Event, EventKind, Visit }

type Technician {
  stick: StickId,
  all_trips: List<Trip>,
  trips: List<Trip>,           // Those that haven't begun, with the next one first.
  stops: List<SchoolId> = [],  // What's left of the trip that has.
  days_to_wait: Int = 0,
  reads_twice: Bool = false,
}

pub fn day_by_day(plan: Plan) -> List<Event> {
  var technicians = List.filled_by(plan.sticks.size, stick => Technician {
    stick,
    all_trips: plan.sticks[stick].trips.sorted_by(trip => trip.day),
    trips: plan.sticks[stick].trips.sorted_by(trip => trip.day),
  })

  mishaps = plan.sticks.flat_map(stick => stick.mishaps.map(mishap => mishap.day))
  last_day =
    (mishaps + plan.cuts.map(cut => cut.day) + plan.edits.map(each => each.day)).max() else 0
  var events = List<Event>(), day = 0
  while day < last_day or technicians.any(each => each.trips.size + each.stops.size > 0) {
    day += 1
    for cut in plan.cuts {
      if cut.day == day { events.push(Event { day, kind: :cut(cut) }) }
    }

    for edit technician in technicians {
      for mishap in plan.sticks[technician.stick].mishaps {
        if mishap.day == day and technician.suffer(mishap.kind) is some(kind) {
          events.push(Event { day, kind })
        }
      }
    }

    for each in plan.edits {
      if each.day == day { events.push(Event { day, kind: :edit_lesson(each) }) }
    }

    for edit technician in technicians {
      if technician.work(day) is some(visit) { events.push(Event { day, kind: :visit(visit) }) }
    }
  }

  events
}

fn Technician.suffer(edit self, mishap: MishapKind) -> EventKind? {
  match mishap {
    :lost => {
      @days_to_wait = 0
      :loss(@stick, replace(edit @stops, []))
    }
    :delayed(days) => {
      @days_to_wait = max(@days_to_wait, days)
      :delay(@stick, days)
    }
    :read_twice => {
      @reads_twice = true
      none
    }
  }
}

fn Technician.work(edit self, day: Int) -> Visit? {
  if @days_to_wait > 0 {
    @days_to_wait -= 1
    return none
  }

  if @stops.is_empty() {
    if @trips.is_empty() or @trips[0].day > day { return none }
    @stops = @trips.remove(0).stops
  }

  school = @stops.remove(0)
  next_trip: List<SchoolId> = if @trips.is_empty() { [] } else { @trips[0].stops }
  var rest = List<SchoolId>()
  for stop in @stops { rest.push_unique(stop) }
  departure: Departure = if (@stops + next_trip).first() == school {
    :parked
  } else if @stops.has(school) {
    :out_and_back(
      copy @stops.split_where(stop => stop == school).first() else panic("there's always a part")
    )
  } else {
    :onward
  }

  Visit {
    stick: @stick,
    school,
    rest,
    trips: Frozen.of(@all_trips),
    trips_begun: @all_trips.size - @trips.size,
    departure,
    is_read_twice: replace(edit @reads_twice, false),
  }
}

// The other schools up to the end of the first trip that has one which isn't silent.
pub fn stops_to_come(visit: Visit, is_silent: fn(SchoolId) -> Bool) -> List<SchoolId> {
  var found = List<SchoolId>()
  for leg in [visit.rest] + visit.trips[visit.trips_begun..].map(trip => trip.stops) {
    for stop in leg {
      if stop != visit.school { found.push_unique(stop) }
    }

    if not found.all(stop => is_silent(stop)) { break }
  }

  found
}
