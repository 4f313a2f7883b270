// Works out what really happens on each day, once delays and losses have upset the planned trips.
import ./lessons { SchoolId }
import ./logbook { StickId }
import ./plan { Cut, Days, Edit, Mishap, Plan, StickPlan, Trip }

pub data Event { day: Int, kind: EventKind }

pub type EventKind =
  | cut(Cut)
  | delay(StickId, Days)
  | loss(StickId, missed: List<SchoolId>)
  | edit_lesson(Edit)
  | visit(Visit)

pub data Visit {
  stick: StickId,
  school: SchoolId,
  remaining: List<SchoolId>,
  is_parked: Bool,  // The stick's next stop is planned for this same school.
  is_read_twice: Bool,
}

// Within a day, mishaps come first, then edits, and then the sticks in the order they're declared.
table phase(kind: EventKind) -> Int {
  :cut(_) or :delay(_, _) or :loss(_, _) => 0
  :edit_lesson(_)                        => 1
  :visit(_)                              => 2
}

pub fn events(plan: Plan) -> List<Event> {
  claim every later in 0..result.size {
    every earlier in 0..later {
      (result[earlier].day, phase(result[earlier].kind))
        <= (result[later].day, phase(result[later].kind))
    }
  }

  var all = plan.cuts.map(cut => Event { day: cut.day, kind: :cut(cut) })
  for each in plan.edits { all.push(Event { day: each.day, kind: :edit_lesson(each) }) }
  for id, stick in plan.sticks { all.append(follow(id, stick)) }
  all.sort_by(event => (event.day, phase(event.kind)))
  all
}

// One stick's progress. It makes at most one stop a day, and one trip at a time.
type Journey {
  stick: StickId,
  mishaps: List<Mishap>,        // The next one is last.
  free_from: Int = 0,           // The first day on which it can make a stop.
  is_read_twice: Bool = false,  // At its next stop.
  events: List<Event> = [],
}

fn follow(stick: StickId, plan: StickPlan) -> List<Event> {
  trips = plan.trips.sorted_by(trip => trip.day)
  var journey = Journey { stick, mishaps: plan.mishaps.sorted_by(mishap => mishap.day).reversed() }
  for at, trip in trips {
    journey.travel(trip, if at + 1 < trips.size { trips[at + 1].stops[..] } else { [] })
  }

  while journey.mishaps.pop() is some(mishap) { journey.suffer(mishap, []) }
  journey.events
}

fn Journey.travel(edit self, trip: Trip, next_trip: [SchoolId]) {
  for at, school in trip.stops {
    // A stick that's lost before it sets out is replaced in time for the trip.
    at_risk = if at > 0 { trip.stops[at..] } else { [] }
    while @next_mishap_by(max(trip.day, @free_from)) is some(mishap) {
      @suffer(mishap, at_risk)
      if mishap.kind is :lost and at > 0 { return }
    }

    day = max(trip.day, @free_from)
    remaining = remaining_stops(school, trip.stops[at + 1..], next_trip)
    is_parked = (trip.stops.get(at + 1) else next_trip.first()) == school
    visit = Visit { stick: @stick, school, remaining, is_parked, is_read_twice: @is_read_twice }
    @events.push(Event { day, kind: :visit(visit) })
    @is_read_twice = false
    @free_from = day + 1
  }
}

fn Journey.next_mishap_by(edit self, day: Int) -> Mishap? {
  if @mishaps.last() is some(next) and next.day <= day { @mishaps.pop() } else { none }
}

fn Journey.suffer(edit self, mishap: Mishap, at_risk: [SchoolId]) {
  match mishap.kind {
    :lost => {
      @events.push(Event { day: mishap.day, kind: :loss(@stick, copy at_risk) })
      @free_from = mishap.day  // What held up the old stick doesn't hold up its replacement.
    }
    :delayed(days) => {
      @events.push(Event { day: mishap.day, kind: :delay(@stick, days) })
      @free_from = max(@free_from, mishap.day + days)
    }
    :read_twice => @is_read_twice = true
  }
}

// The other schools on the rest of this trip. At its end, the stick is loaded for its next trip.
fn remaining_stops(here: SchoolId, rest: [SchoolId], next_trip: [SchoolId]) -> List<SchoolId> {
  claim result.all_distinct(school => school) and not result.has(here)
  claim every school: SchoolId {
    if school != here {
      result.has(school)
        == (rest.has(school) or (next_trip.has(school) and every stop in rest { stop == here }))
    }
  }

  ahead = if rest.any(school => school != here) { rest } else { next_trip }
  Set.of(ahead).keys().filter(school => school != here)
}
