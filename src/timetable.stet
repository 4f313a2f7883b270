// Works out what really happens on each day, once delays and losses have upset the planned trips.
import ./lessons { SchoolId }
import ./logbook { Departure, StickId }
import ./plan { Cut, Days, Edit, Mishap, Plan, StickPlan, Trip }

pub data Event { day: Int, kind: EventKind }

pub type EventKind =
  | cut(Cut)
  | delay(StickId, Days)
  | loss(StickId, missed: List<SchoolId>)
  | edit_lesson(Edit)
  | visit(Visit)

pub data Visit {
  stick: StickId,
  school: SchoolId,
  rest: List<SchoolId>,       // The schools on the rest of this trip, each once.
  trips: Frozen<List<Trip>>,  // All of the stick's, in order.
  trips_begun: Size,
  departure: Departure,
  is_read_twice: Bool,
}

// Within a day, mishaps come first, then edits, and then the sticks in the order they're declared.
table phase(kind: EventKind) -> Int {
  :cut(_) or :delay(_, _) or :loss(_, _) => 0
  :edit_lesson(_)                        => 1
  :visit(_)                              => 2
}

// This doesn't go by `phase`, so that a slip there would break the claim.
spec fn may_precede(first: Event, second: Event) -> Bool {
  if first.day != second.day { return first.day < second.day }
  match first.kind {
    :visit(_) => second.kind is :visit(_)
    :edit_lesson(_) => second.kind is :edit_lesson(_) | :visit(_)
    :cut(_) | :delay(_, _) | :loss(_, _) => true
  }
}

pub fn events(plan: Plan) -> List<Event> {
  claim every later in 0..result.size {
    every earlier in 0..later { may_precede(result[earlier], result[later]) }
  }

  var all = plan.cuts.map(cut => Event { day: cut.day, kind: :cut(cut) })
  for each in plan.edits { all.push(Event { day: each.day, kind: :edit_lesson(each) }) }
  for id, stick in plan.sticks { all.append(follow(id, stick)) }
  all.sort_by(event => (event.day, phase(event.kind)))
  all
}

// One stick's progress. It makes at most one stop a day, and one trip at a time.
type Journey {
  stick: StickId,
  trips: Frozen<List<Trip>>,
  mishaps: List<Mishap>,        // The next one is last.
  free_from: Int = 0,           // The first day on which it can make a stop.
  is_read_twice: Bool = false,  // At its next stop.
  events: List<Event> = [],
}

fn follow(stick: StickId, plan: StickPlan) -> List<Event> {
  trips = Frozen.of(plan.trips.sorted_by(trip => trip.day))
  mishaps = plan.mishaps.sorted_by(mishap => mishap.day).reversed()
  var journey = Journey { stick, trips, mishaps }
  for at, trip in trips { journey.travel(trip, trips_begun: at + 1) }
  while journey.mishaps.pop() is some(mishap) { journey.suffer(mishap, []) }
  journey.events
}

fn Journey.travel(edit self, trip: Trip, trips_begun: Size) {
  for at, school in trip.stops {
    // A stick that's lost before it sets out is replaced in time for the trip.
    at_risk = if at > 0 { trip.stops[at..] } else { [] }
    while @next_mishap_by(max(trip.day, @free_from)) is some(mishap) {
      @suffer(mishap, at_risk)
      if mishap.kind is :lost and at > 0 { return }
    }

    day = max(trip.day, @free_from)
    visit = Visit {
      stick: @stick,
      school,
      rest: Set.of(trip.stops[at + 1..]).keys(),
      trips: @trips,
      trips_begun,
      departure: departure_from(school, trip.stops[at + 1..], @trips[trips_begun..]),
      is_read_twice: @is_read_twice,
    }

    @events.push(Event { day, kind: :visit(visit) })
    @is_read_twice = false
    @free_from = day + 1
  }
}

fn departure_from(here: SchoolId, rest: [SchoolId], later: [Trip]) -> Departure {
  next_stop: SchoolId? = rest.first() else later.first()?.stops.first()
  if next_stop == here { return :parked }
  back = rest.find(here) else return :onward
  :out_and_back(copy rest[..back])
}

fn Journey.next_mishap_by(edit self, day: Int) -> Mishap? {
  if @mishaps.last() is some(next) and next.day <= day { @mishaps.pop() } else { none }
}

fn Journey.suffer(edit self, mishap: Mishap, at_risk: [SchoolId]) {
  match mishap.kind {
    :lost => {
      @events.push(Event { day: mishap.day, kind: :loss(@stick, copy at_risk) })
      @free_from = mishap.day  // What held up the old stick doesn't hold up its replacement.
    }
    :delayed(days) => {
      @events.push(Event { day: mishap.day, kind: :delay(@stick, days) })
      @free_from = max(@free_from, mishap.day + days)
    }
    :read_twice => @is_read_twice = true
  }
}

// The stops to load for, given the schools that have gone silent.
pub fn Visit.remaining(self, silent: [SchoolId]) -> List<SchoolId> {
  remaining_stops(@school, @rest, @trips[@trips_begun..], silent)
}

// The other schools on the rest of this trip. If none of those can take the load and reload the
// stick, as at the end of a trip, it's loaded for its next trip too, and so on.
fn remaining_stops(
  here: SchoolId,
  rest: [SchoolId],
  later: [Trip],
  silent: [SchoolId],
) -> List<SchoolId> {
  claim result.all_distinct(school => school) and not result.has(here)
  claim every school: SchoolId {
    if school != here {
      result.has(school)
        == (rest.has(school) or any at in 0..later.size {
          later[at].stops.has(school) and is_loaded_for(at, here, rest, later, silent)
        })
    }
  }

  // A stick is never loaded for silent schools alone while it has another still to visit.
  claim if is_dead_end(result, here, silent) {
    is_dead_end(rest, here, silent)
      and every trip in later { is_dead_end(trip.stops, here, silent) }
  }

  var ahead = Set.of(rest)
  for taken, trip in later {
    invariant every school: SchoolId {
      ahead.has(school) == (rest.has(school) or any at in 0..taken { later[at].stops.has(school) })
    }

    invariant every at in 0..taken { is_loaded_for(at, here, rest, later, silent) }

    if ahead.any(school => school != here and not silent.has(school)) { break }
    ahead.extend(trip.stops)
  }

  ahead.keys().filter(school => school != here)
}

spec fn is_dead_end(stops: [SchoolId], here: SchoolId, silent: [SchoolId]) -> Bool {
  every stop in stops { stop == here or silent.has(stop) }
}

// Whether the stick meets no school that could reload it before the later trip `at` begins.
spec fn is_loaded_for(
  at: Int,
  here: SchoolId,
  rest: [SchoolId],
  later: [Trip],
  silent: [SchoolId],
) -> Bool {
  is_dead_end(rest, here, silent) and every earlier in 0..later.size {
    if earlier < at { is_dead_end(later[earlier].stops, here, silent) }
  }
}
