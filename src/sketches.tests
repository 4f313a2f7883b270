// Whole plans for tests to draw. They have few schools, days and lessons, so that things coincide.
import ./plan { Cut, Edit, Mishap, MishapKind, Plan, StickPlan, Trip }

const school_names: List<Text> = ["Gulu", "Lira", "Soroti", "Mbale"]

type Four = Int where 0 <= it < 4
type Two = Int where 0 <= it < 2
type Day = Int where 1 <= it <= 16
type Few = Int where 1 <= it <= 6
type Writes = Int where 0 <= it <= 8
type Topic = maps | verbs | soil

// A receipt takes 8 to some 60 bytes here, so receipts and changes have to compete for the room.
type Capacity = Int where 1 <= it <= 400
type Bytes = Int where 1 <= it <= 200

// A part may be larger than a stick. Smaller ones than these would only slow the model down.
pub type PartBytes = Int where 17 <= it <= 120

// It takes a dozen trips for a change's turns to grow long.
type Repeats = Int where 1 <= it <= 20
type Stops = List<Four> where 1 <= it.size <= 5

data Round { stick: Two, first_day: Day, stops: Stops, repeats: Repeats, days_apart: Few }
data Writing { school: Four, first_day: Day, topic: Topic, size: Bytes, repeats: Few }
type Setback = lose(Two) | delay(Two, Few) | reread(Two) | cut(Four, Writes)

type Rounds = List<Round> where 1 <= it.size <= 3
type Writings = List<Writing> where it.size <= 6

pub data Sketch {
  capacities: [Capacity; 2],
  rounds: Rounds,
  writings: Writings,
  setbacks: List<(Day, Setback)>,
}

pub fn Sketch.plan(self) -> Plan {
  var plan = Plan { schools: school_names }
  for at, name in ["red", "blue"] {
    plan.sticks.push(StickPlan { name, capacity: @capacities[at] })
  }

  for round in @rounds {
    for time in 0..round.repeats {
      day = round.first_day + time * round.days_apart
      plan.sticks[round.stick].trips.push(Trip { day, stops: round.stops.map(stop => Size(stop)) })
    }
  }

  for Writing { school, first_day, topic, size, repeats } in @writings {
    for week in 0..repeats {
      plan.edits.push(Edit { day: first_day + week * 7, school, lesson: topic.name, size })
    }
  }

  for (day, setback) in @setbacks {
    match setback {
      :lose(stick) => plan.sticks[stick].mishaps.push(Mishap { day, kind: :lost })
      :delay(stick, days) => plan.sticks[stick].mishaps.push(Mishap { day, kind: :delayed(days) })
      :reread(stick) => plan.sticks[stick].mishaps.push(Mishap { day, kind: :read_twice })
      :cut(school, writes) => plan.cuts.push(Cut { day, school, writes })
    }
  }

  plan
}

// A long plan in which turns grow long. Every school answers at first, and then some fall silent
// while lessons compete for the stick.
pub data Silence { stops: Stops, sizes: [Bytes; 3], authors: [Four; 3], last_days: [Day?; 4] }

pub fn Silence.plan(self) -> Plan {
  var plan = Plan { schools: school_names }
  var stick = StickPlan {
    name: "red",
    capacity: 220,
    trips: [Trip { day: 1, stops: [0, 1, 2, 3, 2, 1, 0] }],
  }

  for week in 1..40 {
    stick.trips.push(Trip { day: 1 + week * 7, stops: @stops.map(stop => Size(stop)) + [0] })
  }

  plan.sticks.push(stick)
  for at, topic in Topic.all {
    plan.edits.push(Edit {
      day: 8 + at * 14,
      school: @authors[at],
      lesson: topic.name,
      size: 220 - @sizes[at],
    })
  }

  for school, last_day in @last_days {
    first_silent_day = 7 + (last_day else continue)
    for day in first_silent_day..=40 * 7 { plan.cuts.push(Cut { day, school, writes: 0 }) }
  }

  plan
}

// The same for twice as long, with the stick lost partway round every week, so that marks wear off.
pub data Losses { silence: Silence, stops_made: Few }

pub fn Losses.plan(self) -> Plan {
  var plan = @silence.plan()
  edit stick = plan.sticks[0]
  for week in 40..80 {
    stick.trips.push(Trip { ..stick.trips[1], day: 1 + week * 7 })
  }

  for week in 1..80 {
    stick.mishaps.push(Mishap { day: 1 + week * 7 + @stops_made, kind: :lost })
  }

  plan
}

// Which edits are urgent. The pattern repeats.
pub type Marks = List<Bool> where 1 <= it.size <= 7

pub fn marked(take plan: Plan, marks: Marks) -> Plan {
  for at, edit change in plan.edits { change.is_urgent = marks[at % marks.size] }
  plan
}

type Early = List<Writing> where 1 <= it.size <= 3

// A long plan in which lessons become overdue. A new urgent one is written every few days.
pub data Rush { stops: Stops, early: Early, author: Four, size: Bytes, days_apart: Few }

pub fn Rush.plan(self) -> Plan {
  rounds: Rounds = [Round { stick: 0, first_day: 1, stops: @stops, repeats: 20, days_apart: 6 }]
  var plan = Sketch { capacities: [220, 1], rounds, writings: @early, setbacks: [] }.plan()
  for day in 1..100 by @days_apart + 2 {
    lesson = "exam{day % 20}"
    plan.edits.push(Edit { day, school: @author, lesson, size: 220 - @size, is_urgent: true })
  }

  plan
}

// The plan as someone would type it. Its days aren't in order.
pub fn typed(plan: Plan) -> Text {
  var lines = plan.schools.map(name => "school {name}")
  if plan.part_size is some(size) { lines.push("parts {size}B") }
  for stick in plan.sticks {
    lines.push("stick {stick.name} {stick.capacity}B")
    for trip in stick.trips {
      stops = trip.stops.map(stop => plan.schools[stop]).join(" ")
      lines.push("day {trip.day} trip {stick.name} {stops}")
    }

    for mishap in stick.mishaps {
      lines.push(match mishap.kind {
        :lost => "day {mishap.day} lose {stick.name}"
        :delayed(days) => "day {mishap.day} delay {stick.name} {days}"
        :read_twice => "day {mishap.day} reread {stick.name}"
      })
    }
  }

  for each in plan.edits {
    mark = if each.is_urgent { " urgent" } else { "" }
    lines.push("day {each.day} edit {plan.schools[each.school]} {each.lesson} {each.size}B{mark}")
  }

  for cut in plan.cuts {
    lines.push("day {cut.day} cut {plan.schools[cut.school]} after {cut.writes}")
  }

  lines.join("\n")
}
