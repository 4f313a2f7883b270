// These tests run regular routes on which new lessons never stop being written, and expect the
// earlier lessons to arrive all the same. They say nothing about how the schools manage it.
//
// The helpers come first. The tests follow by topic: turns, silence and failing power, parts,
// urgency, and catching up.
import ./plan { Mishap, StickPlan, Trip }
import ./sketches { Marks, marked }
import ./timetable

const capacity = 1_000_000
const quiz_size = 200_000
const early_days = 28  // The mishaps, and the lessons that are waited for, fall within these.
const year = 52        // In weekly trips.
const school_names: List<Text> = ["Gulu", "Lira", "Soroti", "Mbale", "Arua"]

// --- What plans are made of ---

type Two = Int where 0 <= it < 2
type Four = Int where 0 <= it < 4
type Five = Int where 0 <= it < 5
type Weekday = Int where 1 <= it <= 7
type EarlyDay = Int where 1 <= it <= early_days
type Large = Int where 500_000 < it <= capacity
type Slack = Int where 0 <= it <= 40
type Small = Int where 100 <= it <= 500_000
type Writes = Int where 0 <= it <= 10

data Round { first_day: Weekday, stops: List<SchoolId>, days_apart: Size = 7 }
data Atlas { day: EarlyDay, school: Four, size: Large }
data Weekly { first_day: Weekday, school: Four }  // Who writes a new lesson every week, and when.
type Setback = loss(EarlyDay) | delay(EarlyDay, Weekday) | cut(EarlyDay, Four, writes: Four)

type Atlases = List<Atlas> where 1 <= it.size <= 3

// With more, a stick would be sent more in a week than it can carry, and a year wouldn't do.
type Quizzes = List<Weekly> where it.size <= 2

type PartBytes = Int where 100_000 <= it <= capacity
type FilmSize = Int where capacity < it <= 3 * capacity
data Film { day: EarlyDay, school: Four, size: FilmSize }
type Films = List<Film> where 1 <= it.size <= 2

data Silent { school: Four, first_day: EarlyDay, writes: Two }
type Silents = List<Silent> where 1 <= it.size <= 2

data Writer { school: Five, writes_more: Bool }

// A way to visit all four schools within a week, and some of them more than once.
data Route {
  first_day: Weekday,
  start: Four,
  is_backward: Bool,
  ends_at_start: Bool,
  detours: Detours,
}

type Routes = List<Route> where 1 <= it.size <= 2
data Detour { after: Four, school: Four }
type Detours = List<Detour> where it.size <= 2

fn Route.round(self) -> Round {
  var stops = List.filled_by(4, at => Size((@start + at) % 4))
  if @is_backward { stops.reverse() }
  for detour in @detours { stops.insert(detour.after + 1, detour.school) }
  if @ends_at_start { stops.push(stops[0]) }
  Round { first_day: @first_day, stops }
}

fn Route.round_with_one_stop_at(self, school: SchoolId) -> Round {
  var round = @round()
  while round.stops.count(stop => stop == school) > 1 {
    _ = round.stops.remove(round.stops.find(school) else panic("it's there twice"))
  }

  round
}

// Two ways to visit five schools, and come home.
type Road = ring | out_and_back

table Road.round(self) -> Round {
  :ring         => Round { first_day: 1, stops: [0, 1, 2, 3, 4, 0] }
  :out_and_back => Round { first_day: 1, stops: [0, 1, 2, 3, 4, 3, 2, 1, 0], days_apart: 14 }
}

// --- Building a plan ---

// Each round has a stick of its own, which makes it `trip_count` times, and the quizzes go on for
// as many weeks. Only the first stick is lost or delayed.
fn plan_of(
  rounds: [Round],
  atlases: [Atlas] = [],
  quizzes: [Weekly] = [],
  setbacks: [Setback] = [],
  trip_count: Size = year,
  school_count: Size = 4,
) -> Plan {
  var plan = Plan { schools: copy school_names[..school_count] }
  for round in rounds { plan.add_stick(capacity, round, trip_count) }
  for Atlas { day, school, size } in atlases { plan.write(day, school, size) }
  for quiz in quizzes {
    for week in 0..trip_count {
      plan.write(quiz.first_day + week * 7, quiz.school, quiz_size)
    }
  }

  for setback in setbacks {
    match setback {
      :loss(day) => plan.sticks[0].mishaps.push(Mishap { day, kind: :lost })
      :delay(day, days) => plan.sticks[0].mishaps.push(Mishap { day, kind: :delayed(days) })
      :cut(day, school, writes) => plan.cuts.push(Cut { day, school, writes })
    }
  }

  plan
}

fn Plan.add_stick(edit self, size: Size, round: Round, trip_count: Size = year) {
  trips = List.filled_by(trip_count, at => Trip {
    day: round.first_day + at * round.days_apart,
    stops: round.stops,
  })

  @sticks.push(StickPlan { name: "stick", capacity: size, trips })
}

// Makes two trips of each week's round, with the same stops on the same days.
fn StickPlan.split_trips(edit self, at: Size) {
  @trips = @trips.flat_map(trip => [
    Trip { day: trip.day, stops: copy trip.stops[..at] },
    Trip { day: trip.day + at, stops: copy trip.stops[at..] },
  ])
}

// Each lesson has a name of its own, so that it stays current.
fn Plan.write(edit self, day: Int, school: SchoolId, size: Size, is_urgent: Bool = false) {
  @edits.push(Edit { day, school, lesson: "lesson{@edits.size}", size, is_urgent })
}

// The school writes a new lesson on the first day of each of the first stick's trips.
fn Plan.write_each_trip(edit self, school: SchoolId, size: Size, is_urgent: Bool = false) {
  for day in @sticks[0].trips.map(trip => trip.day) { @write(day, school, size, is_urgent) }
}

fn Plan.add_films(edit self, films: [Film], part_size: PartBytes) {
  @part_size = part_size
  for Film { day, school, size } in films { @write(day, school, size) }
}

// Once the early lessons are written, the school writes one of this size every week.
fn Plan.flood(edit self, flood: Weekly, size: Size, week_count: Size) {
  for day in early_days + flood.first_day..week_count * 7 by 7 { @write(day, flood.school, size) }
}

fn Plan.lose_weekly(edit self, first_day: Int, week_count: Size) {
  for week in 0..week_count {
    @sticks[0].mishaps.push(Mishap { day: first_day + week * 7, kind: :lost })
  }
}

// From `first_day` on, the school has no power, or too little to write on a stick.
fn Plan.silence(edit self, school: SchoolId, first_day: Int, writes: Two = 0) {
  latest_stop = early_days + (year + 1) * 7  // Early delays can hold up every trip.
  for day in first_day..=latest_stop { @cuts.push(Cut { day, school, writes }) }
}

// From `first_day` on, the school's power fails whenever the first stick is there.
fn Plan.cut_visits(edit self, school: SchoolId, first_day: Int, writes: Size = 0) {
  for Event { day, kind } in timetable.events(self) {
    if kind is :visit(visit) and visit.stick == 0 and visit.school == school and day >= first_day {
      @cuts.push(Cut { day, school, writes })
    }
  }
}

// Gulu writes an atlas on day 8, by when it has Lira's receipt, and then these urgent lessons.
fn atlas_and_exams(days: [Int], size: Size) -> Plan {
  atlas = Atlas { day: 8, school: 0, size: 900_000 }
  var plan =
    plan_of([Round { first_day: 1, stops: [0, 1, 0] }], [atlas], trip_count: 20, school_count: 2)
  for day in days { plan.write(day, 0, size, is_urgent: true) }
  plan
}

fn one_atlas_on_a_busy_ring(trip_count: Size) -> Plan {
  var plan = plan_of([Road.ring.round()], trip_count: trip_count, school_count: 5)
  plan.write(15, 4, 900_000)
  for (school, size) in [(1, 300_000), (3, 200_000), (3, 300_000)] {
    plan.write_each_trip(school, size)
  }

  plan
}

fn four_atlases_and_exams(trip_count: Size) -> Plan {
  var plan = plan_of([Road.out_and_back.round()], trip_count: trip_count, school_count: 5)
  for day in [1, 15, 15, 15] { plan.write(day, 0, capacity) }
  for at, school in [4, 1, 3] { plan.write_each_trip(school, quiz_size, is_urgent: at == 0) }
  plan
}

// --- Finding what arrived ---

// One change's row in the closing report. It has an arrival day if the change got everywhere, and
// otherwise says where it's not at.
data Row { lesson: Text, day: Int, arrival_day: Int?, not_at: Text }

fn read_row(line: Str) -> Row? {
  [_, lesson, _, day, _, "of", ..] = line.words().list() else return none
  Row {
    lesson,
    day: try day.to_int(),
    arrival_day: line.cut_text("everywhere by day ").1?.to_int(),
    not_at: line.cut_text("not at ").1 else "",
  }
}

// Plays the whole plan, and reads its report back. The rows are in the order of writing.
fn report_rows(plan: Plan) -> List<Row> {
  var simulation = Simulation.new(plan)
  for event in timetable.events(plan) { _ = simulation.play(event) }
  rows = simulation.report().lines().filter_map(read_row)
  expect rows.size == simulation.dates.size
  rows
}

fn arrival_days(plan: Plan) -> List<Int> { report_rows(plan).filter_map(row => row.arrival_day) }

fn arrival_of(plan: Plan, lesson: Str) -> Int? {
  row = report_rows(plan).first_where(row => row.lesson == lesson) else panic("it wasn't saved")
  row.arrival_day
}

// The day on which each change was written, for those that don't get everywhere.
fn undelivered_days(plan: Plan) -> List<Int> {
  report_rows(plan).filter(row => row.arrival_day is none).map(row => row.day)
}

// How many trips have set out since the oldest change was written that doesn't get everywhere.
fn trips_behind(plan: Plan) -> Size {
  oldest = undelivered_days(plan).min() else return 0
  plan.sticks[0].trips.count(trip => trip.day >= oldest)
}

// The early lessons that haven't reached all of `schools` by the end of the plan, leaving out any
// that only a silent school has.
fn stranded(plan: Plan, schools: [SchoolId]) -> List<ChangeId> {
  var simulation = Simulation.new(plan), waiting = List<ChangeId>()
  for event in timetable.events(plan) {
    if event.day > early_days and waiting.is_empty() { break }
    _ = simulation.play(event)
    if event.day <= early_days { waiting = simulation.dates.keys() }
    waiting.retain(id => schools.any(school => not simulation.network.schools[school].has(id)))
  }

  waiting.filter(id => {
    schools.any(school => simulation.network.schools[school].has(id))
  })
}

// Marks the lessons that follow the early ones, and returns the early ones that only this strands.
fn stranded_by_marks(plan: Plan) -> List<ChangeId> {
  edits = plan.edits.map(change => Edit { ..change, is_urgent: change.day > early_days })
  stranded(Plan { ..plan, edits }, [0, 1, 2, 3])
    .filter(id => not stranded(plan, [0, 1, 2, 3]).has(id))
}

fn all_but(school: Four) -> List<SchoolId> { List.filled_by(3, at => Size((school + at + 1) % 4)) }

// --- Turns ---

test "every lesson reaches every school, though new ones never stop being written" (
  routes: Routes,
  atlases: Atlases,
  quizzes: Quizzes,
  setbacks: List<Setback>,
) {
  plan = plan_of(routes.map(route => route.round()), atlases, quizzes, setbacks)
  expect stranded(plan, [0, 1, 2, 3]) == []
}

// The flood begins once the early lessons are written, and leaves little or no room for receipts.
// With the quizzes, that's more than the stick can carry, so a lesson may take a few years.
test "early lessons arrive, though a school goes on to fill the stick every week" (
  route: Route,
  flood: Weekly,
  slack: Slack,
  atlas: Atlas,
  quiz: Weekly,
  setbacks: List<Setback>,
) {
  set_time_limit(120s)
  var plan = plan_of([route.round()], [atlas], [quiz], setbacks, 10 * year)
  plan.flood(flood, capacity - slack, 10 * year)
  expect stranded(plan, [0, 1, 2, 3]) == []
}

// The first trip only spreads receipts. The atlas may need the third for the stops that come before
// its author's.
test "with no mishap, a large lesson is everywhere in two trips, however the route doubles back" (
  route: Route,
  author: Four,
) {
  var plan = plan_of([route.round()], trip_count: 3)
  plan.write(route.first_day + 7, author, 900_000)
  for week in 1..3 { plan.write(route.first_day + week * 7, author, quiz_size) }
  expect arrival_of(plan, "lesson0") is not none
}

// Lira loads the atlas on the way out, and mustn't always take it off again on the way back.
test "a lesson gets home on a road that goes out and back" {
  round = Round { first_day: 1, stops: [0, 1, 2, 1, 0] }
  atlas = Atlas { day: 1, school: 1, size: 900_000 }
  expect stranded(plan_of([round], [atlas], [Weekly { first_day: 1, school: 1 }]), [0, 1, 2]) == []
}

test "an atlas gets home on its first trip out and back" {
  round = Round { first_day: 1, stops: [0, 1, 2, 1, 0] }
  var plan = plan_of(
    [round],
    [Atlas { day: 1, school: 1, size: 900_000 }],
    [Weekly { first_day: 1, school: 1 }],
    school_count: 3,
  )
  expect arrival_of(plan, "lesson0") == 5
}

// Gulu and Lira each load the atlas for Mbale by way of the other, which has a quiz to send
// instead.
test "a lesson gets through where two sticks go opposite ways" {
  rounds = [
    Round { first_day: 2, stops: [0, 3, 2, 1] },
    Round { first_day: 1, stops: [0, 1, 3, 0, 2, 1, 0] },
  ]
  atlas = Atlas { day: 24, school: 0, size: 900_000 }
  expect stranded(plan_of(rounds, [atlas], [Weekly { first_day: 3, school: 1 }]), [0, 1, 2, 3])
    == []
}

test "a lesson gets through though the stick is lost between every two trips" {
  round = Round { first_day: 1, stops: [0, 1, 0] }
  atlas = Atlas { day: 2, school: 0, size: 900_000 }
  var plan = plan_of([round], [atlas], [Weekly { first_day: 1, school: 0 }])
  plan.lose_weekly(5, year)
  expect stranded(plan, [0, 1]) == []
}

// Each receipt that comes home makes it the atlas's first turn again, when receipts give way to it.
test "a lesson that fills the stick doesn't keep receipts off it for good" {
  round = Round { first_day: 1, stops: [0, 1, 2, 3, 0] }
  atlas = Atlas { day: 1, school: 0, size: 999_969 }
  quizzes = [Weekly { first_day: 1, school: 2 }, Weekly { first_day: 1, school: 1 }]
  expect stranded(plan_of([round], [atlas], quizzes), [0, 1, 2, 3]) == []
}

// Every film is on its first turn, when receipts leave room for it.
test "a school that fills the stick on every trip still gets a lesson that it missed" {
  round = Round { first_day: 1, stops: [0, 1, 0] }
  atlas = Atlas { day: 8, school: 0, size: 900_000 }
  var plan =
    plan_of([round], [atlas], [Weekly { first_day: 2, school: 0 }], [:cut(9, 1, 0), :cut(16, 1, 0)])
  for week in 1..year { plan.write(3 + week * 7, 1, capacity) }
  expect stranded(plan, [0, 1]) == []
}

// --- Silence and failing power ---

// Mbale writes nothing, and from `last_day` on it has no power.
test "a school that goes silent doesn't keep lessons from the others" (
  last_day: EarlyDay,
  atlases: Atlases,
  quizzes: Quizzes,
  setbacks: List<Setback>,
) {
  stops: List<SchoolId> = each(
    [0, 3, 1, 2, 0],
    [0, 1, 3, 2, 0],
    [0, 1, 2, 3, 0],
    [0, 3, 1, 2],
    [0, 1, 2, 3, 2, 1, 0],
    [0, 1, 0, 3, 0, 2, 0],
  )
  var plan = plan_of([Round { first_day: 1, stops }], atlases, quizzes, setbacks)
  plan.edits.retain(change => change.school != 3)
  plan.silence(3, last_day)
  expect stranded(plan, [0, 1, 2]) == []
}

test "wherever the silent schools are on a route, the others get each other's lessons" (
  route: Route,
  split: Four,
  silents: Silents,
  atlases: Atlases,
  quizzes: Quizzes,
  setbacks: List<Setback>,
) {
  var plan = plan_of([route.round()], atlases, quizzes, setbacks)
  var others: List<SchoolId> = [0, 1, 2, 3]
  if split > 0 { plan.sticks[0].split_trips(split) }
  for Silent { school, first_day, writes } in silents {
    plan.silence(school, first_day, writes)
    others.retain(other => other != school)
  }

  expect stranded(plan, others) == []
}

// The second stick is too small for an atlas, so each receipt that it brings home asks for them.
test "the others get each other's lessons, though a silent school answers on another stick" (
  route: Route,
  silent: Silent,
  neighbor: Four,
  small_size: Small,
  small_day: Weekday,
  atlases: Atlases,
  quizzes: Quizzes,
  setbacks: List<Setback>,
) {
  var plan = plan_of([route.round()], atlases, quizzes, setbacks)
  plan.add_stick(small_size, Round {
    first_day: small_day,
    stops: [neighbor, silent.school, neighbor],
  })

  plan.cut_visits(silent.school, silent.first_day, silent.writes)

  // The last trip could outlast the cuts, and fetch lessons that have no time left to get round.
  _ = plan.sticks[1].trips.pop()
  expect stranded(plan, all_but(silent.school)) == []
}

// This keeps clear of the limits in README.md. The stick calls at the failing school once a week,
// and each atlas leaves room for the receipts.
test "the others get each other's lessons, wherever a school's power fails at every stop" (
  route: Route,
  school: Four,
  first_day: EarlyDay,
  writes: Writes,
  atlases: Atlases,
  quizzes: Quizzes,
  setbacks: List<Setback>,
) {
  var plan = plan_of([route.round_with_one_stop_at(school)], atlases, quizzes, setbacks)
  for edit change in plan.edits { change.size = min(change.size, capacity - 10_000) }
  plan.cut_visits(school, first_day, writes)

  // The school's own lessons may get out only on the last trip, with no time left to get round.
  expect stranded(plan, all_but(school)).filter(id => id.author != school) == []
}

// Soroti saves Lira's lesson, has no room to pass it on, and never has power again.
test "a lesson that a silent last stop already has still reaches the others" {
  round = Round { first_day: 1, stops: [0, 1, 2] }
  var plan = plan_of([round], [Atlas { day: 1, school: 2, size: 900_000 }])
  plan.write(1, 1, quiz_size)
  plan.silence(2, 10)
  expect stranded(plan, [0, 1]) == []
}

test "a large lesson that was lost once gets past a silent last stop" {
  round = Round { first_day: 1, stops: [0, 1, 2] }
  atlas = Atlas { day: 1, school: 1, size: 900_000 }
  var plan = plan_of([round], [atlas], [Weekly { first_day: 3, school: 1 }], [:loss(5)])
  plan.silence(2, 1)
  expect stranded(plan, [0, 1]) == []
}

test "Lira gets all 52 quizzes, though silent Soroti's receipts keep asking for the atlas" {
  round = Round { first_day: 1, stops: [0, 1, 2, 0] }
  var plan = plan_of(
    [round],
    [Atlas { day: 1, school: 0, size: 900_000 }],
    [Weekly { first_day: 1, school: 0 }],
    school_count: 3,
  )
  plan.add_stick(300_000, Round { first_day: 4, stops: [0, 2, 0] })
  plan.cut_visits(2, 1)
  expect arrival_days(plan).size == 52
}

test "an atlas gets past Soroti, whose power fails after five writes on every trip" {
  round = Round { first_day: 1, stops: [0, 1, 2] }
  var plan = plan_of(
    [round],
    [Atlas { day: 8, school: 1, size: 900_000 }],
    [Weekly { first_day: 1, school: 2 }],
    school_count: 3,
  )
  plan.cut_visits(2, 1, writes: 5)
  expect arrival_of(plan, "lesson0") == 22
}

// Soroti mustn't spend each atlas's turns for Mbale on the detour to Lira.
test "two lessons that fill the stick get past a detour to a silent school" {
  round = Round { first_day: 1, stops: [0, 2, 1, 2, 3, 0] }
  atlases = [999_969, 999_981].map(size => Atlas { day: 1, school: 0, size })
  quizzes = [Weekly { first_day: 1, school: 2 }, Weekly { first_day: 1, school: 3 }]
  var plan = plan_of([round], atlases, quizzes, [:loss(2), :loss(9), :loss(16)])
  plan.cut_visits(1, 1)
  expect stranded(plan, [0, 2, 3]) == []
}

// --- Parts ---

test "films that are larger than the stick get everywhere, though new lessons never stop" (
  routes: Routes,
  films: Films,
  part_size: PartBytes,
  atlas: Atlas,
  quizzes: Quizzes,
  setbacks: List<Setback>,
) {
  var plan = plan_of(routes.map(route => route.round()), [atlas], quizzes, setbacks)
  plan.add_films(films, part_size)
  expect stranded(plan, [0, 1, 2, 3]) == []
}

// A weekly lesson that just fills the stick is never put back, and one that's a byte larger is.
// With more than two schools no deadline would be fair, as a part that leaves late joins a longer
// line at each school that passes it on.
test "films that are put back get across, though their school never stops filling the stick" (
  film: Film,
  part_size: PartBytes,
  first_day: Weekday,
  extra: Two,
  setbacks: List<Setback>,
) {
  set_time_limit(120s)
  schools: List<SchoolId> = [film.school, (film.school + 1) % 4]
  weekly = Weekly { first_day, school: film.school }
  var plan = plan_of([Round { first_day: 1, stops: schools }], [], [weekly], setbacks, 10 * year)
  plan.add_films([film], part_size)
  plan.flood(weekly, capacity + extra, 10 * year)
  expect stranded(plan, schools) == []
}

test "early films and quizzes get everywhere, though a school fills the stick for a year" (
  route: Route,
  film: Film,
  part_size: PartBytes,
  flood: Weekly,
  extra: Two,
  quiz: Weekly,
  setbacks: List<Setback>,
) {
  set_time_limit(120s)
  var plan = plan_of([route.round()], [], [quiz], setbacks, 10 * year)
  plan.add_films([film], part_size)
  plan.flood(flood, capacity + extra, year)
  expect stranded(plan, [0, 1, 2, 3]) == []
}

test "a film gets round a route that's always overloaded" {
  set_time_limit(120s)
  round = Round { first_day: 1, stops: [0, 3, 2, 1, 0] }
  quiz = Weekly { first_day: 1, school: 3 }
  var plan = plan_of([round], [], [quiz], [:delay(2, 3), :loss(10)], 25 * year)
  plan.add_films([Film { day: 2, school: 0, size: 2_999_432 }], 199_961)
  plan.flood(Weekly { first_day: 1, school: 2 }, capacity, 25 * year)
  expect stranded(plan, [0, 1, 2, 3]) == []
}

test "each week's quiz arrives on its own trip, while a film takes 25 trips" {
  var plan = plan_of(
    [Round { first_day: 1, stops: [0, 1, 2, 3, 0] }],
    [],
    [Weekly { first_day: 1, school: 0 }],
  )
  plan.part_size = 130_000
  plan.edits.insert(0, Edit { day: 1, school: 0, lesson: "film", size: 19_500_000 })
  expect arrival_days(plan) == [4 + 24 * 7] + List.filled_by(year, week => 4 + week * 7)
}

test "the parts that a silent school lacks don't keep films or quizzes from the others" (
  route: Route,
  silent: Silent,
  films: Films,
  part_size: PartBytes,
  quizzes: Quizzes,
  setbacks: List<Setback>,
) {
  var plan = plan_of([route.round()], [], quizzes, setbacks)
  plan.add_films(films, part_size)
  plan.silence(silent.school, silent.first_day, silent.writes)
  expect stranded(plan, all_but(silent.school)) == []
}

test "films get past a school whose power fails at every stop, at any write" (
  route: Route,
  school: Four,
  first_day: EarlyDay,
  writes: Writes,
  films: Films,
  part_size: PartBytes,
  quizzes: Quizzes,
) {
  var plan = plan_of([route.round_with_one_stop_at(school)], [], quizzes, trip_count: 10 * year)
  plan.add_films(films, min(part_size, capacity - 10_000))  // As README.md's limits require.
  plan.cut_visits(school, first_day, writes)
  expect stranded(plan, all_but(school)).filter(id => id.author != school) == []
}

test "parts that can't share the stick with a quiz get past a school whose power always fails" {
  quizzes = [Weekly { first_day: 6, school: 2 }, Weekly { first_day: 4, school: 0 }]
  films = [Film { day: 2, school: 1, size: 1_599_795 }, Film { day: 1, school: 1, size: 1_799_846 }]
  var plan = plan_of([Round { first_day: 1, stops: [1, 2, 0, 3, 2] }], [], quizzes, trip_count: 60)
  plan.add_films(films, 799_897)
  plan.cut_visits(0, 1, writes: 6)
  expect stranded(plan, [1, 2, 3]).filter(id => id.author != 0) == []
}

// --- Urgency ---

test "weekly urgent quizzes keep an atlas off 9 trips, and then one of them waits a week" {
  plan = atlas_and_exams(List.filled_by(12, week => 8 + week * 7), quiz_size)
  expect arrival_days(plan) == [72, 9, 16, 23, 30, 37, 44, 51, 58, 65, 79, 79, 86]
}

test "exams that are written together all go first, however many trips they take" {
  plan = atlas_and_exams(List.filled(15, 8), 600_000)
  expect arrival_days(plan) == [9 + 15 * 7] + List.filled_by(15, week => 9 + week * 7)
}

test "an exam stays first through 15 lost sticks, as its mark hasn't worn off" {
  var plan = atlas_and_exams([8], quiz_size)
  plan.lose_weekly(9, 15)
  expect arrival_days(plan) == [9 + 16 * 7, 9 + 15 * 7]
}

test "every lesson and film reaches every school, though urgent ones never stop being written" (
  routes: Routes,
  atlases: Atlases,
  film: Film?,
  part_size: PartBytes,
  quizzes: Quizzes,
  marks: Marks,
  setbacks: List<Setback>,
) {
  set_time_limit(120s)
  var plan = plan_of(routes.map(route => route.round()), atlases, quizzes, setbacks, 5 * year)
  if film is some(large) { plan.add_films([large], part_size) }
  plan = marked(plan, marks)
  for edit change in plan.edits {
    if change.day > early_days { change.is_urgent = true }
  }

  expect stranded(plan, [0, 1, 2, 3]) == []
}

// A quiz takes 8 or 9 days when nothing holds it up.
test "urgent quizzes don't wait while an overdue lesson is held up at a later school" {
  atlases = [Atlas { day: 2, school: 0, size: 999_933 }, Atlas { day: 1, school: 2, size: 999_877 }]
  quizzes = [Weekly { first_day: 1, school: 3 }, Weekly { first_day: 1, school: 0 }]
  var plan =
    plan_of([Round { first_day: 7, stops: [0, 1, 2, 3] }], atlases, quizzes, [:loss(22)], 2 * year)
  plan.add_films([Film { day: 15, school: 0, size: 2_999_800 }], 999_933)
  for edit change in plan.edits { change.is_urgent = change.day > early_days }
  expect stranded(plan, [0, 1, 2, 3]) == []

  edits = plan.edits.sorted_by(change => change.day)
  arrivals = arrival_days(plan)
  expect arrivals.size == edits.size
  for at, change in edits {
    if change.is_urgent { expect arrivals[at] - change.day <= 9 + 2 * 7 }
  }
}

test "marks strand nothing, though a school fills the stick with an urgent lesson every week" (
  route: Route,
  flood: Weekly,
  slack: Slack,
  atlases: Atlases,
  setbacks: List<Setback>,
) {
  set_time_limit(120s)
  var plan = plan_of([route.round()], atlases, [], setbacks, 10 * year)
  plan.flood(flood, capacity - slack, 10 * year)
  expect stranded_by_marks(plan) == []
}

// This route is in README.md's limits. The atlas never arrives, whatever is urgent.
test "marks aren't why an atlas is stranded when each new lesson's first turn is wasted" {
  round = Round { first_day: 1, stops: [3, 0, 2, 1, 0] }
  var plan = plan_of([round], [Atlas { day: 3, school: 0, size: 999_957 }], trip_count: 10 * year)
  plan.flood(Weekly { first_day: 3, school: 0 }, 999_980, 10 * year)
  expect stranded_by_marks(plan) == []
}

// The stick is lost after every trip, so no school hears from those that come after it.
test "whatever is urgent, every lesson gets to the end of a one-way road" (
  atlases: Atlases,
  film: Film?,
  part_size: PartBytes,
  marks: Marks,
) {
  var plan = plan_of([Round { first_day: 1, stops: [0, 1, 2, 3] }], atlases, trip_count: 5 * year)
  if film is some(large) { plan.add_films([large], part_size) }
  plan.lose_weekly(6, 5 * year)
  expect report_rows(marked(plan, marks)).filter(row => row.not_at.contains("Mbale")) == []
}

test "whatever is urgent, the others get each other's lessons past silent schools" (
  route: Route,
  silents: Silents,
  atlases: Atlases,
  quizzes: Quizzes,
  marks: Marks,
  setbacks: List<Setback>,
) {
  set_time_limit(120s)
  var plan = marked(plan_of([route.round()], atlases, quizzes, setbacks, 3 * year), marks)
  var others: List<SchoolId> = [0, 1, 2, 3]
  for Silent { school, first_day, writes } in silents {
    plan.cut_visits(school, first_day, writes)
    others.retain(other => other != school)
  }

  expect stranded(plan, others) == []
}

test "Lira gets all 52 quizzes, though silent Soroti never gets an urgent atlas" {
  round = Round { first_day: 1, stops: [0, 1, 2, 0] }
  var plan = plan_of(
    [round],
    [Atlas { day: 1, school: 0, size: 900_000 }],
    [Weekly { first_day: 1, school: 0 }],
    school_count: 3,
  )
  plan.edits[0].is_urgent = true
  plan.add_stick(300_000, Round { first_day: 4, stops: [0, 2, 0] })
  plan.cut_visits(2, 1)
  expect arrival_days(plan).size == 52
}

// Soroti takes the atlas off on days 10 and 17. By day 24 it's silent, and leaves it aboard.
test "an atlas gets past Soroti, though its power keeps failing and its own quizzes are urgent" {
  round = Round { first_day: 1, stops: [0, 1, 2] }
  var plan = plan_of(
    [round],
    [Atlas { day: 8, school: 1, size: 900_000 }],
    [Weekly { first_day: 1, school: 2 }],
    school_count: 3,
  )
  for edit quiz in plan.edits[1..] { quiz.is_urgent = true }
  plan.cut_visits(2, 1, writes: 5)
  expect arrival_of(plan, "lesson0") == 29
}

// --- Catching up ---

test "lessons are late after one atlas, and then catch up" {
  expect arrival_days(one_atlas_on_a_busy_ring(30)) == [
    6, 10, 10, 13, 17, 17, 32, 27, 38, 38, 34, 45, 45, 48, 52, 52, 55, 59, 59, 62, 66, 66, 69, 73,
    73, 76, 80, 80, 83, 87, 87, 90, 94, 94, 97, 101, 101, 104, 108, 108, 111, 115, 115, 118, 122,
    122, 125, 129, 129, 132, 136, 136, 139, 143, 143, 146, 150, 150, 153, 157, 157, 160, 164, 164,
    167, 171, 171, 174, 178, 178, 181, 185, 185, 188, 192, 192, 195, 199, 199, 202, 206, 206, 209,
  ]
}

test "ten years after one atlas, only the last three weeks' lessons are undelivered" {
  set_time_limit(120s)
  expect undelivered_days(one_atlas_on_a_busy_ring(520)).count(day => day <= 517 * 7) == 0
}

test "four atlases get past an urgent exam each trip by day 551" {
  expect arrival_days(four_atlases_and_exams(42)) == [
    131, 9, 9, 9, 271, 411, 551, 23, 47, 23, 37, 47, 135, 51, 135, 135, 65, 149, 149, 79, 163, 261,
    93, 247, 275, 107, 275, 275, 121, 373, 401, 135, 387, 401, 149, 401, 415, 163, 415, 415, 177,
    429, 555, 191, 453, 569, 205, 565, 569, 219, 565, 583, 233, 579, 583, 247, 579, 261, 579, 275,
    579, 289, 303, 317, 331, 345, 359, 373, 387, 401, 415, 429, 443, 457, 471, 485, 499, 513, 527,
    541, 555, 569, 583,
  ]
}

test "ten years of an urgent exam each trip leave nothing undelivered" {
  set_time_limit(120s)
  expect undelivered_days(four_atlases_and_exams(260)).size == 0
}

// The trips carry 600KB to 900KB each. Some such routes never make up for a larger backlog.
test "a busy route catches up after one large lesson" (
  road: Road,
  writers: [Writer; 3],
  author: Five,
  day: EarlyDay,
) {
  set_time_limit(120s)
  var plan = plan_of([road.round()], trip_count: 60, school_count: 5)
  plan.write(day, author, 900_000)
  for Writer { school, writes_more } in writers {
    plan.write_each_trip(school, if writes_more { 300_000 } else { quiz_size })
  }

  expect trips_behind(plan) <= 5
}

// After 260 trips, five of these 5,000 plans are from 5 to 21 trips behind. The rest have caught
// up.
test "on a route with room to spare, large lessons and urgent exams hold nothing up for years" (
  road: Road,
  writers: [Five; 3],
  author: Five,
  more_atlases: Four,
) {
  set_time_limit(120s)
  var plan = plan_of([road.round()], trip_count: 260, school_count: 5)
  for _ in 0..=more_atlases { plan.write(15, author, capacity) }
  for at, school in writers { plan.write_each_trip(school, quiz_size, is_urgent: at == 0) }
  expect trips_behind(plan) <= 26
}
