// Plays a plan's events on the network.
import ./diary
import ./lessons { ChangeId, SchoolId }
import ./network { Network }
import ./plan { Cut, Edit, Plan }
import ./power { Power }
import ./sizes
import ./spread { Dates }
import ./timetable { Event, Visit }
import ./wording { change_name, school_list }

pub type Simulation {
  plan: read Plan,
  network: Network,
  dates: Map<ChangeId, Dates> = Map(),
  unsaved: List<Edit> = [],  // In the order they were tried.
  today: Int = 0,
  power: Map<SchoolId, Power> = Map(),  // For today. It's steady at any school that isn't here.
}
  claim every id, _ in @dates {
    id.author < @network.schools.size and @network.schools[id.author].has(id)
  }

pub fn Simulation.new(plan: Plan) -> Simulation {
  Simulation {
    plan,
    network: Network.new(plan.schools.size, plan.sticks.map(stick => stick.capacity)),
  }
}

// Plays the next event of the timetable, and returns what there is to say about it.
pub fn Simulation.play(edit self, event: Event) -> Text {
  require event.day >= @today

  // Each edit is noted for the report just once, as a change or as not saved, and nothing else is.
  claim @dates.size + @unsaved.size
    == old @dates.size + old @unsaved.size + if event.kind is :edit_lesson(_) { 1 } else { 0 }

  if event.day > @today { @power.clear() }
  @today = event.day
  story = match event.kind {
    :cut(cut) => @cut_power(cut)
    :delay(stick, days) =>
      "{@plan.sticks[stick].name} is held up for {days.with_noun("day", "days")}"
    :loss(stick, missed) => {
      @network.lose(stick)
      "{@plan.sticks[stick].name} is lost"
        + if missed.is_empty() { "" } else { ", and misses {school_list(@plan, missed)}" }
    }
    :edit_lesson(change) => @edit_lesson(change)
    :visit(visit) => @visit(visit).join("\n")
  }

  "Day {event.day}: {story}\n"
}

pub fn Simulation.report(self) -> Text {
  spread.report(@plan, @network, @dates) + spread.unsaved_edits(@plan, @unsaved)
}

fn Simulation.cut_power(edit self, cut: Cut) -> Text {
  // Of two cuts on one day, the sooner counts.
  writes = if @power.get(cut.school) is some(:failing(left)) {
    min(left, cut.writes)
  } else {
    cut.writes
  }

  @power[cut.school] = :failing(writes)
  supply = if writes == 0 { "no power" } else { "power for {writes.with_noun("write", "writes")}" }
  "{@plan.schools[cut.school]} has {supply}"
}

fn Simulation.edit_lesson(edit self, change: Edit) -> Text {
  edit power = @power.get_or_insert(change.school, :steady)
  saved = @network.edit_lesson(
    change.school,
    change.lesson,
    change.size,
    @plan.part_size,
    edit power,
    change.is_urgent,
  )
  what = "{@plan.schools[change.school]} edits {change.lesson}"
  id = saved else {
    @unsaved.push(change)
    return "{what}, but has no power to save it"
  }

  @dates[id] = Dates { written: @today, last_arrival: @today }
  count = @network.schools[change.school].collection.changes[id].part_count
  parts = if count > 1 { ", {count.with_commas()} parts" } else { "" }
  mark = if change.is_urgent { ", urgent" } else { "" }
  "{what}, as {change_name(@plan, id)} ({sizes.show(change.size)}{parts}{mark})"
}

fn Simulation.visit(edit self, visit: Visit) -> List<Text> {
  edit power = @power.get_or_insert(visit.school, :steady)
  stops = visit.remaining(@network.logbooks[visit.stick].silent_schools())
  var lines: List<Text> = [diary.arrival(@plan, visit, stops)]
  found = @network.read(visit.school, visit.stick, edit power)
  for id in found.changes { @dates[id].last_arrival = @today }
  lines.push("  read: {diary.news(@plan, found)}")
  if visit.is_read_twice {
    found_again = @network.read(visit.school, visit.stick, edit power)
    lines.push("  read again: {diary.news(@plan, found_again)}")
  }

  load = @network.load(visit.school, visit.stick, stops, visit.departure, edit power)
  if load is none { lines.push("  the power is out, so the load isn't finished") }

  stick = @network.sticks[visit.stick]
  lines.append(diary.contents(@plan, @network.schools[visit.school], stick, stops))
  if load is some(finished) {
    lines.append(diary.leftovers(@plan, finished, stick.capacity))
  }

  lines
}
