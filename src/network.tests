import ./receipts { issue }

type Four = Int where 0 <= it < 4
type Two = Int where 0 <= it < 2
type Topic = maps | verbs
type Bytes = Int where 1 <= it <= 120
type Writes = Int where 0 <= it <= 4

type Step =
  | write(school: Four, Topic, Bytes, cut: Writes?, is_urgent: Bool)
  | visit(school: Four, stick: Two, stops: List<Four>, cut: Writes?, departure: Departure)
  | lose(stick: Two)

// These are tight: the smaller is just the size of the largest change.
const capacities: List<Size> = [120, 300]

fn power_for(cut: Writes?) -> Power {
  if cut is some(writes) { :failing(writes) } else { :steady }
}

fn Network.visit(
  edit self,
  school: SchoolId,
  stick: StickId,
  stops: [SchoolId],
  take power: Power = :steady,
  departure: Departure = :onward,
) {
  _ = @read(school, stick, edit power)
  _ = @load(school, stick, stops, departure, edit power)
}

// Returns the network after the steps, and the changes that were saved.
fn play(steps: [Step], check: fn(Network, Network) = no_check) -> (Network, List<ChangeId>) {
  var network = Network.new(4, capacities), saved = List<ChangeId>()
  for step in steps {
    before = copy network
    match step {
      :write(school, topic, size, cut, is_urgent) => {
        var power = power_for(cut)
        if network.edit_lesson(school, topic.name, size, none, edit power, is_urgent) is some(id) {
          saved.push(id)
        }
      }
      :visit(school, stick, stops, cut, departure) =>
        network.visit(school, stick, stops.map(stop => Size(stop)), power_for(cut), departure)
      :lose(stick) => network.lose(stick)
    }

    check(before, network)
  }

  (network, saved)
}

fn no_check(_before: Network, _after: Network) {}

test "no number is used twice, and no receipt is forgotten" (steps: List<Step>) {
  (_, saved) = play(steps, (before, after) => {
    for school in before.schools {
      for other, receipt in school.receipts {
        for id in receipt.ids { expect after.schools[school.id].has_receipt(other, id) }
      }
    }
  })

  expect Set.of(saved).size == saved.size
}

test "reading a stick twice is the same as reading it once" (
  steps: List<Step>,
  school: Four,
  stick: Two,
) {
  var network = play(steps).0, mains = Power.steady
  _ = network.read(school, stick, edit mains)
  once = copy network
  expect network.read(school, stick, edit mains) == News {}
  expect network == once
}

// Plays the steps, and then sends the tight stick round and round.
fn go_round(steps: [Step]) -> (Network, List<ChangeId>) {
  (start, saved) = play(steps)
  var network = start
  for _ in 0..10 * (saved.size + 4) {
    for school in 0..4 {
      network.visit(school, 0, List.filled_by(3, ahead => Size((school + ahead + 1) % 4)))
    }
  }

  (network, saved)
}

fn Step.unmarked(self) -> Step {
  :write(school, topic, size, cut, _) = self else return self
  :write(school, topic, size, cut, false)
}

fn Network.expect_everywhere(self, saved: [ChangeId]) {
  for school in @schools {
    expect saved.all(id => school.has(id))
    for topic in Topic.all {
      expect school.collection.versions(topic.name) == @schools[0].collection.versions(topic.name)
    }
  }
}

test "after any mishaps, one tight stick going round brings everything to everyone" (
  steps: List<Step>,
) {
  (network, saved) = go_round(steps.map(step => step.unmarked()))
  network.expect_everywhere(saved)
}

// Rule 7 in NOTES.md promises nothing once a receipt can't get back.
fn Network.has_outgrown_receipt(self) -> Bool {
  @schools.any(school => issue(school.id, school.shelf.parts.keys()).size > capacities[0])
}

test "it does so whatever is urgent, unless a receipt has outgrown the stick" (steps: List<Step>) {
  (network, saved) = go_round(steps)
  if not network.has_outgrown_receipt() { network.expect_everywhere(saved) }
}

// School 1 has replaced its verbs, and school 3 the maps. Each hurries the one that the other holds
// up.
test "two urgent changes don't block each other for good" {
  steps: List<Step> = [
    :write(0, :verbs, 1, none, false),
    :write(1, :maps, 25, none, true),
    :write(1, :verbs, 96, none, true),
    :visit(1, 1, [0], none, :parked),
    :visit(3, 1, [], none, :parked),
    :write(3, :maps, 25, none, false),
    :write(1, :verbs, 64, none, false),
  ]
  (network, saved) = go_round(steps)
  network.expect_everywhere(saved)
}

// School 3 first gets every other change, so its receipt has ten runs.
test "an urgent change doesn't keep its room for good when a receipt outgrows the stick" {
  edits: List<(Four, Topic, Bytes)> = [
    (1, :verbs, 1),
    (1, :maps, 53),
    (1, :maps, 1),
    (0, :verbs, 1),
    (1, :maps, 34),
    (0, :maps, 34),
    (1, :maps, 1),
    (1, :verbs, 34),
    (1, :verbs, 1),
    (1, :verbs, 34),
    (2, :verbs, 1),
    (1, :verbs, 1),
    (0, :verbs, 35),
    (0, :maps, 34),
    (1, :maps, 34),
    (0, :maps, 31),
    (1, :maps, 9),
  ]
  steps =
    edits.map(((school, topic, size)) => Step.write(school, topic, size, none, size is 35 | 31))
  (network, saved) = go_round(steps)
  network.expect_everywhere(saved)
}

// Tiny versions go first, and leave ten gaps in each school's first receipt.
test "an urgent change gives up its room for a stop whose first receipt is larger than the stick" {
  var steps = List<Step>()
  for _ in 0..10 {
    steps.extend([:write(0, :maps, 1, none, false), :write(0, :maps, 120, none, false)])
  }

  steps.push(:write(0, :verbs, 1, none, true))
  (network, saved) = go_round(steps)
  network.expect_everywhere(saved)
  go_round(steps.map(step => step.unmarked())).0.expect_everywhere(saved)
}

test "everything gets down a one-way road, though no receipt ever comes back" (sizes: List<Bytes>) {
  var network = play(sizes.map(size => Step.write(0, :maps, size, none, false))).0
  for _ in 0..4 * sizes.size {
    network.lose(0)
    network.visit(0, 0, [1, 2])
    network.visit(1, 0, [2])
    network.visit(2, 0, [])
  }

  expect network.schools[2].collection.changes.size == sizes.size
  expect network.schools[0].receipts.is_empty()
}

test "receipts come home secondhand, and then nothing more is sent" (sizes: List<Bytes>) {
  (start, saved) = play(sizes.map(size => Step.write(0, :maps, size, none, false)))
  var network = start
  for _ in 0..6 * (sizes.size + 2) {
    network.visit(0, 0, [1, 2])
    network.visit(1, 0, [2, 0])
    network.visit(2, 0, [0])
  }

  expect saved.all(
    id => network.schools[0].has_receipt(1, PartId { change: id })
      and network.schools[0].has_receipt(2, PartId { change: id })
  )
  network.lose(0)
  network.visit(0, 0, [1, 2])
  expect network.sticks[0].parts.is_empty()
}
