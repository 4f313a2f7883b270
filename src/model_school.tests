// A plain model of one school, written from NOTES.md. It shares no code with the real one, so that
// a slip there isn't repeated here.
import ./lessons { SchoolId }
import ./logbook { Departure, StickId }

// A change, with all the changes that it descends from. An id is its author and its number.
pub type Id = (SchoolId, Size)
pub data Version { id: Id, lesson: Text, size: Size, ancestors: Set<Id> }
pub data Receipt { signer: SchoolId, ids: Set<Id> }
pub data Drive { capacity: Size, receipts: List<Receipt> = [], versions: List<Version> = [] }

pub fn Receipt.size(self) -> Int {
  8 + 12 * @ids.count(((author, number)) => not @ids.has((author, number + 1)))
}

pub fn Drive.used(self) -> Int {
  @receipts.sum(receipt => receipt.size()) + @versions.sum(version => version.size)
}

pub fn Drive.has(self, id: Id) -> Bool { @versions.any(version => version.id == id) }

// What a load would count as, once it's a turn.
data Outing {
  next_stop: SchoolId?,
  turns: List<(SchoolId, Id)>,
  signers: List<SchoolId>,
  skips_first_receipt: Bool,
  has_left: Bool = false,
}

pub type Computer {
  pub id: SchoolId,
  pub versions: List<Version> = [],  // In the order that they were saved.
  pub receipts: Map<SchoolId, Receipt> = Map(),
  pub writes_left: Int? = none,  // For today. It goes below 0 when a write is refused.
  turns: Map<(SchoolId, Id), Int> = Map(),
  loads: Map<(SchoolId, Id), Int> = Map(),  // Those that were for a stop that's known to lack it.
  outings: List<Outing> = [],
  parked: Map<StickId, Outing> = Map(),
}

pub fn Computer.new(id: SchoolId) -> Computer { Computer { id } }

pub fn Computer.has(self, id: Id) -> Bool { @versions.any(version => version.id == id) }

pub fn Computer.is_out(self) -> Bool { @writes_left is some(left) and left < 0 }

fn Computer.can_write(edit self) -> Bool {
  @writes_left = @writes_left.map(left => left - 1)
  not @is_out()
}

pub fn Computer.shows(self, version: Version) -> Bool {
  not @versions.any(other => other.ancestors.has(version.id))
}

pub fn Computer.write(edit self, lesson: Str, size: Size) -> Version? {
  if not @can_write() { return none }
  var ancestors = Set<Id>()
  for earlier in @versions.filter(version => version.lesson == lesson) {
    ancestors.add(earlier.id)
    ancestors.add_all(earlier.ancestors)
  }

  number = @versions.count(version => version.id.0 == @id) + 1
  version = Version { id: (@id, number), lesson, size, ancestors }
  @versions.push(version)
  version
}

// Returns the changes and the receipts that were saved.
pub fn Computer.read(edit self, drive: Drive) -> (List<Id>, List<SchoolId>) {
  var ids = List<Id>(), signers = List<SchoolId>()
  for version in drive.versions {
    if @has(version.id) or not @can_write() { continue }
    @versions.push(version)
    ids.push(version.id)
  }

  for receipt in drive.receipts {
    if @knows(receipt) or not @can_write() { continue }
    @receipts[receipt.signer] = receipt
    signers.push(receipt.signer)
    @turns.retain(((stop, _), _) => stop != receipt.signer)
    for _, edit outing in @parked { outing.turns.retain(((stop, _)) => stop != receipt.signer) }
  }

  (ids, signers)
}

fn Computer.knows(self, receipt: Receipt) -> Bool {
  receipt.signer == @id
    or (@receipts.get(receipt.signer) is some(known) and known.ids.has_all(receipt.ids))
}

pub fn Computer.has_more_to_read(self, drive: Drive) -> Bool {
  not drive.versions.all(version => @has(version.id))
    or not drive.receipts.all(receipt => @knows(receipt))
}

pub fn Computer.lacking(self, stops: [SchoolId], id: Id) -> List<SchoolId> {
  stops.filter(stop => stop != id.0 and @receipts.has(stop) and not @receipts[stop].ids.has(id))
}

pub fn Computer.unheard(self, stops: [SchoolId], id: Id) -> List<SchoolId> {
  stops.filter(stop => stop != id.0 and not @receipts.has(stop))
}

pub fn Computer.in_need(self, stops: [SchoolId], id: Id) -> List<SchoolId> {
  @lacking(stops, id) + @unheard(stops, id)
}

// The stick has stopped at another school, or been lost.
pub fn Computer.see_off(edit self, stick: StickId) {
  if edit @parked.get(stick) is some(outing) { outing.has_left = true }
}

// Returns the changes that might have gone on the stick and didn't.
pub fn Computer.load(
  edit self,
  stick: StickId,
  edit drive: Drive,
  stops: [SchoolId],
  silent: [SchoolId],
  departure: Departure,
) -> List<Version> {
  if not @can_write() { return [] }
  if @parked.swap_remove(stick) is some(earlier) and earlier.has_left { @count(earlier) }

  queue = @queue(drive, stops, silent)
  var leader: Version? = queue.first_where(
    version => version.size <= drive.capacity and @in_need(stops, version.id).size > 0
  )
  this_way = @outings.filter(outing => outing.next_stop == stops.first())
  if this_way.last_items(9).count(outing => outing.skips_first_receipt) == 9 { leader = none }
  var wanted = Drive { capacity: drive.capacity }, room = drive.capacity
  if leader is some(first) and @do_receipts_leave_room(stops, silent, first.id) {
    room = min(room / 2, room - first.size)
  }

  line = @receipts_in_order(stops.first()).filter(receipt => receipt.size() <= drive.capacity)
  for receipt in line {
    if wanted.used() + receipt.size() <= room { wanted.receipts.push(receipt) }
  }

  for version in queue {
    if wanted.used() + version.size <= drive.capacity { wanted.versions.push(version) }
  }

  served = queue.filter(version => wanted.has(version.id) or version.id == leader?.id)
  var outing = Outing {
    next_stop: stops.first(),
    turns: served.flat_map(version => @in_need(stops, version.id).map(stop => (stop, version.id))),
    signers: wanted.receipts.map(receipt => receipt.signer),
    skips_first_receipt: line.size > 0 and not wanted.receipts.has(line[0]),
  }

  if departure is :out_and_back(between) { outing.turns.retain(((stop, _)) => between.has(stop)) }
  if departure == :parked { @parked[stick] = outing } else { @count(outing) }
  @copy_to(edit drive, wanted)
  queue.filter(version => not wanted.has(version.id))
}

fn Computer.queue(self, drive: Drive, stops: [SchoolId], silent: [SchoolId]) -> List<Version> {
  @versions
    .filter(version => @in_need(stops, version.id).size > 0 or drive.has(version.id))
    .sorted_by(
      version => (
        @lacking(stops, version.id).is_empty(),
        @in_need(stops, version.id).is_empty(),
        silent.has(@id) and not drive.has(version.id),
        @in_need(stops, version.id).all(stop => silent.has(stop)),
        @fewest_turns(stops, silent, version.id),
        not @shows(version),
      )
    )
}

fn Computer.fewest_turns(self, stops: [SchoolId], silent: [SchoolId], id: Id) -> Int {
  turns = @in_need(stops, id).map(stop => (silent.has(stop), @turns.get((stop, id)) else 0))
  turns.sorted().first()?.1 else 0
}

// These are 16, 25, 36 and so on. No test makes enough loads to get to the last.
const long_turn_ends: List<Int> = List.filled_by(30, at => (at + 4) * (at + 4))

fn Computer.do_receipts_leave_room(self, stops: [SchoolId], silent: [SchoolId], id: Id) -> Bool {
  loads = @in_need(stops, id).map(stop => @loads.get((stop, id)) else 0).max() else 0
  turns = if loads < 9 {
    @fewest_turns(stops, silent, id)
  } else {
    long_turn_ends.count(end => end <= loads)
  }

  turns % 2 == 0
}

fn Computer.receipts_in_order(self, next_stop: SchoolId?) -> List<Receipt> {
  own = Receipt { signer: @id, ids: Set.of(@versions.map(version => version.id)) }
  ([own] + @receipts.values()).sorted_by(receipt => {
    @outings.find_last_where(
      outing => outing.next_stop == next_stop and outing.signers.has(receipt.signer)
    ) else -1
  })
}

fn Computer.count(edit self, outing: Outing) {
  @outings.push(outing)
  for turn in outing.turns {
    if @receipts.has(turn.0) { @loads.increment(turn) }
    loads = @loads.get(turn) else 0
    if loads <= 9 or long_turn_ends.has(loads) { @turns.increment(turn) }
  }
}

fn Computer.copy_to(edit self, edit drive: Drive, wanted: Drive) {
  if not @can_write() { return }
  before = replace(edit drive, Drive { capacity: wanted.capacity })
  for receipt in wanted.receipts {
    if before.receipts.has(receipt) or @can_write() { drive.receipts.push(receipt) }
  }

  for version in wanted.versions {
    if before.has(version.id) or @can_write() { drive.versions.push(version) }
  }
}
