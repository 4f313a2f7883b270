// A plain model of one school, written from NOTES.md. It shares no code with the real one, so that
// a slip there isn't repeated here.
import ./lessons { SchoolId }
import ./logbook { Departure, StickId }

// A change, with all the changes that it descends from. An id is its author and its number.
pub type Id = (SchoolId, Size)

pub data Version {
  id: Id,
  lesson: Text,
  size: Size,
  part_count: Size,
  is_marked: Bool,
  ancestors: Set<Id>,
}

// What travels: a part of a change, or with the number 0, the whole of one that isn't split.
pub type PieceId = (Id, Size)
pub data Piece { id: PieceId, version: Version, size: Size }
pub data Receipt { signer: SchoolId, held: Set<Id>, ids: Set<PieceId> }
pub data Drive { capacity: Size, receipts: List<Receipt> = [], pieces: List<Piece> = [] }

pub fn Receipt.size(self) -> Int {
  change_runs = @held.count(((author, number)) => not @held.has((author, number + 1)))
  part_runs = @ids.count(((id, number)) => not @held.has(id) and not @ids.has((id, number + 1)))
  8 + 12 * change_runs + 12 * part_runs
}

pub fn Drive.used(self) -> Int {
  @receipts.sum(receipt => receipt.size()) + @pieces.sum(piece => piece.size)
}

pub fn Drive.has(self, id: PieceId) -> Bool { @pieces.any(piece => piece.id == id) }

// What a load would count as, once it's a turn.
data Outing {
  next_stop: SchoolId?,
  turns: List<(SchoolId, PieceId)>,
  noted: List<(PieceId, Id)> = [],  // Waiting pieces, and the urgent change noted against each.
  signers: List<SchoolId>,
  skips_first_receipt: Bool,
  has_left: Bool = false,
}

pub type Computer {
  pub id: SchoolId,
  pub versions: List<Version> = [],  // Those that it holds.
  pub pieces: List<Piece> = [],      // In the order that they were saved.
  pub receipts: Map<SchoolId, Receipt> = Map(),
  pub writes_left: Int? = none,  // For today. It goes below 0 when a write is refused.
  turns: Map<(SchoolId, PieceId), Int> = Map(),
  // Those that were for a stop that's known to lack it.
  loads: Map<(SchoolId, PieceId), Int> = Map(),
  unheard_loads: Map<(SchoolId, PieceId), Int> = Map(),
  noted: Set<(PieceId, Id)> = Set(),
  outings: List<Outing> = [],
  parked: Map<StickId, Outing> = Map(),
}

pub fn Computer.new(id: SchoolId) -> Computer { Computer { id } }

pub fn Computer.has(self, id: PieceId) -> Bool { @pieces.any(piece => piece.id == id) }

pub fn Computer.holds(self, id: Id) -> Bool { @versions.any(version => version.id == id) }

pub fn Computer.count_pieces(self, id: Id) -> Size { @pieces.count(piece => piece.id.0 == id) }

fn Computer.save(edit self, piece: Piece) {
  @pieces.push(piece)
  saved = @pieces.sum(each => if each.id.0 == piece.id.0 { each.size } else { 0 })
  if saved == piece.version.size { @versions.push(piece.version) }
}

pub fn Computer.is_out(self) -> Bool { @writes_left is some(left) and left < 0 }

fn Computer.can_write(edit self) -> Bool {
  @writes_left = @writes_left.map(left => left - 1)
  not @is_out()
}

pub fn Computer.is_current(self, version: Version) -> Bool {
  not @versions.any(other => other.ancestors.has(version.id))
}

pub fn Computer.heeds_mark(self, stops: [SchoolId], piece: Piece) -> Bool {
  piece.version.is_marked and @is_current(piece.version) and @in_need(stops, piece.id).size > 0
}

pub fn Computer.write(
  edit self,
  lesson: Str,
  size: Size,
  part_size: Int?,
  is_marked: Bool,
) -> Version? {
  if not @can_write() { return none }
  var ancestors = Set<Id>()
  for earlier in @versions.filter(version => version.lesson == lesson) {
    ancestors.add(earlier.id)
    ancestors.add_all(earlier.ancestors)
  }

  number = @versions.count(version => version.id.0 == @id) + 1
  var sizes = List<Size>()
  while sizes.sum() < size { sizes.push(min(size - sizes.sum(), part_size else size)) }
  version = Version {
    id: (@id, number),
    lesson,
    size,
    part_count: sizes.size,
    is_marked,
    ancestors,
  }

  for at, bytes in sizes {
    @save(Piece { id: (version.id, if bytes == size { 0 } else { at + 1 }), version, size: bytes })
  }

  version
}

// Returns the pieces and the receipts that were saved.
pub fn Computer.read(edit self, drive: Drive) -> (List<PieceId>, List<SchoolId>) {
  var ids = List<PieceId>(), signers = List<SchoolId>()
  for piece in drive.pieces {
    if @has(piece.id) or not @can_write() { continue }
    @save(piece)
    ids.push(piece.id)
  }

  for receipt in drive.receipts {
    if @knows(receipt) or not @can_write() { continue }
    @receipts[receipt.signer] = receipt
    signers.push(receipt.signer)
    @turns.retain(((stop, _), _) => stop != receipt.signer)
    for _, edit outing in @parked { outing.turns.retain(((stop, _)) => stop != receipt.signer) }
  }

  (ids, signers)
}

fn Computer.knows(self, receipt: Receipt) -> Bool {
  receipt.signer == @id
    or (@receipts.get(receipt.signer) is some(known) and known.ids.has_all(receipt.ids))
}

pub fn Computer.has_more_to_read(self, drive: Drive) -> Bool {
  not drive.pieces.all(piece => @has(piece.id))
    or not drive.receipts.all(receipt => @knows(receipt))
}

pub fn Computer.lacking(self, stops: [SchoolId], id: PieceId) -> List<SchoolId> {
  stops.filter(stop => stop != id.0.0 and @receipts.has(stop) and not @receipts[stop].ids.has(id))
}

pub fn Computer.unheard(self, stops: [SchoolId], id: PieceId) -> List<SchoolId> {
  stops.filter(stop => stop != id.0.0 and not @receipts.has(stop))
}

pub fn Computer.in_need(self, stops: [SchoolId], id: PieceId) -> List<SchoolId> {
  @lacking(stops, id) + @unheard(stops, id)
}

// The stick has stopped at another school, or been lost.
pub fn Computer.see_off(edit self, stick: StickId) {
  if edit @parked.get(stick) is some(outing) { outing.has_left = true }
}

// Returns the pieces that might have gone on the stick and didn't.
pub fn Computer.load(
  edit self,
  stick: StickId,
  edit drive: Drive,
  stops: [SchoolId],
  silent: [SchoolId],
  departure: Departure,
) -> List<Piece> {
  if not @can_write() { return [] }
  if @parked.swap_remove(stick) is some(earlier) and earlier.has_left { @count(earlier) }

  queue = @queue(drive, stops, silent)
  var leader: Piece? =
    queue.first_where(piece => piece.size <= drive.capacity and @in_need(stops, piece.id).size > 0)
  this_way = @outings.filter(outing => outing.next_stop == stops.first())
  if this_way.last_items(9).count(outing => outing.skips_first_receipt) == 9 { leader = none }
  var wanted = Drive { capacity: drive.capacity }, room = drive.capacity
  if leader is some(first) and @do_receipts_leave_room(stops, silent, first.id) {
    room = min(room / 2, room - first.size)
  }

  line = @receipts_in_order(stops.first()).filter(receipt => receipt.size() <= drive.capacity)
  for receipt in line {
    if wanted.used() + receipt.size() <= room { wanted.receipts.push(receipt) }
  }

  for piece in queue {
    if wanted.used() + piece.size <= drive.capacity { wanted.pieces.push(piece) }
  }

  served = queue.filter(piece => wanted.has(piece.id) or piece.id == leader?.id)
  var outing = Outing {
    next_stop: stops.first(),
    turns: served.flat_map(piece => @in_need(stops, piece.id).map(stop => (stop, piece.id))),
    signers: wanted.receipts.map(receipt => receipt.signer),
    skips_first_receipt: line.size > 0 and not wanted.receipts.has(line[0]),
  }

  hurried = @pieces.filter(piece => @is_hurried(stops, silent, piece))
  if hurried.filter(piece => piece.version.is_marked).last() is some(urgent) {
    var empty = Drive { capacity: drive.capacity }
    for piece in queue.filter(piece => @is_waiting(stops, silent, piece)) {
      if wanted.has(piece.id) or @is_overdue(stops, silent, piece) { continue }
      if empty.used() + piece.size <= empty.capacity { empty.pieces.push(piece) }
    }

    outing.noted = empty.pieces.map(piece => (piece.id, urgent.version.id))
  }

  if departure is :out_and_back(between) { outing.turns.retain(((stop, _)) => between.has(stop)) }
  if departure == :parked { @parked[stick] = outing } else { @count(outing) }
  @copy_to(edit drive, wanted)
  queue.filter(piece => not wanted.has(piece.id))
}

fn Computer.is_worn(self, stops: [SchoolId], silent: [SchoolId], piece: Piece) -> Bool {
  with_power = @in_need(stops, piece.id).filter(stop => not silent.has(stop))
  with_power.size > 0
    and @lacking(with_power, piece.id).all(stop => (@loads.get((stop, piece.id)) else 0) >= 36)
    and @unheard(with_power, piece.id)
      .all(stop => (@unheard_loads.get((stop, piece.id)) else 0) >= 9)
}

fn Computer.is_hurried(self, stops: [SchoolId], silent: [SchoolId], piece: Piece) -> Bool {
  (@heeds_mark(stops, piece) and not @is_worn(stops, silent, piece))
    or @is_overdue(stops, silent, piece)
}

fn Computer.is_waiting(self, stops: [SchoolId], silent: [SchoolId], piece: Piece) -> Bool {
  next = stops.filter(stop => not silent.has(stop))
  (not piece.version.is_marked or @is_worn(stops, silent, piece))
    and @is_current(piece.version)
    and @lacking(next.first_items(1), piece.id).size > 0
}

fn Computer.is_overdue(self, stops: [SchoolId], silent: [SchoolId], piece: Piece) -> Bool {
  @noted.count(((id, _)) => id == piece.id) >= 9 and @is_waiting(stops, silent, piece)
}

fn Computer.queue(self, drive: Drive, stops: [SchoolId], silent: [SchoolId]) -> List<Piece> {
  // Those in one group tie on everything but what the next stop wants, and which was saved first.
  groups = @pieces
    .filter(piece => @in_need(stops, piece.id).size > 0 or drive.has(piece.id))
    .group_by(
      piece => (
        @lacking(stops, piece.id).is_empty(),
        @in_need(stops, piece.id).is_empty(),
        silent.has(@id) and not drive.has(piece.id),
        @in_need(stops, piece.id).all(stop => silent.has(stop)),
        not @is_hurried(stops, silent, piece),
        @fewest_turns(stops, silent, piece.id),
        not @is_current(piece.version),
      )
    )

  with_power = stops.filter(stop => not silent.has(stop))
  var queue = List<Piece>(), total = 0
  for key in groups.keys().sorted() {
    var put_back = List<Piece>()
    wanted = groups[key].filter(piece => @in_need(with_power.first_items(1), piece.id).size > 0)
    others = groups[key].filter(piece => @in_need(with_power.first_items(1), piece.id).is_empty())
    for piece in wanted + others {
      counts = piece.id.1 > 0 and piece.version.size > drive.capacity
      if counts and total >= drive.capacity.ceil_div(4) {
        put_back.push(piece)
      } else {
        queue.push(piece)
      }

      if counts { total += piece.size }
    }

    queue.append(put_back)
  }

  queue
}

fn Computer.fewest_turns(self, stops: [SchoolId], silent: [SchoolId], id: PieceId) -> Int {
  turns = @in_need(stops, id).map(stop => (silent.has(stop), @turns.get((stop, id)) else 0))
  turns.sorted().first()?.1 else 0
}

// These are 16, 25, 36 and so on. No test makes enough loads to get to the last.
const long_turn_ends: List<Int> = List.filled_by(30, at => (at + 4) * (at + 4))

fn Computer.do_receipts_leave_room(
  self,
  stops: [SchoolId],
  silent: [SchoolId],
  id: PieceId,
) -> Bool {
  loads = @in_need(stops, id).map(stop => @loads.get((stop, id)) else 0).max() else 0
  turns = if loads < 9 {
    @fewest_turns(stops, silent, id)
  } else {
    long_turn_ends.count(end => end <= loads)
  }

  turns % 2 == 0
}

fn Computer.receipts_in_order(self, next_stop: SchoolId?) -> List<Receipt> {
  own = Receipt {
    signer: @id,
    held: Set.of(@versions.map(version => version.id)),
    ids: Set.of(@pieces.map(piece => piece.id)),
  }

  ([own] + @receipts.values()).sorted_by(receipt => {
    @outings.find_last_where(
      outing => outing.next_stop == next_stop and outing.signers.has(receipt.signer)
    ) else -1
  })
}

fn Computer.count(edit self, outing: Outing) {
  @outings.push(outing)
  @noted.extend(outing.noted)
  for turn in outing.turns {
    if @receipts.has(turn.0) { @loads.increment(turn) } else { @unheard_loads.increment(turn) }
    loads = @loads.get(turn) else 0
    if loads <= 9 or long_turn_ends.has(loads) { @turns.increment(turn) }
  }
}

fn Computer.copy_to(edit self, edit drive: Drive, wanted: Drive) {
  if not @can_write() { return }
  before = replace(edit drive, Drive { capacity: wanted.capacity })
  for receipt in wanted.receipts {
    if before.receipts.has(receipt) or @can_write() { drive.receipts.push(receipt) }
  }

  for piece in wanted.pieces {
    if before.has(piece.id) or @can_write() { drive.pieces.push(piece) }
  }
}
