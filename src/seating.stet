// Seats lots one at a time, each in the best place that the earlier ones have left. The inner
// claims' terms and the lemmas are in proofs/seating.stet.
//
// Keep ordinary functions, even a Map's `values`, out of each `proved require`, and out of the spec
// functions that it calls. An importer may only assume that they return, and then can't rule out a
// panic here. Only test/no_panics.sh would notice.

import ../ovenslots {
  Degrees, Grams, Lot, Minute, Placement, Plan, Reason, Refusal, Request, SignOff, Slot, Window,
  Zone,
}
import ../rules
import ./free_time
import ./validation

part proofs/seating

// What a slot still has to offer. The gaps leave out the changeover on both sides of each lot.
type Room { setpoint: Degrees, grams_left: Grams, gaps: List<Window> }

// A lot, with its sign-off and its preference looked up.
type Job {
  lot: read Lot,
  // The hottest setpoint that the lot may go in: its sign-off's, or else its rating.
  ceiling: Degrees,
  reference: Str?,
  preferred_room: Size?,
}

// A place where a lot fits, as positions in the list of rooms and in that room's gaps.
type Seat { room: Size, gap: Size, rank: Rank }

// Gives each lot its turn, at which it takes a seat or is refused. No seated lot is moved
// afterward.
pub fn seat_lots(request: Request, sign_off_by_lot: Map<Text, SignOff>) -> Plan {
  spec sign_offs = sign_off_by_lot.values()

  proved require rules.is_valid_request(request),
    validation.is_checked(sign_off_by_lot, request.lots)
  claim rules.is_safe(request, sign_offs, result.placements)
  claim rules.overheats_only_at_need(request, result.placements)
  claim rules.takes_least_late_seats(request, result.placements)
  claim rules.honors_preferences(request, result.placements)
  claim rules.accounts_for(request.lots, result)
  claim rules.is_in_due_order(request.lots, result)
  claim rules.refuses_exactly(request, sign_offs, result)

  room_by_slot = positions_by_id(request.slots)
  var rooms = empty_rooms(request)
  var plan = Plan { placements: [], refusals: [] }
  queue = in_turn(request.lots)
  for at, lot in queue {
    invariant are_left(rooms, request, plan.placements)
    invariant keeps_rules(plan, request, sign_offs)
    invariant has_served(plan, queue, at, request.lots)

    job = job_for(lot, sign_off_by_lot, room_by_slot)
    spec turn = Turn { request, sign_offs, plan, rooms, job }
    if choose_seat(rooms, job) is some(seat) {
      placed = rooms[seat.room].book(seat.gap, request.slots[seat.room], job)
      proof turn.booking_keeps_rules(seat, placed, rooms)
      plan.placements.push(placed)
    } else {
      refusal = refuse(request.zones, rooms, job)
      proof turn.refusing_keeps_rules(refusal)
      plan.refusals.push(refusal)
    }
  }

  plan
}

// The sort is stable, so lots that are due at the same minute stay in the request's order.
fn in_turn(lots: [Lot]) -> List<Lot> {
  proved require rules.are_distinct(lots.map(lot => lot.id))
  claim is_queue_of(result, lots) by { sorting_makes_a_queue(result, lots) }

  lots.sorted_by(lot => lot.due)
}

fn job_for(lot: Lot, sign_off_by_lot: Map<Text, SignOff>, room_by_slot: Map<Text, Size>) -> Job {
  preferred_room = if lot.preferred_slot is some(id) { room_by_slot.get(id) } else { none }
  if sign_off_by_lot.get(lot.id) is some(sign_off) {
    Job { lot, ceiling: sign_off.up_to, reference: sign_off.reference, preferred_room }
  } else {
    Job { lot, ceiling: lot.rating, reference: none, preferred_room }
  }
}

// The lot takes its best seat, unless its preferred room has one that costs no more. Putting the
// preference in `Rank` would do the same, but slows the search for every lot.
fn choose_seat(rooms: [Room], job: Job) -> Seat? {
  proved require every room in rooms { free_time.are_apart(room.gaps) }
  proved require if job.preferred_room is some(at) { at < rooms.size }
  claim if result is some(seat) { is_choice(seat, rooms, job) }
  claim if result is none { has_no_seat(rooms, job) }

  best = try best_seat(rooms, job)
  at = job.preferred_room else return best
  wanted = earliest_seat(rooms[at], at, job) else return best
  if wanted.rank.cost == best.rank.cost { wanted } else { best }
}

// The seat with the lowest rank, in the first room that has one.
fn best_seat(rooms: [Room], job: Job) -> Seat? {
  proved require every room in rooms { free_time.are_apart(room.gaps) }
  claim if result is some(seat) { is_least_cost(seat, rooms, job) }
  claim if result is none { has_no_seat(rooms, job) }

  var best: Seat? = none
  for at, room in rooms {
    invariant if best is some(seat) { is_least_cost(seat, rooms[..at], job) }
    invariant if best is none { has_no_seat(rooms[..at], job) }

    seat = earliest_seat(room, at, job) else continue
    if best is some(leader) and leader.rank <= seat.rank { continue }
    best = seat
  }

  best
}

// The lot's earliest seat in the room, whose position is `at`. No later one there has a lower rank.
fn earliest_seat(room: Room, at: Size, job: Job) -> Seat? {
  lot = job.lot
  if not room.accepts(job) { return none }
  gap = try room.gaps.find_where(each => is_long_enough(earliest_start(each, lot), each.end, lot))
  end = earliest_start(room.gaps[gap], lot) + lot.dwell
  cost = Cost { heat: max(room.setpoint, lot.rating), delivery: max(end, lot.due) }
  rank = Rank { cost, coolness: -i128(room.setpoint), end, grams_left: room.grams_left }
  Seat { room: at, gap, rank }
}

// Of two seats, a lot with no preference takes the one with the lower rank. The fields are compared
// in order.
type Rank {
  cost: Cost,
  // Taking the hottest zone leaves the cool ones for the lots that can go nowhere else. This is the
  // setpoint negated, which for the least Int needs a wider type.
  coolness: i128,
  end: Minute,
  // Taking the tightest fit leaves the strong slots for the heavy lots.
  grams_left: Int,
}

// What a seat costs the lot itself. A preference only chooses among the seats that cost least.
type Cost {
  // All the seats within the rating tie here, so nothing is worth a degree above it.
  heat: Degrees,
  // All the seats that finish on time tie here.
  delivery: Minute,
}

Rank is Ordered
Cost is Ordered

// Puts the lot in a gap as early as it can go, and takes what it uses up out of the room.
fn Room.book(edit self, gap: Size, slot: Slot, job: Job) -> Placement {
  proved require has_space(self, gap, job.lot), free_time.are_apart(@gaps)
  claim is_in_gap(result, old self, gap, slot, job)
  claim is_used_up(old self, self, result, slot, job.lot)

  lot = job.lot
  start = earliest_start(@gaps[gap], lot)
  end = start + lot.dwell
  margin = slot.changeover else 0
  free_time.take_out(edit @gaps, i128(start) - margin, i128(end) + margin)

  // A reloaded slot is emptied after each lot, so it keeps its whole limit.
  if slot.changeover is none { @grams_left -= lot.weight }
  Placement {
    lot: lot.id,
    slot: slot.id,
    zone: slot.zone,
    start,
    end,
    is_late: end > lot.due,
    sign_off: if @setpoint > lot.rating { job.reference } else { none },
  }
}

// Explains why `choose_seat` found nothing.
fn refuse(zones: [Zone], rooms: [Room], job: Job) -> Refusal {
  proved require every room in rooms { free_time.are_apart(room.gaps) }
  claim is_refusal_of(result, zones, rooms, job)

  // The ready time comes first, since the other reasons are true only if the lot has no seat even
  // without one. A lot that's always ready is known to have none, so it's spared a second search.
  if job.lot.ready is not none and latest_start(rooms, job) is some(ready_by) {
    return Refusal { lot: job.lot.id, reason: :not_ready_in_time, ready_by }
  }

  Refusal { lot: job.lot.id, reason: why_refused(zones, rooms, job) }
}

// The last minute at which the lot could start in any room, if it were always ready.
fn latest_start(rooms: [Room], job: Job) -> Minute? {
  proved require every room in rooms { free_time.are_apart(room.gaps) }
  claim is_latest_start(result, rooms, job)

  var latest: Minute? = none
  for room in rooms {
    if not room.accepts(job) { continue }
    gap = room.gaps.last_where(each => is_long_enough(each.start, each.end, job.lot)) else continue
    start = gap.end - job.lot.dwell
    if latest is some(leader) and leader >= start { continue }
    latest = start
  }

  latest
}

// Explains why the lot has no seat, even if it's always ready.
fn why_refused(zones: [Zone], rooms: [Room], job: Job) -> Reason {
  if not zones.any(zone => is_hot_enough(zone.setpoint, job.lot)) { return :no_zone_hot_enough }
  if not zones.any(zone => suits(zone.setpoint, job)) { return :no_zone_cool_enough }

  has_slot = rooms.any(room => suits(room.setpoint, job))
  can_carry = rooms.any(room => room.accepts(job))
  if has_slot and not can_carry { :too_heavy } else { :no_slot_long_enough }
}

// The room suits the lot and can carry it, though it may lack the time.
fn Room.accepts(self, job: Job) -> Bool { suits(@setpoint, job) and job.lot.weight <= @grams_left }

fn suits(setpoint: Degrees, job: Job) -> Bool {
  is_hot_enough(setpoint, job.lot) and setpoint <= job.ceiling
}

fn is_hot_enough(setpoint: Degrees, lot: Lot) -> Bool {
  if lot.min_temperature is some(least) { setpoint >= least } else { true }
}

fn earliest_start(gap: Window, lot: Lot) -> Minute {
  if lot.ready is some(ready) { max(gap.start, ready) } else { gap.start }
}

// A lot that would finish past the last Int can't finish by `end`.
fn is_long_enough(start: Minute, end: Minute, lot: Lot) -> Bool {
  start.checked_add(lot.dwell) is some(finish) and finish <= end
}

fn positions_by_id(slots: [Slot]) -> Map<Text, Size> {
  proved require rules.are_distinct(slots.map(each => each.id))
  claim every id: Text { is_position_of(result.get(id), id, slots) }

  var positions = Map<Text, Size>()
  for at, slot in slots { positions[slot.id] = at }

  positions
}

fn empty_rooms(request: Request) -> List<Room> {
  proved require rules.is_valid_request(request)
  claim are_left(result, request, [])

  var rooms = List<Room>()
  for at, slot in request.slots {
    invariant rooms.size == at
    invariant every i in 0..at { is_left_of(rooms[i], request.slots[i], request, []) }

    zone = request.zones.first_where(each => each.id == slot.zone)
      else panic("validation found the zone")
    gaps = free_time.stretches(slot.free)
    rooms.push(Room { setpoint: zone.setpoint, grams_left: slot.weight_limit, gaps })
  }

  rooms
}
