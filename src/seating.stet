// Seats lots one at a time, each in the best place that the earlier ones have left.
//
// Keep our ordinary functions out of each `proved require`, and out of the spec functions that it
// calls. An importer may only assume that they return, and then can't rule out a panic here.

import ../ovenslots {
  Degrees, Grams, Lot, Minute, Placement, Plan, Reason, Refusal, Request, SignOff, Slot, Window,
  Zone,
}
import ../rules
import ./free_time

part proofs/seating

// What a slot still has to offer. The gaps leave out the changeover on both sides of each lot.
type Room { setpoint: Degrees, grams_left: Grams, gaps: List<Window> }

// A lot, with its sign-off and its preference looked up.
type Job {
  lot: read Lot,
  // The hottest setpoint that the lot may go in: its sign-off's, or else its rating.
  ceiling: Degrees,
  reference: Str?,
  preferred_room: Size?,
}

// A place where a lot fits, as positions in the list of rooms and in that room's gaps.
type Seat { room: Size, gap: Size }

pub fn seat_lots(request: Request, sign_off_by_lot: Map<Text, SignOff>) -> Plan {
  spec sign_offs = sign_off_by_lot.values()

  proved require rules.is_valid_request(request)
  proved require every id, sign_off in sign_off_by_lot { sign_off.lot == id }
  proved require every lot in request.lots { not rules.is_signed_below_rating(lot, sign_offs) }
  claim rules.is_safe(request, sign_offs, result.placements)
  claim rules.overheats_only_at_need(request, result.placements)
  claim rules.takes_least_late_seats(request, result.placements)
  claim rules.honors_preferences(request, result.placements)
  claim rules.accounts_for(request.lots, result)
  claim rules.is_in_due_order(request.lots, result)
  claim rules.refuses_exactly(request, sign_offs, result)

  room_by_slot = positions_by_id(request.slots)
  var rooms = empty_rooms(request)
  var plan = Plan { placements: [], refusals: [] }
  queue = request.lots.sorted_by(each => each.due)
  proof queue_is_in_turn(request.lots, queue)
  for at, lot in queue {
    // The rooms track what the plan has left.
    invariant are_left(rooms, request, plan.placements)

    // So a seat that fits its room is a safe one.
    invariant rules.is_safe(request, sign_offs, plan.placements)

    // Each lot takes the least heat that the rooms offer at its turn, then the least lateness, and
    // then its preferred slot.
    invariant rules.overheats_only_at_need(request, plan.placements)
    invariant rules.takes_least_late_seats(request, plan.placements)
    invariant rules.honors_preferences(request, plan.placements)

    // The queue is sorted, so each lot is due no earlier than those that the plan already lists.
    invariant rules.is_in_due_order(request.lots, plan)
    invariant every later in queue[at..] { is_all_due_by(later.due, request.lots, plan) }
    invariant every id: Text {
      rules.times_listed(plan, id) == queue[..at].count(each => each.id == id)
    }

    // The sort is stable too, so the plan so far is just what the lots ahead of this one have
    // taken.
    invariant every later in queue[at..] { is_all_ahead_of(later.id, request.lots, plan) }
    invariant rules.refuses_exactly(request, sign_offs, plan)

    prove rules.due_of(request.lots, lot.id) == lot.due
    job = job_for(lot, sign_off_by_lot, room_by_slot)
    prove is_job_for(job, request, sign_offs)
    if choose_seat(rooms, job) is some(seat) {
      spec before = rooms
      placed = rooms[seat.room].book(seat.gap, request.slots[seat.room], job)
      proof booking_keeps_rooms(request, plan.placements, before, rooms, seat, lot, placed)
      proof booking_is_safe(
        request,
        sign_offs,
        plan.placements,
        before[seat.room],
        seat,
        job,
        placed,
      )
      proof heat_is_needed(request, plan.placements, before, seat, job, placed)
      proof choice_is_honored(request, sign_offs, plan.placements, before, seat, job, placed)
      proof refusals_stay_exact(request, sign_offs, plan, placed)
      plan.placements.push(placed)
    } else {
      refusal = refuse(request.zones, rooms, job)
      proof refusal_is_true(request, sign_offs, plan.placements, rooms, job, refusal)
      proof refusal_is_exact(request, sign_offs, plan.placements, rooms, job, refusal)
      proof all_are_ahead(request.lots, plan.placements, lot.id)
      plan.refusals.push(refusal)
    }
  }

  proof each_id_is_queued_once(request.lots, queue)
  plan
}

fn positions_by_id(slots: [Slot]) -> Map<Text, Size> {
  proved require rules.are_distinct(slots.map(each => each.id))
  claim every id: Text { is_position_of(result.get(id), id, slots) }

  var positions = Map<Text, Size>()
  for at, slot in slots {
    invariant every id: Text { is_position_of(positions.get(id), id, slots[..at]) }

    positions[slot.id] = at
  }

  positions
}

fn empty_rooms(request: Request) -> List<Room> {
  proved require rules.is_valid_request(request)
  claim are_left(result, request, [])

  var rooms = List<Room>()
  for at, slot in request.slots {
    invariant rooms.size == at
    invariant every i in 0..at { is_left_of(rooms[i], request.slots[i], request, []) }

    zone = request.zones.first_where(each => each.id == slot.zone)
      else panic("validation found the zone")
    gaps = free_time.stretches(slot.free)
    rooms.push(Room { setpoint: zone.setpoint, grams_left: slot.weight_limit, gaps })
  }

  rooms
}

fn job_for(lot: Lot, sign_off_by_lot: Map<Text, SignOff>, room_by_slot: Map<Text, Size>) -> Job {
  preferred_room = if lot.preferred_slot is some(id) { room_by_slot.get(id) } else { none }
  if sign_off_by_lot.get(lot.id) is some(sign_off) {
    Job { lot, ceiling: sign_off.up_to, reference: sign_off.reference, preferred_room }
  } else {
    Job { lot, ceiling: lot.rating, reference: none, preferred_room }
  }
}

// Puts the lot in a gap as early as it can go, and takes what it uses up out of the room.
fn Room.book(edit self, gap: Size, slot: Slot, job: Job) -> Placement {
  proved require has_space(self, gap, job.lot), free_time.are_apart(@gaps)
  claim is_in_gap(result, (old @gaps)[gap], slot, job.lot)
  claim result.sign_off == if old @setpoint > job.lot.rating { job.reference } else { none }
  claim @grams_left == old @grams_left - if slot.changeover is none { job.lot.weight } else { 0 }
  claim free_time.are_apart(@gaps)
  claim every minute: Int {
    rules.covers(@gaps, minute)
      == (rules.covers(old @gaps, minute) and not rules.blocks(result, slot, minute))
  }

  start = earliest_start(@gaps[gap], job.lot)
  end = start + job.lot.dwell
  margin = slot.changeover else 0
  free_time.take_out(edit @gaps, i128(start) - margin, i128(end) + margin)

  // A reloaded slot is emptied after each lot, so it keeps its whole limit.
  if slot.changeover is none { @grams_left -= job.lot.weight }
  Placement {
    lot: job.lot.id,
    slot: slot.id,
    zone: slot.zone,
    start,
    end,
    is_late: end > job.lot.due,
    sign_off: if @setpoint > job.lot.rating { job.reference } else { none },
  }
}

// The lot takes its best seat, unless its preferred room has one that costs no more. Putting
// the preference in `Rank` would do the same, but slows the search for every lot.
fn choose_seat(rooms: [Room], job: Job) -> Seat? {
  proved require every room in rooms { free_time.are_apart(room.gaps) }
  proved require if job.preferred_room is some(at) { at < rooms.size }
  claim if result is some(seat) { is_choice(seat, rooms, job) }
  claim if result is none { has_no_seat(rooms, job) }

  best = try best_seat(rooms, job)
  at = job.preferred_room else return best
  within = best_seat(rooms[at..at + 1], job) else return best
  wanted = Seat { room: at, gap: within.gap }
  if cost_of(wanted, rooms, job.lot) == cost_of(best, rooms, job.lot) { wanted } else { best }
}

// The parts of a seat's rank that come ahead of a preference.
fn cost_of(seat: Seat, rooms: [Room], lot: Lot) -> (Degrees, Minute) {
  proved require seat.room < rooms.size, has_space(rooms[seat.room], seat.gap, lot)

  room = rooms[seat.room]
  rank = rank_of(room, earliest_start(room.gaps[seat.gap], lot) + lot.dwell, lot)
  (rank.heat, rank.delivery)
}

// The seat that the lot takes if it has no preference.
fn best_seat(rooms: [Room], job: Job) -> Seat? {
  proved require every room in rooms { free_time.are_apart(room.gaps) }
  claim if result is some(seat) { is_least_cost(seat, rooms, job) }
  claim if result is none { has_no_seat(rooms, job) }

  var best: Seat? = none, best_rank: Rank? = none
  for at, room in rooms {
    invariant (best is none) == (best_rank is none)
    invariant if best is none { has_no_seat(rooms[..at], job) }
    invariant if best is some(seat) and best_rank is some(leader) {
      is_least_cost(seat, rooms[..at], job)
        and leader.heat == max(rooms[seat.room].setpoint, job.lot.rating)
        and leader.delivery == delivery_in(rooms[seat.room].gaps[seat.gap], job.lot)
    }

    if not suits(room.setpoint, job) or room.grams_left < job.lot.weight { continue }
    gap = room.gaps.find_where(
      each => is_long_enough(earliest_start(each, job.lot), each.end, job.lot)
    ) else continue
    rank = rank_of(room, earliest_start(room.gaps[gap], job.lot) + job.lot.dwell, job.lot)
    if best_rank is some(leader) and leader <= rank { continue }
    best = Seat { room: at, gap }
    best_rank = rank
  }

  best
}

// Of two seats, a lot takes the one with the lower rank. The fields are compared in order.
type Rank {
  // All the seats within the rating tie here, so nothing is worth a degree above it.
  heat: Degrees,
  // All the seats that finish on time tie here.
  delivery: Minute,
  // Taking the hottest zone leaves the cool ones for the lots that can go nowhere else.
  coolness: i128,
  end: Minute,
  // Taking the tightest fit leaves the strong slots for the heavy lots.
  grams_left: Int,
}

Rank is Ordered

fn rank_of(room: Room, end: Minute, lot: Lot) -> Rank {
  Rank {
    heat: max(room.setpoint, lot.rating),
    delivery: max(end, lot.due),
    coolness: -i128(room.setpoint),
    end,
    grams_left: room.grams_left,
  }
}

// Explains why `best_seat` found nothing.
fn refuse(zones: [Zone], rooms: [Room], job: Job) -> Refusal {
  proved require every room in rooms { free_time.are_apart(room.gaps) }
  claim is_refusal_of(result, zones, rooms, job)

  if job.lot.ready is not none and latest_start(rooms, job) is some(ready_by) {
    return Refusal { lot: job.lot.id, reason: :not_ready_in_time, ready_by }
  }

  Refusal { lot: job.lot.id, reason: why_refused(zones, rooms, job) }
}

// The last minute at which the lot could start in any room, if it were always ready.
fn latest_start(rooms: [Room], job: Job) -> Minute? {
  proved require every room in rooms { free_time.are_apart(room.gaps) }
  claim is_latest_start(result, rooms, job)

  var latest: Minute? = none
  for room in rooms {
    if not suits(room.setpoint, job) or room.grams_left < job.lot.weight { continue }
    gap = room.gaps.last_where(each => is_long_enough(each.start, each.end, job.lot)) else continue
    start = gap.end - job.lot.dwell
    if latest is some(leader) and leader >= start { continue }
    latest = start
  }

  latest
}

// Explains why the lot has no seat, even if it's always ready.
fn why_refused(zones: [Zone], rooms: [Room], job: Job) -> Reason {
  if not zones.any(zone => is_hot_enough(zone.setpoint, job.lot)) { return :no_zone_hot_enough }
  if not zones.any(zone => suits(zone.setpoint, job)) { return :no_zone_cool_enough }

  has_slot = rooms.any(room => suits(room.setpoint, job))
  can_carry = rooms.any(room => suits(room.setpoint, job) and job.lot.weight <= room.grams_left)
  if has_slot and not can_carry { :too_heavy } else { :no_slot_long_enough }
}

fn is_hot_enough(setpoint: Degrees, lot: Lot) -> Bool {
  if lot.min_temperature is some(least) { setpoint >= least } else { true }
}

fn suits(setpoint: Degrees, job: Job) -> Bool {
  is_hot_enough(setpoint, job.lot) and setpoint <= job.ceiling
}

fn earliest_start(gap: Window, lot: Lot) -> Minute {
  if lot.ready is some(ready) { max(gap.start, ready) } else { gap.start }
}

// A lot that would finish past the last Int can't finish by `end`.
fn is_long_enough(start: Minute, end: Minute, lot: Lot) -> Bool {
  start.checked_add(lot.dwell) is some(finish) and finish <= end
}
