// The terms of the planner's inner claims, and why each step of `seat_lots` keeps its invariants.

part of seating

// The room is exactly what the placements have left of the slot.
spec fn is_left_of(room: Room, slot: Slot, request: Request, placements: [Placement]) -> Bool {
  opaque

  (every zone in request.zones {
    if zone.id == slot.zone { zone.setpoint == room.setpoint }
  })
    and room.grams_left == rules.weight_left(request.lots, placements, slot)
    and free_time.are_apart(room.gaps)
    and every minute: Int {
      rules.covers(room.gaps, minute) == rules.is_open(placements, slot, minute)
    }
}

spec fn are_left(rooms: [Room], request: Request, placements: [Placement]) -> Bool {
  rooms.size == request.slots.size
    and every at, slot in request.slots { is_left_of(rooms[at], slot, request, placements) }
}

// The job is for one of the request's lots, and says what that lot's sign-off and preference say.
spec fn is_job_for(job: Job, request: Request, sign_offs: [SignOff]) -> Bool {
  request.lots.has(job.lot)
    and job.lot.rating <= job.ceiling
    and (job.ceiling == job.lot.rating or any signed in sign_offs { signed.lot == job.lot.id })
    and (every signed in sign_offs {
      if signed.lot == job.lot.id {
        job.ceiling == signed.up_to and job.reference == signed.reference
      }
    })
    and is_position_of(job.preferred_room, job.lot.preferred_slot, request.slots)
}

spec fn fits(room: Room, gap: Int, job: Job) -> Bool {
  suits(room.setpoint, job) and has_space(room, gap, job.lot)
}

// The room can take the lot's weight, and the gap has its dwell left once it's ready.
spec fn has_space(room: Room, gap: Int, lot: Lot) -> Bool {
  lot.weight <= room.grams_left
    and 0 <= gap < room.gaps.size
    and max(room.gaps[gap].start, rules.ready_time(lot)) + lot.dwell <= room.gaps[gap].end
}

spec fn has_no_seat(rooms: [Room], job: Job) -> Bool {
  every room in rooms {
    every gap in 0..room.gaps.size { not fits(room, gap, job) }
  }
}

// If the setpoint is above the lot's rating, the lot fits in none of the rooms that are cooler.
spec fn is_least_heat(setpoint: Degrees, rooms: [Room], job: Job) -> Bool {
  every room in rooms {
    every gap in 0..room.gaps.size {
      if fits(room, gap, job) { setpoint <= max(room.setpoint, job.lot.rating) }
    }
  }
}

spec fn delivery_in(gap: Window, lot: Lot) -> Int {
  max(earliest_start(gap, lot) + lot.dwell, lot.due)
}

// The lot fits in the seat at the cost that it gives, and in no earlier gap of that room. No seat
// takes less heat, and none that takes as little is less late.
spec fn is_least_cost(seat: Seat, rooms: [Room], job: Job) -> Bool {
  seat.room < rooms.size
    and fits(rooms[seat.room], seat.gap, job)
    and seat.rank.cost.heat == max(rooms[seat.room].setpoint, job.lot.rating)
    and seat.rank.cost.delivery == delivery_in(rooms[seat.room].gaps[seat.gap], job.lot)
    and (every gap in 0..seat.gap { not fits(rooms[seat.room], gap, job) })
    and is_least_heat(rooms[seat.room].setpoint, rooms, job)
    and every room in rooms {
      every gap in 0..room.gaps.size {
        if is_rival(room, gap, rooms[seat.room], job) {
          delivery_in(rooms[seat.room].gaps[seat.gap], job.lot)
            <= delivery_in(room.gaps[gap], job.lot)
        }
      }
    }
}

// The lot fits in the gap, with no more heat above its rating than in the chosen room.
spec fn is_rival(room: Room, gap: Int, chosen: Room, job: Job) -> Bool {
  fits(room, gap, job) and room.setpoint <= max(chosen.setpoint, job.lot.rating)
}

// The seat is one of least cost, and is in the preferred room unless every seat there costs more.
spec fn is_choice(seat: Seat, rooms: [Room], job: Job) -> Bool {
  is_least_cost(seat, rooms, job)
    and if job.preferred_room is some(at) and at != seat.room {
      at < rooms.size and every gap in 0..rooms[at].gaps.size {
        if is_rival(rooms[at], gap, rooms[seat.room], job) {
          delivery_in(rooms[seat.room].gaps[seat.gap], job.lot)
            < delivery_in(rooms[at].gaps[gap], job.lot)
        }
      }
    }
}

spec fn is_position_of(found: Size?, id: Text?, slots: [Slot]) -> Bool {
  opaque

  (if found is some(at) { at < slots.size })
    and every at, slot in slots { (found == at) == (id == slot.id) }
}

// Whatever its ready time, the lot fits in a gap from that minute and from no later one. If there's
// no such minute, it fits in no gap.
spec fn is_latest_start(latest: Minute?, rooms: [Room], job: Job) -> Bool {
  (every room in rooms {
    every gap in room.gaps {
      if room.accepts(job) and gap.start + job.lot.dwell <= gap.end {
        latest is some(start) and gap.end <= start + job.lot.dwell
      }
    }
  })
    and if latest is some(start) {
      any room in rooms {
        room.accepts(job)
          and any gap in room.gaps { gap.start <= start and start + job.lot.dwell == gap.end }
      }
    }
}

spec fn is_refusal_of(refusal: Refusal, zones: [Zone], rooms: [Room], job: Job) -> Bool {
  refusal.lot == job.lot.id
    and (if job.lot.ready is none {
      refusal.ready_by is none
    } else {
      is_latest_start(refusal.ready_by, rooms, job)
    })
    and if refusal.ready_by is none {
      refusal.reason == why_refused(zones, rooms, job)
    } else {
      refusal.reason == :not_ready_in_time
    }
}

spec fn is_all_due_by(minute: Minute, lots: [Lot], plan: Plan) -> Bool {
  (every placed in plan.placements { rules.due_of(lots, placed.lot) <= minute })
    and every refusal in plan.refusals { rules.due_of(lots, refusal.lot) <= minute }
}

spec fn is_all_ahead_of(id: Text, lots: [Lot], plan: Plan) -> Bool {
  (every placed in plan.placements { rules.goes_before(lots, placed.lot, id) })
    and every refusal in plan.refusals { rules.goes_before(lots, refusal.lot, id) }
}

// The placement puts the lot in the slot, inside the gap and once it's ready.
spec fn is_in_gap(placed: Placement, gap: Window, slot: Slot, lot: Lot) -> Bool {
  placed.lot == lot.id
    and placed.slot == slot.id
    and placed.zone == slot.zone
    and placed.start == earliest_start(gap, lot)
    and placed.end == placed.start + lot.dwell
    and placed.end <= gap.end
}

proof fn placing_adds_to_one_slot(
  request: Request,
  placements: [Placement],
  lot: Lot,
  placed: Placement,
  slot: Slot,
) {
  require rules.is_valid_request(request), request.lots.has(lot), placed.lot == lot.id
  claim rules.load(request.lots, placements + [placed], slot)
    == rules.load(request.lots, placements, slot)
      + if placed.slot == slot.id { lot.weight } else { 0 }
  claim every minute: Int {
    rules.is_taken(placements + [placed], slot, minute)
      == (rules.is_taken(placements, slot, minute) or rules.blocks(placed, slot, minute))
  }
}

proof fn booking_keeps_rooms(
  request: Request,
  placements: [Placement],
  before: [Room],
  after: [Room],
  seat: Seat,
  lot: Lot,
  placed: Placement,
) {
  require rules.is_valid_request(request),
    request.lots.has(lot),
    are_left(before, request, placements)
  require seat.room < before.size, after.size == before.size
  require every at in 0..before.size { at == seat.room or after[at] == before[at] }
  require after[seat.room].setpoint == before[seat.room].setpoint
  require after[seat.room].grams_left
    == before[seat.room].grams_left
      - if request.slots[seat.room].changeover is none { lot.weight } else { 0 }
  require free_time.are_apart(after[seat.room].gaps)
  require every minute: Int {
    rules.covers(after[seat.room].gaps, minute)
      == (rules.covers(before[seat.room].gaps, minute)
        and not rules.blocks(placed, request.slots[seat.room], minute))
  }

  require placed.lot == lot.id, placed.slot == request.slots[seat.room].id
  claim are_left(after, request, placements + [placed])

  prove every at, slot in request.slots {
    is_left_of(after[at], slot, request, placements + [placed])
  } by {
    placing_adds_to_one_slot(request, placements, lot, placed, slot)
  }
}

proof fn booking_is_safe(
  request: Request,
  sign_offs: [SignOff],
  placements: [Placement],
  room: Room,
  seat: Seat,
  job: Job,
  placed: Placement,
) {
  require rules.is_valid_request(request), is_job_for(job, request, sign_offs)
  require rules.is_safe(request, sign_offs, placements)
  require seat.room < request.slots.size,
    is_left_of(room, request.slots[seat.room], request, placements)
  require fits(room, seat.gap, job)
  require is_in_gap(placed, room.gaps[seat.gap], request.slots[seat.room], job.lot)
  require placed.is_late == (placed.end > job.lot.due)
  require placed.sign_off == if room.setpoint > job.lot.rating { job.reference } else { none }
  claim rules.is_safe(request, sign_offs, placements + [placed])

  spec slot = request.slots[seat.room]
  spec margin = slot.changeover else 0

  // If another lot were too close, it would block one of this lot's minutes, which are all open.
  prove every other in placements {
    if other.slot == slot.id {
      other.end + margin <= placed.start or placed.end + margin <= other.start
    }
  } by {
    spec first = max(placed.start, other.start - margin)
    prove if first < placed.end { not rules.blocks(other, slot, first) }
  }

  prove rules.weight_of(request.lots, placed.lot) == job.lot.weight
}

proof fn distinct_id_counts_once(lots: [Lot], id: Text) {
  require every i in 0..lots.size {
    every j in 0..i { lots[i].id != lots[j].id }
  }

  claim lots.count(lot => lot.id == id) == if lots.any(lot => lot.id == id) { 1 } else { 0 }

  if lots.size > 0 { distinct_id_counts_once(lots[..lots.size - 1], id) }
}

proof fn each_id_is_queued_once(lots: [Lot], queue: [Lot]) {
  require rules.are_distinct(lots.map(lot => lot.id)), is_permutation(queue, lots)
  claim every id: Text {
    queue.count(lot => lot.id == id) == if lots.any(lot => lot.id == id) { 1 } else { 0 }
  } by {
    distinct_id_counts_once(lots, id)
  }
}

// Gaps don't touch, so a stay that's inside none of them runs off the end of the one that it
// starts in.
proof fn short_gaps_hold_no_stay(gaps: [Window], stay: Window) {
  require free_time.are_apart(gaps), stay.start < stay.end
  require every gap in gaps { stay.start < gap.start or gap.end < stay.end }
  claim any minute in stay.start..stay.end { not rules.covers(gaps, minute) }

  if gaps.first_where(gap => gap.start <= stay.start < gap.end) is some(first) {
    prove stay.start <= first.end < stay.end and not rules.covers(gaps, first.end)
  } else {
    prove not rules.covers(gaps, stay.start)
  }
}

proof fn short_gaps_lack_time(
  room: Room,
  slot: Slot,
  request: Request,
  placements: [Placement],
  lot: Lot,
  earliest: Int,
) {
  require is_left_of(room, slot, request, placements)
  require every gap in room.gaps { gap.end - max(gap.start, earliest) < lot.dwell }
  claim rules.lacks_time_from(earliest, placements, slot, lot)

  prove every stay: Window {
    if stay.start >= earliest and stay.end - stay.start == lot.dwell {
      any minute in stay.start..stay.end { not rules.is_open(placements, slot, minute) }
    }
  } by {
    short_gaps_hold_no_stay(room.gaps, stay)
  }
}

// A cooler room that's hot enough suits the lot too, so it was passed over for its weight or its
// time.
proof fn heat_is_needed(
  request: Request,
  placements: [Placement],
  rooms: [Room],
  seat: Seat,
  job: Job,
  placed: Placement,
) {
  require rules.is_valid_request(request),
    request.lots.has(job.lot),
    are_left(rooms, request, placements)
  require rules.overheats_only_at_need(request, placements)
  require seat.room < rooms.size, rooms[seat.room].setpoint <= job.ceiling
  require is_least_heat(rooms[seat.room].setpoint, rooms, job)
  require placed.lot == job.lot.id, placed.zone == request.slots[seat.room].zone
  claim rules.overheats_only_at_need(request, placements + [placed])

  spec setpoint = rooms[seat.room].setpoint

  prove every at, slot in request.slots {
    if max(rooms[at].setpoint, job.lot.rating) < setpoint
        and is_hot_enough(rooms[at].setpoint, job.lot)
        and job.lot.weight <= rooms[at].grams_left {
      rules.lacks_time_from(rules.ready_time(job.lot), placements, slot, job.lot)
    }
  } by {
    short_gaps_lack_time(rooms[at], slot, request, placements, job.lot, rules.ready_time(job.lot))
  }
}

// A stay whose minutes are all open is inside one gap, where the lot could start no later.
proof fn seat_is_in_a_gap(
  room: Room,
  slot: Slot,
  request: Request,
  placements: [Placement],
  lot: Lot,
  hottest: Int,
  stay: Window,
) {
  require is_left_of(room, slot, request, placements)
  require rules.is_seat(stay, slot, lot, hottest, request, placements)
  claim is_hot_enough(room.setpoint, lot), room.setpoint <= hottest, lot.weight <= room.grams_left
  claim any gap in room.gaps {
    earliest_start(gap, lot) <= stay.start and stay.end <= gap.end
  }

  if every gap in room.gaps { stay.start < gap.start or gap.end < stay.end } {
    short_gaps_hold_no_stay(room.gaps, stay)
  }
}

// Each seat that the lot may have is in a gap that `choose_seat` compared with the one it chose.
proof fn choice_is_honored(
  request: Request,
  sign_offs: [SignOff],
  placements: [Placement],
  rooms: [Room],
  seat: Seat,
  job: Job,
  placed: Placement,
) {
  require rules.is_valid_request(request),
    request.lots.has(job.lot),
    are_left(rooms, request, placements)
  require rules.takes_least_late_seats(request, placements)
  require rules.honors_preferences(request, placements)
  require is_job_for(job, request, sign_offs)
  require is_choice(seat, rooms, job)
  require is_in_gap(placed, rooms[seat.room].gaps[seat.gap], request.slots[seat.room], job.lot)
  claim rules.takes_least_late_seats(request, placements + [placed])
  claim rules.honors_preferences(request, placements + [placed])

  spec hottest = max(job.lot.rating, rooms[seat.room].setpoint)

  prove every at, slot in request.slots {
    every stay: Window {
      if rules.is_seat(stay, slot, job.lot, hottest, request, placements) {
        rules.minutes_late(placed.end, job.lot) <= rules.minutes_late(stay.end, job.lot)
          and if job.lot.preferred_slot == slot.id {
            if placed.slot == slot.id {
              placed.start <= stay.start
            } else {
              rules.minutes_late(placed.end, job.lot) < rules.minutes_late(stay.end, job.lot)
            }
          }
      }
    }
  } by {
    seat_is_in_a_gap(rooms[at], slot, request, placements, job.lot, hottest, stay)
  }
}

proof fn short_gaps_leave_no_seat(
  request: Request,
  sign_offs: [SignOff],
  placements: [Placement],
  rooms: [Room],
  job: Job,
  earliest: Int,
) {
  require rules.is_valid_request(request), are_left(rooms, request, placements)
  require is_job_for(job, request, sign_offs)
  require every room in rooms {
    every gap in room.gaps {
      if room.accepts(job) { gap.end - max(gap.start, earliest) < job.lot.dwell }
    }
  }

  claim rules.has_no_seat_from(earliest, job.lot, request, sign_offs, placements)

  prove every at, slot in request.slots {
    if rooms[at].accepts(job) { rules.lacks_time_from(earliest, placements, slot, job.lot) }
  } by {
    short_gaps_lack_time(rooms[at], slot, request, placements, job.lot, earliest)
  }
}

proof fn refusal_is_true(
  request: Request,
  sign_offs: [SignOff],
  placements: [Placement],
  rooms: [Room],
  job: Job,
  refusal: Refusal,
) {
  require rules.is_valid_request(request), are_left(rooms, request, placements)
  require is_job_for(job, request, sign_offs)
  require has_no_seat(rooms, job)
  require is_refusal_of(refusal, request.zones, rooms, job)
  claim rules.is_true_reason(refusal.reason, job.lot, request, sign_offs, placements)

  if refusal.ready_by is none {
    prove every at, slot in request.slots { rooms[at].grams_left <= slot.weight_limit }
    short_gaps_leave_no_seat(request, sign_offs, placements, rooms, job, Int.min_value())
  } else {
    short_gaps_leave_no_seat(request, sign_offs, placements, rooms, job, rules.ready_time(job.lot))
  }
}

proof fn queue_is_in_turn(lots: [Lot], queue: [Lot]) {
  require rules.are_distinct(lots.map(lot => lot.id))
  require queue.sorted((a, b) => a.due < b.due), keeps_ties(queue, lots, (a, b) => a.due < b.due)
  claim every j in 0..queue.size {
    every i in 0..j { rules.goes_before(lots, queue[i].id, queue[j].id) }
  } by {
    tied_items_kept_order(queue, lots, i, j, (a, b) => a.due < b.due)
  }
}

proof fn all_are_ahead(lots: [Lot], placements: [Placement], id: Text) {
  require every placed in placements { rules.goes_before(lots, placed.lot, id) }
  claim rules.those_ahead_of(id, lots, placements) == placements
}

proof fn refusal_is_exact(
  request: Request,
  sign_offs: [SignOff],
  placements: [Placement],
  rooms: [Room],
  job: Job,
  refusal: Refusal,
) {
  require rules.is_valid_request(request), are_left(rooms, request, placements)
  require is_job_for(job, request, sign_offs)
  require has_no_seat(rooms, job)
  require is_refusal_of(refusal, request.zones, rooms, job)
  require rules.is_true_reason(refusal.reason, job.lot, request, sign_offs, placements)
  claim rules.is_exact_refusal(refusal, job.lot, request, sign_offs, placements)

  if refusal.ready_by is some(latest) {
    short_gaps_leave_no_seat(request, sign_offs, placements, rooms, job, latest + 1)
  }
}

// A new placement comes after the turn of each lot that's been refused, so it doesn't count.
proof fn refusals_stay_exact(
  request: Request,
  sign_offs: [SignOff],
  plan: Plan,
  placed: Placement,
) {
  require rules.refuses_exactly(request, sign_offs, plan)
  require is_all_ahead_of(placed.lot, request.lots, plan)
  claim every refusal in plan.refusals {
    every lot in request.lots {
      if lot.id == refusal.lot {
        rules.is_exact_refusal(
          refusal,
          lot,
          request,
          sign_offs,
          rules.those_ahead_of(lot.id, request.lots, plan.placements + [placed]),
        )
      }
    }
  }
}
