// The terms of the planner's inner claims, and why each step of `seat_lots` keeps its invariants.

part of seating

// What the planner's functions claim

// The room is exactly what the placements have left of the slot.
spec fn is_left_of(room: Room, slot: Slot, request: Request, placements: [Placement]) -> Bool {
  opaque

  (every zone in request.zones {
    if zone.id == slot.zone { zone.setpoint == room.setpoint }
  })
    and room.grams_left == rules.weight_left(request.lots, placements, slot)
    and free_time.are_apart(room.gaps)
    and every minute: Int {
      rules.covers(room.gaps, minute) == rules.is_open(placements, slot, minute)
    }
}

spec fn are_left(rooms: [Room], request: Request, placements: [Placement]) -> Bool {
  rooms.size == request.slots.size
    and every at, slot in request.slots { is_left_of(rooms[at], slot, request, placements) }
}

// The job is for one of the request's lots, and says what that lot's sign-off and preference say.
spec fn is_job_for(job: Job, request: Request, sign_offs: [SignOff]) -> Bool {
  request.lots.has(job.lot)
    and job.lot.rating <= job.ceiling
    and (job.ceiling == job.lot.rating or any signed in sign_offs { signed.lot == job.lot.id })
    and (every signed in sign_offs {
      if signed.lot == job.lot.id {
        job.ceiling == signed.up_to and job.reference == signed.reference
      }
    })
    and is_position_of(job.preferred_room, job.lot.preferred_slot, request.slots)
}

spec fn fits(room: Room, gap: Int, job: Job) -> Bool {
  suits(room.setpoint, job) and has_space(room, gap, job.lot)
}

// The room can take the lot's weight, and the gap has its dwell left once it's ready.
spec fn has_space(room: Room, gap: Int, lot: Lot) -> Bool {
  lot.weight <= room.grams_left
    and 0 <= gap < room.gaps.size
    and max(room.gaps[gap].start, rules.ready_time(lot)) + lot.dwell <= room.gaps[gap].end
}

spec fn has_no_seat(rooms: [Room], job: Job) -> Bool {
  every room in rooms {
    every gap in 0..room.gaps.size { not fits(room, gap, job) }
  }
}

// If the setpoint is above the lot's rating, the lot fits in none of the rooms that are cooler.
spec fn is_least_heat(setpoint: Degrees, rooms: [Room], job: Job) -> Bool {
  every room in rooms {
    every gap in 0..room.gaps.size {
      if fits(room, gap, job) { setpoint <= max(room.setpoint, job.lot.rating) }
    }
  }
}

spec fn delivery_in(gap: Window, lot: Lot) -> Int {
  max(earliest_start(gap, lot) + lot.dwell, lot.due)
}

// The lot fits in the seat at the cost that it gives, and in no earlier gap of that room. No seat
// takes less heat, and none that takes as little is less late.
spec fn is_least_cost(seat: Seat, rooms: [Room], job: Job) -> Bool {
  seat.room < rooms.size
    and fits(rooms[seat.room], seat.gap, job)
    and seat.rank.cost.heat == max(rooms[seat.room].setpoint, job.lot.rating)
    and seat.rank.cost.delivery == delivery_in(rooms[seat.room].gaps[seat.gap], job.lot)
    and (every gap in 0..seat.gap { not fits(rooms[seat.room], gap, job) })
    and is_least_heat(rooms[seat.room].setpoint, rooms, job)
    and every room in rooms {
      every gap in 0..room.gaps.size {
        if is_rival(room, gap, rooms[seat.room], job) {
          delivery_in(rooms[seat.room].gaps[seat.gap], job.lot)
            <= delivery_in(room.gaps[gap], job.lot)
        }
      }
    }
}

// The lot fits in the gap, with no more heat above its rating than in the chosen room.
spec fn is_rival(room: Room, gap: Int, chosen: Room, job: Job) -> Bool {
  fits(room, gap, job) and room.setpoint <= max(chosen.setpoint, job.lot.rating)
}

// The seat is one of least cost, and is in the preferred room unless every seat there costs more.
spec fn is_choice(seat: Seat, rooms: [Room], job: Job) -> Bool {
  is_least_cost(seat, rooms, job)
    and if job.preferred_room is some(at) and at != seat.room {
      at < rooms.size and every gap in 0..rooms[at].gaps.size {
        if is_rival(rooms[at], gap, rooms[seat.room], job) {
          delivery_in(rooms[seat.room].gaps[seat.gap], job.lot)
            < delivery_in(rooms[at].gaps[gap], job.lot)
        }
      }
    }
}

spec fn is_position_of(found: Size?, id: Text?, slots: [Slot]) -> Bool {
  opaque

  (if found is some(at) { at < slots.size })
    and every at, slot in slots { (found == at) == (id == slot.id) }
}

// Whatever its ready time, the lot fits in a gap from that minute and from no later one. If there's
// no such minute, it fits in no gap.
spec fn is_latest_start(latest: Minute?, rooms: [Room], job: Job) -> Bool {
  (every room in rooms {
    every gap in room.gaps {
      if room.accepts(job) and gap.start + job.lot.dwell <= gap.end {
        latest is some(start) and gap.end <= start + job.lot.dwell
      }
    }
  })
    and if latest is some(start) {
      any room in rooms {
        room.accepts(job)
          and any gap in room.gaps { gap.start <= start and start + job.lot.dwell == gap.end }
      }
    }
}

spec fn is_refusal_of(refusal: Refusal, zones: [Zone], rooms: [Room], job: Job) -> Bool {
  refusal.lot == job.lot.id
    and (if job.lot.ready is none {
      refusal.ready_by is none
    } else {
      is_latest_start(refusal.ready_by, rooms, job)
    })
    and if refusal.ready_by is none {
      refusal.reason == why_refused(zones, rooms, job)
    } else {
      refusal.reason == :not_ready_in_time
    }
}

// The placement puts the lot in the room's gap as early as it's ready, and says so truly.
spec fn is_in_gap(placed: Placement, room: Room, gap: Int, slot: Slot, job: Job) -> Bool {
  0 <= gap < room.gaps.size
    and placed.lot == job.lot.id
    and placed.slot == slot.id
    and placed.zone == slot.zone
    and placed.start == earliest_start(room.gaps[gap], job.lot)
    and placed.end == placed.start + job.lot.dwell
    and placed.end <= room.gaps[gap].end
    and placed.is_late == (placed.end > job.lot.due)
    and placed.sign_off == if room.setpoint > job.lot.rating { job.reference } else { none }
}

// The room has lost just the weight and the minutes that the lot's placement uses up.
spec fn is_used_up(before: Room, after: Room, placed: Placement, slot: Slot, lot: Lot) -> Bool {
  after.setpoint == before.setpoint
    and after.grams_left
      == before.grams_left - (if slot.changeover is none { lot.weight } else { 0 })
    and free_time.are_apart(after.gaps)
    and every minute: Int {
      rules.covers(after.gaps, minute)
        == (rules.covers(before.gaps, minute) and not rules.blocks(placed, slot, minute))
    }
}

// The order of turns

// The queue has each lot once, in the order of their turns.
spec fn is_queue_of(queue: [Lot], lots: [Lot]) -> Bool {
  (every lot in queue { lots.has(lot) and rules.due_of(lots, lot.id) == lot.due })
    and (every j in 0..queue.size {
      every i in 0..j { rules.goes_before(lots, queue[i].id, queue[j].id) }
    })
    and every id: Text {
      queue.count(lot => lot.id == id) == if lots.any(lot => lot.id == id) { 1 } else { 0 }
    }
}

spec fn is_all_ahead_of(id: Text, lots: [Lot], plan: Plan) -> Bool {
  (every placed in plan.placements { rules.goes_before(lots, placed.lot, id) })
    and every refusal in plan.refusals { rules.goes_before(lots, refusal.lot, id) }
}

// The plan lists just the queue's first `count` lots, which are ahead of all the others.
spec fn has_served(plan: Plan, queue: [Lot], count: Int, lots: [Lot]) -> Bool {
  0 <= count <= queue.size
    and rules.is_in_due_order(lots, plan)
    and (every later in queue[count..] { is_all_ahead_of(later.id, lots, plan) })
    and every id: Text {
      rules.times_listed(plan, id) == queue[..count].count(lot => lot.id == id)
    }
}

proof fn sorting_makes_a_queue(queue: [Lot], lots: [Lot]) {
  require rules.are_distinct(lots.map(lot => lot.id)), is_permutation(queue, lots)
  require queue.sorted((a, b) => a.due < b.due), keeps_ties(queue, lots, (a, b) => a.due < b.due)
  claim is_queue_of(queue, lots)

  // Lots that are due at the same minute keep their order, since the sort is stable.
  prove every j in 0..queue.size {
    every i in 0..j { rules.goes_before(lots, queue[i].id, queue[j].id) }
  } by {
    tied_items_kept_order(queue, lots, i, j, (a, b) => a.due < b.due)
  }

  prove every id: Text {
    queue.count(lot => lot.id == id) == if lots.any(lot => lot.id == id) { 1 } else { 0 }
  } by {
    distinct_id_counts_once(lots, id)
  }
}

proof fn distinct_id_counts_once(lots: [Lot], id: Text) {
  require every i in 0..lots.size {
    every j in 0..i { lots[i].id != lots[j].id }
  }

  claim lots.count(lot => lot.id == id) == if lots.any(lot => lot.id == id) { 1 } else { 0 }

  if lots.size > 0 { distinct_id_counts_once(lots[..lots.size - 1], id) }
}

// One lot's turn

// The plan so far keeps every rule on where lots go and why they're refused.
spec fn keeps_rules(plan: Plan, request: Request, sign_offs: [SignOff]) -> Bool {
  are_well_placed(plan.placements, request, sign_offs)
    and rules.refuses_exactly(request, sign_offs, plan)
}

spec fn are_well_placed(placements: [Placement], request: Request, sign_offs: [SignOff]) -> Bool {
  opaque

  rules.is_safe(request, sign_offs, placements)
    and rules.overheats_only_at_need(request, placements)
    and rules.takes_least_late_seats(request, placements)
    and rules.honors_preferences(request, placements)
}

// How things stand as a lot's turn begins.
spec data Turn { request: Request, sign_offs: [SignOff], plan: Plan, rooms: [Room], job: Job }

// The rooms and the job say what the request, the sign-offs and the plan so far say.
spec fn Turn.is_faithful(self) -> Bool {
  rules.is_valid_request(@request)
    and are_left(@rooms, @request, @plan.placements)
    and is_job_for(@job, @request, @sign_offs)
}

// The placement is in the seat that `choose_seat` picks at this turn.
spec fn Turn.is_chosen(self, seat: Seat, placed: Placement) -> Bool {
  @is_faithful()
    and is_choice(seat, @rooms, @job)
    and is_in_gap(placed, @rooms[seat.room], seat.gap, @request.slots[seat.room], @job)
}

// Booking a seat

proof fn Turn.booking_keeps_rules(self, seat: Seat, placed: Placement, after: [Room]) {
  require @is_chosen(seat, placed), are_well_placed(@plan.placements, @request, @sign_offs)
  require is_all_ahead_of(@job.lot.id, @request.lots, @plan)
  require after.size == @rooms.size,
    every at in 0..@rooms.size { at == seat.room or after[at] == @rooms[at] }
  require is_used_up(
    @rooms[seat.room],
    after[seat.room],
    placed,
    @request.slots[seat.room],
    @job.lot,
  )
  claim are_left(after, @request, @plan.placements + [placed])
  claim are_well_placed(@plan.placements + [placed], @request, @sign_offs)

  // The placement comes after the turn of each lot that's been refused, so it changes no refusal.
  claim every refusal in @plan.refusals {
    rules.those_ahead_of(refusal.lot, @request.lots, @plan.placements + [placed])
      == rules.those_ahead_of(refusal.lot, @request.lots, @plan.placements)
  }

  prove every at, slot in @request.slots {
    is_left_of(after[at], slot, @request, @plan.placements + [placed])
  } by {
    placing_adds_to_one_slot(@request, @plan.placements, @job.lot, placed, slot)
  }

  @booking_is_safe(seat, placed)
  @heat_is_needed(seat, placed)
  @no_seat_is_better(seat, placed)
}

proof fn placing_adds_to_one_slot(
  request: Request,
  placements: [Placement],
  lot: Lot,
  placed: Placement,
  slot: Slot,
) {
  require rules.is_valid_request(request), request.lots.has(lot), placed.lot == lot.id
  claim rules.load(request.lots, placements + [placed], slot)
    == rules.load(request.lots, placements, slot)
      + if placed.slot == slot.id { lot.weight } else { 0 }
  claim every minute: Int {
    rules.is_taken(placements + [placed], slot, minute)
      == (rules.is_taken(placements, slot, minute) or rules.blocks(placed, slot, minute))
  }
}

proof fn Turn.booking_is_safe(self, seat: Seat, placed: Placement) {
  require @is_chosen(seat, placed), rules.is_safe(@request, @sign_offs, @plan.placements)
  claim rules.is_safe(@request, @sign_offs, @plan.placements + [placed])

  spec slot = @request.slots[seat.room]
  spec margin = slot.changeover else 0

  // If another lot were too close, it would block one of this lot's minutes, which are all open.
  prove every other in @plan.placements {
    if other.slot == slot.id {
      other.end + margin <= placed.start or placed.end + margin <= other.start
    }
  } by {
    spec first = max(placed.start, other.start - margin)
    prove if first < placed.end { not rules.blocks(other, slot, first) }
  }

  prove rules.weight_of(@request.lots, placed.lot) == @job.lot.weight
}

// A cooler room that's hot enough suits the lot too, so it was passed over for its weight or its
// time.
proof fn Turn.heat_is_needed(self, seat: Seat, placed: Placement) {
  require @is_chosen(seat, placed)
  claim rules.needs_its_heat(@request, @plan.placements, placed)

  spec ready = rules.ready_time(@job.lot)

  prove every at, slot in @request.slots {
    if max(@rooms[at].setpoint, @job.lot.rating) < @rooms[seat.room].setpoint
        and @rooms[at].accepts(@job) {
      rules.lacks_time_from(ready, @plan.placements, slot, @job.lot)
    }
  } by {
    @short_gaps_lack_time(at, ready)
  }
}

// Each seat that the lot may have is in a gap that `choose_seat` compared with the one it chose.
proof fn Turn.no_seat_is_better(self, seat: Seat, placed: Placement) {
  require @is_chosen(seat, placed)
  claim rules.is_least_late(@request, @plan.placements, placed)
  claim rules.heeds_preference(@request, @plan.placements, placed)

  spec hottest = max(@job.lot.rating, @rooms[seat.room].setpoint)

  prove every at, slot in @request.slots {
    every stay: Window {
      if rules.is_seat(stay, slot, @job.lot, hottest, @request, @plan.placements) {
        any gap in 0..@rooms[at].gaps.size {
          is_rival(@rooms[at], gap, @rooms[seat.room], @job)
            and earliest_start(@rooms[at].gaps[gap], @job.lot) <= stay.start
        }
      }
    }
  } by {
    @seat_is_in_a_gap(at, hottest, stay)
  }
}

// Refusing a lot

proof fn Turn.refusing_keeps_rules(self, refusal: Refusal) {
  require @is_faithful(), is_all_ahead_of(@job.lot.id, @request.lots, @plan)
  require has_no_seat(@rooms, @job), is_refusal_of(refusal, @request.zones, @rooms, @job)
  claim rules.those_ahead_of(@job.lot.id, @request.lots, @plan.placements) == @plan.placements
  claim rules.is_exact_refusal(refusal, @job.lot, @request, @sign_offs, @plan.placements)

  @reason_is_true(refusal)
  if refusal.ready_by is some(latest) { @short_gaps_leave_no_seat(latest + 1) }
}

proof fn Turn.reason_is_true(self, refusal: Refusal) {
  require @is_faithful(),
    has_no_seat(@rooms, @job),
    is_refusal_of(refusal, @request.zones, @rooms, @job)
  claim rules.is_true_reason(refusal.reason, @job.lot, @request, @sign_offs, @plan.placements)

  if refusal.ready_by is none {
    prove every at, slot in @request.slots { @rooms[at].grams_left <= slot.weight_limit }
    @short_gaps_leave_no_seat(Int.min_value())
  } else {
    // This reason only rules out the seats that the lot is ready for.
    @short_gaps_leave_no_seat(rules.ready_time(@job.lot))
  }
}

// From a room's gaps to its slot's minutes

// Gaps don't touch, so a stay that's inside none of them runs off the end of the one that it
// starts in.
proof fn short_gaps_hold_no_stay(gaps: [Window], stay: Window) {
  require free_time.are_apart(gaps), stay.start < stay.end
  require every gap in gaps { stay.start < gap.start or gap.end < stay.end }
  claim any minute in stay.start..stay.end { not rules.covers(gaps, minute) }

  if gaps.first_where(gap => gap.start <= stay.start < gap.end) is some(first) {
    prove stay.start <= first.end < stay.end and not rules.covers(gaps, first.end)
  } else {
    prove not rules.covers(gaps, stay.start)
  }
}

proof fn Turn.short_gaps_lack_time(self, at: Int, earliest: Int) {
  require @is_faithful(), 0 <= at < @rooms.size
  require every gap in @rooms[at].gaps { gap.end - max(gap.start, earliest) < @job.lot.dwell }
  claim rules.lacks_time_from(earliest, @plan.placements, @request.slots[at], @job.lot)

  prove every stay: Window {
    if stay.start >= earliest and stay.end - stay.start == @job.lot.dwell {
      any minute in stay.start..stay.end {
        not rules.is_open(@plan.placements, @request.slots[at], minute)
      }
    }
  } by {
    short_gaps_hold_no_stay(@rooms[at].gaps, stay)
  }
}

proof fn Turn.short_gaps_leave_no_seat(self, earliest: Int) {
  require @is_faithful()
  require every room in @rooms {
    every gap in room.gaps {
      if room.accepts(@job) { gap.end - max(gap.start, earliest) < @job.lot.dwell }
    }
  }

  claim rules.has_no_seat_from(earliest, @job.lot, @request, @sign_offs, @plan.placements)

  prove every at, slot in @request.slots {
    if @rooms[at].accepts(@job) {
      rules.lacks_time_from(earliest, @plan.placements, slot, @job.lot)
    }
  } by {
    @short_gaps_lack_time(at, earliest)
  }
}

// A stay whose minutes are all open is inside one gap, where the lot could start no later.
proof fn Turn.seat_is_in_a_gap(self, at: Int, hottest: Int, stay: Window) {
  require @is_faithful(), 0 <= at < @rooms.size
  require rules.is_seat(stay, @request.slots[at], @job.lot, hottest, @request, @plan.placements)
  claim is_hot_enough(@rooms[at].setpoint, @job.lot), @rooms[at].setpoint <= hottest
  claim @job.lot.weight <= @rooms[at].grams_left
  claim any gap in @rooms[at].gaps {
    earliest_start(gap, @job.lot) <= stay.start and stay.end <= gap.end
  }

  if every gap in @rooms[at].gaps { stay.start < gap.start or gap.end < stay.end } {
    short_gaps_hold_no_stay(@rooms[at].gaps, stay)
  }
}
