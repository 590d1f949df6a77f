// The terms that the entry points' claims are stated in. They never run, and share no code with the
// planner.

pub module

import unicode
import ./ovenslots {
  Lot, Placement, Plan, Reason, Refusal, Request, RequestError, SignOff, Slot, Window, Zone,
}

pub spec fn are_distinct(ids: [Text]) -> Bool {
  every i in 0..ids.size {
    every j in 0..i { ids[i] != ids[j] }
  }
}

// No id is repeated, and each slot's zone and each preferred slot is in the request.
pub spec fn is_valid_request(request: Request) -> Bool {
  are_distinct(request.zones.map(zone => zone.id))
    and are_distinct(request.slots.map(slot => slot.id))
    and are_distinct(request.lots.map(lot => lot.id))
    and (every slot in request.slots {
      any zone in request.zones { zone.id == slot.zone }
    })
    and every lot in request.lots {
      if lot.preferred_slot is some(id) {
        any slot in request.slots { slot.id == id }
      }
    }
}

// Someone who reads the reference sees at least one character. U+2800 is a braille cell with no
// dots.
pub spec fn is_legible(reference: Str) -> Bool {
  any char in reference.char_list() {
    unicode.is_printable(char)
      and not unicode.is_default_ignorable(char)
      and char != ' '
      and char != '\u{2800}'
  }
}

// The lot has a sign-off that allows less heat than its rating, so one of the two is a mistake.
pub spec fn is_signed_below_rating(lot: Lot, sign_offs: [SignOff]) -> Bool {
  any signed in sign_offs { signed.lot == lot.id and signed.up_to < lot.rating }
}

// Each sign-off has a reference and one of the lots to itself, and isn't below that lot's rating.
pub spec fn are_valid_sign_offs(sign_offs: [SignOff], lots: [Lot]) -> Bool {
  are_distinct(sign_offs.map(signed => signed.lot))
    and (every signed in sign_offs {
      is_legible(signed.reference) and any lot in lots { lot.id == signed.lot }
    })
    and every lot in lots { not is_signed_below_rating(lot, sign_offs) }
}

pub spec fn is_repeated(ids: [Text], id: Text) -> Bool {
  any i in 0..ids.size { ids[i] == id and ids[..i].has(id) }
}

// The request or its sign-offs really have this fault, at the id that the error holds.
pub spec fn is_true_error(error: RequestError, request: Request, sign_offs: [SignOff]) -> Bool {
  Request { zones, slots, lots } = request
  match error {
    :duplicate_zone(id) => is_repeated(zones.map(zone => zone.id), id)
    :duplicate_slot(id) => is_repeated(slots.map(slot => slot.id), id)
    :duplicate_lot(id) => is_repeated(lots.map(lot => lot.id), id)
    :unknown_zone(id) => slots.any(slot => slot.zone == id) and zones.all(zone => zone.id != id)
    :unknown_slot(id) =>
      lots.any(lot => lot.preferred_slot == id) and slots.all(slot => slot.id != id)
    :duplicate_sign_off(id) => is_repeated(sign_offs.map(signed => signed.lot), id)
    :unknown_lot(id) => sign_offs.any(signed => signed.lot == id) and lots.all(lot => lot.id != id)
    :blank_reference(id) =>
      sign_offs.any(signed => signed.lot == id and not is_legible(signed.reference))
    :sign_off_below_rating(id) =>
      lots.any(lot => lot.id == id and is_signed_below_rating(lot, sign_offs))
  }
}

pub spec fn covers(windows: [Window], minute: Int) -> Bool {
  any window in windows { window.start <= minute < window.end }
}

// A placement is above its lot's rating only under a sign-off for that lot and that heat, whose
// reference it carries. No other placement carries one.
pub spec fn respects_rating(request: Request, sign_offs: [SignOff], placed: Placement) -> Bool {
  every lot in request.lots {
    every zone in request.zones {
      if lot.id == placed.lot and zone.id == placed.zone {
        if zone.setpoint <= lot.rating {
          placed.sign_off is none
        } else {
          any signed in sign_offs {
            signed.lot == lot.id
              and zone.setpoint <= signed.up_to
              and placed.sign_off == signed.reference
          }
        }
      }
    }
  }
}

// No lot is hotter than a sign-off for it names, whatever its rating.
pub spec fn heeds_sign_offs(zones: [Zone], sign_offs: [SignOff], placements: [Placement]) -> Bool {
  every placed in placements {
    every signed in sign_offs {
      every zone in zones {
        if signed.lot == placed.lot and zone.id == placed.zone { zone.setpoint <= signed.up_to }
      }
    }
  }
}

// A placement is for a lot of the request. It starts once the lot is ready, lasts exactly the
// dwell, in a zone that's hot enough, and says whether it's late.
pub spec fn cures_lot(request: Request, placed: Placement) -> Bool {
  any lot in request.lots {
    lot.id == placed.lot
      and (if lot.ready is some(ready) { ready <= placed.start })
      and placed.end - placed.start == lot.dwell
      and placed.is_late == (placed.end > lot.due)
      and any zone in request.zones { zone.id == placed.zone and reaches_minimum(zone, lot) }
  }
}

pub spec fn reaches_minimum(zone: Zone, lot: Lot) -> Bool {
  if lot.min_temperature is some(minimum) { minimum <= zone.setpoint }
}

// A placement is in a slot of the request, names that slot's zone, and uses only its free minutes.
pub spec fn is_in_free_slot(request: Request, placed: Placement) -> Bool {
  any slot in request.slots {
    slot.id == placed.slot
      and slot.zone == placed.zone
      and every minute in placed.start..placed.end { covers(slot.free, minute) }
  }
}

// No two placements share a slot over overlapping minutes.
pub spec fn never_overlap(placements: [Placement]) -> Bool {
  every i, a in placements {
    every b in placements[..i] {
      if a.slot == b.slot { a.end <= b.start or b.end <= a.start }
    }
  }
}

// Any two lots in a reloaded slot are at least its changeover apart.
pub spec fn keeps_changeover(placements: [Placement], slot: Slot) -> Bool {
  every i, a in placements {
    every b in placements[..i] {
      if slot.changeover is some(minutes) and a.slot == slot.id and b.slot == slot.id {
        b.start - a.end >= minutes or a.start - b.end >= minutes
      }
    }
  }
}

pub spec fn weight_of(lots: [Lot], id: Text) -> Int {
  if lots.first_where(lot => lot.id == id) is some(lot) { lot.weight } else { 0 }
}

// The total weight of the lots that are placed in a slot, at whatever time.
pub spec fn load(lots: [Lot], placements: [Placement], slot: Slot) -> Int {
  placements.sum(placed => if placed.slot == slot.id { weight_of(lots, placed.lot) } else { 0 })
}

// A reloaded slot's limit is on each lot alone, and any other's is on their total.
pub spec fn keeps_weight_limit(lots: [Lot], placements: [Placement], slot: Slot) -> Bool {
  if slot.changeover is none {
    load(lots, placements, slot) <= slot.weight_limit
  } else {
    every placed in placements {
      if placed.slot == slot.id { weight_of(lots, placed.lot) <= slot.weight_limit }
    }
  }
}

// The minute is one of the placement's, or less than the slot's changeover from either end of it.
pub spec fn blocks(placed: Placement, slot: Slot, minute: Int) -> Bool {
  changeover = slot.changeover else 0
  placed.slot == slot.id and placed.start - changeover <= minute < placed.end + changeover
}

pub spec fn is_taken(placements: [Placement], slot: Slot, minute: Int) -> Bool {
  any placed in placements { blocks(placed, slot, minute) }
}

// The slot is free in that minute, and another lot could be in it then.
pub spec fn is_open(placements: [Placement], slot: Slot, minute: Int) -> Bool {
  covers(slot.free, minute) and not is_taken(placements, slot, minute)
}

// All that has to be true for the ovens to be loaded as the placements say.
pub spec fn is_safe(request: Request, sign_offs: [SignOff], placements: [Placement]) -> Bool {
  never_overlap(placements)
    and (every slot in request.slots { keeps_changeover(placements, slot) })
    and (every slot in request.slots { keeps_weight_limit(request.lots, placements, slot) })
    and every placed in placements {
      respects_rating(request, sign_offs, placed)
        and cures_lot(request, placed)
        and is_in_free_slot(request, placed)
    }
}

// How many times a plan lists a lot, as placed or as refused.
pub spec fn times_listed(plan: Plan, id: Text) -> Int {
  plan.placements.count(placed => placed.lot == id)
    + plan.refusals.count(refusal => refusal.lot == id)
}

// The plan lists each lot exactly once, and nothing else.
pub spec fn accounts_for(lots: [Lot], plan: Plan) -> Bool {
  every id: Text {
    times_listed(plan, id) == if lots.any(lot => lot.id == id) { 1 } else { 0 }
  }
}

pub spec fn due_of(lots: [Lot], id: Text) -> Int {
  if lots.first_where(lot => lot.id == id) is some(lot) { lot.due } else { 0 }
}

// Neither list has a lot before one that's due earlier.
pub spec fn is_in_due_order(lots: [Lot], plan: Plan) -> Bool {
  (every at, placed in plan.placements {
    every earlier in plan.placements[..at] { due_of(lots, earlier.lot) <= due_of(lots, placed.lot) }
  })
    and every at, refusal in plan.refusals {
      every earlier in plan.refusals[..at] {
        due_of(lots, earlier.lot) <= due_of(lots, refusal.lot)
      }
    }
}

// The zone is neither too cold for the lot, nor hotter than its rating or its sign-off allows.
pub spec fn zone_suits(zone: Zone, lot: Lot, sign_offs: [SignOff]) -> Bool {
  reaches_minimum(zone, lot)
    and (zone.setpoint <= lot.rating
      or any signed in sign_offs { signed.lot == lot.id and zone.setpoint <= signed.up_to })
}

pub spec fn slot_suits(slot: Slot, zones: [Zone], lot: Lot, sign_offs: [SignOff]) -> Bool {
  any zone in zones { zone.id == slot.zone and zone_suits(zone, lot, sign_offs) }
}

pub spec fn weight_left(lots: [Lot], placements: [Placement], slot: Slot) -> Int {
  slot.weight_limit - if slot.changeover is none { load(lots, placements, slot) } else { 0 }
}

pub spec fn can_carry(lots: [Lot], placements: [Placement], slot: Slot, lot: Lot) -> Bool {
  lot.weight <= weight_left(lots, placements, slot)
}

// However the lot's dwell is laid in the slot, from `earliest` on, it meets a minute that isn't
// open.
pub spec fn lacks_time_from(earliest: Int, placements: [Placement], slot: Slot, lot: Lot) -> Bool {
  every stay: Window {
    if stay.start >= earliest and stay.end - stay.start == lot.dwell {
      any minute in stay.start..stay.end { not is_open(placements, slot, minute) }
    }
  }
}

// The slot would lack the time even if the lot were always ready.
pub spec fn lacks_time(placements: [Placement], slot: Slot, lot: Lot) -> Bool {
  lacks_time_from(Int.min_value(), placements, slot, lot)
}

pub spec fn ready_time(lot: Lot) -> Int { lot.ready else Int.min_value() }

// The lot can't start at `earliest` or later in any slot that suits it.
pub spec fn has_no_seat_from(
  earliest: Int,
  lot: Lot,
  request: Request,
  sign_offs: [SignOff],
  placements: [Placement],
) -> Bool {
  every slot in request.slots {
    if slot_suits(slot, request.zones, lot, sign_offs)
        and can_carry(request.lots, placements, slot, lot) {
      lacks_time_from(earliest, placements, slot, lot)
    }
  }
}

// The reason is true once these placements have been made. Each reason rules out every seat that
// the lot is ready for, and all but the last rule out the others too.
pub spec fn is_true_reason(
  reason: Reason,
  lot: Lot,
  request: Request,
  sign_offs: [SignOff],
  placements: [Placement],
) -> Bool {
  opaque

  Request { zones, slots, lots } = request
  has_zone = any zone in zones { zone_suits(zone, lot, sign_offs) }
  has_hot_zone = any zone in zones { reaches_minimum(zone, lot) }
  has_slot = any slot in slots { slot_suits(slot, zones, lot, sign_offs) }

  // Without this, a lot that only weight keeps out could be told that no slot is long enough.
  has_short_slot = any slot in slots {
    slot_suits(slot, zones, lot, sign_offs)
      and lot.weight <= slot.weight_limit
      and lacks_time(placements, slot, lot)
  }

  match reason {
    :no_zone_hot_enough => not has_hot_zone
    :no_zone_cool_enough => has_hot_zone and not has_zone
    :too_heavy => has_slot and every slot in slots {
      if slot_suits(slot, zones, lot, sign_offs) { not can_carry(lots, placements, slot, lot) }
    }
    :no_slot_long_enough => has_zone and has_slot == has_short_slot and every slot in slots {
      if slot_suits(slot, zones, lot, sign_offs) and can_carry(lots, placements, slot, lot) {
        lacks_time(placements, slot, lot)
      }
    }
    :not_ready_in_time =>
      lot.ready is some(ready) and has_no_seat_from(ready, lot, request, sign_offs, placements)
  }
}

pub spec fn position_of(lots: [Lot], id: Text) -> Int {
  lots.find_where(lot => lot.id == id) else lots.size
}

// Lots take their turns by due time, and then in the request's order.
pub spec fn goes_before(lots: [Lot], first: Text, second: Text) -> Bool {
  opaque

  due_of(lots, first) < due_of(lots, second)
    or (due_of(lots, first) == due_of(lots, second)
      and position_of(lots, first) < position_of(lots, second))
}

pub spec fn those_ahead_of(id: Text, lots: [Lot], placements: [Placement]) -> [Placement] {
  placements.filter(placed => goes_before(lots, placed.lot, id))
}

// The lot could start at that minute in some slot that suits it, whatever its ready time.
pub spec fn has_seat_at(
  start: Int,
  lot: Lot,
  request: Request,
  sign_offs: [SignOff],
  placements: [Placement],
) -> Bool {
  any slot in request.slots {
    slot_suits(slot, request.zones, lot, sign_offs)
      and can_carry(request.lots, placements, slot, lot)
      and every minute in start..start + lot.dwell { is_open(placements, slot, minute) }
  }
}

// After these placements, the reason is true. It's `not_ready_in_time` just if the lot has a seat
// that it isn't ready for, and only then is there a `ready_by`, which is the last start of any such
// seat.
pub spec fn is_exact_refusal(
  refusal: Refusal,
  lot: Lot,
  request: Request,
  sign_offs: [SignOff],
  placements: [Placement],
) -> Bool {
  opaque

  is_true_reason(refusal.reason, lot, request, sign_offs, placements)
    and (refusal.reason == :not_ready_in_time) == (refusal.ready_by is not none)
    and if refusal.ready_by is some(latest) {
      latest < ready_time(lot)
        and has_seat_at(latest, lot, request, sign_offs, placements)
        and has_no_seat_from(latest + 1, lot, request, sign_offs, placements)
    } else {
      has_no_seat_from(Int.min_value(), lot, request, sign_offs, placements)
    }
}

// Each refusal is exact at its lot's turn. A later lot may then take the seat that it wasn't ready
// for, but can't make the reason false, as `reasons_stay_true` shows.
pub spec fn refuses_exactly(request: Request, sign_offs: [SignOff], plan: Plan) -> Bool {
  every refusal in plan.refusals {
    every lot in request.lots {
      if lot.id == refusal.lot {
        ahead = those_ahead_of(lot.id, request.lots, plan.placements)
        is_exact_refusal(refusal, lot, request, sign_offs, ahead)
      }
    }
  }
}

pub spec fn those_due_by(due: Int, lots: [Lot], placements: [Placement]) -> [Placement] {
  placements.filter(placed => due_of(lots, placed.lot) <= due)
}

// Two more promises follow from `refuses_exactly`, since later lots only take time and weight away.
pub proof fn reasons_stay_true(
  request: Request,
  sign_offs: [SignOff],
  plan: Plan,
  refusal: Refusal,
  lot: Lot,
) {
  require is_valid_request(request), refuses_exactly(request, sign_offs, plan)
  require plan.refusals.has(refusal), request.lots.has(lot), lot.id == refusal.lot

  spec ahead = those_ahead_of(lot.id, request.lots, plan.placements)
  spec as_urgent = those_due_by(lot.due, request.lots, plan.placements)

  // The reason is true of the finished plan.
  claim is_true_reason(refusal.reason, lot, request, sign_offs, plan.placements)

  // No lot is refused for the sake of one that's due later: its reason is true without those.
  claim is_true_reason(refusal.reason, lot, request, sign_offs, as_urgent)

  prove due_of(request.lots, lot.id) == lot.due
  more_lots_keep_a_reason(refusal.reason, lot, request, sign_offs, ahead, as_urgent)
  more_lots_keep_a_reason(refusal.reason, lot, request, sign_offs, ahead, plan.placements)
}

proof fn more_lots_keep_a_reason(
  reason: Reason,
  lot: Lot,
  request: Request,
  sign_offs: [SignOff],
  fewer: [Placement],
  more: [Placement],
) {
  require is_true_reason(reason, lot, request, sign_offs, fewer)
  require every placed in fewer { more.has(placed) }
  require every slot in request.slots {
    load(request.lots, fewer, slot) <= load(request.lots, more, slot)
  }

  claim is_true_reason(reason, lot, request, sign_offs, more)
}

// No slot that's hot enough for the lot, and cooler than the setpoint, has both its weight and its
// dwell left once it's ready.
pub spec fn has_no_cooler_seat(
  request: Request,
  placements: [Placement],
  lot: Lot,
  setpoint: Int,
) -> Bool {
  every slot in request.slots {
    every zone in request.zones {
      if zone.id == slot.zone and zone.setpoint < setpoint and reaches_minimum(zone, lot) {
        not can_carry(request.lots, placements, slot, lot)
          or lacks_time_from(ready_time(lot), placements, slot, lot)
      }
    }
  }
}

// A placement is above its lot's rating only if the earlier ones left that lot no cooler seat,
// whether within the rating or above it, and however late.
pub spec fn needs_its_heat(request: Request, earlier: [Placement], placed: Placement) -> Bool {
  opaque

  every lot in request.lots {
    every zone in request.zones {
      if lot.id == placed.lot and zone.id == placed.zone and zone.setpoint > lot.rating {
        has_no_cooler_seat(request, earlier, lot, zone.setpoint)
      }
    }
  }
}

pub spec fn overheats_only_at_need(request: Request, placements: [Placement]) -> Bool {
  every at, placed in placements { needs_its_heat(request, placements[..at], placed) }
}

// Once it's ready, the lot could have this stay in the slot, in a zone no hotter than `hottest`.
pub spec fn is_seat(
  stay: Window,
  slot: Slot,
  lot: Lot,
  hottest: Int,
  request: Request,
  placements: [Placement],
) -> Bool {
  (any zone in request.zones {
    zone.id == slot.zone and reaches_minimum(zone, lot) and zone.setpoint <= hottest
  })
    and can_carry(request.lots, placements, slot, lot)
    and stay.start >= ready_time(lot)
    and stay.end - stay.start == lot.dwell
    and every minute in stay.start..stay.end { is_open(placements, slot, minute) }
}

// The placement is the lot's, and the earlier ones left it this stay as a seat that it may have.
// Those are the seats within its rating, or if it went above that, the ones that are no hotter.
// `needs_its_heat` is what keeps it from going hotter than it has to.
pub spec fn is_alternative(
  stay: Window,
  slot: Slot,
  lot: Lot,
  placed: Placement,
  request: Request,
  earlier: [Placement],
) -> Bool {
  lot.id == placed.lot and any zone in request.zones {
    zone.id == placed.zone
      and is_seat(stay, slot, lot, max(lot.rating, zone.setpoint), request, earlier)
  }
}

pub spec fn minutes_late(end: Int, lot: Lot) -> Int { max(end - lot.due, 0) }

// No other seat would have made the lot less late, whichever slot it prefers.
pub spec fn is_least_late(request: Request, earlier: [Placement], placed: Placement) -> Bool {
  opaque

  every lot in request.lots {
    every slot in request.slots {
      every stay: Window {
        if is_alternative(stay, slot, lot, placed, request, earlier) {
          minutes_late(placed.end, lot) <= minutes_late(stay.end, lot)
        }
      }
    }
  }
}

pub spec fn takes_least_late_seats(request: Request, placements: [Placement]) -> Bool {
  every at, placed in placements { is_least_late(request, placements[..at], placed) }
}

// The lot leaves its preferred slot only to be less late, and otherwise goes there as early as it
// can.
pub spec fn heeds_preference(request: Request, earlier: [Placement], placed: Placement) -> Bool {
  opaque

  every lot in request.lots {
    every slot in request.slots {
      every stay: Window {
        if lot.preferred_slot == slot.id
            and is_alternative(stay, slot, lot, placed, request, earlier) {
          if placed.slot == slot.id {
            placed.start <= stay.start
          } else {
            minutes_late(placed.end, lot) < minutes_late(stay.end, lot)
          }
        }
      }
    }
  }
}

pub spec fn honors_preferences(request: Request, placements: [Placement]) -> Bool {
  every at, placed in placements { heeds_preference(request, placements[..at], placed) }
}
