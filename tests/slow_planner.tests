// A planner for the random shops that tries every minute of every slot. It checks the real one, so
// it must share no code with it.

import ovenslots { Lot, Placement, Plan, Reason, Refusal, Request, SignOff, Slot }
import ./random_shops { last_minute }

fn setpoint_of(request: Request, slot: Slot) -> Int {
  request.zones.filter(each => each.id == slot.zone)[0].setpoint
}

fn spare_grams(request: Request, plan: Plan, slot: Slot) -> Int {
  if slot.changeover is not none { return slot.weight_limit }

  inside = request.lots.filter(
    lot => plan.placements.any(each => each.lot == lot.id and each.slot == slot.id)
  )
  slot.weight_limit - inside.sum(lot => Int(lot.weight))
}

fn is_open(plan: Plan, slot: Slot, start: Int, end: Int) -> Bool {
  for minute in start..end {
    if not slot.free.any(window => window.start <= minute < window.end) { return false }
    if plan.placements.any(each => each.slot == slot.id and each.start <= minute < each.end) {
      return false
    }
  }

  true
}

fn leaves_changeovers(plan: Plan, slot: Slot, start: Int, end: Int) -> Bool {
  changeover = slot.changeover else return true
  plan.placements.all(
    each => each.slot != slot.id or start - each.end >= changeover or each.start - end >= changeover
  )
}

type Attempt = seated(Placement) | refused(Reason)

// Seats the lot, or else gives one of the reasons that take no account of its ready time.
fn try_slowly(plan: Plan, request: Request, lot: Lot, sign_off: SignOff?) -> Attempt {
  hot_enough =
    request.zones.filter(each => each.setpoint >= (lot.min_temperature else each.setpoint))
  allowed = hot_enough.filter(each => each.setpoint <= (sign_off?.up_to else lot.rating))
  suitable = request.slots.filter(slot => allowed.any(each => each.id == slot.zone))
  strong = suitable.filter(slot => lot.weight <= spare_grams(request, plan, slot))

  var options = List<(List<Int>, Placement)>()
  for slot in strong {
    setpoint = setpoint_of(request, slot)
    degrees_over = max(setpoint - lot.rating, 0)
    moves = if lot.preferred_slot == slot.id { 0 } else { 1 }
    for start in 0..last_minute {
      end = start + lot.dwell
      if lot.ready is some(ready) and start < ready { continue }
      if not is_open(plan, slot, start, end) { continue }
      if not leaves_changeovers(plan, slot, start, end) { continue }
      minutes_late = max(end - lot.due, 0)
      options.push(
        (
          [degrees_over, minutes_late, moves, -setpoint, end, spare_grams(request, plan, slot)],
          Placement {
            lot: lot.id,
            slot: slot.id,
            zone: slot.zone,
            start,
            end,
            is_late: minutes_late > 0,
            sign_off: if degrees_over > 0 { sign_off?.reference } else { none },
          },
        )
      )
    }
  }

  if options.min_by(option => option.0) is some((_, best)) { return :seated(best) }

  reason: Reason = if hot_enough.is_empty() {
    :no_zone_hot_enough
  } else if allowed.is_empty() {
    :no_zone_cool_enough
  } else if strong.is_empty() and not suitable.is_empty() {
    :too_heavy
  } else {
    :no_slot_long_enough
  }

  :refused(reason)
}

fn add_slowly(edit plan: Plan, request: Request, lot: Lot, sign_off: SignOff?) {
  if try_slowly(plan, request, lot, sign_off) is :seated(placed) {
    plan.placements.push(placed)
    return
  }

  if try_slowly(plan, request, Lot { ..lot, ready: none }, sign_off) is :refused(reason) {
    plan.refusals.push(Refusal { lot: lot.id, reason })
    return
  }

  var ready_by = last_minute
  while try_slowly(plan, request, Lot { ..lot, ready: ready_by }, sign_off) is :refused(_) {
    ready_by -= 1
  }

  plan.refusals.push(Refusal { lot: lot.id, reason: :not_ready_in_time, ready_by })
}

pub fn plan_slowly(request: Request, sign_offs: [SignOff]) -> Plan {
  var plan = Plan { placements: [], refusals: [] }
  for due in 0..last_minute {
    for lot in request.lots.filter(each => each.due == due) {
      add_slowly(edit plan, request, lot, sign_offs.first_where(each => each.lot == lot.id))
    }
  }

  plan
}
