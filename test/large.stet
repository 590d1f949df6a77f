// Plans far more than a shop's shift, and checks the plan by itself.

import ovenslots { Lot, Plan, Request, SignOff, Slot, Window, Zone }
import random

const lot_count = 50_000
const slot_count = 2_000

fn large_shop() -> Request {
  var rng = random.new(1)
  days = List.filled_by(7, day => Window { start: day * 1440, end: day * 1440 + 480 })
  Request {
    zones: List.filled_by(20, n => Zone { id: "z{n}", setpoint: 100 + 40 * n }),
    slots: List.filled_by(slot_count, n => Slot {
      id: "s{n}",
      zone: "z{n % 20}",
      free: days,
      weight_limit: 250_000,
    }),
    lots: List.filled_by(lot_count, n => Lot {
      id: "l{n}",
      rating: 80 + rng.below(900),
      dwell: 10 + rng.below(300),
      weight: rng.below(20_000),
      due: rng.below(7 * 1440),
    }),
  }
}

// The same shop, with two slots in three reloaded, and a ready time for every other lot.
fn reloading_shop() -> Request {
  var rng = random.new(2), request = large_shop()
  for edit each in request.slots {
    if rng.below(3) > 0 { each.changeover = rng.below(30) }
  }

  for edit each in request.lots {
    if rng.below(2) == 0 { each.ready = rng.below(7 * 1440) }
  }

  request
}

// The request again, with each seated lot waiting at the slot that the plan gave it.
fn staged(take request: Request, plan: Plan) -> Request {
  given = Map.of(plan.placements, each => (each.lot, each.slot))
  for edit each in request.lots { each.preferred_slot = given.get(each.id) }
  request
}

fn insist(holds: Bool, rule: Str) {
  if not holds { panic("the plan breaks the rule on {rule}") }
}

fn plan_and_check(request: Request) -> Plan {
  sign_offs = request.lots[..lot_count / 10].map(each => SignOff {
    lot: each.id,
    reference: "ENG-{each.id}",
    up_to: max(each.rating, 500),
  })

  began = Clock.monotonic()
  plan = ovenslots.assign_above_rating(request, sign_offs)
  Console.print("seated {plan.placements.size} of {lot_count} lots in {Clock.monotonic() - began}")

  listed = plan.placements.map(each => each.lot) + plan.refusals.map(each => each.lot)
  insist(listed.sorted() == request.lots.map(each => each.id).sorted(), "listing each lot once")
  insist(plan.placements.size > lot_count / 2, "seating lots")

  lots = Map.of(request.lots, each => (each.id, each))
  setpoints = Map.of(request.zones, each => (each.id, each.setpoint))
  slots = Map.of(request.slots, each => (each.id, each))
  var loads = Map<Text, Int>(), busy_until = Map<Text, Int>()
  for placed in plan.placements.sorted_by(each => each.start) {
    lot = lots.get(placed.lot) else panic("the lots were compared above")
    setpoint = setpoints.get(placed.zone) else panic("the plan names an unknown zone")
    slot = slots.get(placed.slot) else panic("the plan names an unknown slot")
    insist((setpoint > lot.rating) == (placed.sign_off is not none), "ratings")
    insist(placed.end - placed.start == lot.dwell, "dwell")
    if lot.ready is some(ready) { insist(ready <= placed.start, "ready times") }
    insist(busy_until.get_or_insert(placed.slot, 0) <= placed.start, "overlap and changeovers")
    busy_until[placed.slot] = placed.end + (slot.changeover else 0)
    if slot.changeover is not none { loads[placed.slot] = 0 }
    loads.get_or_insert(placed.slot, 0) += lot.weight
    insist(loads.get_or_insert(placed.slot, 0) <= slot.weight_limit, "weight")
  }

  plan
}

fn main() {
  _ = plan_and_check(large_shop())
  request = reloading_shop()
  plan = plan_and_check(request)
  insist(plan_and_check(staged(request, plan)) == plan, "preferences")
}
