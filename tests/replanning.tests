// Plans a random shop, changes one thing, and plans it again. These tests ask nothing of the slow
// planner, which could share a mistake with the real one.

import ovenslots { Lot, Placement, Plan, Request, SignOff, assign, assign_above_rating }
import ./random_shops { random_shop }

test "sign-offs change nothing if every signed-off lot can be seated without them" (seed: u64) {
  (request, sign_offs) = random_shop(seed)
  plan = assign(request)
  spare = sign_offs.filter(signed => plan.placements.any(each => each.lot == signed.lot))
  expect assign_above_rating(request, spare) == plan
}

// The request is planned again, with only this lot's ready time changed.
fn is_seated_if(ready: Int?, id: Str, request: Request, sign_offs: [SignOff]) -> Bool {
  lots = request.lots.map(each => if each.id == id { Lot { ..each, ready } } else { each })
  assign_above_rating(Request { ..request, lots }, sign_offs).placements.any(each => each.lot == id)
}

test "hurrying a refused lot seats it just when its refusal says so" (seed: u64) {
  (request, sign_offs) = random_shop(seed)
  for refusal in assign_above_rating(request, sign_offs).refusals {
    would_be_seated = is_seated_if(none, refusal.lot, request, sign_offs)
    expect (refusal.reason == :not_ready_in_time) == would_be_seated
    expect (refusal.ready_by is not none) == would_be_seated
    if refusal.ready_by is some(minute) {
      expect is_seated_if(minute, refusal.lot, request, sign_offs)
      expect not is_seated_if(minute + 1, refusal.lot, request, sign_offs)
    }
  }
}

// The request is planned again, with only this lot's preference changed.
fn plan_if_prefers(slot_id: Text?, id: Str, request: Request, sign_offs: [SignOff]) -> Plan {
  lots = request.lots.map(each => if each.id == id {
    Lot { ..each, preferred_slot: slot_id }
  } else {
    each
  })

  assign_above_rating(Request { ..request, lots }, sign_offs)
}

test "a lot's preference either gets it that slot, no later and no hotter, or changes nothing" (
  seed: u64,
) {
  (request, sign_offs) = random_shop(seed)
  plan = assign_above_rating(request, sign_offs)
  for lot in request.lots {
    without = plan_if_prefers(none, lot.id, request, sign_offs)
    if plan == without { continue }

    placed = plan.placements.filter(each => each.lot == lot.id)[0]
    otherwise = without.placements.filter(each => each.lot == lot.id)[0]
    expect lot.preferred_slot == placed.slot and placed.slot != otherwise.slot
    expect max(placed.end, lot.due) == max(otherwise.end, lot.due)
    expect degrees_over_rating(placed, lot, request) == degrees_over_rating(otherwise, lot, request)
  }
}

fn degrees_over_rating(placed: Placement, lot: Lot, request: Request) -> Int {
  max(request.zones.filter(each => each.id == placed.zone)[0].setpoint - lot.rating, 0)
}

// This is what preferences are for: planning again needn't move a cart.
test "a plan stays the same if each lot prefers the slot that it was given" (seed: u64) {
  var (request, sign_offs) = random_shop(seed)
  plan = assign_above_rating(request, sign_offs)
  for edit lot in request.lots {
    lot.preferred_slot = plan.placements.first_where(each => each.lot == lot.id)?.slot
  }

  expect assign_above_rating(request, sign_offs) == plan
}

test "the random shops reach preferences that change a seat, and ones that are passed over" {
  var changed = 0, passed_over = 0
  for seed in 0..300 {
    (request, sign_offs) = random_shop(u64(seed))
    for placed in assign_above_rating(request, sign_offs).placements {
      wanted = request.lots.filter(each => each.id == placed.lot)[0].preferred_slot else continue
      without = plan_if_prefers(none, placed.lot, request, sign_offs)
      if not without.placements.has(placed) { changed += 1 }
      if placed.slot != wanted { passed_over += 1 }
    }
  }

  expect changed >= 10 and passed_over >= 10
}
