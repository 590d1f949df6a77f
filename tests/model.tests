// Compares the planner with a slow one that tries every minute of every slot.

import ovenslots {
  Changeover, Lot, Placement, Plan, Reason, Refusal, Request, SignOff, Slot, Window, assign,
  assign_above_rating,
}
import random
import ./builders { lot, slot, zone }

const last_minute = 40

// The numbers are small and few, so that ties, exact fits and full slots are common. A sign-off may
// be below its lot's rating.
fn careless_shop(seed: u64) -> (Request, List<SignOff>) {
  var rng = random.new(seed)
  var request = Request { zones: [], slots: [], lots: [] }, sign_offs = List<SignOff>()
  reloaded_thirds = rng.below(4)
  for z in 0..rng.below(5) {
    request.zones.push(zone("z{z}", rng.below(5)))
    for s in 0..rng.below(3) {
      var free = List<(Int, Int)>()
      for _ in 0..rng.below(5) {
        start = rng.below(30)
        free.push((start, start + rng.below(last_minute - 29)))
      }

      changeover: Changeover? = if rng.below(3) < reloaded_thirds { rng.below(6) } else { none }
      request.slots.push(slot("s{z}.{s}", "z{z}", free, rng.below(16), changeover))
    }
  }

  rng.shuffle(edit request.slots)
  arriving_thirds = rng.below(4)
  for n in 0..rng.below(16) {
    needs: Int? = if rng.below(2) == 0 { none } else { rng.below(5) }
    due = rng.below(last_minute)
    ready: Int? = if rng.below(3) < arriving_thirds { rng.below(last_minute) } else { none }
    request.lots.push(lot("l{n}", rng.below(5), needs, 1 + rng.below(8), rng.below(6), due, ready))
    if rng.below(3) == 0 {
      sign_offs.push(SignOff { lot: "l{n}", reference: "ref{n}", up_to: rng.below(5) })
    }
  }

  preferring_thirds = rng.below(4)
  for edit each in request.lots {
    if rng.below(3) < preferring_thirds { each.preferred_slot = rng.choice(request.slots)?.id }
  }

  (request, sign_offs)
}

fn rating_of(id: Str, request: Request) -> Int {
  request.lots.filter(each => each.id == id)[0].rating
}

// The same shop with its low sign-offs raised to their ratings, so that it can be planned.
fn random_shop(seed: u64) -> (Request, List<SignOff>) {
  var (request, sign_offs) = careless_shop(seed)
  for edit each in sign_offs { each.up_to = max(each.up_to, rating_of(each.lot, request)) }
  (request, sign_offs)
}

fn setpoint_of(request: Request, place: Slot) -> Int {
  request.zones.filter(each => each.id == place.zone)[0].setpoint
}

fn spare_grams(request: Request, plan: Plan, place: Slot) -> Int {
  if place.changeover is not none { return place.weight_limit }

  inside = request.lots.filter(
    part => plan.placements.any(each => each.lot == part.id and each.slot == place.id)
  )
  place.weight_limit - inside.sum(part => Int(part.weight))
}

fn is_open(plan: Plan, place: Slot, start: Int, end: Int) -> Bool {
  for minute in start..end {
    if not place.free.any(window => window.start <= minute < window.end) { return false }
    if plan.placements.any(each => each.slot == place.id and each.start <= minute < each.end) {
      return false
    }
  }

  true
}

fn leaves_changeovers(plan: Plan, place: Slot, start: Int, end: Int) -> Bool {
  changeover = place.changeover else return true
  plan.placements.all(
    each => each.slot != place.id
      or start - each.end >= changeover
      or each.start - end >= changeover
  )
}

type Outcome = seated(Placement) | refused(Reason)

// Seats the lot, or else gives one of the reasons that take no account of its ready time.
fn try_slowly(plan: Plan, request: Request, part: Lot, sign_off: SignOff?) -> Outcome {
  hot_enough =
    request.zones.filter(each => each.setpoint >= (part.min_temperature else each.setpoint))
  allowed = hot_enough.filter(each => each.setpoint <= (sign_off?.up_to else part.rating))
  suitable = request.slots.filter(place => allowed.any(each => each.id == place.zone))
  strong = suitable.filter(place => part.weight <= spare_grams(request, plan, place))

  var options = List<(List<Int>, Placement)>()
  for place in strong {
    setpoint = setpoint_of(request, place)
    degrees_over = max(setpoint - part.rating, 0)
    moves = if part.preferred_slot == place.id { 0 } else { 1 }
    for start in 0..last_minute {
      end = start + part.dwell
      if part.ready is some(ready) and start < ready { continue }
      if not is_open(plan, place, start, end) { continue }
      if not leaves_changeovers(plan, place, start, end) { continue }
      minutes_late = max(end - part.due, 0)
      options.push(
        (
          [degrees_over, minutes_late, moves, -setpoint, end, spare_grams(request, plan, place)],
          Placement {
            lot: part.id,
            slot: place.id,
            zone: place.zone,
            start,
            end,
            is_late: minutes_late > 0,
            sign_off: if degrees_over > 0 { sign_off?.reference } else { none },
          },
        )
      )
    }
  }

  if options.min_by(option => option.0) is some((_, best)) { return :seated(best) }

  reason: Reason = if hot_enough.is_empty() {
    :no_zone_hot_enough
  } else if allowed.is_empty() {
    :no_zone_cool_enough
  } else if strong.is_empty() and not suitable.is_empty() {
    :too_heavy
  } else {
    :no_slot_long_enough
  }

  :refused(reason)
}

fn add_slowly(edit plan: Plan, request: Request, part: Lot, sign_off: SignOff?) {
  if try_slowly(plan, request, part, sign_off) is :seated(placed) {
    plan.placements.push(placed)
    return
  }

  if try_slowly(plan, request, Lot { ..part, ready: none }, sign_off) is :refused(reason) {
    plan.refusals.push(Refusal { lot: part.id, reason })
    return
  }

  var ready_by = last_minute
  while try_slowly(plan, request, Lot { ..part, ready: ready_by }, sign_off) is :refused(_) {
    ready_by -= 1
  }

  plan.refusals.push(Refusal { lot: part.id, reason: :not_ready_in_time, ready_by })
}

fn plan_slowly(request: Request, sign_offs: [SignOff]) -> Plan {
  var plan = Plan { placements: [], refusals: [] }
  for due in 0..last_minute {
    for part in request.lots.filter(each => each.due == due) {
      add_slowly(edit plan, request, part, sign_offs.first_where(each => each.lot == part.id))
    }
  }

  plan
}

test "both entry points agree with the slow planner" (seed: u64) {
  (request, sign_offs) = random_shop(seed)
  expect assign(request) == plan_slowly(request, [])
  expect assign_above_rating(request, sign_offs) == plan_slowly(request, sign_offs)
}

test "a call fails just if a sign-off is below its lot's rating, and names such a lot" (seed: u64) {
  (request, sign_offs) = careless_shop(seed)
  too_low = sign_offs.filter(each => each.up_to < rating_of(each.lot, request))
  plan = assign_above_rating(request, sign_offs) catch e {
    expect e is :sign_off_below_rating(id) and too_low.any(each => each.lot == id)
    return
  }

  expect too_low.is_empty() and plan == plan_slowly(request, sign_offs)
}

// This asks nothing of the slow planner, which could share a mistake with the real one.
test "sign-offs change nothing if every signed-off lot can be seated without them" (seed: u64) {
  (request, sign_offs) = random_shop(seed)
  plan = assign(request)
  spare = sign_offs.filter(signed => plan.placements.any(each => each.lot == signed.lot))
  expect assign_above_rating(request, spare) == plan
}

// The request is planned again, with only this lot's ready time changed.
fn is_seated_if(ready: Int?, id: Str, request: Request, sign_offs: [SignOff]) -> Bool {
  lots = request.lots.map(each => if each.id == id { Lot { ..each, ready } } else { each })
  assign_above_rating(Request { ..request, lots }, sign_offs).placements.any(each => each.lot == id)
}

// Nor does this ask anything of the slow planner.
test "hurrying a refused lot seats it just when its refusal says so" (seed: u64) {
  (request, sign_offs) = random_shop(seed)
  for refusal in assign_above_rating(request, sign_offs).refusals {
    would_be_seated = is_seated_if(none, refusal.lot, request, sign_offs)
    expect (refusal.reason == :not_ready_in_time) == would_be_seated
    expect (refusal.ready_by is not none) == would_be_seated
    if refusal.ready_by is some(minute) {
      expect is_seated_if(minute, refusal.lot, request, sign_offs)
      expect not is_seated_if(minute + 1, refusal.lot, request, sign_offs)
    }
  }
}

// The request is planned again, with only this lot's preference changed.
fn plan_if_prefers(slot_id: Text?, id: Str, request: Request, sign_offs: [SignOff]) -> Plan {
  lots = request.lots.map(each => if each.id == id {
    Lot { ..each, preferred_slot: slot_id }
  } else {
    each
  })

  assign_above_rating(Request { ..request, lots }, sign_offs)
}

// Nor does this.
test "a lot's preference either gets it that slot, no later and no hotter, or changes nothing" (
  seed: u64,
) {
  (request, sign_offs) = random_shop(seed)
  plan = assign_above_rating(request, sign_offs)
  for part in request.lots {
    without = plan_if_prefers(none, part.id, request, sign_offs)
    if plan == without { continue }

    placed = plan.placements.filter(each => each.lot == part.id)[0]
    otherwise = without.placements.filter(each => each.lot == part.id)[0]
    expect part.preferred_slot == placed.slot and placed.slot != otherwise.slot
    expect max(placed.end, part.due) == max(otherwise.end, part.due)
    expect degrees_over_rating(placed, part, request)
      == degrees_over_rating(otherwise, part, request)
  }
}

fn degrees_over_rating(placed: Placement, part: Lot, request: Request) -> Int {
  max(request.zones.filter(each => each.id == placed.zone)[0].setpoint - part.rating, 0)
}

// This is what preferences are for: planning again needn't move a cart.
test "a plan stays the same if each lot prefers the slot that it was given" (seed: u64) {
  var (request, sign_offs) = random_shop(seed)
  plan = assign_above_rating(request, sign_offs)
  for edit part in request.lots {
    part.preferred_slot = plan.placements.first_where(each => each.lot == part.id)?.slot
  }

  expect assign_above_rating(request, sign_offs) == plan
}

// Another way to count minutes, degrees or grams. A reading of n becomes `zero + n * step`.
type Step = Int where 1 <= it <= 1 << 50
type Zero = Int where -(1 << 60) <= it <= 1 << 60
type Scale { zero: Zero, step: Step }

fn Scale.read(self, n: Int) -> Int { @zero + n * @step }

// The random shops only have small numbers that aren't negative. This carries the comparison with
// the slow planner over to the rest, such as overdue lots, freezers and tons.
test "a plan is the same from any origin and in any units" (
  seed: u64,
  time: Scale,
  heat: Scale,
  gram: Step,
) {
  var (request, sign_offs) = random_shop(seed)
  var expected = plan_slowly(request, sign_offs)
  for edit each in expected.placements {
    each.start = time.read(each.start)
    each.end = time.read(each.end)
  }

  for edit each in expected.refusals {
    each.ready_by = each.ready_by.map(minute => time.read(minute))
  }

  for edit each in request.zones { each.setpoint = heat.read(each.setpoint) }
  for edit each in sign_offs { each.up_to = heat.read(each.up_to) }
  for edit each in request.slots {
    each.free =
      each.free.map(free => Window { start: time.read(free.start), end: time.read(free.end) })
    each.weight_limit *= gram
    if each.changeover is some(minutes) { each.changeover = minutes * time.step }
  }

  for edit each in request.lots {
    each.rating = heat.read(each.rating)
    each.min_temperature = each.min_temperature.map(least => heat.read(least))
    each.dwell *= time.step
    each.weight *= gram
    each.due = time.read(each.due)
    each.ready = each.ready.map(minute => time.read(minute))
  }

  expect assign_above_rating(request, sign_offs) == expected
}

test "the random shops reach every reason, late lots and sign-offs" {
  var placements = List<Placement>(), refusals = List<Refusal>()
  for seed in 0..100 {
    (request, sign_offs) = random_shop(u64(seed))
    plan = plan_slowly(request, sign_offs)
    placements.append(plan.placements)
    refusals.append(plan.refusals)
  }

  for reason in Reason.all { expect refusals.count(each => each.reason == reason) >= 10 }
  expect placements.count(each => each.is_late) >= 10
  expect placements.count(each => each.sign_off is not none) >= 10
}

test "the random shops reach preferences that change a seat, and ones that are passed over" {
  var changed = 0, passed_over = 0
  for seed in 0..300 {
    (request, sign_offs) = random_shop(u64(seed))
    for placed in assign_above_rating(request, sign_offs).placements {
      wanted = request.lots.filter(each => each.id == placed.lot)[0].preferred_slot else continue
      without = plan_if_prefers(none, placed.lot, request, sign_offs)
      if not without.placements.has(placed) { changed += 1 }
      if placed.slot != wanted { passed_over += 1 }
    }
  }

  expect changed >= 10 and passed_over >= 10
}
