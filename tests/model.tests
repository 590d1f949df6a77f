// Compares the planner with the slow one, in random shops.

import ovenslots { Placement, Reason, Refusal, Window, assign, assign_above_rating }
import ./random_shops { careless_shop, random_shop, rating_of }
import ./slow_planner { plan_slowly }

test "both entry points agree with the slow planner" (seed: u64) {
  (request, sign_offs) = random_shop(seed)
  expect assign(request) == plan_slowly(request, [])
  expect assign_above_rating(request, sign_offs) == plan_slowly(request, sign_offs)
}

test "a call fails just if a sign-off is below its lot's rating, and names such a lot" (seed: u64) {
  (request, sign_offs) = careless_shop(seed)
  too_low = sign_offs.filter(each => each.up_to < rating_of(each.lot, request))
  plan = assign_above_rating(request, sign_offs) catch e {
    expect e is :sign_off_below_rating(id) and too_low.any(each => each.lot == id)
    return
  }

  expect too_low.is_empty() and plan == plan_slowly(request, sign_offs)
}

// Another way to count minutes, degrees or grams. A reading of n becomes `zero + n * step`.
type Step = Int where 1 <= it <= 1 << 50
type Zero = Int where -(1 << 60) <= it <= 1 << 60
type Scale { zero: Zero, step: Step }

fn Scale.read(self, n: Int) -> Int { @zero + n * @step }

// The random shops only have small numbers that aren't negative. This carries the comparison with
// the slow planner over to the rest, such as overdue lots, freezers and tons.
test "a plan is the same from any origin and in any units" (
  seed: u64,
  time: Scale,
  heat: Scale,
  gram: Step,
) {
  var (request, sign_offs) = random_shop(seed)
  var expected = plan_slowly(request, sign_offs)
  for edit each in expected.placements {
    each.start = time.read(each.start)
    each.end = time.read(each.end)
  }

  for edit each in expected.refusals {
    each.ready_by = each.ready_by.map(minute => time.read(minute))
  }

  for edit each in request.zones { each.setpoint = heat.read(each.setpoint) }
  for edit each in sign_offs { each.up_to = heat.read(each.up_to) }
  for edit each in request.slots {
    each.free =
      each.free.map(free => Window { start: time.read(free.start), end: time.read(free.end) })
    each.weight_limit *= gram
    if each.changeover is some(minutes) { each.changeover = minutes * time.step }
  }

  for edit each in request.lots {
    each.rating = heat.read(each.rating)
    each.min_temperature = each.min_temperature.map(least => heat.read(least))
    each.dwell *= time.step
    each.weight *= gram
    each.due = time.read(each.due)
    each.ready = each.ready.map(minute => time.read(minute))
  }

  expect assign_above_rating(request, sign_offs) == expected
}

test "the random shops reach every reason, late lots and sign-offs" {
  var placements = List<Placement>(), refusals = List<Refusal>()
  for seed in 0..100 {
    (request, sign_offs) = random_shop(u64(seed))
    plan = plan_slowly(request, sign_offs)
    placements.append(plan.placements)
    refusals.append(plan.refusals)
  }

  for reason in Reason.all { expect refusals.count(each => each.reason == reason) >= 10 }
  expect placements.count(each => each.is_late) >= 10
  expect placements.count(each => each.sign_off is not none) >= 10
}
