// Short ways to write the parts of a request, and to read a plan.

import ovenslots { Changeover, Degrees, Dwell, Grams, Lot, Minute, Plan, Slot, Window, Zone }

pub fn zone(id: Str, setpoint: Degrees) -> Zone { Zone { id, setpoint } }

pub fn windows(spans: [(Minute, Minute)]) -> List<Window> {
  spans.map(((start, end)) => Window { start, end })
}

pub fn slot(
  id: Str,
  zone_id: Str,
  free: [(Minute, Minute)] = [(0, 480)],
  limit: Grams = 1000,
  changeover: Changeover? = none,
) -> Slot {
  Slot { id, zone: zone_id, free: windows(free), weight_limit: limit, changeover }
}

pub fn lot(
  id: Str,
  rating: Degrees = 200,
  needs: Degrees? = none,
  dwell: Dwell = 60,
  weight: Grams = 100,
  due: Minute = 480,
  ready: Minute? = none,
  prefers: Text? = none,
) -> Lot {
  Lot { id, rating, min_temperature: needs, dwell, weight, due, ready, preferred_slot: prefers }
}

// Returns a line for each placement, and then one for each refusal.
pub fn summary(plan: Plan) -> List<Text> {
  placed = plan.placements.map(each => {
    under = if each.sign_off is some(reference) { " under {reference}" } else { "" }
    "{each.lot} in {each.slot} {each.start}..{each.end}{under}"
  })

  refused = plan.refusals.map(each => {
    needed = if each.ready_by is some(minute) { ", needed by {minute}" } else { "" }
    "{each.lot}: {each.reason}{needed}"
  })

  placed + refused
}

// The plan's summary, with the late placements marked.
pub fn timetable(plan: Plan) -> List<Text> {
  var lines = summary(plan)
  for at, placed in plan.placements {
    if placed.is_late { lines[at] += ", late" }
  }

  lines
}
