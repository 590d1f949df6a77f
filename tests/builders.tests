// Short ways to write a request and to read its plan, which all the tests share.

import ovenslots {
  Changeover, Degrees, Dwell, Grams, Lot, Minute, Plan, Request, SignOff, Slot, Window, Zone,
  assign, assign_above_rating,
}

pub fn zone(id: Str, setpoint: Degrees) -> Zone { Zone { id, setpoint } }

// A shop has these zones unless a test gives it others.
pub const warm_and_hot: List<Zone> = [zone("warm", 120), zone("hot", 180)]

pub fn windows(spans: [(Minute, Minute)]) -> List<Window> {
  spans.map(((start, end)) => Window { start, end })
}

pub fn slot(
  id: Str,
  zone_id: Str,
  free: [(Minute, Minute)] = [(0, 480)],
  limit: Grams = 40_000,
  changeover: Changeover? = none,
) -> Slot {
  Slot { id, zone: zone_id, free: windows(free), weight_limit: limit, changeover }
}

// Two reloaded slots: K in the warm zone, and H1 in the hot one.
pub fn two_ovens(
  k_free: [(Minute, Minute)] = [(0, 480)],
  h1_free: [(Minute, Minute)] = [(0, 480)],
) -> List<Slot> {
  [slot("K", "warm", k_free, changeover: 10), slot("H1", "hot", h1_free, changeover: 10)]
}

pub fn lot(
  id: Str,
  rating: Degrees = 200,
  needs: Degrees? = none,
  dwell: Dwell = 60,
  weight: Grams = 1000,
  due: Minute = 480,
  ready: Minute? = none,
  prefers: Text? = none,
) -> Lot {
  Lot { id, rating, min_temperature: needs, dwell, weight, due, ready, preferred_slot: prefers }
}

pub fn signed(lot_id: Str, up_to: Degrees, reference: Str = "ENG-7") -> SignOff {
  SignOff { lot: lot_id, reference, up_to }
}

pub fn shop(slots: [Slot], lots: [Lot], zones: [Zone] = warm_and_hot) -> Request {
  Request { zones, slots, lots }
}

// The plan's timetable, or else the words of the error. If there are no sign-offs, both entry
// points have to give that answer.
pub fn outcome(
  slots: [Slot],
  lots: [Lot],
  sign_offs: [SignOff] = [],
  zones: [Zone] = warm_and_hot,
) -> List<Text> {
  request = shop(slots, lots, zones)
  lines = timetable(assign_above_rating(request, sign_offs)) catch e { ["{e}"] }
  if sign_offs.is_empty() {
    expect lines == (timetable(assign(request)) catch e { ["{e}"] })
  }

  lines
}

// Returns a line for each placement, and then one for each refusal.
fn timetable(plan: Plan) -> List<Text> {
  placed = plan.placements.map(each => {
    under = if each.sign_off is some(reference) { " under {reference}" } else { "" }
    late = if each.is_late { ", late" } else { "" }
    "{each.lot} in {each.slot} {each.start}..{each.end}{under}{late}"
  })

  refused = plan.refusals.map(each => {
    needed = if each.ready_by is some(minute) { ", needed by {minute}" } else { "" }
    "{each.lot}: {each.reason}{needed}"
  })

  placed + refused
}
