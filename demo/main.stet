// Plans a composite shop's morning shift, first by the ratings alone and then with a sign-off. Then
// it plans the evening, when a slot is reloaded as lots become ready, and the night, when a rush
// lot arrives after the others have been wheeled to their slots.

import ovenslots { Lot, Plan, Request, SignOff, Slot, Window, Zone }

// Minutes count from the start of the shift, and weights are in grams.
fn morning_shift() -> Request {
  all_shift = Window { start: 0, end: 480 }
  around_service = [Window { start: 0, end: 120 }, Window { start: 180, end: 480 }]
  Request {
    zones: [Zone { id: "low", setpoint: 120 }, Zone { id: "high", setpoint: 180 }],
    slots: [
      Slot { id: "L1", zone: "low", free: [all_shift], weight_limit: 20_000 },
      Slot { id: "H1", zone: "high", free: around_service, weight_limit: 50_000 },
    ],
    lots: [
      Lot { id: "brackets", rating: 200, dwell: 90, weight: 12_000, due: 120 },
      Lot { id: "fairings", rating: 130, dwell: 240, weight: 8_000, due: 200 },
      Lot { id: "spars", rating: 170, min_temperature: 175, dwell: 150, weight: 30_000, due: 400 },
      Lot { id: "gears", rating: 900, min_temperature: 540, dwell: 60, weight: 5_000, due: 480 },
      Lot { id: "molds", rating: 250, dwell: 60, weight: 75_000, due: 480 },
      Lot { id: "panels", rating: 125, dwell: 300, weight: 6_000, due: 480 },
    ],
  }
}

// The slot's changeover makes its limit apply to each lot alone, so it can cure 125 kg in the
// shift.
fn evening_shift() -> Request {
  all_shift = Window { start: 0, end: 480 }
  Request {
    zones: [Zone { id: "high", setpoint: 180 }],
    slots: [
      Slot { id: "H1", zone: "high", free: [all_shift], weight_limit: 50_000, changeover: 15 },
    ],
    lots: [
      Lot { id: "ribs", rating: 200, dwell: 90, weight: 40_000, due: 240, ready: 120 },
      Lot { id: "skins", rating: 200, dwell: 120, weight: 45_000, due: 360 },
      Lot { id: "clips", rating: 200, dwell: 100, weight: 40_000, due: 400 },
      Lot { id: "doors", rating: 200, dwell: 90, weight: 20_000, due: 480, ready: 420 },
    ],
  }
}

fn night_shift() -> Request {
  all_shift = Window { start: 0, end: 480 }
  Request {
    zones: [Zone { id: "high", setpoint: 180 }],
    slots: [
      Slot { id: "H1", zone: "high", free: [all_shift], weight_limit: 50_000, changeover: 15 },
      Slot { id: "H2", zone: "high", free: [all_shift], weight_limit: 50_000, changeover: 15 },
    ],
    lots: [
      Lot { id: "ducts", rating: 200, dwell: 90, weight: 9_000, due: 300 },
      Lot { id: "vanes", rating: 200, dwell: 60, weight: 7_000, due: 360 },
    ],
  }
}

// Has each lot prefer the slot that an earlier plan gave it.
fn stage(edit request: Request, plan: Plan) {
  for edit lot in request.lots {
    lot.preferred_slot = plan.placements.first_where(placed => placed.lot == lot.id)?.slot
  }
}

fn print_plan(title: Str, plan: Plan) {
  Console.print(title)
  for placed in plan.placements {
    var line = "  {placed.lot}: {placed.slot}, minutes {placed.start} to {placed.end}"
    if placed.is_late { line += ", late" }
    if placed.sign_off is some(reference) { line += ", above its rating under {reference}" }
    Console.print(line)
  }

  for refusal in plan.refusals {
    var line = "  {refusal.lot}: not seated, {refusal.reason}"
    if refusal.ready_by is some(minute) { line += ", had to be ready by minute {minute}" }
    Console.print(line)
  }
}

fn main() {
  request = morning_shift()
  print_plan("Within ratings", ovenslots.assign(request))

  // An engineer has signed off the spars. Send the whole shift again, and use the new plan in place
  // of the old one, since other lots may move. One call can't know of another, so sending only the
  // refused lots can double-book a slot.
  sign_offs = [SignOff { lot: "spars", reference: "ENG-2041", up_to: 180 }]
  print_plan("Planned again with a sign-off", ovenslots.assign_above_rating(request, sign_offs))

  print_plan("With reloading and ready times", ovenslots.assign(evening_shift()))

  var night = night_shift()
  first_plan = ovenslots.assign(night)
  print_plan("Before a rush lot", first_plan)
  night.lots.push(Lot { id: "hinges", rating: 200, dwell: 45, weight: 2_000, due: 60 })
  print_plan("With the rush lot, the others change slots", ovenslots.assign(night))
  stage(edit night, first_plan)
  print_plan("With preferred slots, they stay", ovenslots.assign(night))
}
