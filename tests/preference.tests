// Lots that prefer the slot where they're waiting.

import ovenslots { Lot, Minute, Request, SignOff, Slot, assign, assign_above_rating }
import ./builders { lot, slot, timetable, zone }

fn oven(id: Str, zone_id: Str, free: [(Minute, Minute)]) -> Slot {
  slot(id, zone_id, free, 40_000, changeover: 10)
}

// K is at 120, and H1 and H2 are at 180.
fn ovens(
  k_free: [(Minute, Minute)] = [(0, 480)],
  h1_free: [(Minute, Minute)] = [(0, 480)],
  h2_free: [(Minute, Minute)] = [(0, 480)],
) -> List<Slot> {
  [oven("K", "warm", k_free), oven("H1", "hot", h1_free), oven("H2", "hot", h2_free)]
}

fn part(id: Str, prefers: Text?, due: Minute = 480, ready: Minute? = none) -> Lot {
  lot(id, weight: 1000, due: due, ready: ready, prefers: prefers)
}

fn shop(slots: [Slot], lots: [Lot]) -> Request {
  Request { zones: [zone("warm", 120), zone("hot", 180)], slots, lots }
}

// The answer of both entry points, which have to agree.
fn outcome(slots: [Slot], lots: [Lot]) -> List<Text> {
  plan = assign(shop(slots, lots))
  expect assign_above_rating(shop(slots, lots), []) == plan
  timetable(plan)
}

test "a preference comes ahead of the hottest zone" {
  expect outcome(ovens(), [part("A", "K")]) == ["A in K 0..60"]
  expect outcome(ovens(), [part("A", none)]) == ["A in H1 0..60"]
}

test "a preference comes ahead of the least weight left" {
  slots = ovens() + [slot("H3", "hot", limit: 40_001)]
  expect outcome(slots, [part("A", "H3")]) == ["A in H3 0..60"]
}

test "a lot waits for its preferred slot as long as it's still on time" {
  first = part("A", "H2", due: 100)
  expect outcome(ovens(), [first, part("B", "H2", due: 130)])
    == ["A in H2 0..60", "B in H2 70..130"]
  expect outcome(ovens(), [first, part("B", "H2", due: 129)]) == ["A in H2 0..60", "B in H1 0..60"]
}

test "a late lot leaves its preferred slot only to be less late" {
  lots = [part("A", "K", due: 30)]
  expect outcome(ovens(), lots) == ["A in K 0..60, late"]
  expect outcome(ovens(k_free: [(1, 480)]), lots) == ["A in H1 0..60, late"]
}

test "a lot takes the earliest time that's long enough in its preferred slot" {
  slots = ovens(k_free: [(300, 480), (100, 160), (0, 59)])
  expect outcome(slots, [part("A", "K")]) == ["A in K 100..160"]
}

test "a lot that isn't ready in time for its preferred slot goes elsewhere" {
  slots = ovens(k_free: [(0, 100)])
  expect outcome(slots, [part("A", "K", ready: 40)]) == ["A in K 40..100"]
  expect outcome(slots, [part("A", "K", ready: 41)]) == ["A in H1 41..101"]
}

test "a lot that's too heavy for what's left of its preferred slot goes elsewhere" {
  var slots = ovens()
  slots[0].changeover = none
  lots = [
    Lot { ..part("A", "K", due: 100), weight: 30_000 },
    Lot { ..part("B", "K", due: 200), weight: 10_001 },
    Lot { ..part("C", "K", due: 300), weight: 10_000 },
  ]
  expect outcome(slots, lots) == ["A in K 0..60", "B in H1 0..60", "C in K 60..120"]
}

test "a lot whose preferred slot is too hot or too cold goes elsewhere" {
  expect outcome(ovens(), [Lot { ..part("A", "H2"), rating: 179 }]) == ["A in K 0..60"]
  expect outcome(ovens(), [Lot { ..part("A", "K"), min_temperature: 121 }]) == ["A in H1 0..60"]
}

test "a preference reserves nothing, and doesn't bring a lot's turn forward" {
  slots = ovens(h1_free: [(0, 60)])
  expect outcome(slots, [part("A", none, due: 100), part("B", "H1", due: each(200, 100))])
    == ["A in H1 0..60", "B in H2 0..60"]
}

test "a preference may take the only seat of a lot whose turn comes later" {
  slots = ovens(k_free: [(0, 60)])
  delicate = Lot { ..part("B", none), rating: 150 }
  expect outcome(slots, [part("A", none), delicate]) == ["A in H1 0..60", "B in K 0..60"]
  expect outcome(slots, [part("A", "K"), delicate]) == ["A in K 0..60", "B: no slot long enough"]
}

test "a refusal is about all the slots, and not just the preferred one" {
  lots = [part("A", "K", ready: 421), Lot { ..part("B", "K"), weight: 40_001 }]
  expect outcome(ovens(k_free: [(0, 200)]), lots)
    == ["A: not ready in time, needed by 420", "B: too heavy"]
}

test "a preferred slot has to be in the request, but needn't have free time" {
  request = shop(ovens(), [part("A", "k")])
  expect assign(request) fails :unknown_slot("k")
  expect assign_above_rating(request, []) fails :unknown_slot("k")
  expect outcome(ovens(k_free: []), [part("A", "K")]) == ["A in H1 0..60"]
}

// Plans one lot that's rated below the hot zone, and signed off for it.
fn signed_outcome(slots: [Slot], rating: Int, prefers: Str, due: Minute = 480) -> List<Text> {
  request = shop(slots, [Lot { ..part("A", prefers, due), rating }])
  timetable(assign_above_rating(request, [SignOff { lot: "A", reference: "ENG-7", up_to: 180 }]))
}

test "a preference doesn't take a signed-off lot above its rating, even to be on time" {
  expect signed_outcome(ovens(), 150, "H2") == ["A in K 0..60"]
  expect signed_outcome(ovens(k_free: [(420, 480)]), 150, each("H2", "K"), due: 60)
    == ["A in K 420..480, late"]
}

test "above its rating, a lot gets its preferred slot only among the coolest seats" {
  expect signed_outcome(ovens(), 100, "H2") == ["A in K 0..60 under ENG-7"]

  slots = ovens(k_free: [], h2_free: [(100, 480)])
  expect signed_outcome(slots, 100, "H2", due: 160) == ["A in H2 100..160 under ENG-7"]
  expect signed_outcome(slots, 100, "H2", due: 159) == ["A in H1 0..60 under ENG-7"]
}
