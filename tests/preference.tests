// Lots that prefer the slot where they're waiting.

import ovenslots { Minute, Slot }
import ./builders { lot, outcome, signed, slot, two_ovens }

// K is at 120, and H1 and H2 are at 180.
fn three_ovens(
  k_free: [(Minute, Minute)] = [(0, 480)],
  h1_free: [(Minute, Minute)] = [(0, 480)],
  h2_free: [(Minute, Minute)] = [(0, 480)],
) -> List<Slot> {
  two_ovens(k_free, h1_free) + [slot("H2", "hot", h2_free, changeover: 10)]
}

test "a preference comes ahead of the hottest zone" {
  expect outcome(three_ovens(), [lot("A", prefers: "K")]) == ["A in K 0..60"]
  expect outcome(three_ovens(), [lot("A")]) == ["A in H1 0..60"]
}

test "a preference comes ahead of the least weight left" {
  slots = three_ovens() + [slot("H3", "hot", limit: 40_001)]
  expect outcome(slots, [lot("A", prefers: "H3")]) == ["A in H3 0..60"]
}

test "a lot waits for its preferred slot as long as it's still on time" {
  first = lot("A", due: 100, prefers: "H2")
  expect outcome(three_ovens(), [first, lot("B", due: 130, prefers: "H2")])
    == ["A in H2 0..60", "B in H2 70..130"]
  expect outcome(three_ovens(), [first, lot("B", due: 129, prefers: "H2")])
    == ["A in H2 0..60", "B in H1 0..60"]
}

test "a late lot leaves its preferred slot only to be less late" {
  lots = [lot("A", due: 30, prefers: "K")]
  expect outcome(three_ovens(), lots) == ["A in K 0..60, late"]
  expect outcome(three_ovens(k_free: [(1, 480)]), lots) == ["A in H1 0..60, late"]
}

test "a lot takes the earliest time that's long enough in its preferred slot" {
  slots = three_ovens(k_free: [(300, 480), (100, 160), (0, 59)])
  expect outcome(slots, [lot("A", prefers: "K")]) == ["A in K 100..160"]
}

test "a lot that isn't ready in time for its preferred slot goes elsewhere" {
  slots = three_ovens(k_free: [(0, 100)])
  expect outcome(slots, [lot("A", ready: 40, prefers: "K")]) == ["A in K 40..100"]
  expect outcome(slots, [lot("A", ready: 41, prefers: "K")]) == ["A in H1 41..101"]
}

test "a lot that's too heavy for what's left of its preferred slot goes elsewhere" {
  var slots = three_ovens()
  slots[0].changeover = none
  lots = [
    lot("A", weight: 30_000, due: 100, prefers: "K"),
    lot("B", weight: 10_001, due: 200, prefers: "K"),
    lot("C", weight: 10_000, due: 300, prefers: "K"),
  ]
  expect outcome(slots, lots) == ["A in K 0..60", "B in H1 0..60", "C in K 60..120"]
}

test "a lot whose preferred slot is too hot or too cold goes elsewhere" {
  expect outcome(three_ovens(), [lot("A", rating: 179, prefers: "H2")]) == ["A in K 0..60"]
  expect outcome(three_ovens(), [lot("A", needs: 121, prefers: "K")]) == ["A in H1 0..60"]
}

test "a preference reserves nothing, and doesn't bring a lot's turn forward" {
  slots = three_ovens(h1_free: [(0, 60)])
  expect outcome(slots, [lot("A", due: 100), lot("B", due: each(200, 100), prefers: "H1")])
    == ["A in H1 0..60", "B in H2 0..60"]
}

test "a preference may take the only seat of a lot whose turn comes later" {
  slots = three_ovens(k_free: [(0, 60)])
  delicate = lot("B", rating: 150)
  expect outcome(slots, [lot("A"), delicate]) == ["A in H1 0..60", "B in K 0..60"]
  expect outcome(slots, [lot("A", prefers: "K"), delicate])
    == ["A in K 0..60", "B: no slot long enough"]
}

test "a preference may make a lot whose turn comes later late" {
  delicate = lot("B", rating: 150, due: 100)
  expect outcome(two_ovens(), [lot("A", due: 60), delicate]) == ["A in H1 0..60", "B in K 0..60"]
  expect outcome(two_ovens(), [lot("A", due: 60, prefers: "K"), delicate])
    == ["A in K 0..60", "B in K 70..130, late"]
}

test "a preference may send a lot whose turn comes later above its rating, under its sign-off" {
  slots = two_ovens(k_free: [(0, 60)])
  delicate = lot("B", rating: 150, due: 200)
  expect outcome(slots, [lot("A", due: 100), delicate], [signed("B", 180)])
    == ["A in H1 0..60", "B in K 0..60"]
  expect outcome(slots, [lot("A", due: 100, prefers: "K"), delicate], [signed("B", 180)])
    == ["A in K 0..60", "B in H1 0..60 under ENG-7"]
}

test "a refusal is about all the slots, and not just the preferred one" {
  lots = [lot("A", ready: 421, prefers: "K"), lot("B", weight: 40_001, prefers: "K")]
  expect outcome(three_ovens(k_free: [(0, 200)]), lots)
    == ["A: not ready in time, needed by 420", "B: too heavy"]
}

test "a lot whose preferred slot has no free time goes elsewhere" {
  expect outcome(three_ovens(k_free: []), [lot("A", prefers: "K")]) == ["A in H1 0..60"]
}

test "a preference doesn't take a signed-off lot above its rating, even to be on time" {
  sign_offs = [signed("A", 180)]
  expect outcome(three_ovens(), [lot("A", rating: 150, prefers: "H2")], sign_offs)
    == ["A in K 0..60"]

  urgent = lot("A", rating: 150, due: 60, prefers: each("H2", "K"))
  expect outcome(three_ovens(k_free: [(420, 480)]), [urgent], sign_offs)
    == ["A in K 420..480, late"]
}

test "above its rating, a lot gets its preferred slot only among the coolest seats" {
  sign_offs = [signed("A", 180)]
  expect outcome(three_ovens(), [lot("A", rating: 100, prefers: "H2")], sign_offs)
    == ["A in K 0..60 under ENG-7"]

  slots = three_ovens(k_free: [], h2_free: [(100, 480)])
  expect outcome(slots, [lot("A", rating: 100, due: 160, prefers: "H2")], sign_offs)
    == ["A in H2 100..160 under ENG-7"]
  expect outcome(slots, [lot("A", rating: 100, due: 159, prefers: "H2")], sign_offs)
    == ["A in H1 0..60 under ENG-7"]
}
