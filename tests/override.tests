// What a sign-off lets a lot do. errors.tests has the sign-offs that fail the call.

import ovenslots { Changeover, Minute, SignOff, Zone }
import ./builders { lot, outcome, signed, slot, two_ovens, warm_and_hot, zone }

const with_furnace: List<Zone> = warm_and_hot + [zone("furnace", 900)]

test "a lot that must cure above its rating is seated only under its sign-off" {
  (slots, lots) = ([slot("h", "hot")], [lot("a", rating: 150, needs: 175)])
  expect outcome(slots, lots) == ["a: no zone cool enough"]
  expect outcome(slots, lots, [signed("a", 180)]) == ["a in h 0..60 under ENG-7"]
}

test "a sign-off covers only its own lot, and each lot carries its own reference" {
  lots = ["a", "b", "c"].map(id => lot(id, rating: 100))
  expect outcome([slot("h", "hot")], lots, [signed("c", 180, "ENG-9"), signed("a", 180)])
    == ["a in h 0..60 under ENG-7", "c in h 60..120 under ENG-9", "b: no zone cool enough"]
}

test "a sign-off covers no more heat than it names" {
  lots = [lot("a", rating: 100)]
  expect outcome([slot("h", "hot")], lots, [signed("a", 179)]) == ["a: no slot long enough"]
  expect outcome([slot("f", "furnace")], lots, [signed("a", 180)], with_furnace)
    == ["a: no slot long enough"]
}

test "a lot whose minimum is above its rating needs a zone between that and its sign-off" {
  lots = [lot("A", rating: 150, needs: 175)]
  expect outcome(two_ovens(), lots, [signed("A", 179)]) == ["A: no zone cool enough"]
  expect outcome(two_ovens(), lots, [signed("A", 180)]) == ["A in H1 0..60 under ENG-7"]
  expect outcome(two_ovens(), [lot("A", rating: 150, needs: 181)], [signed("A", 900)])
    == ["A: no zone hot enough"]
}

test "a sign-off at the rating is accepted, and changes nothing" {
  expect outcome(two_ovens(), [lot("A")], [signed("A", each(200, 201))]) == ["A in H1 0..60"]
}

test "a signed-off lot stays within its rating if it can, even if that's late" {
  slots = [slot("h", "hot"), slot("w", "warm", [(400, 480)])]
  expect outcome(slots, [lot("a", rating: 150, due: 60)], [signed("a", 180)])
    == ["a in w 400..460, late"]
}

test "above its rating, a lot takes the coolest zone that has room" {
  slots = [slot("f", "furnace"), slot("h", "hot", [(400, 480)])]
  lots = ["a", "b"].map(id => lot(id, rating: 150, due: 60))
  expect outcome(slots, lots, [signed("a", 900), signed("b", 900)], with_furnace)
    == ["a in h 400..460 under ENG-7, late", "b in f 0..60 under ENG-7"]
}

test "an earlier lot isn't made late to keep a signed-off one within its rating" {
  slots = [slot("w", "warm", [(0, 60)]), slot("h", "hot", [(100, 480)])]
  spars = lot("spars", rating: 150)
  expect outcome(slots, [spars, lot("ribs", due: 160)], [signed("spars", 180)])
    == ["ribs in h 100..160", "spars in w 0..60"]
  expect outcome(slots, [spars, lot("ribs", due: 159)], [signed("spars", 180)])
    == ["ribs in w 0..60", "spars in h 100..160 under ENG-7"]
}

test "a sign-off waives nothing but the rating" {
  lots = [
    lot("a", rating: 150, weight: 40_001),
    lot("b", rating: 150, dwell: 481),
    lot("c", rating: 150, needs: 901),
  ]
  sign_offs = lots.map(each => signed(each.id, 180))
  expect outcome([slot("h", "hot")], lots, sign_offs, with_furnace)
    == ["a: too heavy", "b: no slot long enough", "c: no zone hot enough"]
}

test "one visible character in any script makes a reference, which is carried as it was given" {
  reference = each("7", "#", "承認", "\u{200f}אב\u{200e}", " ENG-7\u{0}")
  expect outcome([slot("h", "hot")], [lot("a", rating: 150)], [signed("a", 180, reference)])
    == ["a in h 0..60 under {reference}"]
}

// Only H1 is there. It's too hot for B, and can't take the weight of both lots in one loading.
fn outcome_in_hot_shop(changeover: Changeover?, b_due: Minute, sign_offs: [SignOff]) -> List<Text> {
  lots = [lot("A", weight: 30_000, due: 100), lot("B", rating: 150, weight: 30_000, due: b_due)]
  outcome([slot("H1", "hot", changeover: changeover)], lots, sign_offs, [zone("hot", 180)])
}

test "sending the whole shift again with a sign-off doesn't overload a slot" {
  expect outcome_in_hot_shop(none, 200, []) == ["A in H1 0..60", "B: no zone cool enough"]
  expect outcome_in_hot_shop(none, 200, [signed("B", 180)]) == ["A in H1 0..60", "B: too heavy"]
}

test "sending the whole shift again with a sign-off may move another lot" {
  expect outcome_in_hot_shop(10, 90, []) == ["A in H1 0..60", "B: no zone cool enough"]
  expect outcome_in_hot_shop(10, 90, [signed("B", 180)])
    == ["B in H1 0..60 under ENG-7", "A in H1 70..130, late"]
}
