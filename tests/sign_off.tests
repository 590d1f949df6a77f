// What a sign-off does to a call, in a shop with one cool slot and one hot one.

import ovenslots { Changeover, Minute, SignOff }
import ./builders { lot, outcome, signed, slot, two_ovens, zone }

test "a sign-off below the rating fails the call, even if the lot would be cool enough" {
  expect outcome(two_ovens(), [lot("A")], [signed("A", each(150, 199))])
    == ["the sign-off for lot A is below its rating"]
}

test "a sign-off at the rating is accepted, and changes nothing" {
  expect outcome(two_ovens(), [lot("A")], [signed("A", each(200, 201))]) == ["A in H1 0..60"]
}

test "a sign-off below the rating fails the call, even if its lot would be refused" {
  lots = [lot("A", rating: 150), lot("B", weight: 50_000)]
  expect outcome(two_ovens(), lots, [signed("A", 180), signed("B", 180)])
    == ["the sign-off for lot B is below its rating"]
  expect outcome(two_ovens(), lots, [signed("A", 180)]) == ["A in K 0..60", "B: too heavy"]
}

test "another fault is reported first, and then the first lot whose sign-off is too low" {
  lots = [lot("A"), lot("B")]
  too_low = [signed("B", 150), signed("A", 150)]
  expect outcome(two_ovens(), lots, too_low) == ["the sign-off for lot A is below its rating"]
  expect outcome(two_ovens(), lots, too_low + [signed("C", 200)])
    == ["a sign-off is for lot C, which isn't in the request"]
}

test "a sign-off is compared with the rating below zero, and at the ends of an Int" {
  frozen = [lot("A", rating: -20)]
  expect outcome(two_ovens(), frozen, [signed("A", -21)])
    == ["the sign-off for lot A is below its rating"]
  expect outcome(two_ovens(), frozen, [signed("A", -20)]) == ["A: no zone cool enough"]
  expect outcome(two_ovens(), frozen, [signed("A", 120)]) == ["A in K 0..60 under ENG-7"]
  expect outcome(two_ovens(), [lot("A", rating: Int.max_value())], [signed("A", Int.min_value())])
    == ["the sign-off for lot A is below its rating"]
}

// Only H1 is there. It's too hot for B, and can't take the weight of both lots in one loading.
fn outcome_in_hot_shop(changeover: Changeover?, b_due: Minute, sign_offs: [SignOff]) -> List<Text> {
  lots = [lot("A", weight: 30_000, due: 100), lot("B", rating: 150, weight: 30_000, due: b_due)]
  outcome([slot("H1", "hot", changeover: changeover)], lots, sign_offs, [zone("hot", 180)])
}

test "sending the whole shift again with a sign-off doesn't overload a slot" {
  expect outcome_in_hot_shop(none, 200, []) == ["A in H1 0..60", "B: no zone cool enough"]
  expect outcome_in_hot_shop(none, 200, [signed("B", 180)]) == ["A in H1 0..60", "B: too heavy"]
}

test "sending the whole shift again with a sign-off may move another lot" {
  expect outcome_in_hot_shop(10, 90, []) == ["A in H1 0..60", "B: no zone cool enough"]
  expect outcome_in_hot_shop(10, 90, [signed("B", 180)])
    == ["B in H1 0..60 under ENG-7", "A in H1 70..130, late"]
}
