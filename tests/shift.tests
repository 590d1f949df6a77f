// Slots that are reloaded through the shift, and lots that become ready during it.

import ovenslots { Changeover, Grams, Minute, SignOff, Slot }
import ./builders { lot, outcome, signed, slot }

fn one_slot(changeover: Changeover?, free: [(Minute, Minute)] = [(0, 480)]) -> List<Slot> {
  [slot("s", "hot", free, changeover: changeover)]
}

test "a slot that gives a changeover, even zero, limits each lot's weight alone" {
  lots = [
    lot("A", dwell: 120, weight: 30_000, due: 120),
    lot("B", dwell: 120, weight: 30_000, due: 250),
    lot("C", dwell: 120, weight: 40_000, due: 480),
    lot("D", dwell: 30, weight: 40_001, due: 480),
  ]
  expect outcome(one_slot(15), lots)
    == ["A in s 0..120", "B in s 135..255, late", "C in s 270..390", "D: too heavy"]
  expect outcome(one_slot(0), lots)
    == ["A in s 0..120", "B in s 120..240", "C in s 240..360", "D: too heavy"]
  expect outcome(one_slot(none), lots)
    == ["A in s 0..120", "B: too heavy", "C: too heavy", "D: too heavy"]
}

test "a changeover runs through busy minutes, and none is needed at either end" {
  free = [(0, 60), (70, 135)]
  lots = [lot("A", dwell: 60, due: 100), lot("B", dwell: 60, due: 200)]
  expect outcome(one_slot(15, free), lots) == ["A in s 0..60", "B in s 75..135"]
  expect outcome(one_slot(16, free), lots) == ["A in s 0..60", "B: no slot long enough"]
}

test "a lot that goes ahead of one that's already seated leaves it the changeover" {
  free = [(0, 30), (35, 200)]
  lots = [lot("A", dwell: 60, due: 100), lot("B", dwell: 30, due: 200)]
  expect outcome(one_slot(5, free), lots) == ["A in s 35..95", "B in s 0..30"]
  expect outcome(one_slot(6, free), lots) == ["A in s 35..95", "B in s 101..131"]
}

test "where seats tie, a reloaded slot has its whole limit left" {
  slots = [slot("Q", "hot", limit: 30_000, changeover: 0), slot("P", "hot")]
  lots = [
    lot("A", dwell: 60, weight: 25_000, due: 60),
    lot("B", dwell: 60, weight: 25_000, due: 61),
    lot("C", dwell: 60, weight: 5000, due: 200),
  ]
  expect outcome(slots, lots) == ["A in Q 0..60", "B in P 0..60", "C in P 60..120"]
}

test "a negative changeover is ruled out as a negative weight is" {
  expect Changeover.of(-1) is none and Grams.of(-1) is none
  expect Changeover.of(0) == 0
}

test "the longest changeover is kept exactly, over the longest window" {
  (least, most) = (Int.min_value(), Int.max_value())
  lots = ["A", "B", "C"].map(id => lot(id, dwell: 1, due: most))
  expect outcome(one_slot(most, [(least, most)]), lots)
    == ["A in s {least}..{least + 1}", "B in s 0..1", "C: no slot long enough"]
  expect outcome(one_slot(most - 1, [(least, most)]), lots)
    == ["A in s {least}..{least + 1}", "B in s -1..0", "C in s {most - 1}..{most}"]
}

test "a lot waits until it's ready, and the time ahead of it stays available" {
  lots = [
    lot("A", dwell: 60, due: 160, ready: 100),
    lot("B", dwell: 91, due: 300),
    lot("C", dwell: 90, due: 400),
  ]
  expect outcome(one_slot(10), lots) == ["A in s 100..160", "B in s 170..261", "C in s 0..90"]
  expect outcome(one_slot(none), lots) == ["A in s 100..160", "B in s 0..91", "C in s 160..250"]
}

test "a lot that's ready after it's due is seated, and marked late" {
  expect outcome(one_slot(none), [lot("A", dwell: 60, due: 50, ready: 300)])
    == ["A in s 300..360, late"]
}

test "a lot that's ready before the slot is free waits for the slot" {
  lots = [lot("A", dwell: 60, due: 480, ready: each(Int.min_value(), -1, 30))]
  expect outcome(one_slot(none, [(30, 480)]), lots) == ["A in s 30..90"]
}

test "the longest changeover leaves no time on either side of a lot" {
  lots = [lot("A", dwell: 60, due: 160, ready: 100), lot("B", dwell: 60, due: 400)]
  expect outcome(one_slot(9_223_372_036_854_775_807), lots)
    == ["A in s 100..160", "B: no slot long enough"]
}

// K is too brief for both lots unless B is ready by 120. H has room, but is too hot for either.
fn outcome_if_b_is_ready(ready: Minute?, sign_offs: [SignOff]) -> List<Text> {
  slots = [slot("K", "warm", [(0, 200)], changeover: 20), slot("H", "hot")]
  lots = [
    lot("A", rating: 160, dwell: 100, due: 100),
    lot("B", rating: 160, dwell: 80, due: 110, ready: ready),
  ]
  outcome(slots, lots, sign_offs)
}

test "a signed-off lot waits out a changeover within its rating, if it's ready in time for that" {
  expect outcome_if_b_is_ready(none, [signed("B", 180)])
    == ["A in K 0..100", "B in K 120..200, late"]
  expect outcome_if_b_is_ready(121, [signed("B", 180)])
    == ["A in K 0..100", "B in H 121..201 under ENG-7, late"]
}

test "a lot is not ready in time only if that's all that keeps it out" {
  lots = [
    lot("A", dwell: 60, due: 100, ready: 141),
    lot("B", dwell: 201, due: 110, ready: 50),
    lot("C", dwell: 60, due: 120, ready: 140),
    lot("D", dwell: 60, weight: 39_001, due: 130, ready: 500),
  ]
  expect outcome(one_slot(none, [(0, 200)]), lots) == [
    "C in s 140..200, late",
    "A: not ready in time, needed by 140",
    "B: no slot long enough",
    "D: too heavy",
  ]
}

test "the latest ready time is judged at the lot's turn, though a later lot takes that seat" {
  lots = [
    lot("A", dwell: 100, due: 300, ready: 200),
    lot("B", dwell: 60, due: 400, ready: 150),
    lot("C", dwell: 190, due: 500),
  ]
  expect outcome(one_slot(10, [(0, 300)]), lots)
    == ["A in s 200..300", "C in s 0..190", "B: not ready in time, needed by 130"]
}

test "the latest ready time counts a seat above the rating only under a sign-off" {
  expect outcome_if_b_is_ready(121, []) == ["A in K 0..100", "B: not ready in time, needed by 120"]
  expect outcome_if_b_is_ready(401, [signed("B", 180)])
    == ["A in K 0..100", "B: not ready in time, needed by 400"]
}

test "the largest and smallest ready times get exact answers" {
  (least, most) = (Int.min_value(), Int.max_value())
  always_free = one_slot(most, [(least, most)])
  expect outcome(always_free, [lot("A", dwell: 1, due: most, ready: most)])
    == ["A: not ready in time, needed by {most - 1}"]
  expect outcome(always_free, [lot("A", dwell: most, due: most, ready: 1)])
    == ["A: not ready in time, needed by 0"]

  lots = [lot("A", dwell: 1, due: most, ready: most - 1), lot("B", dwell: 1, due: most, ready: -1)]
  expect outcome(always_free, lots)
    == ["A in s {most - 1}..{most}", "B: not ready in time, needed by -2"]

  first_minute = one_slot(none, [(least, least + 1)])
  expect outcome(first_minute, [lot("A", dwell: 1, due: 0, ready: least + 1)])
    == ["A: not ready in time, needed by {least}"]
}
