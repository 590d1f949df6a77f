// Slots that are reloaded through the shift, and lots that become ready during it.

import ovenslots {
  Changeover, Dwell, Grams, Lot, Minute, Request, SignOff, Slot, assign, assign_above_rating,
}
import ./builders { lot, slot, timetable, zone }

fn oven(changeover: Changeover?, free: [(Minute, Minute)] = [(0, 480)]) -> Slot {
  slot("s", "hot", free, 40_000, changeover)
}

fn part(id: Str, dwell: Dwell, due: Minute, weight: Grams = 1000, ready: Minute? = none) -> Lot {
  lot(id, dwell: dwell, weight: weight, due: due, ready: ready)
}

fn shop(slots: [Slot], lots: [Lot]) -> Request {
  Request { zones: [zone("warm", 150), zone("hot", 180)], slots, lots }
}

fn outcome(slots: [Slot], lots: [Lot]) -> List<Text> { timetable(assign(shop(slots, lots))) }

test "a slot that gives a changeover, even zero, limits each lot's weight alone" {
  lots = [
    part("A", 120, due: 120, weight: 30_000),
    part("B", 120, due: 250, weight: 30_000),
    part("C", 120, due: 480, weight: 40_000),
    part("D", 30, due: 480, weight: 40_001),
  ]
  expect outcome([oven(15)], lots)
    == ["A in s 0..120", "B in s 135..255, late", "C in s 270..390", "D: too heavy"]
  expect outcome([oven(0)], lots)
    == ["A in s 0..120", "B in s 120..240", "C in s 240..360", "D: too heavy"]
  expect outcome([oven(none)], lots)
    == ["A in s 0..120", "B: too heavy", "C: too heavy", "D: too heavy"]
}

test "a changeover runs through busy minutes, and none is needed at either end" {
  free = [(0, 60), (70, 135)]
  lots = [part("A", 60, due: 100), part("B", 60, due: 200)]
  expect outcome([oven(15, free)], lots) == ["A in s 0..60", "B in s 75..135"]
  expect outcome([oven(16, free)], lots) == ["A in s 0..60", "B: no slot long enough"]
}

test "a lot that goes ahead of one that's already seated leaves it the changeover" {
  free = [(0, 30), (35, 200)]
  lots = [part("A", 60, due: 100), part("B", 30, due: 200)]
  expect outcome([oven(5, free)], lots) == ["A in s 35..95", "B in s 0..30"]
  expect outcome([oven(6, free)], lots) == ["A in s 35..95", "B in s 101..131"]
}

test "where seats tie, a reloaded slot has its whole limit left" {
  slots = [slot("Q", "hot", limit: 30_000, changeover: 0), slot("P", "hot", limit: 40_000)]
  lots = [
    part("A", 60, due: 60, weight: 25_000),
    part("B", 60, due: 61, weight: 25_000),
    part("C", 60, due: 200, weight: 5000),
  ]
  expect outcome(slots, lots) == ["A in Q 0..60", "B in P 0..60", "C in P 60..120"]
}

test "a negative changeover is ruled out as a negative weight is" {
  expect Changeover.of(-1) is none and Grams.of(-1) is none
  expect Changeover.of(0) == 0
}

test "the longest changeover is kept exactly, over the longest window" {
  (least, most) = (Int.min_value(), Int.max_value())
  lots = ["A", "B", "C"].map(id => part(id, 1, due: most))
  expect outcome([oven(most, [(least, most)])], lots)
    == ["A in s {least}..{least + 1}", "B in s 0..1", "C: no slot long enough"]
  expect outcome([oven(most - 1, [(least, most)])], lots)
    == ["A in s {least}..{least + 1}", "B in s -1..0", "C in s {most - 1}..{most}"]
}

test "a lot waits until it's ready, and the time ahead of it stays available" {
  lots = [part("A", 60, due: 160, ready: 100), part("B", 91, due: 300), part("C", 90, due: 400)]
  expect outcome([oven(10)], lots) == ["A in s 100..160", "B in s 170..261", "C in s 0..90"]
  expect outcome([oven(none)], lots) == ["A in s 100..160", "B in s 0..91", "C in s 160..250"]
}

test "a lot that's ready after it's due is seated, and marked late" {
  expect outcome([oven(none)], [part("A", 60, due: 50, ready: 300)]) == ["A in s 300..360, late"]
}

test "a lot that's ready before the slot is free waits for the slot" {
  lots = [part("A", 60, due: 480, ready: each(Int.min_value(), -1, 30))]
  expect outcome([oven(none, [(30, 480)])], lots) == ["A in s 30..90"]
}

test "the longest changeover leaves no time on either side of a lot" {
  lots = [part("A", 60, due: 160, ready: 100), part("B", 60, due: 400)]
  expect outcome([oven(9_223_372_036_854_775_807)], lots)
    == ["A in s 100..160", "B: no slot long enough"]
}

fn shop_with_one_cool_slot(b_ready: Minute?) -> Request {
  shop(
    [slot("K", "warm", [(0, 200)], 40_000, changeover: 20), slot("H", "hot", limit: 40_000)],
    [
      Lot { ..part("A", 100, due: 100), rating: 160 },
      Lot { ..part("B", 80, due: 110, ready: b_ready), rating: 160 },
    ],
  )
}

test "a signed-off lot waits out a changeover within its rating, if it's ready in time for that" {
  sign_offs = [SignOff { lot: "B", reference: "ENG-7", up_to: 180 }]
  expect timetable(assign_above_rating(shop_with_one_cool_slot(none), sign_offs))
    == ["A in K 0..100", "B in K 120..200, late"]
  expect timetable(assign_above_rating(shop_with_one_cool_slot(121), sign_offs))
    == ["A in K 0..100", "B in H 121..201 under ENG-7, late"]
}

test "a lot is not ready in time only if that's all that keeps it out" {
  lots = [
    part("A", 60, due: 100, ready: 141),
    part("B", 201, due: 110, ready: 50),
    part("C", 60, due: 120, ready: 140),
    part("D", 60, due: 130, weight: 39_001, ready: 500),
  ]
  expect outcome([oven(none, [(0, 200)])], lots) == [
    "C in s 140..200, late",
    "A: not ready in time, needed by 140",
    "B: no slot long enough",
    "D: too heavy",
  ]
}

test "the latest ready time is judged at the lot's turn, though a later lot takes that seat" {
  lots = [
    part("A", 100, due: 300, ready: 200),
    part("B", 60, due: 400, ready: 150),
    part("C", 190, due: 500),
  ]
  expect outcome([oven(10, [(0, 300)])], lots)
    == ["A in s 200..300", "C in s 0..190", "B: not ready in time, needed by 130"]
}

test "the latest ready time counts a seat above the rating only under a sign-off" {
  expect timetable(assign(shop_with_one_cool_slot(121)))
    == ["A in K 0..100", "B: not ready in time, needed by 120"]

  sign_offs = [SignOff { lot: "B", reference: "ENG-7", up_to: 180 }]
  expect timetable(assign_above_rating(shop_with_one_cool_slot(401), sign_offs))
    == ["A in K 0..100", "B: not ready in time, needed by 400"]
}

test "the largest and smallest ready times get exact answers" {
  (least, most) = (Int.min_value(), Int.max_value())
  always_free = [oven(most, [(least, most)])]
  expect outcome(always_free, [part("A", 1, due: most, ready: most)])
    == ["A: not ready in time, needed by {most - 1}"]
  expect outcome(always_free, [part("A", most, due: most, ready: 1)])
    == ["A: not ready in time, needed by 0"]

  lots = [part("A", 1, due: most, ready: most - 1), part("B", 1, due: most, ready: -1)]
  expect outcome(always_free, lots)
    == ["A in s {most - 1}..{most}", "B: not ready in time, needed by -2"]
  expect outcome([oven(none, [(least, least + 1)])], [part("A", 1, due: 0, ready: least + 1)])
    == ["A: not ready in time, needed by {least}"]
}
