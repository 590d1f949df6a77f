// How lots are seated and refused, by temperature, time and weight.

import ovenslots { Placement, assign }
import ./builders { lot, outcome, shop, slot, two_ovens, zone }

test "a placement names its lot, slot and zone, and lasts the dwell" {
  plan = assign(shop([slot("s", "hot", [(30, 480)])], [lot("a", dwell: 45)]))
  expect plan.placements == [
    Placement {
      lot: "a",
      slot: "s",
      zone: "hot",
      start: 30,
      end: 75,
      is_late: false,
      sign_off: none,
    },
  ]
  expect plan.refusals.is_empty()
}

test "a zone may be exactly at the rating or the minimum, and not a degree past" {
  slots = [slot("s", "hot")]
  expect outcome(slots, [lot("a", rating: 180, needs: 180)]) == ["a in s 0..60"]
  expect outcome(slots, [lot("a", rating: 179, needs: 121)]) == ["a: no zone cool enough"]
  expect outcome(slots, [lot("a", rating: 119)]) == ["a: no zone cool enough"]
  expect outcome(slots, [lot("a", needs: 181)]) == ["a: no zone hot enough"]
}

test "a lot is refused sooner than go in an empty slot that's too hot" {
  slots = [slot("w", "warm", [(0, 60)]), slot("h", "hot")]
  expect outcome(slots, [lot("a", rating: 150), lot("b", rating: 150)])
    == ["a in w 0..60", "b: no slot long enough"]
}

test "lots follow each other in a slot, earliest due first, and then in the request's order" {
  lots = [lot("c", due: 300), lot("d", due: 300), lot("b", due: 200), lot("a", due: 100)]
  expect outcome([slot("s", "hot", [(0, 180)])], lots)
    == ["a in s 0..60", "b in s 60..120", "c in s 120..180", "d: no slot long enough"]
}

test "a lot stays across windows that touch, but not across a busy minute" {
  lots = [lot("a", dwell: 90)]
  expect outcome([slot("s", "hot", [(60, 120), (0, 60)])], lots) == ["a in s 0..90"]
  expect outcome([slot("s", "hot", [(61, 120), (0, 60)])], lots) == ["a: no slot long enough"]
}

test "an empty window neither breaks a stretch of free time nor bridges a busy minute" {
  expect outcome(two_ovens([], [(0, 30), (30, 30), (30, 60)]), [lot("A")]) == ["A in H1 0..60"]
  expect outcome(two_ovens([], [(0, 30), (31, 31), (31, 90)]), [lot("A")])
    == ["A: no slot long enough"]
  expect outcome(two_ovens([], [(0, 30), (31, 31), (31, 91)]), [lot("A")]) == ["A in H1 31..91"]
}

test "a window that's listed twice is booked once" {
  expect outcome([slot("s", "hot", [(0, 60), (0, 60)])], [lot("a"), lot("b")])
    == ["a in s 0..60", "b: no slot long enough"]
}

test "a short lot takes a gap that an earlier one had to skip" {
  lots = [lot("a", dwell: 90), lot("b", dwell: 30)]
  expect outcome([slot("s", "hot", [(0, 30), (100, 300)])], lots)
    == ["a in s 100..190", "b in s 0..30"]
}

test "the weight limit is on all of a slot's lots, even in different windows" {
  slots = [slot("s", "hot", [(0, 60), (100, 300)], limit: 1000)]
  lots = [lot("a", weight: 600), lot("b", weight: 401), lot("c", weight: 400)]
  expect outcome(slots, lots) == ["a in s 0..60", "c in s 100..160", "b: too heavy"]
}

test "a slot with a limit of zero takes only the lots that weigh nothing" {
  slots = [slot("K", "warm", [], limit: 0, changeover: 10), slot("H1", "hot", limit: 0)]
  expect outcome(slots, [lot("A", weight: 0), lot("B", weight: 1), lot("C", weight: 0)])
    == ["A in H1 0..60", "C in H1 60..120", "B: too heavy"]
}

test "weight is the reason only if no suitable slot can take it" {
  light = slot("light", "hot", limit: 10)
  expect outcome([light], [lot("a", dwell: 999)]) == ["a: too heavy"]
  expect outcome([light, slot("brief", "hot", [(0, 5)])], [lot("a")]) == ["a: no slot long enough"]
  expect outcome([light, slot("cold", "warm")], [lot("a", needs: 150)]) == ["a: too heavy"]
}

test "a shop with no zones or no slots refuses every lot" {
  expect outcome([], [lot("a")], zones: []) == ["a: no zone hot enough"]
  expect outcome([], [lot("a")]) == ["a: no slot long enough"]
}

test "a request with no lots gets an empty plan" { expect outcome(two_ovens(), []).is_empty() }

test "a lot that can't finish on time is seated, and marked late" {
  lots = [lot("overdue", due: -10), lot("just", due: 120), lot("late", due: 179)]
  plan = assign(shop([slot("s", "hot")], lots))
  expect plan.placements.map(each => (each.end, each.is_late))
    == [(60, true), (120, false), (180, true)]
}

test "a late lot may take the only seat of one that would have been on time" {
  expect outcome(two_ovens(k_free: [], h1_free: [(0, 60)]), [lot("A", due: 30), lot("B", due: 60)])
    == ["A in H1 0..60, late", "B: no slot long enough"]
}

test "a lot takes the hottest zone that it can, unless that makes it later than due" {
  slots = [slot("w", "warm"), slot("h", "hot", [(100, 480)])]
  expect outcome(slots, [lot("a", due: 160)]) == ["a in h 100..160"]
  expect outcome(slots, [lot("a", due: 159)]) == ["a in w 0..60"]
  expect outcome(slots, [lot("a", due: 0)]) == ["a in w 0..60, late"]
}

test "within a zone it takes the earliest finish, the tightest weight, and then the first slot" {
  slots = [slot("big", "hot", limit: 50_000), slot("one", "hot"), slot("two", "hot")]
  expect outcome(slots, [lot("a"), lot("b"), lot("c")])
    == ["a in one 0..60", "b in two 0..60", "c in big 0..60"]
}

test "the largest and smallest numbers are planned exactly" {
  (least, most) = (Int.min_value(), Int.max_value())
  slots = [slot("s", "z", [(least, most)], limit: most)]
  lots = ["a", "b", "c"].map(id => lot(id, rating: least, dwell: most, weight: 1, due: least))
  heavy = lot("d", dwell: 1, weight: most, due: most)
  expect outcome(slots, lots + [heavy], zones: [zone("z", least)]) == [
    "a in s {least}..-1, late",
    "b in s -1..{most - 1}, late",
    "c: no slot long enough",
    "d: too heavy",
  ]
}

test "a slot with no free time still counts toward a reason" {
  heavy = [lot("a", weight: 50_000)]
  expect outcome([slot("s", "hot")], heavy) == ["a: too heavy"]
  expect outcome([slot("s", "hot"), slot("idle", "hot", [], 60_000)], heavy)
    == ["a: no slot long enough"]
}
