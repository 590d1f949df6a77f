// What a sign-off does to a call, in a shop with one cool slot and one hot one.

import ovenslots {
  Changeover, Degrees, Grams, Lot, Minute, Request, SignOff, assign, assign_above_rating,
}
import ./builders { lot, slot, timetable, zone }

fn part(id: Str, rating: Degrees = 200, weight: Grams = 1000, due: Minute = 480) -> Lot {
  lot(id, rating, weight: weight, due: due)
}

fn shop(lots: [Lot]) -> Request {
  Request {
    zones: [zone("cool", 120), zone("hot", 180)],
    slots: [
      slot("K", "cool", limit: 40_000, changeover: 10),
      slot("H1", "hot", limit: 40_000, changeover: 10),
    ],
    lots,
  }
}

fn signed(lot_id: Str, up_to: Degrees) -> SignOff {
  SignOff { lot: lot_id, reference: "ENG-7", up_to }
}

// The plan's timetable, or else the words of the error.
fn outcome(lots: [Lot], sign_offs: [SignOff]) -> List<Text> {
  timetable(assign_above_rating(shop(lots), sign_offs) catch e { return ["{e}"] })
}

test "a sign-off below the rating fails the call, even if the lot would be cool enough" {
  expect outcome([part("A")], [signed("A", each(150, 199))])
    == ["the sign-off for lot A is below its rating"]
}

test "a sign-off at the rating is accepted, and changes nothing" {
  expect outcome([part("A")], [signed("A", each(200, 201))]) == ["A in H1 0..60"]
}

test "a sign-off below the rating fails the call, even if its lot would be refused" {
  lots = [part("A", rating: 150), part("B", weight: 50_000)]
  expect outcome(lots, [signed("A", 180), signed("B", 180)])
    == ["the sign-off for lot B is below its rating"]
  expect outcome(lots, [signed("A", 180)]) == ["A in K 0..60", "B: too heavy"]
}

test "another fault is reported first, and then the first lot whose sign-off is too low" {
  lots = [part("A"), part("B")]
  too_low = [signed("B", 150), signed("A", 150)]
  expect outcome(lots, too_low) == ["the sign-off for lot A is below its rating"]
  expect outcome(lots, too_low + [signed("C", 200)])
    == ["a sign-off is for lot C, which isn't in the request"]
}

test "a sign-off is compared with the rating below zero, and at the ends of an Int" {
  frozen = [part("A", rating: -20)]
  expect outcome(frozen, [signed("A", -21)]) == ["the sign-off for lot A is below its rating"]
  expect outcome(frozen, [signed("A", -20)]) == ["A: no zone cool enough"]
  expect outcome(frozen, [signed("A", 120)]) == ["A in K 0..60 under ENG-7"]
  expect outcome([part("A", rating: Int.max_value())], [signed("A", Int.min_value())])
    == ["the sign-off for lot A is below its rating"]
}

// Only H1 is there. It's too hot for B, and can't take the weight of both lots in one loading.
fn hot_shop(changeover: Changeover?, b_due: Minute) -> Request {
  Request {
    zones: [zone("hot", 180)],
    slots: [slot("H1", "hot", limit: 40_000, changeover: changeover)],
    lots: [part("A", weight: 30_000, due: 100), part("B", 150, weight: 30_000, due: b_due)],
  }
}

test "sending the whole shift again with a sign-off doesn't overload a slot" {
  shift = hot_shop(none, b_due: 200)
  expect timetable(assign(shift)) == ["A in H1 0..60", "B: no zone cool enough"]
  expect timetable(assign_above_rating(shift, [signed("B", 180)]))
    == ["A in H1 0..60", "B: too heavy"]
}

test "sending the whole shift again with a sign-off may move another lot" {
  shift = hot_shop(10, b_due: 90)
  expect timetable(assign(shift)) == ["A in H1 0..60", "B: no zone cool enough"]
  expect timetable(assign_above_rating(shift, [signed("B", 180)]))
    == ["B in H1 0..60 under ENG-7", "A in H1 70..130, late"]
}
