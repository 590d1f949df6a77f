// The faults that fail a call, and what the caller is told about them.

import ovenslots { Request, RequestError, SignOff, assign, assign_above_rating }
import ./builders { lot, outcome, shop, signed, slot, two_ovens, zone }

// The tests add each fault after these, so that blaming the first item would be wrong.
fn valid_request() -> Request { shop(two_ovens(), [lot("ribs"), lot("spars")]) }

// The call has to fail with this error, in these words. If there are no sign-offs, that goes for
// both entry points.
fn expect_error(request: Request, sign_offs: [SignOff], error: RequestError, words: Str) {
  expect assign_above_rating(request, sign_offs) fails error
  if sign_offs.is_empty() { expect assign(request) fails error }
  expect "{error}" == words
}

// Faults in a request

test "an empty request is accepted, and so is one id for a zone, a slot and a lot" {
  expect outcome([], [], zones: []).is_empty()
  expect outcome([slot("1", "1")], [lot("1")], zones: [zone("1", 180)]) == ["1 in 1 0..60"]
}

test "ids that differ only in case or spaces name different things" {
  request = Request {
    zones: [zone("a", 120), zone("A", 180), zone("a ", 200)],
    slots: [slot("a", "a"), slot("A", "A"), slot("a ", "a ")],
    lots: [lot("a"), lot("A"), lot("a ")],
  }

  expect assign_above_rating(request, request.lots.map(each => signed(each.id, 220))) succeeds
}

test "an id that names two things is rejected" {
  valid = valid_request()
  expect assign_above_rating(valid, []) == assign(valid)

  zones = valid.zones + [zone("hot", 900)]
  expect_error(Request { ..valid, zones }, [], :duplicate_zone("hot"), "two zones have the id hot")

  slots = valid.slots + [each(slot("H1", "warm"), valid.slots[1])]
  expect_error(Request { ..valid, slots }, [], :duplicate_slot("H1"), "two slots have the id H1")

  id = each("ribs", "spars")
  lots = valid.lots + [lot(id)]
  expect_error(Request { ..valid, lots }, [], :duplicate_lot(id), "two lots have the id {id}")
}

test "a slot has to be in one of the request's zones" {
  var request = valid_request()
  id = each("kiln", "Hot")
  request.slots.push(slot("K1", id))
  words = "a slot is in zone {id}, which isn't in the request"
  expect_error(request, [], :unknown_zone(id), words)
}

test "a preferred slot has to be one of the request's slots, by its exact id" {
  var request = valid_request()
  request.lots.push(lot("skins", prefers: "K"))
  expect assign(request) succeeds

  id = each("K1", "k", "K ", "", "warm", "ribs")
  request.lots[2].preferred_slot = id
  words = "a lot prefers slot {id}, which isn't in the request"
  expect_error(request, [], :unknown_slot(id), words)
}

// Faults in sign-offs

test "the override says what's wrong with a sign-off, and names its lot" {
  request = valid_request()
  good = signed("ribs", 220)
  expect assign_above_rating(request, [good, signed("spars", 220)]) succeeds
  expect_error(
    request,
    [good, signed("spars", 220), each(signed("spars", 220, "ENG-9"), signed("spars", 900))],
    :duplicate_sign_off("spars"),
    "lot spars has two sign-offs",
  )
  expect_error(
    request,
    [good, signed("skins", 220)],
    :unknown_lot("skins"),
    "a sign-off is for lot skins, which isn't in the request",
  )
  expect_error(
    request,
    [good, signed("spars", 220, " ")],
    :blank_reference("spars"),
    "the sign-off for lot spars has a blank reference",
  )
  expect_error(
    request,
    [good, signed("spars", each(50, 199))],
    :sign_off_below_rating("spars"),
    "the sign-off for lot spars is below its rating",
  )
}

test "a sign-off fails the call if there are no lots at all" {
  expect outcome(two_ovens(), [], [signed("A", 200)])
    == ["a sign-off is for lot A, which isn't in the request"]
}

test "a blank reference is no sign-off" {
  blank = signed("a", 180, each("", " \t\n", "\u{a0}"))
  expect assign_above_rating(shop([], [lot("a")]), [blank]) fails :blank_reference("a")
}

test "a reference that shows nothing is blank too" {
  // An empty C string, an empty field in direction marks, a soft hyphen and a Hangul filler.
  unseen = signed("a", 180, each("\u{0}", "\u{202a}\u{202c}", " \u{ad} ", "\u{3164}"))
  request = shop([slot("h", "hot")], [lot("a", rating: 150)])
  expect assign_above_rating(request, [unseen]) fails :blank_reference("a")
}

test "no kind of whitespace makes a reference" {
  request = shop([], [lot("a")])
  for code in 0..0x1_0000 {
    char = Char.of(u32(code)) else continue
    if not "{char}".is_blank() { continue }
    blank = signed("a", 180, "{char}")
    expect assign_above_rating(request, [blank]) fails :blank_reference("a")
  }
}

test "a sign-off below the rating fails the call, even if the lot would be cool enough" {
  expect outcome(two_ovens(), [lot("A")], [signed("A", each(150, 199))])
    == ["the sign-off for lot A is below its rating"]
}

test "a sign-off below the rating fails the call, even if its lot would be refused" {
  lots = [lot("A", rating: 150), lot("B", weight: 50_000)]
  expect outcome(two_ovens(), lots, [signed("A", 180), signed("B", 180)])
    == ["the sign-off for lot B is below its rating"]
  expect outcome(two_ovens(), lots, [signed("A", 180)]) == ["A in K 0..60", "B: too heavy"]
}

test "a sign-off is compared with the rating below zero, and at the ends of an Int" {
  frozen = [lot("A", rating: -20)]
  expect outcome(two_ovens(), frozen, [signed("A", -21)])
    == ["the sign-off for lot A is below its rating"]
  expect outcome(two_ovens(), frozen, [signed("A", -20)]) == ["A: no zone cool enough"]
  expect outcome(two_ovens(), frozen, [signed("A", 120)]) == ["A in K 0..60 under ENG-7"]
  expect outcome(two_ovens(), [lot("A", rating: Int.max_value())], [signed("A", Int.min_value())])
    == ["the sign-off for lot A is below its rating"]
}

// Several faults at once

test "another fault is reported first, and then the first lot whose sign-off is too low" {
  lots = [lot("A"), lot("B")]
  too_low = [signed("B", 150), signed("A", 150)]
  expect outcome(two_ovens(), lots, too_low) == ["the sign-off for lot A is below its rating"]
  expect outcome(two_ovens(), lots, too_low + [signed("C", 200)])
    == ["a sign-off is for lot C, which isn't in the request"]
  expect outcome(two_ovens(), lots, too_low + [signed("A", 900)]) == ["lot A has two sign-offs"]
}

test "a blank reference or an unknown slot is reported ahead of a sign-off that's too low" {
  expect outcome(two_ovens(), [lot("A")], [signed("A", 150, " ")])
    == ["the sign-off for lot A has a blank reference"]
  expect outcome(two_ovens(), [lot("A", weight: 50_000, prefers: "X")], [signed("A", 150)])
    == ["a lot prefers slot X, which isn't in the request"]
}
