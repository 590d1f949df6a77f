// What a caller is told about a request that can't be planned.

import ovenslots { Request, SignOff, assign, assign_above_rating }
import ./builders { lot, slot, zone }

// The tests add each fault after these, so that blaming the first item would be wrong.
fn sound_request() -> Request {
  Request {
    zones: [zone("warm", 120), zone("hot", 180)],
    slots: [slot("W1", "warm"), slot("H1", "hot")],
    lots: [lot("ribs"), lot("spars")],
  }
}

fn signed(lot_id: Str, reference: Str = "ENG-7", up_to: Int = 220) -> SignOff {
  SignOff { lot: lot_id, reference, up_to }
}

fn message_of_assign(request: Request) -> Text {
  _ = assign(request) catch e { return "{e}" }
  "accepted"
}

fn message_of_override(request: Request, sign_offs: [SignOff]) -> Text {
  _ = assign_above_rating(request, sign_offs) catch e { return "{e}" }
  "accepted"
}

test "both entry points say what's wrong with a request, and name the id at fault" {
  sound = sound_request()
  Request { zones, slots, lots } = sound
  cases: List<(Request, Text)> = [
    (sound, "accepted"),
    (Request { ..sound, zones: zones + [zone("hot", 900)] }, "two zones have the id hot"),
    (Request { ..sound, slots: slots + [slot("H1", "warm")] }, "two slots have the id H1"),
    (Request { ..sound, lots: lots + [lot("spars")] }, "two lots have the id spars"),
    (
      Request { ..sound, slots: slots + [slot("K1", "kiln")] },
      "a slot is in zone kiln, which isn't in the request",
    ),
    (
      Request { ..sound, lots: lots + [lot("skins", prefers: "K1")] },
      "a lot prefers slot K1, which isn't in the request",
    ),
  ]
  for (request, message) in cases {
    expect message_of_assign(request) == message
    expect message_of_override(request, []) == message
  }
}

fn message_after_good_sign_off(others: [SignOff]) -> Text {
  message_of_override(sound_request(), [signed("ribs")] + others)
}

test "the override says what's wrong with a sign-off, and names its lot" {
  expect message_after_good_sign_off([signed("spars")]) == "accepted"
  expect message_after_good_sign_off([signed("spars"), signed("spars", "ENG-9")])
    == "lot spars has two sign-offs"
  expect message_after_good_sign_off([signed("skins")])
    == "a sign-off is for lot skins, which isn't in the request"
  expect message_after_good_sign_off([signed("spars", " ")])
    == "the sign-off for lot spars has a blank reference"
  expect message_after_good_sign_off([signed("spars", up_to: 199)])
    == "the sign-off for lot spars is below its rating"
}

test "ids that differ only in case or spaces name different things" {
  request = Request {
    zones: [zone("a", 120), zone("A", 180), zone("a ", 200)],
    slots: [slot("a", "a"), slot("A", "A"), slot("a ", "a ")],
    lots: [lot("a"), lot("A"), lot("a ")],
  }

  expect message_of_override(request, [signed("a"), signed("A"), signed("a ")]) == "accepted"
}
