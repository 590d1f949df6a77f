// What a caller is told about a request that can't be planned.

import ovenslots { Request, SignOff, assign, assign_above_rating }
import ./builders { lot, shop, signed, slot, zone }

// The tests add each fault after these, so that blaming the first item would be wrong.
fn sound_request() -> Request {
  shop([slot("W1", "warm"), slot("H1", "hot")], [lot("ribs"), lot("spars")])
}

fn message_of_assign(request: Request) -> Text {
  _ = assign(request) catch e { return "{e}" }
  "accepted"
}

fn message_of_override(request: Request, sign_offs: [SignOff]) -> Text {
  _ = assign_above_rating(request, sign_offs) catch e { return "{e}" }
  "accepted"
}

test "both entry points say what's wrong with a request, and name the id at fault" {
  sound = sound_request()
  Request { zones, slots, lots } = sound
  cases: List<(Request, Text)> = [
    (sound, "accepted"),
    (Request { ..sound, zones: zones + [zone("hot", 900)] }, "two zones have the id hot"),
    (Request { ..sound, slots: slots + [slot("H1", "warm")] }, "two slots have the id H1"),
    (Request { ..sound, lots: lots + [lot("spars")] }, "two lots have the id spars"),
    (
      Request { ..sound, slots: slots + [slot("K1", "kiln")] },
      "a slot is in zone kiln, which isn't in the request",
    ),
    (
      Request { ..sound, lots: lots + [lot("skins", prefers: "K1")] },
      "a lot prefers slot K1, which isn't in the request",
    ),
  ]
  for (request, message) in cases {
    expect message_of_assign(request) == message
    expect message_of_override(request, []) == message
  }
}

fn message_after_good_sign_off(others: [SignOff]) -> Text {
  message_of_override(sound_request(), [signed("ribs", 220)] + others)
}

test "the override says what's wrong with a sign-off, and names its lot" {
  expect message_after_good_sign_off([signed("spars", 220)]) == "accepted"
  expect message_after_good_sign_off([signed("spars", 220), signed("spars", 220, "ENG-9")])
    == "lot spars has two sign-offs"
  expect message_after_good_sign_off([signed("skins", 220)])
    == "a sign-off is for lot skins, which isn't in the request"
  expect message_after_good_sign_off([signed("spars", 220, " ")])
    == "the sign-off for lot spars has a blank reference"
  expect message_after_good_sign_off([signed("spars", 199)])
    == "the sign-off for lot spars is below its rating"
}

test "ids that differ only in case or spaces name different things" {
  request = Request {
    zones: [zone("a", 120), zone("A", 180), zone("a ", 200)],
    slots: [slot("a", "a"), slot("A", "A"), slot("a ", "a ")],
    lots: [lot("a"), lot("A"), lot("a ")],
  }

  expect message_of_override(request, [signed("a", 220), signed("A", 220), signed("a ", 220)])
    == "accepted"
}
