import ../tests/builders { lot, slot, zone }

fn sound_request() -> Request {
  Request { zones: [zone("z", 180)], slots: [slot("s", "z")], lots: [lot("a"), lot("b")] }
}

test "an empty request is accepted, and so is one id for a zone, a slot and a lot" {
  check_request(Request { zones: [], slots: [], lots: [] })
  check_request(Request { zones: [zone("1", 180)], slots: [slot("1", "1")], lots: [lot("1")] })
}

test "an id that names two things is rejected" {
  sound = sound_request()
  zones = sound.zones + [zone("z", 900)]
  expect check_request(Request { ..sound, zones }) fails :duplicate_zone("z")
  slots = sound.slots + [slot("s", "z")]
  expect check_request(Request { ..sound, slots }) fails :duplicate_slot("s")
  lots = sound.lots + [lot("a")]
  expect check_request(Request { ..sound, lots }) fails :duplicate_lot("a")
}

test "a slot has to be in one of the request's zones" {
  request = Request { ..sound_request(), slots: [slot("s", "Z")] }
  expect check_request(request) fails :unknown_zone("Z")
}

test "a preferred slot has to be one of the request's slots, by its exact id" {
  sound = sound_request()
  check_request(Request { ..sound, lots: sound.lots + [lot("c", prefers: "s")] })

  id = each("S", "s ", "", "z", "a")
  lots = sound.lots + [lot("c", prefers: id)]
  expect check_request(Request { ..sound, lots }) fails :unknown_slot(id)
}

expect "{RequestError.duplicate_lot("a")}" == "two lots have the id a"
