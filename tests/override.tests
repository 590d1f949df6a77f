import ovenslots { Zone, assign_above_rating }
import ./builders { lot, outcome, shop, signed, slot, warm_and_hot, zone }

const with_furnace: List<Zone> = warm_and_hot + [zone("furnace", 900)]

test "a lot that must cure above its rating is seated only under its sign-off" {
  (slots, lots) = ([slot("h", "hot")], [lot("a", rating: 150, needs: 175)])
  expect outcome(slots, lots) == ["a: no zone cool enough"]
  expect outcome(slots, lots, [signed("a", 180)]) == ["a in h 0..60 under ENG-7"]
}

test "a sign-off covers only its own lot, and each lot carries its own reference" {
  lots = ["a", "b", "c"].map(id => lot(id, rating: 100))
  expect outcome([slot("h", "hot")], lots, [signed("c", 180, "ENG-9"), signed("a", 180)])
    == ["a in h 0..60 under ENG-7", "c in h 60..120 under ENG-9", "b: no zone cool enough"]
}

test "a sign-off covers no more heat than it names" {
  lots = [lot("a", rating: 100)]
  expect outcome([slot("h", "hot")], lots, [signed("a", 179)]) == ["a: no slot long enough"]
  expect outcome([slot("f", "furnace")], lots, [signed("a", 180)], with_furnace)
    == ["a: no slot long enough"]
}

test "a sign-off below the rating fails the call, with its lot's id" {
  request = shop([slot("h", "hot")], [lot("a", rating: 180)])
  expect assign_above_rating(request, [signed("a", 50)]) fails :sign_off_below_rating("a")
}

test "a signed-off lot stays within its rating if it can, even if that's late" {
  slots = [slot("h", "hot"), slot("w", "warm", [(400, 480)])]
  expect outcome(slots, [lot("a", rating: 150, due: 60)], [signed("a", 180)])
    == ["a in w 400..460, late"]
}

test "above its rating, a lot takes the coolest zone that has room" {
  slots = [slot("f", "furnace"), slot("h", "hot", [(400, 480)])]
  lots = ["a", "b"].map(id => lot(id, rating: 150, due: 60))
  expect outcome(slots, lots, [signed("a", 900), signed("b", 900)], with_furnace)
    == ["a in h 400..460 under ENG-7, late", "b in f 0..60 under ENG-7"]
}

test "an earlier lot isn't made late to keep a signed-off one within its rating" {
  slots = [slot("w", "warm", [(0, 60)]), slot("h", "hot", [(100, 480)])]
  spars = lot("spars", rating: 150)
  expect outcome(slots, [spars, lot("ribs", due: 160)], [signed("spars", 180)])
    == ["ribs in h 100..160", "spars in w 0..60"]
  expect outcome(slots, [spars, lot("ribs", due: 159)], [signed("spars", 180)])
    == ["ribs in w 0..60", "spars in h 100..160 under ENG-7"]
}

test "a sign-off waives nothing but the rating" {
  lots = [
    lot("a", rating: 150, weight: 40_001),
    lot("b", rating: 150, dwell: 481),
    lot("c", rating: 150, needs: 901),
  ]
  sign_offs = lots.map(each => signed(each.id, 180))
  expect outcome([slot("h", "hot")], lots, sign_offs, with_furnace)
    == ["a: too heavy", "b: no slot long enough", "c: no zone hot enough"]
}

test "a blank reference is no sign-off" {
  blank = signed("a", 180, each("", " \t\n", "\u{a0}"))
  expect assign_above_rating(shop([], [lot("a")]), [blank]) fails :blank_reference("a")
}

test "a reference that shows nothing is blank too" {
  // An empty C string, an empty field in direction marks, a soft hyphen and a Hangul filler.
  unseen = signed("a", 180, each("\u{0}", "\u{202a}\u{202c}", " \u{ad} ", "\u{3164}"))
  request = shop([slot("h", "hot")], [lot("a", rating: 150)])
  expect assign_above_rating(request, [unseen]) fails :blank_reference("a")
}

test "no kind of whitespace makes a reference" {
  request = shop([], [lot("a")])
  for code in 0..0x1_0000 {
    char = Char.of(u32(code)) else continue
    if not "{char}".is_blank() { continue }
    blank = signed("a", 180, "{char}")
    expect assign_above_rating(request, [blank]) fails :blank_reference("a")
  }
}

test "one visible character in any script makes a reference, which is carried as it was given" {
  reference = each("7", "#", "承認", "\u{200f}אב\u{200e}", " ENG-7\u{0}")
  expect outcome([slot("h", "hot")], [lot("a", rating: 150)], [signed("a", 180, reference)])
    == ["a in h 0..60 under {reference}"]
}

test "a sign-off has to be the only one for a lot of a sound request" {
  request = shop([], [lot("a")])
  expect assign_above_rating(request, [signed("b", 180)]) fails :unknown_lot("b")
  expect assign_above_rating(request, [
    signed("a", 180),
    signed("a", 900),
  ]) fails :duplicate_sign_off("a")
  expect assign_above_rating(shop([], [lot("a"), lot("a")]), []) fails :duplicate_lot("a")
}
