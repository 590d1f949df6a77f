import ovenslots { Degrees, Lot, Request, SignOff, Slot, assign, assign_above_rating }
import ./builders { lot, slot, summary, zone }

fn shop(slots: [Slot], lots: [Lot]) -> Request {
  Request { zones: [zone("warm", 120), zone("hot", 180), zone("furnace", 900)], slots, lots }
}

fn signed(lot_id: Str, up_to: Degrees = 180, reference: Str = "ENG-7") -> SignOff {
  SignOff { lot: lot_id, reference, up_to }
}

fn outcome(slots: [Slot], lots: [Lot], sign_offs: [SignOff]) -> List<Text> {
  summary(assign_above_rating(shop(slots, lots), sign_offs))
}

test "a lot that must cure above its rating is seated only under its sign-off" {
  request = shop([slot("h", "hot")], [lot("a", rating: 150, needs: 175)])
  expect summary(assign(request)) == ["a: no zone cool enough"]
  expect summary(assign_above_rating(request, [])) == ["a: no zone cool enough"]
  expect summary(assign_above_rating(request, [signed("a")])) == ["a in h 0..60 under ENG-7"]
}

test "a sign-off covers only its own lot, and each lot carries its own reference" {
  lots = ["a", "b", "c"].map(id => lot(id, rating: 100))
  expect outcome([slot("h", "hot")], lots, [signed("c", reference: "ENG-9"), signed("a")])
    == ["a in h 0..60 under ENG-7", "c in h 60..120 under ENG-9", "b: no zone cool enough"]
}

test "a sign-off covers no more heat than it names" {
  lots = [lot("a", rating: 100)]
  expect outcome([slot("h", "hot")], lots, [signed("a", 179)]) == ["a: no slot long enough"]
  expect outcome([slot("f", "furnace")], lots, [signed("a", 180)]) == ["a: no slot long enough"]
}

test "a sign-off below the rating fails the call, with its lot's id" {
  request = shop([slot("h", "hot")], [lot("a", rating: 180)])
  expect assign_above_rating(request, [signed("a", 50)]) fails :sign_off_below_rating("a")
}

test "a signed-off lot stays within its rating if it can, even if that's late" {
  slots = [slot("h", "hot"), slot("w", "warm", [(400, 480)])]
  expect outcome(slots, [lot("a", rating: 150, due: 60)], [signed("a")]) == ["a in w 400..460"]
}

test "above its rating, a lot takes the coolest zone that has room" {
  slots = [slot("f", "furnace"), slot("h", "hot", [(400, 480)])]
  lots = ["a", "b"].map(id => lot(id, rating: 150, due: 60))
  expect outcome(slots, lots, [signed("a", 900), signed("b", 900)])
    == ["a in h 400..460 under ENG-7", "b in f 0..60 under ENG-7"]
}

test "an earlier lot isn't made late to keep a signed-off one within its rating" {
  slots = [slot("w", "warm", [(0, 60)]), slot("h", "hot", [(100, 480)])]
  spars = lot("spars", rating: 150)
  expect outcome(slots, [spars, lot("ribs", due: 160)], [signed("spars")])
    == ["ribs in h 100..160", "spars in w 0..60"]
  expect outcome(slots, [spars, lot("ribs", due: 159)], [signed("spars")])
    == ["ribs in w 0..60", "spars in h 100..160 under ENG-7"]
}

test "a sign-off waives nothing but the rating" {
  lots = [lot("a", 150, weight: 1001), lot("b", 150, dwell: 481), lot("c", 150, needs: 901)]
  expect outcome([slot("h", "hot")], lots, lots.map(each => signed(each.id)))
    == ["a: too heavy", "b: no slot long enough", "c: no zone hot enough"]
}

test "a blank reference is no sign-off" {
  blank = signed("a", reference: each("", " \t\n", "\u{a0}"))
  expect assign_above_rating(shop([], [lot("a")]), [blank]) fails :blank_reference("a")
}

test "a reference that shows nothing is blank too" {
  // An empty C string, an empty field in direction marks, a soft hyphen and a Hangul filler.
  unseen = signed("a", reference: each("\u{0}", "\u{202a}\u{202c}", " \u{ad} ", "\u{3164}"))
  request = shop([slot("h", "hot")], [lot("a", rating: 150)])
  expect assign_above_rating(request, [unseen]) fails :blank_reference("a")
}

test "no kind of whitespace makes a reference" {
  request = shop([], [lot("a")])
  for code in 0..0x1_0000 {
    char = Char.of(u32(code)) else continue
    if not "{char}".is_blank() { continue }
    blank = signed("a", reference: "{char}")
    expect assign_above_rating(request, [blank]) fails :blank_reference("a")
  }
}

test "one visible character in any script makes a reference, which is carried as it was given" {
  reference = each("7", "#", "承認", "\u{200f}אב\u{200e}", " ENG-7\u{0}")
  expect outcome([slot("h", "hot")], [lot("a", rating: 150)], [signed("a", reference: reference)])
    == ["a in h 0..60 under {reference}"]
}

test "a sign-off has to be the only one for a lot of a sound request" {
  request = shop([], [lot("a")])
  expect assign_above_rating(request, [signed("b")]) fails :unknown_lot("b")
  expect assign_above_rating(request, [signed("a"), signed("a", 900)]) fails :duplicate_sign_off(
    "a"
  )
  expect assign_above_rating(shop([], [lot("a"), lot("a")]), []) fails :duplicate_lot("a")
}
