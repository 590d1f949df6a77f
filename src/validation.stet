// Rejects ids that don't each name exactly one thing, and sign-offs that can't be traced or that
// contradict a rating.

import unicode
import ../ovenslots { Lot, Request, RequestError, SignOff }
import ../rules

pub fn check_request(request: Request) {
  claim succeeds == rules.is_valid_request(request)

  zone_ids = request.zones.map(zone => zone.id)
  slot_ids = request.slots.map(slot => slot.id)
  lot_ids = request.lots.map(lot => lot.id)
  if first_repeat(zone_ids) is some(id) { fail RequestError.duplicate_zone(id) }
  if first_repeat(slot_ids) is some(id) { fail RequestError.duplicate_slot(id) }
  if first_repeat(lot_ids) is some(id) { fail RequestError.duplicate_lot(id) }

  for slot in request.slots {
    if not zone_ids.has(slot.zone) { fail RequestError.unknown_zone(slot.zone) }
  }

  known_slots = Set.of(slot_ids)
  for lot in request.lots {
    if lot.preferred_slot is some(id) and not known_slots.has(id) {
      fail RequestError.unknown_slot(id)
    }
  }
}

// Each sign-off is under its lot's id, and allows at least that lot's rating.
pub spec fn is_checked(by_lot: Map<Text, SignOff>, lots: [Lot]) -> Bool {
  every id, sign_off in by_lot {
    sign_off.lot == id and every lot in lots {
      if lot.id == id { lot.rating <= sign_off.up_to }
    }
  }
}

// Returns the sign-offs by their lots' ids.
pub fn check_sign_offs(sign_offs: [SignOff], lots: [Lot]) -> Map<Text, SignOff> {
  claim succeeds == rules.are_valid_sign_offs(sign_offs, lots)
  claim if succeeds { result.values() == sign_offs }
  claim if succeeds { is_checked(result, lots) }

  signed_ids = sign_offs.map(sign_off => sign_off.lot)
  if first_repeat(signed_ids) is some(id) { fail RequestError.duplicate_sign_off(id) }

  lot_ids = Set.of(lots.map(lot => lot.id))
  for sign_off in sign_offs {
    // A mistyped id would otherwise lose the sign-off without a word.
    if not lot_ids.has(sign_off.lot) { fail RequestError.unknown_lot(sign_off.lot) }
    if not sign_off.reference.char_list().any(is_visible) {
      fail RequestError.blank_reference(sign_off.lot)
    }
  }

  // If it's the rating that's wrong, going by it would ruin the parts.
  by_lot = Map.of(sign_offs, sign_off => (sign_off.lot, sign_off))
  for lot in lots {
    if by_lot.get(lot.id) is some(sign_off) and sign_off.up_to < lot.rating {
      fail RequestError.sign_off_below_rating(lot.id)
    }
  }

  by_lot
}

const empty_braille_cell: Char = '\u{2800}'

fn is_visible(char: Char) -> Bool {
  if char == ' ' or char == empty_braille_cell { return false }
  unicode.is_printable(char) and not unicode.is_default_ignorable(char)
}

fn first_repeat(ids: [Text]) -> Text? {
  claim (result is none) == rules.are_distinct(ids)
  claim if result is some(id) { rules.is_repeated(ids, id) }

  var seen = Set<Text>()
  for at, id in ids {
    invariant every other: Text { seen.has(other) == ids[..at].has(other) }

    if seen.has(id) { return id }
    seen.add(id)
  }

  none
}
