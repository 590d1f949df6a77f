// Rejects a request whose ids don't each name exactly one thing.

import /ovenslots { Request, RequestError }

pub fn check_request(request: Request) {
  zone_ids = request.zones.map(zone => zone.id)
  slot_ids = request.slots.map(slot => slot.id)
  lot_ids = request.lots.map(lot => lot.id)
  if first_repeat(zone_ids) is some(id) { fail RequestError.duplicate_zone(id) }
  if first_repeat(slot_ids) is some(id) { fail RequestError.duplicate_slot(id) }
  if first_repeat(lot_ids) is some(id) { fail RequestError.duplicate_lot(id) }

  for slot in request.slots {
    if not zone_ids.has(slot.zone) { fail RequestError.unknown_zone(slot.zone) }
  }
}

fn first_repeat(ids: [Text]) -> Text? {
  var seen = Set<Text>()
  for id in ids {
    if seen.has(id) { return id }
    seen.add(id)
  }

  none
}
