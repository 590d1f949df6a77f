// Seats lots one at a time, each in the best place that the earlier ones have left.

import ../ovenslots {
  Degrees, Grams, Lot, Minute, Placement, Plan, Reason, Refusal, Request, SignOff, Slot, Window,
  Zone,
}
import ./free_time

// What a slot still has to offer. Lots fill each gap from its start.
type Room { setpoint: Degrees, grams_left: Grams, gaps: List<Window> }

// A place where a lot fits, as positions in the list of rooms and in that room's gaps.
type Seat { room: Size, gap: Size }

pub fn seat_lots(request: Request, sign_offs: [SignOff]) -> Plan {
  sign_off_by_lot = Map.of(sign_offs, each => (each.lot, each))
  var rooms = request.slots.map(slot => empty_room(slot, request.zones))
  var plan = Plan { placements: [], refusals: [] }
  for lot in request.lots.sorted_by(each => each.due) {
    sign_off = sign_off_by_lot.get(lot.id)
    ceiling = if sign_off is some(signed) { max(lot.rating, signed.up_to) } else { lot.rating }
    if best_seat(rooms, lot, ceiling) is some(seat) {
      slot = request.slots[seat.room]
      Window { start, end } = rooms[seat.room].book(seat.gap, lot)
      plan.placements.push(Placement {
        lot: lot.id,
        slot: slot.id,
        zone: slot.zone,
        start,
        end,
        is_late: end > lot.due,
        sign_off: if rooms[seat.room].setpoint > lot.rating { sign_off?.reference } else { none },
      })
    } else {
      plan.refusals.push(Refusal {
        lot: lot.id,
        reason: why_refused(request.zones, rooms, lot, ceiling),
      })
    }
  }

  plan
}

fn empty_room(slot: Slot, zones: [Zone]) -> Room {
  zone = zones.first_where(each => each.id == slot.zone) else panic("validation found the zone")
  Room {
    setpoint: zone.setpoint,
    grams_left: slot.weight_limit,
    gaps: free_time.stretches(slot.free),
  }
}

// Takes the lot's weight and dwell out of the room, and returns the minutes that it gets.
fn Room.book(edit self, gap: Size, lot: Lot) -> Window {
  Window { start, end } = @gaps[gap]
  @gaps[gap] = Window { start: start + lot.dwell, end }
  @grams_left -= lot.weight
  Window { start, end: start + lot.dwell }
}

fn best_seat(rooms: [Room], lot: Lot, ceiling: Degrees) -> Seat? {
  var best: Seat? = none, best_rank: Rank? = none
  for at, room in rooms {
    if not suits(room.setpoint, lot, ceiling) or room.grams_left < lot.weight { continue }
    gap = room.gaps.find_where(each => is_long_enough(each, lot)) else continue
    rank = rank_of(room, room.gaps[gap].start + lot.dwell, lot)
    if best_rank is some(leader) and leader <= rank { continue }
    best = Seat { room: at, gap }
    best_rank = rank
  }

  best
}

// Of two seats, a lot takes the one with the lower rank. The fields are compared in order.
type Rank {
  // All the seats within the rating tie here, so nothing is worth a degree above it.
  heat: Degrees,
  // All the seats that finish on time tie here.
  delivery: Minute,
  // Taking the hottest zone leaves the cool ones for the lots that can go nowhere else.
  coolness: i128,
  end: Minute,
  // Taking the tightest fit leaves the strong slots for the heavy lots.
  grams_left: Int,
}

Rank is Ordered

fn rank_of(room: Room, end: Minute, lot: Lot) -> Rank {
  Rank {
    heat: max(room.setpoint, lot.rating),
    delivery: max(end, lot.due),
    coolness: -i128(room.setpoint),
    end,
    grams_left: room.grams_left,
  }
}

// Explains why `best_seat` found nothing.
fn why_refused(zones: [Zone], rooms: [Room], lot: Lot, ceiling: Degrees) -> Reason {
  if not zones.any(zone => is_hot_enough(zone.setpoint, lot)) { return :no_zone_hot_enough }
  if not zones.any(zone => suits(zone.setpoint, lot, ceiling)) { return :no_zone_cool_enough }

  has_slot = rooms.any(room => suits(room.setpoint, lot, ceiling))
  can_carry =
    rooms.any(room => suits(room.setpoint, lot, ceiling) and lot.weight <= room.grams_left)
  if has_slot and not can_carry { :too_heavy } else { :no_slot_long_enough }
}

fn is_hot_enough(setpoint: Degrees, lot: Lot) -> Bool {
  if lot.min_temperature is some(least) { setpoint >= least } else { true }
}

// The ceiling is the lot's rating, or what its sign-off raises that to.
fn suits(setpoint: Degrees, lot: Lot, ceiling: Degrees) -> Bool {
  is_hot_enough(setpoint, lot) and setpoint <= ceiling
}

// A gap can be longer than an Int holds.
fn is_long_enough(gap: Window, lot: Lot) -> Bool { i128(gap.end) - gap.start >= lot.dwell }
