// Assigns part lots to oven slots by temperature zone and duration.

pub module

must be proved
must not panic
must terminate

import ./rules
import ./src/seating
import ./src/validation

// Whole degrees, on one scale for the whole request.
pub type Degrees = Int

// A point in time, in minutes from any origin that the whole request shares.
pub type Minute = Int

// A length of time, in minutes.
pub type Dwell = Int where it >= 1

// The minutes that it takes to empty a slot and load it again.
pub type Changeover = Int where it >= 0

pub type Grams = Int where it >= 0

// The minutes from `start` up to `end`, which isn't one of them.
pub data Window { start: Minute, end: Minute } where start <= end

pub data Zone { id: Text, setpoint: Degrees }

pub data Slot {
  id: Text,
  zone: Text,
  // These may come in any order, and may touch or overlap.
  free: List<Window>,
  // In a reloaded slot this limits each lot alone. In any other, it limits the total of all the
  // lots that one plan puts there.
  weight_limit: Grams,
  // A slot that gives one, even zero, is reloaded. At least this long passes between any two of its
  // lots, in minutes that needn't be free.
  changeover: Changeover? = none,
}

pub data Lot {
  id: Text,
  // The hottest setpoint that the parts are rated for.
  rating: Degrees,
  // The coolest setpoint that does the job. Without one, no zone is too cold.
  min_temperature: Degrees? = none,
  dwell: Dwell,
  weight: Grams,
  due: Minute,
  // The lot never starts before this, which may be after `due`. Without one, it's always ready.
  ready: Minute? = none,
  // The id of the slot where the lot is waiting. It goes there if it may, unless another slot would
  // make it less late. This reserves nothing, and is never a reason to go above the rating.
  preferred_slot: Text? = none,
}

pub data Request { zones: List<Zone>, slots: List<Slot>, lots: List<Lot> }

// An engineer's permission to cure one lot above its rating, at a setpoint of at most `up_to`,
// which mustn't be below that rating. Several may have the same reference.
pub data SignOff { lot: Text, reference: Text, up_to: Degrees }

// The lot is in the slot from `start` up to `end`. A changeover is no part of that.
pub data Placement {
  lot: Text,
  slot: Text,
  zone: Text,
  start: Minute,
  end: Minute,
  // Whether it ends after the lot's due time.
  is_late: Bool,
  // The sign-off's reference if the zone is hotter than the lot's rating, and otherwise none.
  sign_off: Text?,
}

// Why a lot wasn't seated. A zone suits a lot if it's neither too cold nor too hot for it.
pub type Reason =
  // No zone reaches the lot's minimum temperature.
  | no_zone_hot_enough
  // Some do, but each of them is hotter than the lot may go.
  | no_zone_cool_enough
  // The zones that suit it have slots, but none of those can take its weight.
  | too_heavy
  // No slot that suits it and can take its weight has its dwell left in one stretch.
  | no_slot_long_enough
  // It would have been seated but for its ready time. The other reasons take no account of that
  // time.
  | not_ready_in_time

Reason is Shown {
  fn text(self) -> Text {
    match self {
      :no_zone_hot_enough => "no zone hot enough"
      :no_zone_cool_enough => "no zone cool enough"
      :too_heavy => "too heavy"
      :no_slot_long_enough => "no slot long enough"
      :not_ready_in_time => "not ready in time"
    }
  }
}

pub data Refusal {
  lot: Text,
  reason: Reason,
  // For `not_ready_in_time`, the latest ready time that would have got the lot a seat. Otherwise
  // none.
  ready_by: Minute? = none,
}

// Both lists are in order of the lots' due times.
pub data Plan { placements: List<Placement>, refusals: List<Refusal> }

// A mistake that leaves a request without one clear meaning. Each case holds the id at fault.
pub type RequestError =
  | duplicate_zone(Text)
  | duplicate_slot(Text)
  | duplicate_lot(Text)
  | unknown_zone(Text)
  | unknown_slot(Text)
  // These are about sign-offs, and hold the lot's id.
  | duplicate_sign_off(Text)
  | unknown_lot(Text)
  | blank_reference(Text)
  | sign_off_below_rating(Text)

RequestError is Shown {
  fn text(self) -> Text {
    match self {
      :duplicate_zone(id) => "two zones have the id {id}"
      :duplicate_slot(id) => "two slots have the id {id}"
      :duplicate_lot(id) => "two lots have the id {id}"
      :unknown_zone(id) => "a slot is in zone {id}, which isn't in the request"
      :unknown_slot(id) => "a lot prefers slot {id}, which isn't in the request"
      :duplicate_sign_off(id) => "lot {id} has two sign-offs"
      :unknown_lot(id) => "a sign-off is for lot {id}, which isn't in the request"
      :blank_reference(id) => "the sign-off for lot {id} has a blank reference"
      :sign_off_below_rating(id) => "the sign-off for lot {id} is below its rating"
    }
  }
}

// The planner takes sign-offs, so a third way to it could be an override with no mark.
claim never uses seating.seat_lots except [assign, assign_above_rating]

// Seats the lots, earliest due first, and never in a zone that's hotter than a lot's rating.
pub fn assign(request: Request) -> Plan fails RequestError uses nothing {
  claim succeeds == rules.is_valid_request(request)
  claim if fails error { rules.is_true_error(error, request, []) }
  claim if succeeds { rules.is_safe(request, [], result.placements) }
  claim if succeeds { rules.takes_least_late_seats(request, result.placements) }
  claim if succeeds { rules.honors_preferences(request, result.placements) }
  claim if succeeds { rules.refuses_exactly(request, [], result) }
  claim if succeeds { rules.accounts_for(request.lots, result) }
  claim if succeeds { rules.is_in_due_order(request.lots, result) }

  validation.check_request(request)
  seating.seat_lots(request, Map())
}

// Like `assign`, but a lot that has a sign-off, and finds no seat within its rating, goes in the
// coolest hotter zone that has room and that the sign-off allows.
//
// Send the whole shift again with the sign-offs, and use the new plan in place of the old one,
// since other lots may move. One call can't know of another, so sending only the refused lots can
// double-book a slot: two lots in it at once, or more weight than its limit.
pub restricted fn assign_above_rating(request: Request, sign_offs: [SignOff]) -> Plan
    fails RequestError uses nothing {
  weakens "A signed-off lot may be put in a zone hotter than its rating, which can ruin its parts."

  claim succeeds
    == (rules.is_valid_request(request) and rules.are_valid_sign_offs(sign_offs, request.lots))
  claim if fails error { rules.is_true_error(error, request, sign_offs) }
  claim if succeeds { rules.is_safe(request, sign_offs, result.placements) }
  claim if succeeds {
    rules.heeds_sign_offs(request.zones, sign_offs, result.placements)
  }

  claim if succeeds { rules.overheats_only_at_need(request, result.placements) }
  claim if succeeds { rules.takes_least_late_seats(request, result.placements) }
  claim if succeeds { rules.honors_preferences(request, result.placements) }
  claim if succeeds { rules.refuses_exactly(request, sign_offs, result) }
  claim if succeeds { rules.accounts_for(request.lots, result) }
  claim if succeeds { rules.is_in_due_order(request.lots, result) }

  validation.check_request(request)
  sign_off_by_lot = validation.check_sign_offs(sign_offs, request.lots)
  seating.seat_lots(request, sign_off_by_lot)
}
