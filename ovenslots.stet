// Assigns part lots to oven slots by temperature zone and duration.

pub module

must not panic
must terminate

// Whole degrees, on one scale for the whole request.
pub type Degrees = Int

// A point in time, in minutes from any origin that the whole request shares.
pub type Minute = Int

// A length of time, in minutes.
pub type Dwell = Int where it >= 1

pub type Grams = Int where it >= 0

// The minutes from `start` up to `end`, which isn't one of them.
pub data Window { start: Minute, end: Minute } where start <= end

pub data Zone { id: Text, setpoint: Degrees }

pub data Slot {
  id: Text,
  zone: Text,
  // These may come in any order, and may touch or overlap.
  free: List<Window>,
  // This limits the total of all the lots that one plan puts in the slot.
  weight_limit: Grams,
}

pub data Lot {
  id: Text,
  // The hottest setpoint that the parts are rated for.
  rating: Degrees,
  // The coolest setpoint that does the job. Without one, no zone is too cold.
  min_temperature: Degrees? = none,
  dwell: Dwell,
  weight: Grams,
  due: Minute,
}

pub data Request { zones: List<Zone>, slots: List<Slot>, lots: List<Lot> }

// A mistake that leaves a request without one clear meaning. Each case holds the id at fault.
pub type RequestError =
  | duplicate_zone(Text)
  | duplicate_slot(Text)
  | duplicate_lot(Text)
  | unknown_zone(Text)

RequestError is Shown {
  fn text(self) -> Text {
    match self {
      :duplicate_zone(id) => "two zones have the id {id}"
      :duplicate_slot(id) => "two slots have the id {id}"
      :duplicate_lot(id) => "two lots have the id {id}"
      :unknown_zone(id) => "a slot is in zone {id}, which isn't in the request"
    }
  }
}
