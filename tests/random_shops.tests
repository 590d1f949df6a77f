// Makes a small shop and its sign-offs from a seed.

import ovenslots { Changeover, Request, SignOff }
import random
import ./builders { lot, slot, zone }

// Every free window ends by this minute, and every lot is due and ready before it.
pub const last_minute = 40

// The numbers are small and few, so that ties, exact fits and full slots are common. A sign-off may
// be below its lot's rating.
pub fn careless_shop(seed: u64) -> (Request, List<SignOff>) {
  var rng = random.new(seed)
  var request = Request { zones: [], slots: [], lots: [] }, sign_offs = List<SignOff>()
  reloaded_thirds = rng.below(4)
  for z in 0..rng.below(5) {
    request.zones.push(zone("z{z}", rng.below(5)))
    for s in 0..rng.below(3) {
      var free = List<(Int, Int)>()
      for _ in 0..rng.below(5) {
        start = rng.below(30)
        free.push((start, start + rng.below(last_minute - 29)))
      }

      changeover: Changeover? = if rng.below(3) < reloaded_thirds { rng.below(6) } else { none }
      request.slots.push(slot("s{z}.{s}", "z{z}", free, rng.below(16), changeover))
    }
  }

  rng.shuffle(edit request.slots)
  arriving_thirds = rng.below(4)
  for n in 0..rng.below(16) {
    needs: Int? = if rng.below(2) == 0 { none } else { rng.below(5) }
    due = rng.below(last_minute)
    ready: Int? = if rng.below(3) < arriving_thirds { rng.below(last_minute) } else { none }
    request.lots.push(lot("l{n}", rng.below(5), needs, 1 + rng.below(8), rng.below(6), due, ready))
    if rng.below(3) == 0 {
      sign_offs.push(SignOff { lot: "l{n}", reference: "ref{n}", up_to: rng.below(5) })
    }
  }

  preferring_thirds = rng.below(4)
  for edit each in request.lots {
    if rng.below(3) < preferring_thirds { each.preferred_slot = rng.choice(request.slots)?.id }
  }

  (request, sign_offs)
}

pub fn rating_of(id: Str, request: Request) -> Int {
  request.lots.filter(each => each.id == id)[0].rating
}

// The same shop with its low sign-offs raised to their ratings, so that it can be planned.
pub fn random_shop(seed: u64) -> (Request, List<SignOff>) {
  var (request, sign_offs) = careless_shop(seed)
  for edit each in sign_offs { each.up_to = max(each.up_to, rating_of(each.lot, request)) }
  (request, sign_offs)
}
