// The terms that the entry points' claims are stated in. They never run, and share no code with the
// planner.

pub module

import ./ovenslots { Lot, Request, SignOff, Window }

pub spec fn are_distinct(ids: [Text]) -> Bool {
  every i in 0..ids.size {
    every j in 0..i { ids[i] != ids[j] }
  }
}

// Each id names exactly one thing.
pub spec fn is_sound(request: Request) -> Bool {
  are_distinct(request.zones.map(zone => zone.id))
    and are_distinct(request.slots.map(slot => slot.id))
    and are_distinct(request.lots.map(lot => lot.id))
    and every slot in request.slots {
      any zone in request.zones { zone.id == slot.zone }
    }
}

// Each sign-off has a reference, and a lot to itself.
pub spec fn are_traceable(sign_offs: [SignOff], lots: [Lot]) -> Bool {
  are_distinct(sign_offs.map(sign_off => sign_off.lot)) and every sign_off in sign_offs {
    not sign_off.reference.is_blank() and any lot in lots { lot.id == sign_off.lot }
  }
}

pub spec fn covers(windows: [Window], minute: Int) -> Bool {
  any window in windows { window.start <= minute < window.end }
}
