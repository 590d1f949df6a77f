#!/bin/sh
# A program that says `must not panic` has to be released, whichever entry point it calls, and a
# package that imports this one has to be accepted. This package's own proofs show neither, since an
# importer proves the guards again for itself.
set -e
. test/support/new_program.sh

# Releases and runs a program that plans one lot by the given call.
release_with() {
  cat > src/main.stet <<END
must not panic

import shop/ovenslots { Lot, Request, Slot, Window, Zone }

fn main() {
  shift = Window { start: 0, end: 480 }
  request = Request {
    zones: [Zone { id: "cool", setpoint: 120 }, Zone { id: "hot", setpoint: 180 }],
    slots: [
      Slot { id: "K", zone: "cool", free: [shift], weight_limit: 40_000, changeover: 10 },
      Slot { id: "H1", zone: "hot", free: [shift], weight_limit: 40_000, changeover: 10 },
    ],
    lots: [Lot { id: "A", rating: 200, dwell: 60, weight: 1_000, due: 480 }],
  }

  for each in $1.placements {
    Console.print("{each.lot}: {each.slot}, {each.start} to {each.end}")
  }
}
END
  stet release
  out/main > printed
  echo 'A: H1, 0 to 60' | diff - printed
}

release_with 'ovenslots.assign(request)'
release_with 'ovenslots.assign_above_rating(request, [])'

mkdir "$work/counter"
cp "$package/package.stet" "$work/counter"
cat > "$work/counter/counter.stet" <<'END'
pub module

import shop/ovenslots { Request, RequestError }

pub fn count_seated(request: Request) -> Int fails RequestError uses nothing {
  ovenslots.assign(request).placements.size
}
END
stet add "$work/counter" shop/counter
