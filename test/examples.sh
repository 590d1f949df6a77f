#!/bin/sh
# The demo has to work in a user's program, and print what it's meant to show.
set -e
. test/support/new_program.sh

sed 's|^import ovenslots|import shop/ovenslots|' "$package/demo/main.stet" > src/main.stet
stet build
tmp/main > printed
diff - printed <<'END'
Within ratings
  brackets: H1, minutes 0 to 90
  fairings: L1, minutes 0 to 240, late
  spars: not seated, no zone cool enough
  gears: not seated, no zone hot enough
  molds: not seated, too heavy
  panels: not seated, no slot long enough
Planned again with a sign-off
  brackets: H1, minutes 0 to 90
  fairings: L1, minutes 0 to 240, late
  spars: H1, minutes 180 to 330, above its rating under ENG-2041
  gears: not seated, no zone hot enough
  molds: not seated, too heavy
  panels: not seated, no slot long enough
With reloading and ready times
  ribs: H1, minutes 120 to 210
  skins: H1, minutes 225 to 345
  clips: H1, minutes 0 to 100
  doors: not seated, not ready in time, had to be ready by minute 390
Before a rush lot
  ducts: H1, minutes 0 to 90
  vanes: H2, minutes 0 to 60
With the rush lot, the others change slots
  hinges: H1, minutes 0 to 45
  ducts: H2, minutes 0 to 90
  vanes: H1, minutes 60 to 120
With preferred slots, they stay
  hinges: H1, minutes 0 to 45
  ducts: H1, minutes 60 to 150
  vanes: H2, minutes 0 to 60
END
