#!/bin/sh
# Adds the package to a new program, as a user would. The demo has to work there, and a program that
# bans the override must have no way to reach it.
set -e

package=$PWD
work=$(mktemp -d)
trap 'rm -rf "$work"' EXIT
cd "$work"
mkdir src
cp "$package/package.stet" .
sed 's|^import ovenslots|import shop/ovenslots|' "$package/demo/main.stet" > src/main.stet
stet add "$package" shop/ovenslots

stet build
tmp/main > printed
diff - printed <<'END'
Within ratings
  brackets: H1, minutes 0 to 90
  fairings: L1, minutes 0 to 240, late
  spars: not seated, no zone cool enough
  gears: not seated, no zone hot enough
  molds: not seated, too heavy
  panels: not seated, no slot long enough
With a sign-off
  brackets: H1, minutes 0 to 90
  fairings: L1, minutes 0 to 240, late
  spars: H1, minutes 180 to 330, above its rating under ENG-2041
  gears: not seated, no zone hot enough
  molds: not seated, too heavy
  panels: not seated, no slot long enough
END

# The build has to fail, with a message that has the given words.
expect_refusal() {
  if stet build > log 2>&1; then
    echo "the program was built, but should have been refused with: $1"
    exit 1
  fi
  grep -F "$1" log || { cat log; exit 1; }
}

printf '\nlimits\n  nobody may use shop/ovenslots.assign_above_rating\n' >> package.stet
expect_refusal 'uses shop/ovenslots.assign_above_rating, which nobody may use'

# The ban leaves the ordinary entry point alone.
grep -v 'sign_offs' src/main.stet > ordinary
mv ordinary src/main.stet
stet build

# The planner behind the entry points takes sign-offs too, so it has to be out of reach.
cat > src/main.stet <<'END'
import shop/ovenslots { Request }
import shop/ovenslots/src/seating

fn main() { _ = seating.seat_lots(Request { zones: [], slots: [], lots: [] }, []) }
END
expect_refusal "isn't public"
