#!/bin/sh
# Adds the package to a new program, as a user would. The demo has to work there, the override has to
# be marked, and a program that bans it must have no way to reach it.
set -e

package=$PWD
work=$(mktemp -d)
trap 'rm -rf "$work"' EXIT
cd "$work"
mkdir src
cp "$package/package.stet" .
sed 's|^import ovenslots|import shop/ovenslots|' "$package/demo/main.stet" > src/main.stet
stet add "$package" shop/ovenslots

stet build
tmp/main > printed
diff - printed <<'END'
Within ratings
  brackets: H1, minutes 0 to 90
  fairings: L1, minutes 0 to 240, late
  spars: not seated, no zone cool enough
  gears: not seated, no zone hot enough
  molds: not seated, too heavy
  panels: not seated, no slot long enough
Planned again with a sign-off
  brackets: H1, minutes 0 to 90
  fairings: L1, minutes 0 to 240, late
  spars: H1, minutes 180 to 330, above its rating under ENG-2041
  gears: not seated, no zone hot enough
  molds: not seated, too heavy
  panels: not seated, no slot long enough
With reloading and ready times
  ribs: H1, minutes 120 to 210
  skins: H1, minutes 225 to 345
  clips: H1, minutes 0 to 100
  doors: not seated, not ready in time, had to be ready by minute 390
Before a rush lot
  ducts: H1, minutes 0 to 90
  vanes: H2, minutes 0 to 60
With the rush lot, the others change slots
  hinges: H1, minutes 0 to 45
  ducts: H2, minutes 0 to 90
  vanes: H1, minutes 60 to 120
With preferred slots, they stay
  hinges: H1, minutes 0 to 45
  ducts: H1, minutes 60 to 150
  vanes: H2, minutes 0 to 60
END

# One call can't know of another, so wherever a caller learns of the override, they have to be told
# what to send it and why.
expect_warning() {
  words=$(sed 's,^[ |/]*,,' | tr -s ' \n' ' ')
  for phrase in 'whole shift again' 'in place of the old' 'double-book'; do
    case $words in
      *"$phrase"*) ;;
      *) echo "$1 doesn't say: $phrase"; exit 1 ;;
    esac
  done
}

sed -n '/^## Curing above a rating/,/^## /p' "$package/README.md" | expect_warning 'README.md'
stet doc shop/ovenslots.assign_above_rating | expect_warning "the override's description"
expect_warning 'the demo' < src/main.stet

# The build has to fail, with a message that has the given words.
expect_refusal() {
  if stet build > log 2>&1; then
    echo "the program was built, but should have been refused with: $1"
    exit 1
  fi
  grep -F "$1" log || { cat log; exit 1; }
}

# Starts package.stet again from how `stet add` left it, and adds the given lines.
cp package.stet as_added
configure() {
  { cat as_added; printf '%s\n' '' "$@"; } > package.stet
}

configure 'limits' '  nobody may use shop/ovenslots.assign_above_rating'
expect_refusal 'uses shop/ovenslots.assign_above_rating, which nobody may use'

# Any function can be banned by name. It's `weakens` that puts this one under a ban on all opt-outs.
configure 'limits' '  nobody may use other opt-outs'
expect_refusal '`nobody may use other opt-outs` refuses shop/ovenslots/ovenslots.assign_above_rating'

# The bans leave the ordinary entry point alone.
grep -v 'sign_offs' src/main.stet > ordinary
mv ordinary src/main.stet
stet build
configure 'limits' '  nobody may use shop/ovenslots.assign_above_rating'
stet build

# It's `restricted` that keeps the override from code that the program hasn't granted it to.
mkdir plugin
write_plugin() {
  cat > plugin/plugin.stet <<END
pub module

import shop/ovenslots { Plan, Request, RequestError }

pub fn plan(request: Request) -> Plan fails RequestError uses $1 {
  $2
}
END
}

cat > src/main.stet <<'END'
import plugin
import shop/ovenslots { Request }

fn main() { _ = plugin.plan(Request { zones: [], slots: [], lots: [] }) }
END

configure 'folder plugin restricted'
write_plugin nothing 'ovenslots.assign(request)'
stet build

write_plugin nothing 'ovenslots.assign_above_rating(request, [])'
expect_refusal 'is declared with `uses nothing`, but it uses'

write_plugin ovenslots.assign_above_rating 'ovenslots.assign_above_rating(request, [])'
expect_refusal "uses \`assign_above_rating\`, which its entry in package.stet doesn't grant"

configure 'folder plugin restricted' '  may use ovenslots.assign_above_rating'
stet build

# The planner behind the entry points takes sign-offs too, so it has to be out of reach.
cat > src/main.stet <<'END'
import shop/ovenslots { Request }
import shop/ovenslots/src/seating

fn main() { _ = seating.seat_lots(Request { zones: [], slots: [], lots: [] }, []) }
END
expect_refusal "isn't public"
