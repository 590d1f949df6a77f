#!/bin/sh
# The override has to be marked, and a program that bans it must have no way to reach it.
set -e
. test/support/new_program.sh

# The build has to fail, with a message that has the given words.
expect_refusal() {
  if stet build > log 2>&1; then
    echo "the program was built, but should have been refused with: $1"
    exit 1
  fi
  grep -F "$1" log || { cat log; exit 1; }
}

# Starts package.stet again from how `stet add` left it, and adds the given lines.
cp package.stet as_added
configure() {
  { cat as_added; printf '%s\n' '' "$@"; } > package.stet
}

# Writes a program that plans an empty request by the given call.
write_main() {
  cat > src/main.stet <<END
import shop/ovenslots { Request }

fn main() {
  request = Request { zones: [], slots: [], lots: [] }
  _ = $1
}
END
}

# A program may call the override until it bans it.
write_main 'ovenslots.assign_above_rating(request, [])'
stet build

configure 'limits' '  nobody may use shop/ovenslots.assign_above_rating'
expect_refusal 'uses shop/ovenslots.assign_above_rating, which nobody may use'

# Any function can be banned by name. It's `weakens` that puts this one under a ban on all opt-outs.
configure 'limits' '  nobody may use other opt-outs'
expect_refusal '`nobody may use other opt-outs` refuses shop/ovenslots/ovenslots.assign_above_rating'

# The bans leave the ordinary entry point alone.
write_main 'ovenslots.assign(request)'
configure 'limits' '  nobody may use other opt-outs'
stet build
configure 'limits' '  nobody may use shop/ovenslots.assign_above_rating'
stet build

# It's `restricted` that keeps the override from code that the program hasn't granted it to.
mkdir plugin
write_plugin() {
  cat > plugin/plugin.stet <<END
pub module

import shop/ovenslots { Plan, Request, RequestError }

pub fn plan(request: Request) -> Plan fails RequestError uses $1 {
  $2
}
END
}

cat > src/main.stet <<'END'
import plugin
import shop/ovenslots { Request }

fn main() { _ = plugin.plan(Request { zones: [], slots: [], lots: [] }) }
END

configure 'folder plugin restricted'
write_plugin nothing 'ovenslots.assign(request)'
stet build

write_plugin nothing 'ovenslots.assign_above_rating(request, [])'
expect_refusal 'is declared with `uses nothing`, but it uses'

write_plugin ovenslots.assign_above_rating 'ovenslots.assign_above_rating(request, [])'
expect_refusal "uses \`assign_above_rating\`, which its entry in package.stet doesn't grant"

configure 'folder plugin restricted' '  may use ovenslots.assign_above_rating'
stet build

# The planner behind the entry points takes sign-offs too, so it has to be out of reach.
cat > src/main.stet <<'END'
import shop/ovenslots { Request }
import shop/ovenslots/src/seating

fn main() { _ = seating.seat_lots(Request { zones: [], slots: [], lots: [] }, []) }
END
expect_refusal "isn't public"
