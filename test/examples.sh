#!/bin/sh
# README.md's examples and the demo have to work in a user's program, and print what they're meant to.
set -e
. test/support/new_program.sh

# Prints README.md's nth block of the given kind. Each `stet` block is a whole program, and the `text`
# block after it is what that prints.
readme_block() {
  awk -v fence="\`\`\`$1" -v n="$2" '
    $0 == "```" { inside = 0 }
    inside { print }
    $0 == fence { inside = (++seen == n) }
  ' "$package/README.md"
}

examples=$(grep -c '^```stet$' "$package/README.md")
for n in $(seq "$examples"); do
  readme_block stet "$n" > src/main.stet
  stet run > printed
  readme_block text "$n" | diff - printed
done

sed 's|^import ovenslots|import shop/ovenslots|' "$package/demo/main.stet" > src/main.stet
stet build
tmp/main > printed
diff - printed <<'END'
Within ratings
  brackets: H1, minutes 0 to 90
  fairings: L1, minutes 0 to 240, late
  spars: not seated, no zone cool enough
  gears: not seated, no zone hot enough
  molds: not seated, too heavy
  panels: not seated, no slot long enough
Planned again with a sign-off
  brackets: H1, minutes 0 to 90
  fairings: L1, minutes 0 to 240, late
  spars: H1, minutes 180 to 330, above its rating under ENG-2041
  gears: not seated, no zone hot enough
  molds: not seated, too heavy
  panels: not seated, no slot long enough
With reloading and ready times
  ribs: H1, minutes 120 to 210
  skins: H1, minutes 225 to 345
  clips: H1, minutes 0 to 100
  doors: not seated, not ready in time, had to be ready by minute 390
Before a rush lot
  ducts: H1, minutes 0 to 90
  vanes: H2, minutes 0 to 60
With the rush lot, the others change slots
  hinges: H1, minutes 0 to 45
  ducts: H2, minutes 0 to 90
  vanes: H1, minutes 60 to 120
With preferred slots, they stay
  hinges: H1, minutes 0 to 45
  ducts: H1, minutes 60 to 150
  vanes: H2, minutes 0 to 60
END
