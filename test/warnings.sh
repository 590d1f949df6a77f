#!/bin/sh
# One call can't know of another, so wherever a caller learns of the override, they have to be told
# what to send it and why.
set -e

expect_warning() {
  words=$(sed 's,^[ |/]*,,' | tr -s ' \n' ' ')
  for phrase in 'whole shift again' 'in place of the old' 'double-book'; do
    case $words in
      *"$phrase"*) ;;
      *) echo "$1 doesn't say: $phrase"; exit 1 ;;
    esac
  done
}

sed -n '/^## Curing above a rating/,/^## /p' README.md | expect_warning 'README.md'
stet doc ovenslots.assign_above_rating | expect_warning "the override's description"
expect_warning 'the demo' < demo/main.stet
