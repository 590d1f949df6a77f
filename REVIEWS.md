# Reviews
The owner has settled every question below. Numbers 6, 8 and 10 were mended, and the rest stay as built.
NOTES.md and README.md have today's rules.

## 2027-01-07, at commit 8a69da7
No bug was found in the planner. One promise in README.md was false, which is the first question below.

### What was tried
All of it went through a program that imports the package.
- 60,000 random shops, through the two entry points, against a model that was written for this review. They
  had many ties, overlapping and empty windows, odd ids, changeovers, ready times, preferences and sign-offs,
  and half had numbers at the ends of an Int. Every plan matched, and nothing panicked.
- README.md's four examples, which print what it says, and 16 blank or odd sign-off references.
- 50,000 lots in seven awkward shops. Five took about 1 second, and lots that all wait for one slot took 4.
  The slowest took 10, with every lot refused by 2,000 slots of 30 windows each.

### For the owner to decide
These follow from the tickets or the notes, but could hurt a user. Slot K is in a zone at 120, and H1 in one
at 180. Unless a case says otherwise, both are free from 0 to 480 with a changeover of 10, and lots are rated
200 and dwell 60.

1. **May one lot's preference send another above its rating?** K is free from 0 to 60. A is due at 100. B is
   due at 200, rated 150, and signed off up to 180. With no preference, A is in H1 and B in K, within its
   rating. If A prefers K, it gets K, and B is cured at 180 under its sign-off. So parts are overheated to
   save moving a cart. Without the sign-off, B is refused. The ticket asks that A get K, but README.md said
   "A preference never adds heat above a rating", which is true only of a lot's own.
2. **May it make another lot late?** A is due at 60, and B is due at 100 and rated 150. With no preference,
   both are on time. If A prefers K, B is in K at 70 to 130, late, while H1 stands empty.
3. **Should a preference take a lot with no minimum to any zone, however cold?** With K at 20 and H1 at 850,
   a lot that's rated 900 goes in H1. If it prefers K, it's "treated" at 20, and nothing in the plan warns of
   it. The minimum was settled as optional before there were preferences.
4. **Should a rush lot avoid a slot where another is waiting?** H1 and H2 are alike and empty. A is due at 100
   and prefers H1, and a rush lot is due at 60. The rush lot takes H1, and A is sent to H2, although both
   would be on time with no cart moved.
5. **Should a second call know about the last lot's changeover?** After a lot at 0 to 60, a caller that gives
   H1 as free from 60 gets the next lot at 60, with no time to unload. The caller has to give 70, which only
   NOTES.md said.

The two open questions in NOTES.md are as it describes them. So are the settled rules that a late lot, a
signed-off one or a short one may take a later lot's only seat. A reference of just U+1D159, U+13441 or
U+16FE4 is accepted though it shows nothing, but nobody is likely to type one.

## 2027-01-07, at commit ec8d0fe
No bug was found. This review looked where the one above didn't, mostly at how callers use the package.

### What was tried
- **Older callers.** The demos from before reloading and from before preferences build and print the same,
  and the 61 tests from before preferences pass. Requests that those versions saved as bytes still load.
- **Ways around the rules.** Both bans on the override hold through an alias, a passed function and a second
  package. A bad dwell, weight, changeover or window is stopped if it's edited in place or read from JSON.
- **Known answers.** 8,000 shifts were built from a plan that packs six slots with about 29 lots, all on time.
  Where the lots preferred their slots, that plan always came back. Without preferences, 6 to 9% of the lots
  were refused, as the settled rule against moving lots allows.
- **One change at a time,** in 5,000 busy shifts of 20 lots. Reordering zones and sign-offs, cutting up windows
  and making lots ready at the shift's start changed nothing. A rush lot moved 4.3 others on average, or 2.5
  if they preferred their slots.
- **Other large shapes,** with 50,000 lots: one slot, 20,000 zones, one-minute windows, long ids, and every lot
  signed off. None took over 5 seconds, except a year of daily windows in 2,000 slots with ready times. That
  took 23 to 29, and 1 without ready times. README.md says that the time grows this way.

### For the owner to decide
The shop is the one above, with limits of 40,000 g. The five questions there are still open.

6. **Should the override guard against being sent only the refused lots?** SPEC.md says that it "seats those
   lots", which invites that. H1 is the only slot, and has no changeover. A and B each weigh 30,000 g, and B
   is rated 150. `assign` puts A in H1 at 0 to 60, and refuses B. `assign_above_rating`, given the same slot,
   B alone and a sign-off up to 180, puts B there at 0 to 60 too. Together the plans overlap and overload it.
   README.md warns of this under the proofs' limits, but not in its section on the override.
7. **Should `ready_by` say when it's for a seat above the rating?** K is free from 0 to 200. A is rated 150,
   signed off up to 180, and ready at 450. It's told to be ready by 420. Hurried to 420, or even to 141, it's
   cured at 180. Nothing says that 140 would have kept it within its rating.
8. **Should a sign-off below the rating fail the call?** A has a sign-off up to 150, and is cured in H1 at 180
   while K stands empty. The plan doesn't mention the sign-off. NOTES.md says so, but README.md calls `up_to`
   the hottest setpoint that the engineer allows, and a mistyped rating would look just like this.
9. **Should a slot that's out of use count toward a reason?** A weighs 50,000 g, and is too heavy for H1. Add a
   slot with a limit of 60,000 g and no free time, which is how README.md takes one out of use, and the reason
   becomes "no slot long enough". The planner may then look for more time in H1, which can't help.
10. **Does a caller need to be able to say `must not panic`?** If its main file does, and it calls either entry
    point, `stet release` refuses it: "`assign` may panic". Likewise, `stet add` of a package that imports this
    one ends with NOT READY, and blames src/seating.stet, though the program then releases. No panic was seen,
    and a caller's `claim never panics` is proved, so this may be a limit of the toolchain. A caller that says
    `must only panic explicitly` releases.
