# Reviews

## 2027-01-07, at commit 8a69da7
No bug was found in the planner. One promise in README.md was false, which is the first question below.

### What was tried
All of it went through a program that imports the package.
- 60,000 random shops, through the two entry points, against a model that was written for this review. They
  had many ties, overlapping and empty windows, odd ids, changeovers, ready times, preferences and sign-offs,
  and half had numbers at the ends of an Int. Every plan matched, and nothing panicked.
- README.md's four examples, which print what it says, and 16 blank or odd sign-off references.
- 50,000 lots in seven awkward shops. Five took about 1 second, and lots that all wait for one slot took 4.
  The slowest took 10, with every lot refused by 2,000 slots of 30 windows each.

### For the owner to decide
These follow from the tickets or the notes, but could hurt a user. Slot K is in a zone at 120, and H1 in one
at 180. Unless a case says otherwise, both are free from 0 to 480 with a changeover of 10, and lots are rated
200 and dwell 60.

1. **May one lot's preference send another above its rating?** K is free from 0 to 60. A is due at 100. B is
   due at 200, rated 150, and signed off up to 180. With no preference, A is in H1 and B in K, within its
   rating. If A prefers K, it gets K, and B is cured at 180 under its sign-off. So parts are overheated to
   save moving a cart. Without the sign-off, B is refused. The ticket asks that A get K, but README.md said
   "A preference never adds heat above a rating", which is true only of a lot's own.
2. **May it make another lot late?** A is due at 60, and B is due at 100 and rated 150. With no preference,
   both are on time. If A prefers K, B is in K at 70 to 130, late, while H1 stands empty.
3. **Should a preference take a lot with no minimum to any zone, however cold?** With K at 20 and H1 at 850,
   a lot that's rated 900 goes in H1. If it prefers K, it's "treated" at 20, and nothing in the plan warns of
   it. The minimum was settled as optional before there were preferences.
4. **Should a rush lot avoid a slot where another is waiting?** H1 and H2 are alike and empty. A is due at 100
   and prefers H1, and a rush lot is due at 60. The rush lot takes H1, and A is sent to H2, although both
   would be on time with no cart moved.
5. **Should a second call know about the last lot's changeover?** After a lot at 0 to 60, a caller that gives
   H1 as free from 60 gets the next lot at 60, with no time to unload. The caller has to give 70, which only
   NOTES.md said.

The two open questions in NOTES.md are as it describes them. So are the settled rules that a late lot, a
signed-off one or a short one may take a later lot's only seat. A reference of just U+1D159, U+13441 or
U+16FE4 is accepted though it shows nothing, but nobody is likely to type one.
