# Notes

## Rules that must always hold
1. My lot never goes in a zone hotter than its rating, unless I call the marked entry point with a
   sign-off for that lot. It never goes hotter than its sign-off names. Each placement above a rating
   carries its reference, and no other does.
2. No two lots are in one slot in the same minute. In a reloaded slot, which is one that gives a
   changeover, any two are at least that changeover apart.
3. A lot stays for exactly its dwell, in minutes when its slot is free, in a zone that's hot enough. It
   never starts before it's ready.
4. No lot outweighs a reloaded slot's limit, and the lots in any other slot never outweigh its limit in
   total. This replaces SPEC.md's rule on total weight.
5. Every lot that I send comes back once: placed or refused with a reason, never both.
6. The reason is true, so my lot is never refused while the plan has room for it once it's ready. Nor is
   it refused because of its own preference, or for the sake of a lot that's due later.
7. Even with a sign-off, and whichever slot it prefers, my lot goes above its rating only if the lots
   before it left it no seat within the rating once it's ready, however late. It then gets no more heat
   than the coolest seat that's left.
8. Of the seats that rules 1 to 7 allow it, my lot takes one that's on time, or else the least late. It
   passes over one in its preferred slot only to be less late.
9. My call fails exactly when its request or its sign-offs have a fault, and the error names one that they
   really have.

## Other rules that a user would notice
### Choosing a seat
- Where rules 7 and 8 leave a lot several seats, it takes the hottest zone, then the earliest finish, the
  slot with the least weight left, and the first listed. A reloaded slot always has its whole limit left.
- A lot that will be late, or that has a sign-off, still takes its turn by due time. So it may take the
  only seat of a lot that could have been on time, or that needs no sign-off.
- A lot that's ready only after it's due is seated if it can be, and marked late.
- Time that's left open ahead of a lot stays available to the lots whose turns come later.
- Changeover minutes needn't be free ones, and none are needed before a slot's first lot or after its
  last. They're no part of a placement, and don't make the finished lot late.
- A preference doesn't change a lot's turn, and several lots may prefer one slot. A lot that doesn't go in
  its preferred slot is seated or refused just as if it had named none.
- A preference may take a lot that has no minimum to any zone, however cold.

### Refusals
- A signed-off lot's `ready_by` counts the seats above its rating that the sign-off allows.
- A slot with no free time still counts toward a reason. If it suits a lot and could take its weight, the
  reason is `no_slot_long_enough`, even if the lot is too heavy for every other slot.
- If a lot's zones have no slots, the reason is `no_slot_long_enough`. If there are no zones at all, it's
  `no_zone_hot_enough`.

### Errors
- Ids are compared exactly, so `a` and `A` are different. A zone, a slot and a lot may share one.
- An unknown preferred slot, even an empty id, or a sign-off below the rating fails the call whatever would
  have become of the lot. A preferred slot that doesn't suit the lot is no error, and nor is a sign-off
  that's exactly at the rating, which changes nothing.
- A sign-off below the rating is reported only if the call has no other fault. Of several, the error names
  the lot that's first in the request. No other order of faults is promised.
