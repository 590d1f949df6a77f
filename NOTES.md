# Notes

## Open questions about the spec
None.

## Rules that must always hold
1. My lot never goes in a zone hotter than its rating, unless I call the marked entry point with a
   sign-off for that lot and that heat. Each such placement carries its reference, and no other does.
2. No two lots are in one slot in the same minute. In a reloaded slot, which is one that gives a
   changeover, any two are at least that changeover apart.
3. A lot stays for exactly its dwell, in minutes when its slot is free, in a zone that's hot enough. It
   never starts before it's ready.
4. No lot outweighs a reloaded slot's limit, and the lots in any other slot never outweigh its limit in
   total. This replaces SPEC.md's rule on total weight.
5. Every lot that I send comes back once: placed or refused with a reason, never both.
6. The reason is true, so a lot is never refused while the plan has room for it once it's ready, nor for
   the sake of a lot that's due later.
7. Even with a sign-off, my lot goes above its rating only if the lots before it left it no seat within
   the rating once it's ready, however late. It then gets no more heat than the coolest seat that's left.
8. My lot passes over a seat that it may have in its preferred slot only to be less late. Rules 1 to 7 say
   which seats it may have.
9. My lot's own preference never gets it refused, and never takes it above its rating. If it has to go above
   that anyway, its preference never takes it hotter than the coolest seat that's left to it.
10. If my program names no preferred slot, it builds as it did before there were any, and gets the same
    plans. There are two exceptions. A sign-off below its lot's rating fails the call. And if I name every
    error in a `match`, or every field of a `Lot` in a pattern, I may have to add a new one.
11. If my lot has a sign-off, it's never seated hotter than that sign-off names.
12. My call fails exactly when its request or its sign-offs have a fault, and the error names one that they
    really have.

## Other rules that a user would notice
- A minimum temperature is optional. Without one, any zone up to the lot's rating will do, however cold.
- `no_zone_cool_enough` is also the reason when some zones are too cold and the rest too hot.
- A due time isn't a deadline, even if the lot is ready only after it. A late lot is seated and marked,
  and may take the only seat of a lot that could have been on time.
- A sign-off covers only the lot that it names, up to the heat that it names.
- A sign-off below the rating is reported only if the call has no other fault. Of several, the error names
  the lot that's first in the request.
- No seated lot is moved, whether to seat more lots or to keep a signed-off one within its rating.
- A signed-off lot takes its turn by due time, so it may take the seat of one that needs no sign-off.
- Lots that are due at the same minute are seated in the request's order.
- Of the seats that it may have, a lot takes one that finishes on time, or else the least late. Then it
  takes its preferred slot, the hottest zone, the earliest finish, the slot with the least weight left, and
  the first listed. A reloaded slot always has its whole limit left.
- A lot that doesn't go in its preferred slot is seated or refused just as if it had named none.
- A preference reserves nothing, and doesn't change a lot's turn. Several lots may prefer one slot.
- A lot keeps to its preference whatever that costs the lots whose turns come later. They may be late, be
  refused, or go above their ratings under their sign-offs.
- A preference may take a lot that has no minimum to any zone, however cold.
- A preferred slot that isn't in the request fails the call, even if its id is empty or the lot would have
  been refused. One that has no free time, or doesn't suit the lot, is no error.
- Changeover minutes needn't be free ones, and none are needed before a slot's first lot or after its
  last. They're no part of a placement, and don't make the finished lot late.
- Time that's left open ahead of a lot stays available to the lots that are seated after it.
- A lot is refused as `not_ready_in_time` exactly when the same request, with only its ready time left
  out, would have seated it. That refusal alone gives the latest ready time that would have got it a seat.
  Any other reason is judged as if the lot were always ready.
- For a signed-off lot, that latest ready time counts the seats above its rating that the sign-off allows.
- Ids are compared exactly, so `a` and `A` are different. A zone, a slot and a lot may share one.
- A slot with no free time still counts toward a reason. If it suits a lot and could take its weight, the
  reason is `no_slot_long_enough`, even if the lot is too heavy for every other slot.
- If a lot's zones have no slots, the reason is `no_slot_long_enough`. If there are no zones at all, it's
  `no_zone_hot_enough`.
- Each call stands alone, so the caller takes earlier plans out of the slots' free time, changeovers
  included, and out of the weight limits of the slots that aren't reloaded.
