# Notes

## Open questions about the spec
1. **When is a zone not hot enough?** The spec has that reason, but gives a lot only a maximum
   temperature. So a lot may also name the least that it needs, as `min_temperature`. Without one,
   any zone up to its rating will do, however cold: gears rated 900 go in a zone at 20 if the furnace
   would finish them a minute late. The alternative is to make every lot name its minimum.
2. **What is the reason when every zone is too hot?** None of the spec's three says so, and "no zone
   hot enough" would send a planner the wrong way. There is a fourth, `no_zone_cool_enough`. It's also given
   when some zones are too cold and the rest too hot, where the spec's "no zone hot enough" could serve.
3. **Is a slot's weight limit for one moment or for the whole plan?** Lots never share a slot at the
   same time, yet the spec limits their total. The limit is on all the lots that one plan puts in the
   slot, even one after another. That is safe under both readings, but may refuse more lots.
4. **Is a due time a deadline?** The spec has no rule and no reason for lateness, and refusing an
   overdue lot would only make it later. So due times set the order, and a lot that can't finish in
   time is still seated, and marked `is_late`. It may take the only seat of a lot that could have been
   on time.
5. **What does a sign-off cover?** The spec only names its reference. One that covered any lot at any
   heat could put a composite in a hardening furnace, so each also names its lot, and the hottest
   setpoint that the engineer allows.
6. **Should other lots give way, to keep a signed-off lot within its rating?** The spec doesn't say.
   They don't: a lot that's seated earlier may take the last cool seat, even if another would have done
   as well, and the signed-off lot then goes above its rating. The alternative is to try moving lots first.
7. **Does "each lot it can seat" ask for the most lots?** It's read as each lot that still has a seat at
   its turn. In a slot that's free from 0 to 120 and from 200 to 260, a 60-minute lot takes minute 0, and
   a 120-minute lot after it is refused, although both would fit. A light lot can take a heavy one's slot
   in the same way, and a lot with no minimum can take the only hot one. The alternative is a search that
   moves lots, which would be slower, and whose plans would be harder to predict.
8. **May a signed-off lot take the seat of one that needs no sign-off?** It may, if its turn comes first.
   So a sign-off can cost a seat to a lot that `assign` would have placed. The alternative is to seat
   lots above their rating last, in what's left, however urgent they are.

## Rules that must always hold
1. My lot never goes in a zone hotter than its rating, unless I call the marked entry point with a
   sign-off for that lot and that heat. Each such placement carries its reference, and no other does.
2. No two lots are in one slot in the same minute.
3. A lot stays for exactly its dwell, in minutes when its slot is free, in a zone that's hot enough.
4. The lots in a slot never weigh more in total than its limit.
5. Every lot that I send comes back once: placed or refused with a reason, never both.
6. The reason is true, so a lot is never refused while the plan leaves room for it, nor for the sake of
   a lot that's due later.
7. Even with a sign-off, my lot goes above its rating only if the lots before it left it no seat within
   the rating, however late. It then gets no more heat than the coolest seat that's left.

## Other rules that a user would notice
- Lots that are due at the same minute are seated in the request's order.
- Of the seats that it may have, a lot takes one that finishes on time, or else the least late. Then it
  takes the hottest zone, the earliest finish, the slot with the least weight left, and the first listed.
- Ids are compared exactly, so `a` and `A` are different. A zone, a slot and a lot may share one.
- If a lot's zones have no slots, the reason is `no_slot_long_enough`. If there are no zones at all, it's
  `no_zone_hot_enough`.
- A sign-off whose `up_to` is below the lot's rating changes nothing. Signed-off lots get no priority.
- Each call stands alone, so the caller takes earlier plans out of the slots' free time and weight limits.
