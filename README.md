# ovenslots

This Stet package plans a shift for a heat-treating or composite-curing shop. The shop's ovens have
*slots*, each slot is in a *zone* that's held at a fixed temperature, its *setpoint*. Each *lot* of parts
has to stay in a slot for some minutes, its *dwell*. You pass in the zones, slots and lots. You get back a
placement for each lot that fits, and a reason for each one that doesn't.

A lot never goes in a zone that's hotter than its *rating*, unless you call a separate, marked function
with an engineer's sign-off. That function is the *override*.

## Planning a shift
Create a program and add the package, which needs no grants:

    stet new planner tool empty
    cd planner
    stet add PATH/TO/THIS/FOLDER shop/ovenslots

Both examples on this page are whole programs. Save one as src/main.stet, and run it with `stet run`.

```stet
import shop/ovenslots { Lot, Request, Slot, Window, Zone }

fn main() {
  shift = Window { start: 0, end: 480 }
  request = Request {
    zones: [Zone { id: "high", setpoint: 180 }],
    slots: [Slot { id: "H1", zone: "high", free: [shift], weight_limit: 50_000 }],
    lots: [
      Lot { id: "brackets", rating: 200, dwell: 90, weight: 12_000, due: 120 },
      Lot { id: "spars", rating: 170, dwell: 150, weight: 30_000, due: 400 },
    ],
  }

  plan = ovenslots.assign(request)
  for each in plan.placements { Console.print("{each.lot}: {each.slot}, {each.start} to {each.end}") }
  for each in plan.refusals { Console.print("{each.lot}: {each.reason}") }
}
```

```text
brackets: H1, 0 to 90
spars: no zone cool enough
```

Times are whole minutes from any origin, weights are grams, and temperatures are whole degrees on any one
scale. A window or a placement doesn't include its `end`, and a slot's windows may touch or overlap. A slot
holds one lot at a time, and its weight limit is on the total of its lots in the plan.

**Give a lot a `min_temperature` if it needs a certain heat,** since otherwise no zone is too cold for it.

The lots are planned one at a time, earliest due first, and in the request's order if they tie. When its
*turn* comes, a lot takes one of the seats that are left. A *seat* is enough unbroken free time for its
dwell, in a slot that suits its temperature and can take its weight. No lot is moved afterward. A lot that
can't finish by its due time is still seated, and its placement says `is_late`.

A lot that has no seat is refused for one of these reasons.

| Reason | Meaning |
|-|-|
| `no_zone_hot_enough` | No zone reaches the lot's minimum temperature. |
| `no_zone_cool_enough` | Some zones do, but each is hotter than the lot may go. |
| `too_heavy` | The zones that suit it have slots, but none of those has enough weight left. |
| `no_slot_long_enough` | No slot that suits it and can take its weight has its dwell left in one stretch. |
| `not_ready_in_time` | It would have been seated if it had reached the ovens sooner. The other reasons ignore that. |

A repeated or unknown id fails the whole call with a `RequestError`. Your own code panics if it builds a
dwell below 1, a negative weight, or a window that ends before it starts. So pass outside data through
`Dwell.of` and `Grams.of`, and compare a window's ends first.

## Curing above a rating
The override is `assign_above_rating`. It takes a list of sign-offs, each of which names a lot, the
engineer's reference, and the hottest setpoint that the engineer allows. This program plans the same shift
with the spars signed off.

```stet
import shop/ovenslots { Lot, Request, SignOff, Slot, Window, Zone }

fn main() {
  shift = Window { start: 0, end: 480 }
  request = Request {
    zones: [Zone { id: "high", setpoint: 180 }],
    slots: [Slot { id: "H1", zone: "high", free: [shift], weight_limit: 50_000 }],
    lots: [
      Lot { id: "brackets", rating: 200, dwell: 90, weight: 12_000, due: 120 },
      Lot { id: "spars", rating: 170, dwell: 150, weight: 30_000, due: 400 },
    ],
  }

  sign_off = SignOff { lot: "spars", reference: "ENG-2041", up_to: 180 }
  for each in ovenslots.assign_above_rating(request, [sign_off]).placements {
    Console.print("{each.lot}: {each.slot}, {each.start} to {each.end}")
    if each.sign_off is some(reference) { Console.print("  above its rating under {reference}") }
  }
}
```

```text
brackets: H1, 0 to 90
spars: H1, 90 to 240
  above its rating under ENG-2041
```

**Send the whole shift again with the sign-offs, and use the new plan in place of the old one,** since other
lots may move. One call can't know of another, so sending only the refused lots can double-book a slot, with
two lots in it at once or more weight than its limit.

A sign-off waives nothing but the rating, and only when the lot has no seat within it. The call fails if a
reference has no visible character, if a lot has two sign-offs, or if `up_to` is below the lot's rating.

The override is marked as an opt-out, so `stet needs` reports a program that calls it. A program can ban it
in its package.stet, either with `nobody may use other opt-outs` or by name:

    limits
      nobody may use shop/ovenslots.assign_above_rating

It's also `restricted`. Another package, or a restricted folder, can call it only if the program writes
`may use ovenslots.assign_above_rating` below that one's entry.

## Reloading, ready times and preferred slots
Three optional fields cover a busier shift. To see them at work, run `stet run demo/main.stet` in this
package's folder.

- A slot's `changeover` is the minutes that it takes to empty it and load it again. A slot that gives one,
  even zero, is *reloaded*. Its weight limit is on each lot alone, and its lots are at least that far apart.
  A negative one panics, so check outside data with `Changeover.of`.
- A lot's `ready` is the minute when it reaches the ovens, and it has no seat before then. If that's all
  that keeps it out, its refusal's `ready_by` is the latest ready time that would have got it a seat.
- A lot's `preferred_slot` is the id of the slot where it's already waiting, which saves moving it when you
  plan again. It reserves nothing. A lot keeps to its preference even if a later lot is then late, refused,
  or cured above its rating under a sign-off. The slot has to be in the request, so to take it out of use,
  give it no free time.

**If earlier plans still stand, take their lots out of the slots' free time, with their changeovers.** Take
their weight out of the limits of the slots that aren't reloaded, too. Each call knows only its own plan.

NOTES.md has the finer rules, such as how a lot chooses among equally good seats.

## What's proved
These hold for both functions and every request. rules.stet has their exact terms.

**A plan is safe to load.**
- `assign` never puts a lot above its rating. The override does so only under that lot's sign-off, and never
  goes hotter than a sign-off names. Each such placement carries the reference, and no other has one.
- No two lots share a slot over overlapping minutes, and every changeover and weight limit is kept.
- Each placement starts once its lot is ready and lasts exactly the dwell, in the slot's free time, in a
  zone that reaches any minimum. It says truly whether it's late.
- Every lot is listed exactly once, as placed or as refused, and nothing else is. Both lists are in order of
  due time.

**A lot gets the right seat,** among those that the placements listed before it have left.
- A signed-off lot stays within its rating if it has a seat there, however late, and otherwise takes one of
  the coolest. The next two rules choose only among those seats.
- A lot takes a seat that's on time, or else the least late.
- A lot passes over its preferred slot only to be less late. If it goes there, it starts as early as it can.

**A refusal is true.** This is the claim `refuses_exactly`, and what `reasons_stay_true` derives from it.
- A lot is refused only if it has no seat in any slot at its turn, so never for the sake of one that's due
  later.
- The reason is `not_ready_in_time` exactly when the lot then had a seat but for its ready time. Only that
  refusal has a `ready_by`, which is the last minute when the lot could have started. A later lot may since
  have taken that time.
- Any other reason is true both at the lot's turn and of the finished plan. If there are slots that suit a
  lot, `no_slot_long_enough` means that one of them really lacks the time.

**A call fails only for a fault in the request.**
- It fails exactly for the faults in ids and sign-offs that this page names. Its error is a fault that the
  request really has, and holds the id at fault.
- It always ends, and never panics, short of running out of memory. Your program may say `must not panic`.

The compiler also checks that the planner is reached only through the two functions.

The proofs don't say that a plan is the best one, since moving earlier lots might seat more, make fewer late,
or keep a signed-off lot within its rating. They take the request's numbers and references as true, and
Unicode's word for which characters are visible.

## What's only tested
- Tests compare whole plans with those of a slow planner that tries every minute, in small random shops. That
  covers how ties are broken, and whether a lot gets `too_heavy` or `no_slot_long_enough` if both are true.
- Other tests plan a shop again with one change. Sign-offs change nothing if `assign` seats all of their
  lots, and a preference changes nothing unless its lot goes in that slot. A plan stays the same if each lot
  prefers the slot that it was given, and a refused lot is seated if it's made ready at its `ready_by`.
- The words of each reason and error are tested, and so is the rule that a sign-off below the rating is the
  last fault to be reported.
- Scripts check that these examples run, that the override can be banned and needs its grant, and that a
  program that forbids panics can be released.
- A script plans 50,000 lots in 2,000 slots, which takes 1 to 2 seconds, but it sets no time limit. The time
  grows with lots times free windows, and with zones times slots and lots. A lot that waits to be ready adds
  a window.

To check all of this, run `stet prove --thorough`, and then `stet test --thorough --scripts`.
