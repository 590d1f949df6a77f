# ovenslots

A Stet package that assigns part lots to oven slots by temperature zone and duration. Give it a shift's
zones, slots and lots. It returns a placement for each lot that it seats, and a reason for each other one.

Add it to your program with `stet add PATH/TO/THIS/FOLDER shop/ovenslots`. It needs no grants.

```stet
import shop/ovenslots { Lot, Request, Slot, Window, Zone }

fn main() {
  shift = Window { start: 0, end: 480 }
  request = Request {
    zones: [Zone { id: "high", setpoint: 180 }],
    slots: [Slot { id: "H1", zone: "high", free: [shift], weight_limit: 50_000 }],
    lots: [
      Lot { id: "brackets", rating: 200, dwell: 90, weight: 12_000, due: 120 },
      Lot { id: "spars", rating: 170, dwell: 150, weight: 30_000, due: 400 },
    ],
  }

  plan = ovenslots.assign(request)
  for each in plan.placements { Console.print("{each.lot}: {each.slot}, {each.start} to {each.end}") }
  for each in plan.refusals { Console.print("{each.lot}: {each.reason}") }
}
```

    brackets: H1, 0 to 90
    spars: no zone cool enough

demo/main.stet is a longer example. Build it with `stet build demo/main.stet -o tmp/demo`.

## Requests and plans
- Times are whole minutes from any origin, weights are grams, and temperatures are whole degrees on any
  one scale. A window or a placement doesn't include its `end`. A slot's windows may touch or overlap.
- A dwell is at least 1, a weight or a changeover isn't negative, and a window doesn't end before it
  starts. Building a value that breaks one of these panics, so pass outside data through `Dwell.of`,
  `Grams.of` and `Changeover.of`, and compare a window's ends first.
- A lot goes in a zone no hotter than its `rating`. **Set `min_temperature` too if it needs a certain
  heat,** since otherwise no zone is too cold.
- A slot holds one lot at a time. Unless it's reloaded, its weight limit is on all the lots that one plan
  puts in it.
- Lots are seated earliest due first, and none is moved afterward, so another arrangement might seat
  more. One that can't finish by its due time is still seated, and its placement says `is_late`.
- A repeated or unknown id fails the whole call with a `RequestError`.

| Reason | Meaning |
|-|-|
| `no_zone_hot_enough` | No zone reaches the lot's minimum temperature. |
| `no_zone_cool_enough` | Some do, but each is hotter than the lot may go. |
| `too_heavy` | The zones that suit it have slots, but none of those has enough weight left. |
| `no_slot_long_enough` | No slot that suits it and can take its weight has its dwell left in one stretch. |
| `not_ready_in_time` | It would have been seated but for its ready time. The others ignore that time. |

## Reloading slots, and lots that aren't ready yet
Give a slot a `changeover` if it's emptied and loaded again during the shift, and give a lot the minute
when it's `ready` if it hasn't reached the ovens yet. In the example, write:

```stet
    slots: [Slot { id: "H1", zone: "high", free: [shift], weight_limit: 50_000, changeover: 15 }],
    lots: [
      Lot { id: "ribs", rating: 200, dwell: 90, weight: 40_000, due: 240, ready: 120 },
      Lot { id: "clips", rating: 200, dwell: 100, weight: 40_000, due: 400 },
      Lot { id: "doors", rating: 200, dwell: 90, weight: 20_000, due: 480, ready: 420 },
    ],
```

    ribs: H1, 120 to 210
    clips: H1, 0 to 100
    doors: not ready in time

- A slot that gives a changeover, even zero, is reloaded. Its weight limit applies to each lot alone, and
  at least the changeover passes between any two of its lots.
- Changeover minutes needn't be free ones, and none are needed before the first lot or after the last.
  They're no part of a placement, and don't make the finished lot late.
- A lot never starts before it's ready, and a lot that's seated later may take the time ahead of it, as the
  clips do. One that's ready after it's due is seated if it can be, and marked late.
- A `not_ready_in_time` refusal has a `ready_by`, which is the latest ready time that would have got the
  lot a seat: 390 for the doors. For any other refusal it's none. It's worked out at the lot's turn, so
  hurrying the lot may take a seat from one whose turn comes later.

## Keeping a lot at the slot where it's waiting
Planning a shift again, say for a rush lot, can send the other lots to different slots. If a lot is already
waiting at one, give that slot's id as its `preferred_slot`. In the first example, write:

```stet
    slots: [
      Slot { id: "H1", zone: "high", free: [shift], weight_limit: 50_000 },
      Slot { id: "H2", zone: "high", free: [shift], weight_limit: 50_000 },
    ],
    lots: [
      Lot { id: "hinges", rating: 200, dwell: 45, weight: 2_000, due: 60 },
      Lot { id: "ducts", rating: 200, dwell: 90, weight: 9_000, due: 150, preferred_slot: "H1" },
      Lot { id: "vanes", rating: 200, dwell: 60, weight: 7_000, due: 180, preferred_slot: "H1" },
    ],
```

    hinges: H1, 0 to 45
    ducts: H1, 45 to 135
    vanes: H2, 0 to 60

- If a lot can go in its preferred slot at its turn, it goes there as early as it can, unless another slot
  would make it less late. Seats that finish on time count as equally late. So the ducts wait for H1, and
  the vanes, which would be late there, don't.
- If it doesn't go there, it's seated or refused just as if it had named no slot.
- A preference reserves nothing, so a lot whose turn comes earlier may take the place, as the hinges do.
  Several lots may prefer one slot.
- A lot keeps to its preference whatever that costs the lots after it. One of them may then be late, be
  refused, or go above its rating under its sign-off.
- A preferred slot that isn't in the request fails the call with `unknown_slot`, which holds the id as it
  was given. To take a slot out of use, keep it in the request with no free time.

## Curing above a rating
`assign_above_rating` is the only way to seat a lot in a zone hotter than its rating. Each sign-off names
a lot, the engineer's reference, and the hottest setpoint that they allow. In the example, write:

```stet
  sign_off = ovenslots.SignOff { lot: "spars", reference: "ENG-2041", up_to: 180 }
  plan = ovenslots.assign_above_rating(request, [sign_off])
```

The spars are then seated, and their placement's `sign_off` is `"ENG-2041"`.

**Send the whole shift again with the sign-offs, and use the new plan in place of the old one,** since other
lots may move. Don't send only the lots that `assign` refused. One call can't know of another, so it would
take the slots as empty, and could double-book one: two lots in it at once, or more weight than its limit.

A signed-off lot still takes a seat within its rating if there is one, and otherwise the coolest that has
room. It keeps to its ready time and to changeovers, and its `ready_by` counts the hotter seats too. A blank
reference, which is one with no visible character, or a second sign-off for a lot fails the call. The
package can't tell whether a reference is genuine.

A sign-off whose `up_to` is below its lot's rating fails the call with `sign_off_below_rating`, since one of
the two numbers is a mistake. It does so even if the lot would have been refused, or seated cool enough. One
that's exactly at the rating is accepted, and changes nothing.

A lot's own preference never adds heat above its rating: it gets a preferred slot that's above its rating
only if it has no cooler seat, however late. But another lot's preference may take its last cooler seat.

The function is marked as an opt-out, so `stet needs` reports a program that calls it. A program can ban
it in its package.stet, by name as here, or with `nobody may use other opt-outs`:

    limits
      nobody may use shop/ovenslots.assign_above_rating

It's also `restricted`. Another package, or a restricted folder, can call it only if the program writes
`may use ovenslots.assign_above_rating` below that one's entry.

## What's proved
These hold for both entry points and every request. rules.stet has their exact terms.

**A plan is safe to load.**
- `assign` never puts a lot in a zone hotter than its rating. `assign_above_rating` does so only under a
  sign-off for that lot and that heat. Each such placement carries the reference, and no other has one.
- No lot that has a sign-off is ever in a zone hotter than that sign-off names.
- No two lots share a slot over overlapping minutes, and any two in a reloaded slot are at least its
  changeover apart.
- No lot starts before it's ready. Each placement lasts exactly the lot's dwell, in minutes when its slot
  is free, in a zone that reaches any minimum that the lot gives. It says truly whether it's late.
- No lot outweighs a reloaded slot's limit, and the lots in any other slot never outweigh it in total.
- Every lot is listed exactly once, as placed or as refused, and nothing else is listed.
- Placements are listed earliest due first, and so are refusals.

**A lot gets the right seat.** A seat is a time when a lot is ready and a slot can take it for its whole
dwell, by the rules above. A lot chooses among the seats that are left by the placements listed before it.
- A signed-off lot stays within its rating if it has a seat there, however late, and otherwise takes one of
  the coolest. The next two rules choose only among those seats.
- A lot takes a seat that's on time, or else the least late, whatever it prefers.
- A lot passes over a seat in its preferred slot only to be less late. If it goes in that slot, it starts as
  early as it can there.

**A refusal is true.** The lots ahead of a lot are those that are due earlier, or are due at the same minute
and come earlier in the request.
- A lot is refused only if the lots ahead of it left it no seat in any slot, whichever one it prefers. So
  it's never refused for the sake of one that's due later.
- The reason is `not_ready_in_time` exactly when they left it a seat but for its ready time. Only that
  refusal has a `ready_by`, which is the last minute when the lot could have started. A later lot may
  since have taken that time.
- Any other reason is true both at the lot's turn and of the finished plan. If there are slots that suit a
  lot, `no_slot_long_enough` means that one of them really lacks the time.

**A call fails only for a fault in the request.**
- It fails exactly when an id is repeated or unknown, a lot has two sign-offs, a reference is blank, or a
  sign-off is below its lot's rating. Its error is a fault that the request really has, and holds the id at
  fault.
- It always ends, and never panics, short of running out of memory. Your program may say `must not panic`,
  and its release then proves that again for itself.

The compiler also checks that every way to the planner goes through one of the two entry points.

The proofs have three limits:
- They don't say that a plan is the best one. Moving earlier lots, or ignoring their preferences, might seat
  more lots, make fewer late, or keep a signed-off lot within its rating.
- They stop at one call's plan. Take the lots of earlier plans out of the slots' free time, **with their
  changeovers,** and out of the weight limits of the slots that aren't reloaded.
- They take the request's numbers and references as true, and Unicode's word for which characters are
  visible.

## What's checked at run time
- The limits on a dwell, a weight, a changeover and a window, where your code builds one and the compiler
  can't prove them.

## What's only tested
- The listing of lots that are due at the same minute, and which seat each lot gets among those that the
  rules above allow, such as the hottest. Tests compare these with a planner that tries every minute, in
  small shops with generated origins and units.
- That a lot's preference changes nothing in the plan unless the lot goes in that slot, and that a plan
  stays the same if each lot prefers the slot that it was given.
- That sign-offs change nothing if `assign` seats all of their lots.
- That calling again seats a refused lot just as its refusal says: with no ready time or at its `ready_by`
  if it wasn't ready in time, and not a minute later.
- Whether a lot gets `too_heavy` or `no_slot_long_enough` if both are true.
- The words of each reason and each error. Which error a request with several faults gets isn't promised,
  except that a sign-off below the rating is reported last.
- That the override is marked: an importing program can ban it, by name or as an opt-out, a restricted
  folder needs a grant for it, and the planner behind it can't be imported.
- That a program that says `must not panic` is released with either entry point, and that it can add a
  package that imports this one.
- That 50,000 lots can be planned in 2,000 slots. That takes about 1 second, or 1.5 with changeovers and
  ready times, whether or not lots prefer slots. The time grows with lots times free windows, where each
  lot that waits to be ready adds a window, and with zones times slots and lots. The test prints the time,
  and sets no limit on it.
