# ovenslots

A Stet package that assigns part lots to oven slots by temperature zone and duration. Give it a shift's
zones, slots and lots. It returns a placement for each lot that it seats, and a reason for each other one.

Add it to your program with `stet add PATH/TO/THIS/FOLDER shop/ovenslots`. It needs no grants.

```stet
import shop/ovenslots { Lot, Request, Slot, Window, Zone }

fn main() {
  shift = Window { start: 0, end: 480 }
  request = Request {
    zones: [Zone { id: "high", setpoint: 180 }],
    slots: [Slot { id: "H1", zone: "high", free: [shift], weight_limit: 50_000 }],
    lots: [
      Lot { id: "brackets", rating: 200, dwell: 90, weight: 12_000, due: 120 },
      Lot { id: "spars", rating: 170, dwell: 150, weight: 30_000, due: 400 },
    ],
  }

  plan = ovenslots.assign(request)
  for each in plan.placements { Console.print("{each.lot}: {each.slot}, {each.start} to {each.end}") }
  for each in plan.refusals { Console.print("{each.lot}: {each.reason}") }
}
```

    brackets: H1, 0 to 90
    spars: no zone cool enough

demo/main.stet is a longer example. Build it with `stet build demo/main.stet -o tmp/demo`.

## Requests and plans
- Times are whole minutes from any origin, weights are grams, and temperatures are whole degrees on any
  one scale. A window or a placement doesn't include its `end`. A slot's windows may touch or overlap.
- A dwell is at least 1, a weight isn't negative, and a window doesn't end before it starts. Building a
  value that breaks one of these panics, so pass outside data through `Dwell.of` and `Grams.of`, and
  compare a window's ends first.
- A lot goes in a zone no hotter than its `rating`. **Set `min_temperature` too if it needs a certain
  heat,** since otherwise no zone is too cold.
- A slot holds one lot at a time, and its weight limit is on all the lots that one plan puts in it.
- Lots are seated earliest due first, and none is moved afterward, so another arrangement might seat
  more. One that can't finish by its due time is still seated, and its placement says `is_late`.
- A repeated or unknown id fails the whole call with a `RequestError`.

| Reason | Meaning |
|-|-|
| `no_zone_hot_enough` | No zone reaches the lot's minimum temperature. |
| `no_zone_cool_enough` | Some do, but each is hotter than the lot may go. |
| `too_heavy` | The zones that suit it have slots, but none of those has enough weight left. |
| `no_slot_long_enough` | No slot that suits it and can take its weight has its dwell left in one stretch. |

## Curing above a rating
`assign_above_rating` is the only way to seat a lot in a zone hotter than its rating. Each sign-off names
a lot, the engineer's reference, and the hottest setpoint that they allow. In the example, write:

```stet
  sign_off = ovenslots.SignOff { lot: "spars", reference: "ENG-2041", up_to: 180 }
  plan = ovenslots.assign_above_rating(request, [sign_off])
```

The spars are then seated, and their placement's `sign_off` is `"ENG-2041"`. A signed-off lot still takes
a seat within its rating if there is one, and otherwise the coolest that has room. A blank reference,
which is one with no visible character, or a second sign-off for a lot fails the call. The package can't
tell whether a reference is genuine.

The function is marked as an opt-out, so `stet needs` reports a program that calls it. A program can ban
it in its package.stet, by name as here, or with `nobody may use other opt-outs`:

    limits
      nobody may use shop/ovenslots.assign_above_rating

It's also `restricted`. Another package, or a restricted folder, can call it only if the program writes
`may use ovenslots.assign_above_rating` below that one's entry.

## What's proved
These hold for both entry points and every request. rules.stet has their exact terms.
- `assign` never puts a lot in a zone hotter than its rating. `assign_above_rating` does so only under a
  sign-off for that lot and that heat. Each such placement carries the reference, and no other has one.
- A signed-off lot stays within its rating if it has a seat there, however late, and otherwise takes the
  coolest that it can. A seat is a slot that's hot enough, and still has the lot's weight and dwell after
  the placements that are listed before it.
- No two lots share a slot over overlapping minutes.
- Each placement lasts exactly the lot's dwell, in minutes when its slot is free, in a zone that's hot
  enough, and says whether it's late.
- The lots in a slot never weigh more in total than its limit.
- Every lot is listed exactly once, as placed or as refused, and nothing else is listed.
- Placements are listed earliest due first, and so are refusals.
- Each reason is true of the finished plan, so no lot is refused while that plan has room for it. If there
  are slots that suit a lot, `no_slot_long_enough` means that one of them really lacks the time.
- No lot is refused for the sake of one that's due later: its reason is true even without those.
- A call fails exactly when an id is repeated or unknown, a lot has two sign-offs, or a reference is blank.
  Its error is a fault that the request really has, and holds the id at fault.
- A call always ends, and never panics, short of running out of memory.

The compiler also checks that every way to the planner goes through one of the two entry points.

The proofs stop at one call's plan. They don't say that it's the best one: moving earlier lots might seat
more, or keep a signed-off lot within its rating. They take the request's numbers and references as true,
and they take Unicode's word for which characters are visible.

## What's checked at run time
- The limits on a dwell, a weight and a window, where your code builds one and the compiler can't prove them.

## What's only tested
- The order of lots that are due at the same minute, and which seat each lot gets among those that the
  rules above allow, such as one that's on time. Tests compare these with a planner that tries every
  minute, in small shops with generated origins and units.
- That sign-offs change nothing if `assign` seats all of their lots.
- Which of the last two reasons a lot gets if both are true.
- The words of each reason and each error. Which error a request with several faults gets isn't promised.
- That the override is marked: an importing program can ban it, by name or as an opt-out, a restricted
  folder needs a grant for it, and the planner behind it can't be imported.
- That 50,000 lots can be planned in 2,000 slots. That takes about 1.5 seconds, and the time grows with
  lots times free windows, and with zones times slots and lots. The test prints the time, and sets no
  limit on it.
