# Notes

## Rules that must always hold
1. A card is never charged more than its hold, as that was last resized, and a gift card never pays more than is on it.
2. Nothing is captured once it has expired, and a single-capture hold is captured only once.
3. A shipment is funded to the cent, or refused with nothing charged. It's refused for lack of money only if the money really isn't there.
4. A write happens whole and once, or else changes nothing and doesn't use its key. That holds even if it's retried, races another or meets a busy service, so goods are never shipped or charged for twice.
5. A refund goes back to the payment methods that funded that line, in no more than the amounts they gave.
6. The fresh hold that an order asks for is exactly what its open goods lack, and it lists exactly the lines and units that lack it. So does a shipment that's refused for lack of money, or that a plan places a hold for.
7. A developer can't see or change another's orders, and has one token at a time.
8. An order's history is only added to, and its clock never goes back. Each shipment and refund has a number of its own.
9. What a write keeps for retries doesn't grow with its order's history.
10. A forecast changes nothing. It's exactly what happens if it's followed by hand, or its plan is carried out, with nothing else changed.
11. Every fresh hold that a plan places is captured in full by that plan.
12. A resize charges nothing, refunds nothing, and changes no other method.
13. Load never changes a request's answer, other than by turning it away.

## Other rules
- The clock, holds and gift cards belong to one order, so two orders can't share a gift card.
- An order's clock starts at the real time, and moves only when it's advanced.
- A method is expired from the very second of its `expires_at`.
- A method is `open` while it can pay, `spent` once it's empty or has had its single capture, and otherwise `expired`. Its `released` is the money that expired or that a single capture gave up.
- A single-capture hold is filled first even if more urgent money then lapses.
- An order's limits stand even where they leave it stuck. Spent and expired holds count toward the 100 methods, so an order may ask for a fresh hold and then refuse it.
- A pretend card approves every hold. Holds may add up to more or less than the order, and any of them can fund any line.
- Gift cards' codes are compared exactly, so `A` and `a` are different cards.
- A line may be free. It then ships with no capture.
- If a shipment names a line twice, the quantities add up. Lines are funded in the order's own order.
- A refund is of money alone, and doesn't reopen the goods. It's allowed after its methods have expired.
- A refund to a gift card can be spent again, until the card expires. If it has expired, it still gets its part, which counts as `released`. A refund to a hold goes to its card, so it doesn't revive the hold or make room to lower it.
- A plan's times and goods are one check, so the earliest shipment with either fault is reported. If it has both, its time is.
- A planned shipment that would be the order's 201st gets `too_many_shipments` even if it lacks money, as it does by hand. A fresh hold that would expire after the year 9999 gets `too_far_ahead`, but only if it's needed, and along with the order's limits.
- A plan whose body is malformed, as with a negative `after_seconds` or a quantity of 0, gets the usual 400. That names the `field`, and has no `position`.
- A body may be up to 4 MiB for a forecast or a plan, 256 KiB for any other route under /orders, and 64 KiB under /developers. Past that it gets 413.
- A forecast's or a plan's wait for its turn begins once its body has arrived. It's only checked in its turn, so one that would have been refused, or is a repeat, may get `busy` instead. That `Retry-After` is always 5 seconds.
- A forecast ignores an `Idempotency-Key`, and doesn't use it up.
- The admin's token can't see another developer's orders, though the admin can issue a token that does.
- A request that's already under way when its token is replaced may still finish.
- Developers are trusted, and have no quota or rate limit.
- Orders are kept for good.
