# Notes

## Open questions
- **How much may one developer store?** There's no quota or rate limit, and orders are kept for good, so any developer can fill the disk. Short requests can add a hundred rows each, and a shipment's reply, of up to about 80 KB, is kept for a day if it has a key. If developers aren't trusted, they need a quota, or orders need a lifetime.
- **Should a single-capture hold be filled while more urgent money lapses?** Take a hold of 99 that expires tomorrow, a single-capture hold of 100 that lasts a month, and a gift card of 6 that never expires. Shipping 100 captures the single-capture hold, and the 99 lapses unless more ships today. The other way is to pay 99 + 1 and keep that hold, which does better if the rest ships later and together.
- **Are an order's limits high enough?** The spec has none. Spent and expired holds count toward the 100 methods, so at that limit an order may ask for a fresh hold and then refuse it. After 200 shipments its open goods can't ship, and after 500 refunds the rest can't be refunded.
- **May a developer learn how many orders others have made?** Ids come from one counter. Random ones would hide that, but change every order's address.
- **Do gift cards expire?** "Expiring card holds and gift cards" can be read either way, so a gift card may be given an expiry, and has none by default.
- **Should a gift card be spent before a card is charged?** Shops often do that. Here the money that expires first is reached for first, so that less of it lapses.
- **Whose is the clock?** Each order has its own, along with its own holds and gift cards, so that one rehearsal can't disturb another. A gift card therefore can't be shared by two orders.

## Rules that must always hold
1. A card is never charged more than its hold, and a gift card never pays more than is on it.
2. Nothing is captured once it has expired, and a single-capture hold is captured only once.
3. A shipment is funded to the cent, or refused with nothing charged. It's refused for lack of money only if the money really isn't there.
4. Goods are never shipped or charged for twice, even if a request is retried or races another.
5. A refund goes back to the payment methods that funded that line, in no more than the amounts they gave.
6. The fresh hold that an order asks for is exactly what its open goods lack, and it lists exactly the lines and units that lack it. So does a shipment that's refused for lack of money.
7. A developer can't see or change another's orders, and has one token at a time.
8. An order's history is only added to, and its clock never goes back. Each shipment and refund has a number of its own.
9. What a write keeps for retries doesn't grow with its order's history.

## Other rules
- An order's clock starts at the real time, and moves only when it's advanced.
- A method is expired from the very second of its `expires_at`.
- A pretend card approves every hold. Holds may add up to more or less than the order, and any of them can fund any line.
- Gift cards' codes are compared exactly, so `A` and `a` are different cards.
- A line may be free. It then ships with no capture.
- If a shipment names a line twice, the quantities add up. Lines are funded in the order's own order.
- A refund is of money alone, and doesn't reopen the goods. It's allowed after its methods have expired.
- A refund to a gift card can be spent again, until the card expires. If it has expired, it still gets its part, which counts as `released`. A refund to a hold goes to its card, and doesn't revive the hold.
- A method is `open` while it can pay, `spent` once it's empty or has had its single capture, and otherwise `expired`. Its `released` is the money that expired or that a single capture gave up.
- The admin's token also works as a developer's, with orders of its own. It can't see anyone else's, though the admin can issue a token that does.
- A request that's already under way when its token is replaced may still finish.
- Orders are kept for good, and a developer may have any number. The database refuses even an operator's edit of a history.
- If rows that were added by hand break a rule, that order gets 500, and can't be shown or changed.
