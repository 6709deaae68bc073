# Notes

## Open questions
- **Do gift cards expire?** "Expiring card holds and gift cards" can be read either way, so a gift card may be given an expiry, and has none by default.
- **Should a gift card be spent before a card is charged?** Shops often do that. Here the money that expires first goes first, since that leaves the most goods funded.
- **Whose is the clock?** Each order has its own, along with its own holds and gift cards, so that one rehearsal can't disturb another. A gift card therefore can't be shared by two orders.

## Rules that must always hold
1. A card is never charged more than its hold, and a gift card never pays more than is on it.
2. Nothing is captured once it has expired, and a single-capture hold is captured only once.
3. A shipment is funded to the cent, or refused with nothing charged. It's refused for lack of money only if the money really isn't there.
4. Goods are never shipped or charged for twice, even if a request is retried or races another.
5. A refund goes back to the payment methods that funded that line, in no more than the amounts they gave.
6. The fresh hold that an order asks for is exactly what its open goods lack.
7. A developer can't see or change another's orders.
