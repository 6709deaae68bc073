# Reviews

## 2027-01-07, of 3ac6528 (resizing a hold)
**No bug found.**

### What was tried
All of it was against the built server, on Postgres.
- 800 random rehearsals of 50 steps, with many ties, free lines, resizes and plans, against a model written for this review. Every reply and every order matched, and each accepted write, repeated at the end under its key, got its first reply.
- Odd text and numbers, malformed bodies, odd keys and pages, and a plan and a resize in the last seconds of the year 9999.
- Another developer, no token and a wrong token on each route under an order, and a retry across a replaced token.
- 3,200 reads, writes and repeats on four orders from 12 callers at once, 230 racing resizes (200 were accepted), and writes that waited behind the largest plan. None got a 500.
- Killing the server at five points of the largest plan. It was saved whole or not at all, and its retry gave the forecast.
- The longest trail, the longest search among single-capture holds, and eight of the largest plans at once.
- An order and retry keys saved by the build before resizes, and an operator's update, delete and truncate of resizes, which were refused.

### For the owner to decide
These are gaps that README.md or NOTES.md already names. Those that the owner has ruled on, such as an order that's stuck at a limit, aren't repeated.
1. **Should a build from before resizes refuse to start on this database?** Today it starts, as it would in a rollback, and gives wrong answers without warning. On an order of 9000, with a hold lowered from 9000 to 1000, it shows 9000 `available` and a `needs_hold` of 0, and shipping 2000 gets 500. With a hold raised from 1000 to 9000, it declines a shipment of 2000, and once the new build has made that shipment, it gets 500 for the whole order. Nothing was overdrawn. Only README's warning guards against this.
2. **Is `needs_hold` 0 enough of an answer for a single-capture hold?** With 9 units at 1000 and one such hold of 9000, it's 0. Shipping one unit makes it 8000, and a resize can't reopen the hold (the open question in NOTES.md). Only a forecast warns of this beforehand.
3. **Is about 6 seconds "a few" for the largest plan?** README says under a second to forecast, and two or three to carry out. On four cores it took up to 1.5 s and 4.4 to 6.5 s, and up to 13 s with eight at once. Other writes to that order wait for it, and then go through.

## 2027-01-07, of 068369b (a second look at the same code)
**No bug found.**

### What was tried
All of it was against the built server, on Postgres 15, and looks where the review above didn't.
- Cutting the database's connections 1,721 times during 100 random rehearsals, 185 of them just as a commit was answered. Each write was retried under its key. Every final reply and order matched the same rehearsal without cuts.
- Hanging up at five points of the largest plan, and retrying it. It happened once each time.
- A dump and restore of an order with 199 shipments. Its trail, a plan's repeat and a developer's token survived, and the database still refused to delete its refunds.
- The largest plan on databases with six kinds of stale statistics, where it took 4.5 to 6.7 s. A database role with another time zone, date style and isolation level.
- Keys that were aged to a minute either side of a day, eight racing uses of a lapsed key, and a key that's used on two orders.
- 48 racing replacements of a token, which left one that works, and a restart with a new ADMIN_TOKEN.
- Misspelled and doubled fields, a compressed body, other spellings of an id, other HTTP methods, and README's examples as they're written.
- Long plans on orders that already have long trails, and one developer's heavy load beside another's small shipments (4 and 5, below).

### For the owner to decide
These are in addition to the three above.

4. **May a plan that's within the limits get 503 on a slow or busy machine?** Make an order with 201 units at 99 and 99 lines of 201 units at 1. Give it 99 gift cards of 1, and then one of 1,000,000. 55 times, ship one unit of every line and refund 99 on line 1. Then plan 145 more such shipments, each with `after_seconds` 0.
   - Alone, that took 1.9 s to forecast, and 4.6 s to carry out.
   - With the server held to half a core, the forecast got 200, but the plan got 503 five times running, and went through on the sixth.
   - On four cores, with eight such orders at once, four plans got 503 in one run of two.
   - The log says that the transaction was idle for too long, for which the limit is 3 s. Nothing of a refused plan was saved. But on a machine that's slower still, such a plan may never go through, and README doesn't warn of that.
5. **May one developer's plans hold up another's requests?** NOTES.md says that developers are trusted, and have no quota. While one sent 24 of the largest plans at once, another's one-line shipment took up to 20 s, and 10 of the plans got 503 after 30 s, with nothing saved. During eight forecasts of the plan in 4, one of another developer's shipments got 503.
6. **Should a single-capture hold be filled first when that lets enough money lapse to need a fresh hold?** NOTES.md says that it is. An order has lines of 6000 and 5000, a hold of 5000 for a day, a single-capture hold of 5000 for a week, and a gift card of 1000. Forecast line 1 now, and line 2 on day 2. Line 1 takes the single-capture hold and 1000 of the other, whose 4000 then lapses. So line 2 gets 402, or a fresh hold of 4000. Had the day's hold and the gift card paid for line 1, the order would have been funded in full.
