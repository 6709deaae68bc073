# Reviews

## 2027-01-07, of 3ac6528 (resizing a hold)
**No bug found.**

### What was tried
All of it was against the built server, on Postgres.
- 800 random rehearsals of 50 steps, with many ties, free lines, resizes and plans, against a model written for this review. Every reply and every order matched, and each accepted write, repeated at the end under its key, got its first reply.
- Odd text and numbers, malformed bodies, odd keys and pages, and a plan and a resize in the last seconds of the year 9999.
- Another developer, no token and a wrong token on each route under an order, and a retry across a replaced token.
- 3,200 reads, writes and repeats on four orders from 12 callers at once, 230 racing resizes (200 were accepted), and writes that waited behind the largest plan. None got a 500.
- Killing the server at five points of the largest plan. It was saved whole or not at all, and its retry gave the forecast.
- The longest trail, the longest search among single-capture holds, and eight of the largest plans at once.
- An order and retry keys saved by the build before resizes, and an operator's update, delete and truncate of resizes, which were refused.

### For the owner to decide
These are gaps that README.md or NOTES.md already names. Those that the owner has ruled on, such as an order that's stuck at a limit, aren't repeated.
1. **Should a build from before resizes refuse to start on this database?** Today it starts, as it would in a rollback, and gives wrong answers without warning. On an order of 9000, with a hold lowered from 9000 to 1000, it shows 9000 `available` and a `needs_hold` of 0, and shipping 2000 gets 500. With a hold raised from 1000 to 9000, it declines a shipment of 2000, and once the new build has made that shipment, it gets 500 for the whole order. Nothing was overdrawn. Only README's warning guards against this.
2. **Is `needs_hold` 0 enough of an answer for a single-capture hold?** With 9 units at 1000 and one such hold of 9000, it's 0. Shipping one unit makes it 8000, and a resize can't reopen the hold (the open question in NOTES.md). Only a forecast warns of this beforehand.
3. **Is about 6 seconds "a few" for the largest plan?** README says under a second to forecast, and two or three to carry out. On four cores it took up to 1.5 s and 4.4 to 6.5 s, and up to 13 s with eight at once. Other writes to that order wait for it, and then go through.
