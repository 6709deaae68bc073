# Partial Capture Sandbox

An HTTP service for rehearsing orders that ship in pieces and are paid in several ways. You create an order, give it card holds and gift cards, advance its clock and submit shipments. The service chooses what to capture, returns a line-by-line funding trail, and lists the open goods that need a fresh hold. If you know the shipping dates, it forecasts the whole plan, or carries it out. No real money moves.

## Running it
It needs Postgres 14 or later. `stet build` writes the program to tmp/main, which creates its tables when it starts.

    export ADMIN_TOKEN=$(openssl rand -hex 16)
    DATABASE_URL=postgres://localhost/sandbox tmp/main

It listens on 127.0.0.1:8080, unless HOST or PORT says otherwise. To reach it by a domain name, list that in HOSTS. Several copies can share a database.

A build from before resizes refuses to start on a database that this release has opened, so you can't roll back that far. A copy of one that's already running isn't stopped, and ignores resizes, so it would show the wrong money. Stop those copies before any hold is resized.

## A rehearsal
    api() { curl -s "127.0.0.1:8080$1" -H "Authorization: Bearer $TOKEN" ${2:+--json "$2"}; echo; }
    TOKEN=$ADMIN_TOKEN

    ID=$(api /orders '{"lines": [{"sku": "mug", "unit_price": 1500, "quantity": 2}, {"sku": "lamp", "unit_price": 8000, "quantity": 1}]}' | grep -o '[0-9]*' | head -1)
    api /orders/$ID/holds '{"card": "visa", "amount": 8000, "single_capture": true, "expires_in_seconds": 86400}'
    api /orders/$ID/gift-cards '{"code": "BIRTHDAY", "amount": 3000}'

    # The gift card pays for the mugs, since capturing the hold would release what the lamp needs.
    api /orders/$ID/shipments '{"items": [{"line": 1, "quantity": 2}]}'

    # A day later the hold has expired. `needs_hold` lists the lamp, and shipping it gets 402.
    api /orders/$ID/clock '{"advance_seconds": 86400}'
    api /orders/$ID/shipments '{"items": [{"line": 2, "quantity": 1}]}'

    api /orders/$ID/holds '{"card": "visa", "amount": 8000}'
    api /orders/$ID/shipments '{"items": [{"line": 2, "quantity": 1}]}'

    # A mug's price goes back to the gift card, and the order shows the whole trail.
    api /orders/$ID/refunds '{"line": 1, "amount": 1500}'
    api /orders/$ID

## Routes
Money is in whole cents. An order's lines, methods (its holds and gift cards), shipments and refunds are each numbered from 1. A field marked `?` is optional.

| Route | Body | Reply |
|-|-|-|
| `POST /developers` (admin) | `name` | The developer's `id` and `token`, which is shown once |
| `POST /developers/:id/token` (admin) | | A new `token`, which ends the last. The admin's own is replaced by changing ADMIN_TOKEN |
| `POST /orders` | `lines`, each with `sku`, `unit_price` and `quantity` | The order |
| `GET /orders?after=&limit=` | | A page of your orders' ids and clocks |
| `GET /orders/:id` | | Its clock (`now`), each line's `funding` and `refunds`, its `methods`, and `needs_hold` |
| `POST /orders/:id/holds` | `card` (any name), `amount`, `expires_in_seconds?` (a week), `single_capture?` (false) | The method |
| `POST /orders/:id/gift-cards` | `code`, `amount`, `expires_in_seconds?` (never) | The method |
| `POST /orders/:id/resize` | `method` (a hold's number), `amount` (its new total) | The method |
| `POST /orders/:id/clock` | `advance_seconds` | The order |
| `POST /orders/:id/shipments` | `items`, each with `line` and `quantity` | Its `captures`, each line's `funding`, and the order's `needs_hold` |
| `POST /orders/:id/forecast` | A plan (below) | What would happen. Nothing changes |
| `POST /orders/:id/plans` | The same | The same, once it has all been done |
| `POST /orders/:id/refunds` | `line`, `amount` | What was `returned` to each method |
| `GET /healthz` | | 200 |

To retry a write under /orders safely, send an `Idempotency-Key` header. For a day, a repeat does nothing, and gets the first reply. A different request under a used key gets 409 `key_reused`, and a request that was refused doesn't use up its key.

A refusal has an `error` and changes nothing. These also have a `code`:

| Status | Code |
|-|-|
| 400 | `no_such_line`, `no_such_method`, `too_far_ahead` (after the year 9999), `out_of_order` (a plan's times) |
| 402 | `insufficient_funds`, with the shipment's `unfunded` lines |
| 409 | `not_open` (more than is left to ship), `exceeds_funding` (more than is left to refund), `cannot_resize`, `duplicate_gift_card`, `admin_token_is_a_setting` |
| 409 | `too_many_methods` (100 an order), `too_many_single_capture_holds` (20 open at once), `too_many_shipments` (200), `too_many_refunds` (500), `too_many_resizes` (200) |
| 503 | `busy` (a forecast or a plan that got no turn) |

An order has up to 100 lines, each of up to 10,000 units at up to $1,000,000. A `sku`, `card`, `code` or `name` has 1 to 100 characters, and no NUL. Any other gets 400, with its `field`.

## How the money is chosen
- A shipment reaches for methods in order of expiry, until they cover it. On a tie, single-capture holds come first, then other holds, then gift cards.
- Capturing a single-capture hold releases the rest of it. So those that are reached are filled first, and if that would release money which the open goods need, the service picks the set of them that leaves the least unfunded.
- `needs_hold` gives the money that's usable now to the open lines in order, and lists what it doesn't reach. It counts a single-capture hold in full, as if the rest of the order shipped together.
- A refund goes first to the method that paid for the line last.

## Resizing a hold
    ID=$(api /orders '{"lines": [{"sku": "lamp", "unit_price": 8000, "quantity": 1}]}' | grep -o '[0-9]*' | head -1)
    api /orders/$ID/holds '{"card": "visa", "amount": 5000}'
    api /orders/$ID/resize '{"method": 1, "amount": 8000}'

The hold keeps its number, card, kind and expiry. It can then pay its new amount less what has been captured from it, so an emptied hold that's raised is open again. Money that's taken off isn't `released`, and isn't a lapse. A plan goes by the new amount, and never resizes a hold itself.

The refusals are checked in this order: `too_many_resizes`, `no_such_method`, `cannot_resize`. The last is for a gift card, a hold that has expired, a single-capture hold that has had its capture, or an amount below what has been captured.

## Plans
`needs_hold` knows only today. A forecast says which shipments will lack money, and which fresh holds to place.

    ID=$(api /orders '{"lines": [{"sku": "mug", "unit_price": 1500, "quantity": 2}]}' | grep -o '[0-9]*' | head -1)
    api /orders/$ID/holds '{"card": "visa", "amount": 3000}'

    # The hold lapses on day 7, so the mug that ships on day 10 needs a fresh one.
    PLAN='{"fresh_hold": {"card": "visa"}, "shipments": [
      {"after_seconds": 86400, "items": [{"line": 1, "quantity": 1}]},
      {"after_seconds": 864000, "items": [{"line": 1, "quantity": 1}]}]}'
    api /orders/$ID/forecast "$PLAN"
    api /orders/$ID/plans "$PLAN"

A plan has 1 to 200 `shipments`, each with `items` and `after_seconds`, which counts from the order's clock and can't be less than the one before. It needn't cover all open goods. Its `fresh_hold?` has `card`, `expires_in_seconds?` and `single_capture?`, as for a hold.

Each shipment is played at its time, as it would be by hand. If it would be declined for lack of money, a fresh hold is placed just before it. That's for the price of this shipment and of each later one before the hold's expiry, less the money that's usable then. A single-capture one is for only what this shipment lacks. Carrying out a plan leaves ordinary holds and shipments, and the clock at the last shipment's time.

| In the reply | |
|-|-|
| `shipments` | Each one's usual reply, without `needs_hold` |
| `fresh_holds` | Each one's `method`, `at`, `amount` and `expires_at`, the `shipment` that it precedes, and the `unfunded` that this shipment's 402 would have had |
| `lapses` | The `method`, `at` and `amount` of money that expires after the order's clock and no later than the last shipment. Earliest first, then by number |
| `needs_hold` | The order's, after the last shipment |

If any step would be refused by hand, the whole plan gets that refusal, with the shipment's `position` in the plan, from 1. So with no `fresh_hold`, a short shipment gets 402. All of the times and goods are checked before any money or limit, and each check reports its earliest fault. The largest plan takes under a second to forecast, and about five seconds to carry out.

### Taking turns
**Each copy runs four forecasts or plans at once, and only one for each developer. One that has waited 20 seconds for its turn gets 503, with the code `busy` and a `Retry-After` header.** It has saved nothing and hasn't used its key, so send it again. A repeat waits like any other, and those that are waiting when a copy shuts down get the same 503. Other routes don't take turns, and there's no limit on how many plans a developer may send in all.

The rule is sized for one copy and its database on four cores, where the largest plan takes about five seconds. There:
- However many plans are sent, each is answered or turned away. If one developer sends hundreds at once, some wait longer to join the line, and may get a 503 that has `Retry-After` but no code.
- Up to three developers can send all the plans they like, and another's requests, small plans included, are still answered within 5 seconds. With four or more, another's plan waits behind one from each of them, and may be turned away.

The service itself needs little of that, and a plan that's sent alone goes through on an eighth of a core. Nearly all of its time is the database's. A forecast or a plan has 2 minutes in all, so the database has to save four of the largest at once in under 100 seconds. On one that's slower, or is shared by too many copies, a plan can get 500 though it was saved. Repeat it under its key to find out.

## What's checked
Here, the *usable* money is all that an order's holds and gift cards can pay at its clock's time.

**Proved,** of the functions that decide a shipment, a refund, a resize and `needs_hold`:
- A shipment never takes a hold past its latest amount or overdraws a gift card, captures nothing that has expired, and never captures a single-capture hold that an earlier shipment did.
- It funds each line to the cent and charges for no other. Within the order's limit on shipments, it's accepted exactly when its goods are open and the usable money covers them.
- Leaving single-capture holds aside, it spends holds and gift cards in order of expiry, and empties each before the next. On a tie a hold goes before a gift card, and then the older goes first.
- A refund adds up to what was asked, and no method gets back more for a line than it gave. Within the order's limit on refunds, it's accepted exactly when the line exists and has that much left.
- A refund repays in full the method that paid for the line most recently, before it goes on to the next. A method that paid more than once takes its turn by its latest payment.
- A resize is accepted exactly when the order has had fewer than 200, the method is a hold that hasn't expired or had its single capture, and the amount covers what has been captured from it. The hold can then pay that amount less its captures. Nothing is charged or refunded, and no other method changes.
- The amount in `needs_hold` is the open goods' price less the usable money, or zero if that covers them. It lists exactly the lines that the money doesn't reach, in order, each with what it lacks and the fewest units that are worth that much. The same goes for the `unfunded` of a 402 from the shipments route, for the goods that were asked for.
- None of those functions panics (stops its request with a 500), and nor do the ones that make their replies, unless memory, time or stack runs out. The search among single-capture holds goes a level deeper for each one that's open, and the limit of 20 on those is only tested.

**Proved,** of the function that plays a plan, which both routes use, and which funds each shipment by the function above:
- Every fresh hold is captured in full by its plan, and none is placed unless the plan has a `fresh_hold`. A plan that has one is never refused for lack of money.
- A plan that's accepted adds as many shipments as it lists, within the order's limit. Together they ship just the units that it lists. It refunds nothing, resizes nothing, and leaves the clock at its last shipment's time.

**Proved,** of every route, including any that's added later:
- After any number of holds, gift cards, resizes, advances, shipments, plans and refunds, an order's whole history keeps the rules in src/rules.stet. No more has shipped than was ordered, each line has been charged for just what has shipped, no method is overdrawn or captured late, a single-capture hold has paid for only one shipment, only holds have been resized and only before they expired, and no method has had more back for a line than it gave.
- Each shipment, refund and resize has a new number, the history is only added to, and the clock never goes back.
- An order can be rebuilt exactly as it was at any earlier point, which lets a repeated advance or plan get its first reply without that being stored. That the route asks for the right point is only tested.
- None of the program's own sums overflows, and none of its indexes is out of range. For a method's number, that's **checked on every call**, and a bad one would panic. That making a plan's reply never panics is only tested.

**Where the proofs stop.** They're about the order in memory. They can't see what a SQL statement does, or the status and JSON that a handler sends.
- That each write saves the same rows that it added in memory, and that its lock keeps other requests out, is only tested.
- So the history's rules are also **checked on every load**, and an order that breaks one gets 500. That check is proved to pass exactly the histories that keep them.
- The compiler checks that only src/ledger.stet and the admin's two routes write to the database, that a forecast only reads, that the resize route makes no other kind of write, and that no handler locks more than once.

**Checked by the database at each commit:** the limits on captures and refunds above, that each shipped line is fully funded, that no more ships than was ordered, that a clock never goes back, that no capture is backdated or ahead of the clock, that only a hold which hasn't expired or had its single capture is resized, and that no line, method, resize, shipment, capture or refund is edited or deleted.

**Only tested:**
- Which single-capture holds are chosen, and that they're filled first. src/model.tests compares every trail of long random rehearsals with a model that tries every set.
- That a forecast is just what happens by hand, and what its plan then does. src/main.tests follows random forecasts by hand, and src/model.tests plays plans too.
- Which plans are refused, and at which position. That each of a plan's shipments is made at its own time. That a fresh hold is placed only when it's needed, and is as large as it should be. A plan's `fresh_holds` and `lapses`, and its `unfunded`, whether in a fresh hold or in a 402.
- That each handler passes on what was asked, saves it and sends the answer. The fields of a reply, other than `needs_hold` and a shipment's `unfunded`.
- Loading and saving, orders that were saved before resizes existed, an order's limits on methods, shipments and refunds, that a refusal saves nothing, and that a plan is saved whole or not at all.
- Retries of each write under /orders and how much is kept for them, crashes, and races between requests and between copies.
- Taking turns, and that a plan which is turned away changes nothing. src/main.tests has crowds on a simulated clock, and slow/busy.py has real ones. test/small_machine.py sends the heaviest requests to a server that has part of a core.
- That a build which lacks a table or a column won't start, and that a NUL is refused by its field.
- That developers are kept apart, that a replaced token stops working, and that no reply depends on what has happened to another's order. Orders' ids come from one counter, so they do show how many orders others have made.
