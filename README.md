# Partial Capture Sandbox

This is an HTTP service in which developers rehearse orders that ship in pieces and are paid in several ways. No real money moves.

You create an order, and give it gift cards and *holds*, which reserve money on a pretend card until they expire. Then you advance the order's clock and submit shipments. The service chooses which money to *capture*, meaning actually charge. It returns a line-by-line funding trail, and lists the open goods that need a fresh hold. If you know the shipping dates, it can forecast the whole plan, or carry it out.

## A first rehearsal
You need `stet`, Postgres 14 or later, `curl` 7.82 or later and `openssl`. Run all of this page's commands in one shell, at the top of the project.

First build the server, and start it in the background. `with-database` creates a development database and runs it for as long as the server runs. The admin's token also works as a developer's, so it's the only one that you need.

```sh
stet build
export ADMIN_TOKEN=$(openssl rand -hex 16)
kit/bin/with-database tmp/main > server.log 2>&1 &
curl -sf --retry 60 --retry-delay 1 --retry-all-errors -o /dev/null 127.0.0.1:8080/healthz

api() { curl -s "127.0.0.1:8080$1" -H "Authorization: Bearer $ADMIN_TOKEN" ${2:+--json} ${2:+"$2"}; echo; }
new_order() { api /orders "$1" | grep -o '[0-9][0-9]*' | head -1; }
```

Order two mugs and a lamp, and pay with a gift card and a hold that lasts a day. Money is in whole cents. Ship the mugs, and then let that day pass.

```sh
ID=$(new_order '{"lines": [{"sku": "mug", "unit_price": 1500, "quantity": 2}, {"sku": "lamp", "unit_price": 8000, "quantity": 1}]}')
api /orders/$ID/gift-cards '{"code": "BIRTHDAY", "amount": 1000}'
api /orders/$ID/holds '{"card": "visa", "amount": 10000, "expires_in_seconds": 86400}'
api /orders/$ID/shipments '{"items": [{"line": 1, "quantity": 2}]}'
api /orders/$ID/clock '{"advance_seconds": 86400}'
```

The hold paid for the mugs, and the rest of it has now expired. Only the gift card is left, so the last reply ends by saying what the lamp lacks:

```json
"needs_hold": {"amount": 7000, "lines": [{"line": 2, "sku": "lamp", "quantity": 1, "amount": 7000}]}
```

Shipping the lamp now would get 402, so place that hold first.

```sh
api /orders/$ID/holds '{"card": "visa", "amount": 7000}'
api /orders/$ID/shipments '{"items": [{"line": 2, "quantity": 1}]}'
```

The reply is the shipment's funding trail, though yours will have another time. The gift card is method 1, and the fresh hold is method 3.

```json
{"shipment": 2, "at": "2027-01-08T09:00:00.000Z", "amount": 8000,
 "captures": [{"method": 1, "amount": 1000, "released": 0}, {"method": 3, "amount": 7000, "released": 0}],
 "lines": [{"line": 2, "quantity": 1, "amount": 8000,
            "funding": [{"method": 3, "amount": 7000}, {"method": 1, "amount": 1000}]}],
 "needs_hold": {"amount": 0, "lines": []}}
```

A refund goes back along that trail, and the order shows its whole history.

```sh
api /orders/$ID/refunds '{"line": 2, "amount": 1500}'
api /orders/$ID
```

The examples below use the same server. When you've finished, `kill $!` stops it.

## Routes
An order's lines, methods (its holds and gift cards), shipments and refunds are each numbered from 1. A field marked `?` is optional.

| Route | Body | Reply |
|-|-|-|
| `POST /developers` (admin) | `name` | The developer's `id` and `token`, which is shown once |
| `POST /developers/:id/token` (admin) | | A new `token`, which ends the last. The admin's own is replaced by changing ADMIN_TOKEN |
| `POST /orders` | `lines`, each with `sku`, `unit_price` and `quantity` | The order |
| `GET /orders?after=&limit=` | | A page of your orders' ids and clocks |
| `GET /orders/:id` | | Its clock (`now`), each line's `funding` and `refunds`, its `methods`, and `needs_hold` |
| `POST /orders/:id/holds` | `card` (any name), `amount`, `expires_in_seconds?` (a week), `single_capture?` (false) | The method |
| `POST /orders/:id/gift-cards` | `code`, `amount`, `expires_in_seconds?` (never) | The method |
| `POST /orders/:id/resize` | `method` (a hold's number), `amount` (its new total) | The method |
| `POST /orders/:id/clock` | `advance_seconds` | The order |
| `POST /orders/:id/shipments` | `items`, each with `line` and `quantity` | Its `captures`, each line's `funding`, and the order's `needs_hold` |
| `POST /orders/:id/forecast` | A plan (below) | What would happen. Nothing changes |
| `POST /orders/:id/plans` | The same | The same, once it has all been done |
| `POST /orders/:id/refunds` | `line`, `amount` | What was `returned` to each method |
| `GET /healthz` | | 200 |

To retry a write under /orders safely, send an `Idempotency-Key` header. For a day, a repeat does nothing, and gets the first reply. A different request under a used key gets 409 `key_reused`, and a request that was refused doesn't use up its key.

A refusal has an `error` and changes nothing. These also have a `code`:

| Status | Code |
|-|-|
| 400 | `no_such_line`, `no_such_method`, `too_far_ahead` (after the year 9999), `out_of_order` (a plan's times) |
| 402 | `insufficient_funds`, with the shipment's `unfunded` lines |
| 409 | `not_open` (more than is left to ship), `exceeds_funding` (more than is left to refund), `cannot_resize`, `duplicate_gift_card`, `admin_token_is_a_setting` |
| 409 | `too_many_methods` (100 an order), `too_many_single_capture_holds` (20 open at once), `too_many_shipments` (200), `too_many_refunds` (500), `too_many_resizes` (200) |
| 503 | `busy` (a forecast or a plan that got no turn) |

An order has up to 100 lines, each of up to 10,000 units at up to $1,000,000. A `sku`, `card`, `code` or `name` has 1 to 100 characters, and no NUL. Any other gets 400, with its `field`.

## How the money is chosen
- A shipment reaches for methods in order of expiry, until they cover it, so a gift card that never expires comes last. On a tie, single-capture holds come first, then other holds, then gift cards.
- Capturing a single-capture hold releases the rest of it. So those that are reached are filled first, and if that would release money which the open goods need, the service picks the set of them that leaves the least unfunded.
- `needs_hold` gives the money that's usable now to the open lines in order, and lists what it doesn't reach. It counts a single-capture hold in full, as if the rest of the order shipped together.
- A refund goes first to the method that paid for the line last.

## Resizing a hold
A resize gives a hold a new total.

```sh
ID=$(new_order '{"lines": [{"sku": "lamp", "unit_price": 8000, "quantity": 1}]}')
api /orders/$ID/holds '{"card": "visa", "amount": 5000}'
api /orders/$ID/resize '{"method": 1, "amount": 8000}'
```

The hold keeps its number, card, kind and expiry. It can then pay its new amount less what has been captured from it, so an emptied hold that's raised is open again. Money that's taken off isn't `released`, and isn't a lapse. A plan goes by the new amount, and never resizes a hold itself.

The refusals are checked in this order: `too_many_resizes`, `no_such_method`, `cannot_resize`. The last is for a gift card, a hold that has expired, a single-capture hold that has had its capture, or an amount below what has been captured.

## Plans
`needs_hold` knows only today. A forecast says which shipments will lack money, and which fresh holds to place.

```sh
ID=$(new_order '{"lines": [{"sku": "mug", "unit_price": 1500, "quantity": 2}]}')
api /orders/$ID/holds '{"card": "visa", "amount": 3000}'

# The hold lapses on day 7, so the mug that ships on day 10 needs a fresh one.
PLAN='{"fresh_hold": {"card": "visa"}, "shipments": [
  {"after_seconds": 86400, "items": [{"line": 1, "quantity": 1}]},
  {"after_seconds": 864000, "items": [{"line": 1, "quantity": 1}]}]}'
api /orders/$ID/forecast "$PLAN"
api /orders/$ID/plans "$PLAN"
```

A plan has 1 to 200 `shipments`, each with `items` and `after_seconds`, which counts from the order's clock and can't be less than the one before. It needn't cover all open goods. Its `fresh_hold?` has `card`, `expires_in_seconds?` and `single_capture?`, as for a hold.

Each shipment is played at its time, as it would be by hand. If it would be declined for lack of money, a fresh hold is placed just before it. That's for the price of this shipment and of each later one before the hold's expiry, less the money that's usable then. A single-capture one is for only what this shipment lacks. Carrying out a plan leaves ordinary holds and shipments, and the clock at the last shipment's time.

| In the reply | |
|-|-|
| `shipments` | Each one's usual reply, without `needs_hold` |
| `fresh_holds` | Each one's `method`, `at`, `amount` and `expires_at`, the `shipment` that it precedes, and the `unfunded` that this shipment's 402 would have had |
| `lapses` | The `method`, `at` and `amount` of money that expires after the order's clock and no later than the last shipment. Earliest first, then by number |
| `needs_hold` | The order's, after the last shipment |

If any step would be refused by hand, the whole plan gets that refusal, with the shipment's `position` in the plan, from 1. So with no `fresh_hold`, a short shipment gets 402. All of the times and goods are checked before any money or limit, and each check reports its earliest fault. The largest plan takes under a second to forecast, and about five seconds to carry out.

Forecasts and plans take turns, and one that has waited 20 seconds gets 503, with the code `busy` and a `Retry-After` header. It has saved nothing and hasn't used its key, so send it again.

## What's checked
`stet prove` checks the proofs, and `stet test --scripts` runs the tests. *Usable* money is all that an order's methods can pay at its clock's time.

### Proved
- Whatever the route, an order's history is only added to, and keeps the rules in src/rules.stet. No method is overdrawn or captured late, and a single-capture hold pays for only one shipment. Each line is charged for just what has shipped, which is never more than was ordered. No method gets back more for a line than it gave.
- Within the order's limits, a shipment is accepted exactly when its goods are open and the usable money covers them. Single-capture holds aside, it spends money in the order given above.
- Within those limits, a refund is accepted exactly when its line has that much left, and it first repays the method that paid last. A resize is accepted exactly as described above, and changes only its own hold.
- `needs_hold` lists exactly what the open goods lack, and the 402 of the shipments route does the same for its own goods.
- An accepted plan ships just what it lists, and captures each of its fresh holds in full. A plan with a `fresh_hold` is never refused for lack of money.
- Deciding a shipment, a refund, a resize or `needs_hold` never panics (stops its request with a 500), unless memory, time or stack runs out. None of the program's own sums overflows, and none of its indexes is out of range, though a method's number is checked on every call, and a bad one would panic.

The proofs are about the order in memory. They can't see what a SQL statement does, or the status and JSON that are sent. So the history's rules are also checked on every load, and an order that breaks one gets 500. At each commit the database checks the main rules again, and it refuses any edit of a history.

### Only tested
- Tests check that each handler passes on what was asked, saves the rows that it added in memory, and holds a lock that keeps others out. They also check each field of a reply other than `needs_hold` and a shipment's `unfunded`, and that making a plan's reply or a refusal's never panics.
- A slow model checks which single-capture holds are chosen, and that they're filled first.
- Random plans check that a forecast is what happens by hand, and what its plan then does. Which plans are refused and where, each shipment's time, when a fresh hold is placed and its size, and a plan's `fresh_holds`, `lapses` and `unfunded` are all only tested.
- So are the limits on methods, shipments and refunds, and the limit of 20 single-capture holds, which bounds the depth of the search among them.
- So are loading, orders that older builds saved, races, crashes, taking turns, and that a write happens whole or changes nothing. The same goes for retries, including how much they keep and which earlier state of the order a repeat shows.
- So are keeping developers apart, ending a replaced token, refusing a NUL, and keeping a build that lacks a table or a column from starting. Orders' ids come from one counter, so they do show how many orders others have made.

## For operators
Create an empty database on Postgres 14 or later, and start the program with its address in DATABASE_URL and a secret of at least 16 bytes in ADMIN_TOKEN. The program creates its own tables, and several copies can share a database. It listens on 127.0.0.1:8080, unless HOST or PORT says otherwise. To reach it by a domain name, list that in HOSTS.

### Rolling back
A build from before resizes refuses to start on a database that today's build has opened, so you can't roll back that far. A copy of one that's already running isn't stopped, and ignores resizes, so it would show the wrong money. Stop those copies before any hold is resized.

### Sizing the turns
Each copy runs four forecasts or plans at once, and only one for each developer. A repeat waits like any other, and those that are waiting when a copy shuts down get the same 503 `busy`. Other routes don't take turns, and there's no limit on how many plans a developer may send in all.

The rule is sized for one copy and its database on four cores, where the largest plan takes about five seconds. There:
- However many plans are sent, each is answered or turned away. If one developer sends hundreds at once, some wait longer to join the line, and may get a 503 that has `Retry-After` but no code.
- Up to three developers can send all the plans they like, and another's requests, small plans included, are still answered within 5 seconds. With four or more, another's plan waits behind one from each of them, and may be turned away.

The service itself needs little of that, and a plan that's sent alone goes through on an eighth of a core. Nearly all of its time is the database's. A forecast or a plan has 2 minutes in all, so the database has to save four of the largest at once in under 100 seconds. On one that's slower, or is shared by too many copies, a plan can get 500 though it was saved. Repeat it under its key to find out.
