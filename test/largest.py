#!/usr/bin/env python3
"""Runs the largest orders that the limits allow through two copies of the built server."""
import json
import os
import subprocess
import time
import urllib.error
import urllib.request
from concurrent.futures import ThreadPoolExecutor
from contextlib import contextmanager

TOKEN = os.environ.get("ADMIN_TOKEN", "a token for this script alone")
PORTS = [int(os.environ["PORT"]), int(os.environ["PORT"]) + 1]
slowest = {}


def send(path, body=None, copy=0, key=None, token=TOKEN):
    """Returns the response, its body and the seconds that it took."""
    headers = {"authorization": f"Bearer {token}", "content-type": "application/json"}
    request = urllib.request.Request(
        f"http://127.0.0.1:{PORTS[copy]}{path}",
        data=None if body is None else json.dumps(body).encode(),
        headers=headers if key is None else {**headers, "idempotency-key": key},
    )
    began = time.monotonic()
    try:
        response = urllib.request.urlopen(request, timeout=60)
    except urllib.error.HTTPError as refusal:
        response = refusal
    text = response.read()
    return response, text, time.monotonic() - began


def call(path, body=None, expect=201, copy=0, key=None):
    response, text, seconds = send(path, body, copy, key)
    route = "show" if body is None else path.rsplit("/", 1)[1]
    slowest[route] = max(slowest.get(route, 0), round(seconds, 2))
    assert expect in (None, response.status), (path, response.status, text[:300])
    return response.status if expect is None else json.loads(text)


def wait_until_up(copy):
    for _ in range(300):
        try:
            if call("/healthz", expect=None, copy=copy) == 200:
                return
        except OSError:
            pass
        time.sleep(0.1)
    raise SystemExit("the server didn't start")


@contextmanager
def two_copies():
    servers = [
        subprocess.Popen([os.environ["PROGRAM"]], env={**os.environ, "PORT": str(port), "ADMIN_TOKEN": TOKEN})
        for port in PORTS
    ]
    try:
        wait_until_up(0)
        wait_until_up(1)
        yield servers
    finally:
        for server in servers:
            server.terminate()
            server.wait()


def new_order(lines):
    sent = [{"sku": "🫖" * 100, "unit_price": price, "quantity": count} for price, count in lines]
    return f"/orders/{call('/orders', {'lines': sent})['id']}"


def items(lines, quantity=1):
    return {"items": [{"line": line, "quantity": quantity} for line in lines]}


def resize(order, method, amount, times=1):
    for _ in range(times):
        assert call(f"{order}/resize", {"method": method, "amount": amount}, 200)["amount"] == amount


def most_money():
    order = new_order([(10**8, 10**4)] * 100)
    assert call(order, expect=200)["needs_hold"]["amount"] == 10**14
    for _ in range(100):
        call(f"{order}/holds", {"card": "visa", "amount": 10**14})
    for amount in [1, 10**14]:
        for method in range(1, 101):
            resize(order, method, amount)
    assert call(f"{order}/shipments", items(range(1, 101), 10**4))["amount"] == 10**14
    assert call(f"{order}/refunds", {"line": 100, "amount": 10**12})["amount"] == 10**12


def longest_search():
    """No set of these holds fits the shipment, so the search can't stop early. It mustn't try the expired ones."""
    for cost in [10_001, 19_001]:
        order = new_order([(cost, 1), (10**6, 1)])
        for _ in range(4):
            for _ in range(20):
                call(f"{order}/holds", {"card": "visa", "amount": 1000, "single_capture": True, "expires_in_seconds": 1})
            call(f"{order}/clock", {"advance_seconds": 1}, 200)
        for _ in range(20):
            call(f"{order}/holds", {"card": "visa", "amount": 1000, "single_capture": True})
        captures = call(f"{order}/shipments", items([1]))["captures"]
        assert sum(capture["released"] for capture in captures) == 999


def wide_trail(shipments):
    """Each shipment has every line, and empties 99 gift cards, which a refund then fills again."""
    order = new_order([(99, 201)] + [(1, 201)] * 99)
    for number in range(99):
        call(f"{order}/gift-cards", {"code": f"gift {number}", "amount": 1, "expires_in_seconds": 60})
    call(f"{order}/holds", {"card": "visa", "amount": 1})
    resize(order, 100, 99 * 200, times=199)  # The last is left for when the trail is long.
    for _ in range(shipments):
        call(f"{order}/shipments", items(range(1, 101)))
        assert len(call(f"{order}/refunds", {"line": 1, "amount": 99})["returned"]) == 99

    shown = call(order, expect=200)
    assert sum(len(line["funding"]) for line in shown["lines"]) == shipments * 198
    assert shown["refunded"] == shipments * 99
    return order


def repeat_of_long_reply(order):
    """A reply of over 1 MiB is too long to keep, but its repeat still gets it, after the order has moved on."""
    first = call(f"{order}/clock", {"advance_seconds": 1}, 200, key="long")
    assert len(json.dumps(first, separators=",:", ensure_ascii=False)) > 1 << 20
    call(f"{order}/shipments", items([1, 2]))
    call(f"{order}/refunds", {"line": 2, "amount": 1})
    resize(order, 100, 99 * 200 + 1)
    latest = call(f"{order}/clock", {"advance_seconds": 1}, 200)
    assert call(f"{order}/clock", {"advance_seconds": 1}, 200, copy=1, key="long") == first
    assert call(order, expect=200) == latest


def forecast_and_carry_out(order, plan):
    """Returns the reply, which is the same from both routes and from a repeat on the other copy."""
    before = call(order, expect=200)
    forecast = call(f"{order}/forecast", plan, 200)
    assert call(order, expect=200) == before
    assert call(f"{order}/plans", plan, key=order) == forecast
    assert call(f"{order}/plans", plan, copy=1, key=order) == forecast
    methods = call(order, expect=200)["methods"]
    assert all(methods[hold["method"] - 1]["captured"] == hold["amount"] for hold in forecast["fresh_holds"])
    return forecast


def plan_of(count, quantity, lifetime):
    """Each shipment has every line, and they're a second apart."""
    shipments = [{"after_seconds": at, **items(range(1, 101), quantity)} for at in range(count)]
    return {"shipments": shipments, "fresh_hold": {"card": "🫖" * 100, "expires_in_seconds": lifetime}}


def largest_plans():
    # The most money, the most fresh holds and the longest reply.
    reply = forecast_and_carry_out(new_order([(10**8, 10**4)] * 100), plan_of(200, 50, 2))
    assert [len(hold["unfunded"]["lines"]) for hold in reply["fresh_holds"]] == [100] * 100
    assert sum(shipment["amount"] for shipment in reply["shipments"]) == 10**14

    # Every method stays in date, so each shipment has to work out all of their balances.
    order = new_order([(3, 200)] * 100)
    for number in range(99):
        call(f"{order}/gift-cards", {"code": f"gift {number}", "amount": 1})
    assert len(forecast_and_carry_out(order, plan_of(200, 1, 200))["fresh_holds"]) == 1

    # No set of the single-capture holds fits a shipment, so each search is as long as it can be.
    order = new_order([(101, 200)] * 100)
    for _ in range(20):
        call(f"{order}/holds", {"card": "visa", "amount": 1000, "single_capture": True})
    resize(order, 1, 1000, times=200)
    forecast_and_carry_out(order, plan_of(200, 1, 4))


def plan_after_long_trail(order, count):
    shipments = [{"after_seconds": 0, **items(range(3, 101))}] * count
    assert forecast_and_carry_out(order, {"shipments": shipments})["shipments"][-1]["shipment"] == 200


def order_for_long_plan():
    """Its 100 gift cards never expire, and 99 of them are in each of its 55 shipments and refunds."""
    order = new_order([(99, 201)] + [(1, 201)] * 99)
    for number, amount in enumerate([1] * 99 + [1_000_000]):
        call(f"{order}/gift-cards", {"code": f"gift {number}", "amount": amount})
    for _ in range(55):
        call(f"{order}/shipments", items(range(1, 101)))
        call(f"{order}/refunds", {"line": 1, "amount": 99})
    assert call(order, expect=200)["captured"] == 10_890
    return order


LONG_PLAN = {"shipments": [{"after_seconds": 0, **items(range(1, 101))}] * 145}


def two_copies_race():
    order = new_order([(10, 100)])
    call(f"{order}/holds", {"card": "visa", "amount": 75})
    for part, body, refusal in [("shipments", items([1]), 402), ("refunds", {"line": 1, "amount": 10}, 409)]:
        with ThreadPoolExecutor(12) as pool:
            statuses = pool.map(lambda n: call(f"{order}/{part}", body, None, n % 2), range(24))
        assert sorted(statuses) == [201] * 7 + [refusal] * 17

    # Each copy runs a developer's plans one at a time, so only the order's lock keeps these apart.
    plan = plan_of(2, 1, 60)
    for key, expected in [(None, [201, 409, 409, 409]), ("race", [201] * 4)]:
        order = new_order([(10, 2)] * 100)
        with ThreadPoolExecutor(4) as pool:
            assert sorted(pool.map(lambda n: call(f"{order}/plans", plan, None, n % 2, key), range(4))) == expected
        shown = call(order, expect=200)
        assert (shown["captured"], len(shown["methods"])) == (2000, 1)


def main():
    with two_copies():
        two_copies_race()
        most_money()
        longest_search()
        largest_plans()
        order = wide_trail(55)  # slow/longest_trail.py goes on to the limit.
        repeat_of_long_reply(order)
        plan_after_long_trail(order, 144)
        print("slowest replies, in seconds:", slowest)


if __name__ == "__main__":
    main()
