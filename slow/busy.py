#!/usr/bin/env python3
"""Sends the built server more plans at once than it can carry out, which takes about six minutes on four cores.

    stet build && PROGRAM=tmp/main PORT=8080 kit/bin/with-database slow/busy.py
"""
import json
import pathlib
import sys
from collections import Counter
from concurrent.futures import ThreadPoolExecutor

sys.path.insert(0, str(pathlib.Path(__file__).resolve().parent.parent / "test"))
from largest import LONG_PLAN, TOKEN, call, items, order_for_long_plan, send, two_copies

DAY = 86_400
LARGEST_PLAN = {
    "shipments": [{"after_seconds": at, **items(range(1, 101))} for at in range(200)],
    "fresh_hold": {"card": "visa"},
}
SMALL_PLAN = {
    "shipments": [{"after_seconds": day * DAY, **items([1])} for day in [1, 10]],
    "fresh_hold": {"card": "visa"},
}


class Developer:
    def __init__(self):
        self.token = call("/developers", {"name": "ann"})["token"]
        self.slowest = 0

    def call(self, path, body=None, expect=201, key=None):
        response, text, seconds = send(path, body, key=key, token=self.token)
        assert response.status == expect, (path, response.status, text[:300])
        self.slowest = max(self.slowest, seconds)
        return json.loads(text)

    def new_order(self, price, quantity, lines=1):
        sent = [{"sku": "mug", "unit_price": price, "quantity": quantity}] * lines
        return f"/orders/{self.call('/orders', {'lines': sent})['id']}"

    def order_for_small_plan(self):
        order = self.new_order(1500, 2)
        self.call(f"{order}/holds", {"card": "visa", "amount": 3000})
        return order


def at_once(route, plan, orders, tokens):
    """Returns each reply, or none for one that was turned away. Nothing else may happen to one."""
    with ThreadPoolExecutor(len(orders)) as pool:
        sent = list(pool.map(lambda order, token: send(f"{order}/{route}", plan, key=order, token=token), orders, tokens))
    statuses = Counter(response.status for response, _, _ in sent)
    print(route, dict(statuses), f"in up to {max(seconds for _, _, seconds in sent):.1f} s")
    for response, text, _ in sent:
        is_turned_away = response.status == 503 and "retry-after" in response.headers
        assert is_turned_away or response.status == {"forecast": 200, "plans": 201}[route], (response.status, text[:300])
    return [None if response.status == 503 else json.loads(text) for response, text, _ in sent]


def fresh_holds(reply):
    return [(hold["method"], hold["amount"]) for hold in reply["fresh_holds"]]


def long_plans():
    orders = [order_for_long_plan() for _ in range(8)]
    at_once("forecast", LONG_PLAN, orders, [TOKEN] * 8)
    replies = at_once("plans", LONG_PLAN, orders, [TOKEN] * 8)
    assert sum(reply is not None for reply in replies) >= 2
    for order, reply in zip(orders, replies):
        if reply is None:
            assert call(order, expect=200)["captured"] == 10_890
            call(f"{order}/plans", LONG_PLAN)
        assert call(order, expect=200)["captured"] == 39_600


def largest_plans(senders):
    """Each sender has one plan."""
    orders = [sender.new_order(99_991, 200, lines=100) for sender in senders]
    replies = at_once("plans", LARGEST_PLAN, orders, [sender.token for sender in senders])
    assert sum(reply is not None for reply in replies) >= 2
    for sender, order, reply in zip(senders, orders, replies):
        if reply is None:
            shown = sender.call(order, expect=200)
            assert (shown["methods"], shown["captured"]) == ([], 0)
            reply = sender.call(f"{order}/plans", LARGEST_PLAN, key=order)
        assert fresh_holds(reply) == [(1, 1_999_820_000)]
        assert sender.call(order, expect=200)["captured"] == 1_999_820_000


def beside_light_work(heavy_work):
    developer = Developer()
    with ThreadPoolExecutor(1) as pool:
        heavy = pool.submit(heavy_work)
        while not heavy.done():
            order = developer.new_order(1, 1)
            developer.call(f"{order}/holds", {"card": "visa", "amount": 1})
            developer.call(f"{order}/shipments", items([1]))
            order = developer.order_for_small_plan()
            assert developer.call(f"{order}/forecast", SMALL_PLAN, 200) == developer.call(f"{order}/plans", SMALL_PLAN)
        print(f"another developer waited up to {developer.slowest:.1f} s")
        heavy.result()
    assert developer.slowest < 5


def small_plans():
    developer = Developer()
    orders = [developer.order_for_small_plan() for _ in range(24)]
    for reply in at_once("plans", SMALL_PLAN, orders, [developer.token] * 24):
        assert reply is not None and fresh_holds(reply) == [(2, 1500)]


with two_copies():  # Only the first is called.
    small_plans()
    largest_plans([Developer() for _ in range(40)])
    beside_light_work(lambda: largest_plans([Developer()] * 24))
    beside_light_work(lambda: largest_plans([Developer() for _ in range(3)] * 8))
    long_plans()
