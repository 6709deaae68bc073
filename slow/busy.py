#!/usr/bin/env python3
"""Sends the built server more plans at once than it can carry out, which takes about six minutes on four cores.

    stet build && PROGRAM=tmp/main PORT=8080 kit/bin/with-database slow/busy.py
"""
import json
import pathlib
import sys
from collections import Counter
from concurrent.futures import ThreadPoolExecutor

sys.path.insert(0, str(pathlib.Path(__file__).resolve().parent.parent / "test"))
from harness import add_developer, admin, call, items, running
from workloads import LONG_PLAN, order_for_long_plan

DAY = 86_400
LARGEST_PLAN = {
    "shipments": [{"after_seconds": at, **items(range(1, 101))} for at in range(200)],
    "fresh_hold": {"card": "visa"},
}
SMALL_PLAN = {
    "shipments": [{"after_seconds": day * DAY, **items([1])} for day in [1, 10]],
    "fresh_hold": {"card": "visa"},
}


def order_for_small_plan(developer):
    order = developer.new_order([(1500, 2)])
    developer.call(f"{order}/holds", {"card": "visa", "amount": 3000})
    return order


def at_once(route, plan, orders, senders):
    """Returns each reply, or none for one that was turned away. Nothing else may happen to one."""
    with ThreadPoolExecutor(len(orders)) as pool:
        sent = list(pool.map(lambda order, sender: sender.send(f"{order}/{route}", plan, key=order), orders, senders))
    statuses = Counter(response.status for response, _, _ in sent)
    print(route, dict(statuses), f"in up to {max(seconds for _, _, seconds in sent):.1f} s")
    for response, text, _ in sent:
        is_turned_away = response.status == 503 and "retry-after" in response.headers
        assert is_turned_away or response.status == {"forecast": 200, "plans": 201}[route], (response.status, text[:300])
    return [None if response.status == 503 else json.loads(text) for response, text, _ in sent]


def fresh_holds(reply):
    return [(hold["method"], hold["amount"]) for hold in reply["fresh_holds"]]


def long_plans():
    orders = [order_for_long_plan() for _ in range(8)]
    at_once("forecast", LONG_PLAN, orders, [admin] * 8)
    replies = at_once("plans", LONG_PLAN, orders, [admin] * 8)
    assert sum(reply is not None for reply in replies) >= 2
    for order, reply in zip(orders, replies):
        if reply is None:
            assert call(order, expect=200)["captured"] == 10_890
            call(f"{order}/plans", LONG_PLAN)
        assert call(order, expect=200)["captured"] == 39_600


def largest_plans(senders):
    """Each sender has one plan."""
    orders = [sender.new_order([(99_991, 200)] * 100) for sender in senders]
    replies = at_once("plans", LARGEST_PLAN, orders, senders)
    assert sum(reply is not None for reply in replies) >= 2
    for sender, order, reply in zip(senders, orders, replies):
        if reply is None:
            shown = sender.call(order, expect=200)
            assert (shown["methods"], shown["captured"]) == ([], 0)
            reply = sender.call(f"{order}/plans", LARGEST_PLAN, key=order)
        assert fresh_holds(reply) == [(1, 1_999_820_000)]
        assert sender.call(order, expect=200)["captured"] == 1_999_820_000


def beside_light_work(heavy_work):
    developer = add_developer()
    with ThreadPoolExecutor(1) as pool:
        heavy = pool.submit(heavy_work)
        while not heavy.done():
            order = developer.new_order([(1, 1)])
            developer.call(f"{order}/holds", {"card": "visa", "amount": 1})
            developer.call(f"{order}/shipments", items([1]))
            order = order_for_small_plan(developer)
            assert developer.call(f"{order}/forecast", SMALL_PLAN, 200) == developer.call(f"{order}/plans", SMALL_PLAN)
        slowest = max(developer.slowest.values())
        print(f"another developer waited up to {slowest:.1f} s")
        heavy.result()
    assert slowest < 5


def small_plans():
    developer = add_developer()
    orders = [order_for_small_plan(developer) for _ in range(24)]
    for reply in at_once("plans", SMALL_PLAN, orders, [developer] * 24):
        assert reply is not None and fresh_holds(reply) == [(2, 1500)]


with running(copies=1):
    small_plans()
    largest_plans([add_developer() for _ in range(40)])
    beside_light_work(lambda: largest_plans([add_developer()] * 24))
    beside_light_work(lambda: largest_plans([add_developer() for _ in range(3)] * 8))
    long_plans()
