#!/usr/bin/env python3
"""Runs the largest orders that the limits allow through two copies of the built server."""
import json
from concurrent.futures import ThreadPoolExecutor

from harness import call, items, new_order, resize, running
from workloads import forecast_and_carry_out, largest_plans, longest_search, most_money, plan_of, wide_trail


def repeat_of_long_reply(order):
    """A reply of over 1 MiB is too long to keep, but its repeat still gets it, after the order has moved on."""
    first = call(f"{order}/clock", {"advance_seconds": 1}, 200, key="long")
    assert len(json.dumps(first, separators=",:", ensure_ascii=False)) > 1 << 20
    call(f"{order}/shipments", items([1, 2]))
    call(f"{order}/refunds", {"line": 2, "amount": 1})
    resize(order, 100, 99 * 200 + 1)
    latest = call(f"{order}/clock", {"advance_seconds": 1}, 200)
    assert call(f"{order}/clock", {"advance_seconds": 1}, 200, copy=1, key="long") == first
    assert call(order, expect=200) == latest


def plan_after_long_trail(order, count):
    shipments = [{"after_seconds": 0, **items(range(3, 101))}] * count
    assert forecast_and_carry_out(order, {"shipments": shipments})["shipments"][-1]["shipment"] == 200


def two_copies_race():
    order = new_order([(10, 100)])
    call(f"{order}/holds", {"card": "visa", "amount": 75})
    for part, body, refusal in [("shipments", items([1]), 402), ("refunds", {"line": 1, "amount": 10}, 409)]:
        with ThreadPoolExecutor(12) as pool:
            statuses = pool.map(lambda n: call(f"{order}/{part}", body, None, n % 2), range(24))
        assert sorted(statuses) == [201] * 7 + [refusal] * 17

    # Each copy runs a developer's plans one at a time, so only the order's lock keeps these apart.
    plan = plan_of(2, 1, 60)
    for key, expected in [(None, [201, 409, 409, 409]), ("race", [201] * 4)]:
        order = new_order([(10, 2)] * 100)
        with ThreadPoolExecutor(4) as pool:
            assert sorted(pool.map(lambda n: call(f"{order}/plans", plan, None, n % 2, key), range(4))) == expected
        shown = call(order, expect=200)
        assert (shown["captured"], len(shown["methods"])) == (2000, 1)


with running(copies=2):
    two_copies_race()
    most_money()
    longest_search()
    largest_plans()
    order = wide_trail(55, with_hold=True)  # slow/longest_trail.py goes on to the limit.
    repeat_of_long_reply(order)
    plan_after_long_trail(order, 144)
