#!/usr/bin/env python3
"""Takes one order to the limits on shipments, refunds and resizes, which takes about two minutes.

    stet build && PROGRAM=tmp/main PORT=8080 kit/bin/with-database slow/longest_trail.py
"""
import pathlib
import sys

sys.path.insert(0, str(pathlib.Path(__file__).resolve().parent.parent / "test"))
from harness import call, items, resize, running
from workloads import wide_trail

with running(copies=1):
    order = wide_trail(200, with_hold=True)
    for number in range(300):
        call(f"{order}/refunds", {"line": 2 + number % 99, "amount": 1})

    resize(order, 100, 99 * 200)
    assert call(f"{order}/resize", {"method": 100, "amount": 10**14}, 409)["code"] == "too_many_resizes"
    assert call(f"{order}/shipments", items([1]), 409)["code"] == "too_many_shipments"
    assert call(f"{order}/refunds", {"line": 2, "amount": 1}, 409)["code"] == "too_many_refunds"
    assert call(f"{order}/clock", {"advance_seconds": 60}, 200)["needs_hold"]["amount"] == 198
