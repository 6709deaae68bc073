#!/usr/bin/env python3
"""Sends the heaviest requests to a server that has only part of a core. Each has to work at the first try."""
import os
import subprocess
import sys
from contextlib import contextmanager

from harness import call, items, running
from workloads import LONG_PLAN, forecast_and_carry_out, largest_plans, longest_search, most_money, order_for_long_plan


@contextmanager
def sharing_a_core(servers, busy_loops):
    cores = os.sched_getaffinity(0)
    spin = f"import os\nwhile os.getppid() == {os.getpid()}: pass"
    loops = [subprocess.Popen([sys.executable, "-c", spin]) for _ in range(busy_loops)]
    try:
        pin(servers + loops, {max(cores)})
        yield
        pin(servers, cores)
    finally:
        for loop in loops:
            loop.kill()
            loop.wait()


def pin(processes, cores):
    for process in processes:
        for thread in os.listdir(f"/proc/{process.pid}/task"):
            os.sched_setaffinity(int(thread), cores)


def long_plan(servers, busy_loops):
    order = order_for_long_plan()
    with sharing_a_core(servers, busy_loops):
        assert forecast_and_carry_out(order, LONG_PLAN)["shipments"][-1]["shipment"] == 200
    assert call(order, expect=200)["captured"] == 39_600


def every_route(servers, busy_loops):
    order = order_for_long_plan()
    with sharing_a_core(servers, busy_loops):
        forecast_and_carry_out(order, {"shipments": LONG_PLAN["shipments"][1:]})
        call(f"{order}/shipments", items(range(1, 101)))
        call(f"{order}/refunds", {"line": 1, "amount": 99 * 145})
        call(f"{order}/clock", {"advance_seconds": 1}, 200)
        most_money()
        longest_search()
        largest_plans()


with running(copies=2) as servers:
    long_plan(servers, busy_loops=1)
    every_route(servers, busy_loops=7)
