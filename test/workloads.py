"""The heaviest orders and plans that the limits allow, for the scripts here and in slow/."""
from harness import call, items, new_order, resize

LONG_PLAN = {"shipments": [{"after_seconds": 0, **items(range(1, 101))}] * 145}


def most_money():
    order = new_order([(10**8, 10**4)] * 100)
    assert call(order, expect=200)["needs_hold"]["amount"] == 10**14
    for _ in range(100):
        call(f"{order}/holds", {"card": "visa", "amount": 10**14})
    for amount in [1, 10**14]:
        for method in range(1, 101):
            resize(order, method, amount)
    assert call(f"{order}/shipments", items(range(1, 101), 10**4))["amount"] == 10**14
    assert call(f"{order}/refunds", {"line": 100, "amount": 10**12})["amount"] == 10**12


def longest_search():
    """No set of these holds fits the shipment, so the search can't stop early. It mustn't try the expired ones."""
    for cost in [10_001, 19_001]:
        order = new_order([(cost, 1), (10**6, 1)])
        for _ in range(4):
            for _ in range(20):
                call(f"{order}/holds", {"card": "visa", "amount": 1000, "single_capture": True, "expires_in_seconds": 1})
            call(f"{order}/clock", {"advance_seconds": 1}, 200)
        for _ in range(20):
            call(f"{order}/holds", {"card": "visa", "amount": 1000, "single_capture": True})
        captures = call(f"{order}/shipments", items([1]))["captures"]
        assert sum(capture["released"] for capture in captures) == 999


def forecast_and_carry_out(order, plan):
    """Returns the reply, which is the same from both routes and from a repeat on the other copy."""
    before = call(order, expect=200)
    forecast = call(f"{order}/forecast", plan, 200)
    assert call(order, expect=200) == before
    assert call(f"{order}/plans", plan, key=order) == forecast
    assert call(f"{order}/plans", plan, copy=1, key=order) == forecast
    methods = call(order, expect=200)["methods"]
    assert all(methods[hold["method"] - 1]["captured"] == hold["amount"] for hold in forecast["fresh_holds"])
    return forecast


def plan_of(count, quantity, lifetime):
    """Each shipment has every line, and they're a second apart."""
    shipments = [{"after_seconds": at, **items(range(1, 101), quantity)} for at in range(count)]
    return {"shipments": shipments, "fresh_hold": {"card": "🫖" * 100, "expires_in_seconds": lifetime}}


def largest_plans():
    # The most money, the most fresh holds and the longest reply.
    reply = forecast_and_carry_out(new_order([(10**8, 10**4)] * 100), plan_of(200, 50, 2))
    assert [len(hold["unfunded"]["lines"]) for hold in reply["fresh_holds"]] == [100] * 100
    assert sum(shipment["amount"] for shipment in reply["shipments"]) == 10**14

    # Every method stays in date, so each shipment has to work out all of their balances.
    order = new_order([(3, 200)] * 100)
    for number in range(99):
        call(f"{order}/gift-cards", {"code": f"gift {number}", "amount": 1})
    assert len(forecast_and_carry_out(order, plan_of(200, 1, 200))["fresh_holds"]) == 1

    # No set of the single-capture holds fits a shipment, so each search is as long as it can be.
    order = new_order([(101, 200)] * 100)
    for _ in range(20):
        call(f"{order}/holds", {"card": "visa", "amount": 1000, "single_capture": True})
    resize(order, 1, 1000, times=200)
    forecast_and_carry_out(order, plan_of(200, 1, 4))


def wide_trail(shipments, with_hold):
    """Each shipment has every line, and empties 99 gift cards, which a refund then fills again.

    The rest is paid by a hold that has had 199 resizes, or else by a 100th gift card.
    """
    order = new_order([(99, 201)] + [(1, 201)] * 99)
    expiry = {"expires_in_seconds": 60} if with_hold else {}  # so that they pay before the hold
    for number in range(99):
        call(f"{order}/gift-cards", {"code": f"gift {number}", "amount": 1, **expiry})
    if with_hold:
        call(f"{order}/holds", {"card": "visa", "amount": 1})
        resize(order, 100, 99 * 200, times=199)  # The last is left for when the trail is long.
    else:
        call(f"{order}/gift-cards", {"code": "gift 99", "amount": 1_000_000})
    for _ in range(shipments):
        call(f"{order}/shipments", items(range(1, 101)))
        assert len(call(f"{order}/refunds", {"line": 1, "amount": 99})["returned"]) == 99

    shown = call(order, expect=200)
    assert sum(len(line["funding"]) for line in shown["lines"]) == shipments * 198
    assert (shown["captured"], shown["refunded"]) == (shipments * 198, shipments * 99)
    return order


def order_for_long_plan():
    """It has room for just the shipments of LONG_PLAN."""
    return wide_trail(55, with_hold=False)
