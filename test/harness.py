"""Starts the built server and calls it, for the scripts here and in slow/."""
import json
import os
import subprocess
import time
import urllib.error
import urllib.request
from contextlib import contextmanager

TOKEN = os.environ.get("ADMIN_TOKEN", "a token for this script alone")
PORT = int(os.environ["PORT"])


class Developer:
    """`copy` says which copy of the server gets a call."""

    def __init__(self, token, sku):
        self.token = token
        self.sku = sku
        self.slowest = {}  # The seconds that each route's slowest reply took.

    def send(self, path, body=None, copy=0, key=None):
        """Returns the response, its body and the seconds that it took."""
        headers = {"authorization": f"Bearer {self.token}", "content-type": "application/json"}
        request = urllib.request.Request(
            f"http://127.0.0.1:{PORT + copy}{path}",
            data=None if body is None else json.dumps(body).encode(),
            headers=headers if key is None else {**headers, "idempotency-key": key},
        )
        began = time.monotonic()
        try:
            response = urllib.request.urlopen(request, timeout=60)
        except urllib.error.HTTPError as refusal:
            response = refusal
        text = response.read()
        return response, text, time.monotonic() - began

    def call(self, path, body=None, expect=201, copy=0, key=None):
        """Returns the reply's JSON, or its status if none is expected."""
        response, text, seconds = self.send(path, body, copy, key)
        route = "show" if body is None else path.rsplit("/", 1)[1]
        self.slowest[route] = max(self.slowest.get(route, 0), round(seconds, 2))
        assert expect in (None, response.status), (path, response.status, text[:300])
        return response.status if expect is None else json.loads(text)

    def new_order(self, lines):
        """Each line is a unit price and a quantity. Returns the order's path."""
        sent = [{"sku": self.sku, "unit_price": price, "quantity": count} for price, count in lines]
        return f"/orders/{self.call('/orders', {'lines': sent})['id']}"


# Most scripts call only as the admin, whose lines have the longest SKU.
admin = Developer(TOKEN, sku="🫖" * 100)
call, new_order = admin.call, admin.new_order


def add_developer():
    return Developer(call("/developers", {"name": "ann"})["token"], sku="mug")


def items(lines, quantity=1):
    return {"items": [{"line": line, "quantity": quantity} for line in lines]}


def resize(order, method, amount, times=1):
    for _ in range(times):
        assert call(f"{order}/resize", {"method": method, "amount": amount}, 200)["amount"] == amount


def wait_until_up(copy):
    for _ in range(300):
        try:
            if call("/healthz", expect=None, copy=copy) == 200:
                return
        except OSError:
            pass
        time.sleep(0.1)
    raise SystemExit("the server didn't start")


@contextmanager
def running(copies):
    """Runs that many copies of $PROGRAM, on $PORT and the ports after it."""
    servers = [
        subprocess.Popen([os.environ["PROGRAM"]], env={**os.environ, "PORT": str(PORT + copy), "ADMIN_TOKEN": TOKEN})
        for copy in range(copies)
    ]
    try:
        for copy in range(copies):
            wait_until_up(copy)
        yield servers
        print("the admin's slowest replies, in seconds:", admin.slowest)
    finally:
        for server in servers:
            server.terminate()
            server.wait()
