#!/usr/bin/env python3
"""Fills the built server with ten years of a large farm's orders, and checks the ranking."""
import datetime
import http.client
import json
import os
import subprocess
import time
import uuid

BUYERS = 400
MAX_IMPORT = 5000
OWNER = {"email": "owner@example.com", "password": "a long enough password"}


class Client:
    def __init__(self):
        self.cookie = ""

    def call(self, name, **arguments):
        connection = http.client.HTTPConnection("127.0.0.1", int(os.environ["PORT"]), timeout=60)
        headers = {
            "content-type": "application/json",
            "origin": os.environ["URL"].rstrip("/"),
            "idempotency-key": str(uuid.uuid4()),
            "cookie": self.cookie,
        }
        connection.request("POST", f"/_calls/{name}", json.dumps(arguments), headers)
        reply = connection.getresponse()
        body = reply.read()
        assert reply.status == 200, (name, reply.status, body)
        if cookies := reply.headers.get_all("set-cookie"):
            self.cookie = "; ".join(cookie.split(";")[0] for cookie in cookies)
        return json.loads(body)


def sign_in():
    client = Client()
    for _ in range(300):
        try:
            client.call("account/sign_in", **OWNER)
            return client
        except ConnectionRefusedError:
            time.sleep(0.1)
    raise SystemExit("the server didn't start")


def weekly_orders(today):
    """Buyer n last ordered n days ago, so the higher numbers are the quieter."""
    return [
        {"buyer": f"Buyer {n}", "day": str(today - datetime.timedelta(n + 7 * week))}
        for n in range(BUYERS)
        for week in range(520)
    ]


def check(owner):
    today = owner.call("calendar/today")
    lines = weekly_orders(datetime.date.fromisoformat(today))
    for start in range(0, len(lines), MAX_IMPORT):
        batch = lines[start : start + MAX_IMPORT]
        assert owner.call("importing/add_orders", lines=batch)["orders"] == len(batch)

    began = time.monotonic()
    flagged = owner.call("quiet/ranking")["flagged"]
    print(f"Ranked {BUYERS} buyers with {len(lines)} orders in {time.monotonic() - began:.3f} s")

    # If midnight has passed in Poland meanwhile, one more buyer is beyond their week.
    names = [buyer["profile"]["details"]["name"] for buyer in flagged]
    expected = [f"Buyer {n}" for n in range(BUYERS - 1, 7, -1)]
    is_next_day = owner.call("calendar/today") != today
    assert names == expected or (is_next_day and names == expected + ["Buyer 7"]), names


settings = {"ADMIN_EMAIL": OWNER["email"], "ADMIN_PASSWORD": OWNER["password"], "DATA": "data"}
server = subprocess.Popen([os.environ["PROGRAM"]], env=os.environ | settings)
try:
    check(sign_in())
finally:
    server.terminate()
    server.wait()
