#!/usr/bin/env python3
"""Fills the built server with ten years of a large farm's orders and closures, and checks the ranking and a search."""
import datetime
import time

from built_server import running_server

BUYERS = 400
MAX_IMPORT = 5000


def weekly_orders(today):
    """Buyer n last ordered n days ago, so the higher numbers are the quieter."""
    return [
        {"buyer": f"Buyer {n}", "day": str(today - datetime.timedelta(n + 7 * week))}
        for n in range(BUYERS)
        for week in range(520)
    ]


def import_all(owner, lines):
    for start in range(0, len(lines), MAX_IMPORT):
        batch = lines[start : start + MAX_IMPORT]
        assert owner.call("importing/add_orders", lines=batch)["orders"] == len(batch)


def check(owner):
    today = owner.call("calendar/today")
    lines = weekly_orders(datetime.date.fromisoformat(today))
    import_all(owner, lines)

    began = time.monotonic()
    flagged = owner.call("quiet/ranking")["flagged"]
    print(f"Ranked {BUYERS} buyers with {len(lines)} orders in {time.monotonic() - began:.3f} s")

    # If midnight has passed in Poland meanwhile, one more buyer is beyond their week.
    names = [buyer["profile"]["details"]["name"] for buyer in flagged]
    expected = [f"Buyer {n}" for n in range(BUYERS - 1, 7, -1)]
    is_next_day = owner.call("calendar/today") != today
    assert names == expected or (is_next_day and names == expected + ["Buyer 7"]), names


def check_with_time_off(owner):
    """Adds ten years of farm closures, and buyers whose gaps or silence run through them all."""
    today = datetime.date.fromisoformat(owner.call("calendar/today"))
    ago = lambda days: today - datetime.timedelta(days)
    closed = set()
    for first in range(5, 3650, 5):
        days = {"first": str(ago(first)), "last": str(ago(first - 1))}
        owner.call("farm_calendar/add_closure", **days, reason="Cleaning the growing rooms")
        closed |= {ago(first), ago(first - 1)}

    owner.call("farm_calendar/set_weekly", change={"was": {}, "now": {"sunday": True}})
    gone = [(f"Gone {n}", 3650 - step * (n + 1)) for n in range(BUYERS) for step in range(3)]
    import_all(owner, [{"buyer": name, "day": str(ago(days))} for name, days in gone])

    began = time.monotonic()
    flagged = owner.call("quiet/ranking")["flagged"]
    print(f"Ranked {2 * BUYERS} buyers around {len(closed) // 2} closures in {time.monotonic() - began:.3f} s")

    assert len(flagged) > BUYERS, len(flagged)
    todays = {today, datetime.date.fromisoformat(owner.call("calendar/today"))}
    for buyer in flagged:
        last = datetime.date.fromisoformat(buyer["profile"]["standing"]["last_order"])
        silences = [open_days(last, day, closed) for day in todays]
        assert buyer["rhythm"]["silence"] in silences, (buyer, silences)


def check_search(owner):
    """Gives every buyer a call on one day. slow/many_notes.py has a note on every order too."""
    today = owner.call("calendar/today")
    for buyer in owner.call("buyers/names"):
        owner.call("check_ins/record", buyer_id=buyer["id"], day=today, outcome="spoke", note="żółć " * 200)

    began = time.monotonic()
    count, hits = owner.call("search/notes", typed="zolc " * 20)["found"]
    print(f"Found {count} notes in {time.monotonic() - began:.3f} s")

    assert count == 2 * BUYERS, count
    assert [hit["buyer"] for hit in hits] == [f"Buyer {n}" for n in range(50)], hits


def open_days(after, through, closed):
    days = (after + datetime.timedelta(n + 1) for n in range((through - after).days))
    return sum(day not in closed and day.isoweekday() != 7 for day in days)


with running_server("owner@example.com") as owner:
    check(owner)
    check_with_time_off(owner)
    check_search(owner)
