#!/usr/bin/env python3
"""Opens a book that commit c1b5493 saved, which has things that this release wouldn't save.

In earlier_book.zip, Ania added the buyers in NAMES in that order, each with an order on 1 December
2026. On 9 January 2027, she closed Bistro's follow-up with an order for 2 November, and Marek closed
their next with one for 10 December. Marek then became "Ania" followed by a zero-width space.
"""
import os
import pathlib
import zipfile

from built_server import running_server, sign_in

NAMES = ["Kurka Sp. z o.o.", "Kurka Sp. z o. o.", "\u200b"]


def check_twins(owner, ania, marek, ids):
    assert [it.call("account/me")["name"] for it in (ania, marek)] == ["Ania", "Ania\u200b"]
    profile = lambda name: ania.call("buyers/profile", id=ids[name])
    for name in NAMES:
        assert profile(name)["standing"]["last_order"] == "2026-12-01", name
        saved = profile(name)["details"]
        marek.call("buyers/update", id=ids[name], change={"was": saved, "now": saved | {"phone": "1"}})
        assert profile(name)["details"] == saved | {"phone": "1"}, name

    lines = [("kurka sp. z o. o.", "2026-12-02"), ("Kurka Sp.z o.o.", "2026-12-03")]
    owner.call("importing/add_orders", lines=[{"buyer": name, "day": day} for name, day in lines])
    last_orders = [profile(name)["standing"]["last_order"] for name in NAMES]
    assert last_orders == ["2026-12-03", "2026-12-02", "2026-12-01"], last_orders

    refusal = "Kurka Sp. z o.o. is already in the book."
    assert ania.call("buyers/add", 400, details={"name": "Kurka Sp.z o.o."})["message"] == refusal
    saved = profile(NAMES[1])["details"]
    change = {"was": saved, "now": saved | {"name": NAMES[0]}}
    assert ania.call("buyers/update", 400, id=ids[NAMES[1]], change=change)["message"] == refusal


def check_results(owner, ania, marek, bistro):
    """That book doesn't say which order closed each follow-up."""
    anias, mareks = (it.call("account/me")["id"] for it in (ania, marek))
    results = lambda: [(it["seller_id"], it["day"]) for it in owner.call("results/within", period="all_time")]
    assert results() == [(anias, "2026-11-02"), (mareks, "2026-12-10")], results()
    ania.call("orders/remove", buyer_id=bistro, day="2026-11-02")
    assert results() == [(mareks, "2026-12-10")], results()
    ania.call("orders/record", buyer_id=bistro, day="2026-11-03", note="")
    assert results() == [(anias, "2026-11-03"), (mareks, "2026-12-10")], results()
    marek.call("orders/remove", buyer_id=bistro, day="2026-12-10")
    assert results() == [(anias, "2026-11-03")], results()


with zipfile.ZipFile(pathlib.Path(__file__).with_suffix(".zip")) as book:
    os.umask(0o077)
    book.extractall()

with running_server("owner@example.com") as owner:
    ania, marek = sign_in("ania@example.com"), sign_in("marek@example.com")
    ids = {buyer["name"]: buyer["id"] for buyer in owner.call("buyers/names")}
    check_twins(owner, ania, marek, ids)
    check_results(owner, ania, marek, ids["Bistro"])
