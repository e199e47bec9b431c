#!/usr/bin/env python3
"""Searches 400 buyers with ten years of weekly orders that all have notes, and prints the times.

Notes can't be imported, so entering them takes over a minute. Run `stet build`, and then this, with
the length of each note if it isn't to be 60 characters. The most that a note can have is 1000.
The server's log goes to tmp/many_notes.log.
"""
import concurrent.futures
import datetime
import os
import pathlib
import random
import sys
import tempfile
import time

PROJECT = pathlib.Path(__file__).resolve().parent.parent
sys.path.append(str(PROJECT / "test"))
from built_server import running_server

BUYERS = 400
WEEKS = 520
OWNERS = 4  # The server takes 100,000 changes a day from each person.
LENGTH = int(sys.argv[1]) if len(sys.argv) > 1 else 60
WORDS = "boczniaki kurki shiitake dostawa rano żółte świeże Szef pytał o rabat na próbę piątek".split()
UNMARKED = str.maketrans("ąćęłńóśźż", "acelnoszz")


def draw_orders(today):
    """Gives (day, buyer's number, note) in the order in which a search lists them."""
    dice = random.Random(1)
    note = lambda: " ".join([f"{dice.randint(1, 20)} kg", *dice.choices(WORDS, k=LENGTH // 4)])[:LENGTH]
    return [
        (str(today - datetime.timedelta(ago)), n, note())
        for ago in range(7 * WEEKS)
        for n in range(ago % 7, BUYERS, 7)
    ]


def enter(owner, orders):
    numbers = {n for _, n, _ in orders}
    ids = {n: owner.call("buyers/add", details={"name": f"Buyer {n}"}) for n in numbers}
    record = lambda day, n, note: owner.call("orders/record", buyer_id=ids[n], day=day, note=note)
    with concurrent.futures.ThreadPoolExecutor(8) as pool:
        list(pool.map(record, *zip(*orders)))


def check(owner, orders):
    plain = [note.lower().translate(UNMARKED) for _, _, note in orders]
    for typed in ["kg", "boczniak", "zolte pytal 17", "trufle", "a e i o k " * 10]:
        began = time.monotonic()
        count, hits = owner.call("search/notes", typed=typed)["found"]
        print(f"Found {count} of {len(orders)} for {typed[:20]!r} in {time.monotonic() - began:.3f} s")

        words = typed.split()
        expected = [order for order, note in zip(orders, plain) if all(word in note for word in words)]
        assert count == len(expected), (typed, count, len(expected))
        listed = [(hit["place"]["day"], hit["buyer"], hit["note"]) for hit in hits]
        assert listed == [(day, f"Buyer {n}", note) for day, n, note in expected[:50]], (typed, listed)


(PROJECT / "tmp").mkdir(exist_ok=True)
os.environ.setdefault("PROGRAM", str(PROJECT / "tmp" / "main"))
os.environ.setdefault("PORT", "8089")
os.environ.setdefault("URL", f"http://127.0.0.1:{os.environ['PORT']}")
with tempfile.TemporaryDirectory() as folder, open(PROJECT / "tmp" / "many_notes.log", "w") as log:
    os.chdir(folder)
    orders = draw_orders(datetime.date.today() - datetime.timedelta(1))
    for part in range(OWNERS):
        with running_server(f"owner{part}@example.com", log) as owner:
            enter(owner, [order for order in orders if order[1] % OWNERS == part])
    with running_server("owner0@example.com", log) as owner:
        check(owner, orders)
