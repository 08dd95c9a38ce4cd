#!/usr/bin/env python3
"""Checks that changing a chart or a model doesn't go through the store's records.

One that did would slow down as the store grew, and keep conflicting with the orders that arrive
meanwhile. Postgres counts the rows that are read and written, so a small store is enough to show it.
"""
import os, subprocess, time

from client import call, running_server

MODELS = ["boot", "clog"]
SOLD = list(range(40, 45))


def sql(query):
    return int(subprocess.check_output(["psql", "-XAtc", query, os.environ["DATABASE_URL"]]))


def rows_touched():
    # A connection's counts are complete once it has closed.
    for _ in range(300):
        if sql("""select count(*) from pg_stat_activity
                  where datname = current_database() and usename = current_user""") == 1:
            return sql("""
                select sum(seq_tup_read + n_tup_ins + n_tup_upd + n_tup_del
                  + (select sum(idx_tup_read) from pg_stat_user_indexes where relid = t.relid))
                from pg_stat_user_tables t where relname in ('shop_order', 'pair', 'used_label')""")
        time.sleep(0.1)
    raise SystemExit("the server's connections didn't close")


def chart(sizes, name="EU", **more):
    """The sold sizes keep their names and labels, and `name` begins those of the others."""
    names = [f"{'EU' if size in SOLD else name} {size}" for size in sizes]
    return {"sizes": [{"name": each, "also": [each.lower()]} for each in names], **more}


def model(chart_id, supplier="acme", **more):
    return {"name": "A shoe", "supplier": supplier, "chart": chart_id, **more}


def order(n):
    lines = [{"model": MODELS[n % 2], "size": f"eu {SOLD[n % 5]}"}]
    return {"id": f"{n}", "shopper": f"{n}", "sold_on": "2020-01-10", "lines": lines}


CHANGES = {
    "send a chart again": ("/charts/men", chart(range(40, 50))),
    "add sizes": ("/charts/men", chart(range(35, 50))),
    "rename unsold sizes": ("/charts/men", chart(range(35, 50), "FR")),
    "drop unsold sizes": ("/charts/men", chart(SOLD)),
    "rename an unused chart's sizes": ("/charts/copy", chart(range(40, 50), "FR")),
    "change a supplier": ("/models/boot", model("men", "zenith")),
    "move a model": ("/models/boot", model("copy")),
    "rearrange a chart": ("/charts/men", chart(reversed(SOLD), rearrange=True)),
    "rearrange by a move": ("/models/boot", model("men", rearrange=True)),
    "drop what only another chart has sold": ("/charts/copy", chart([50])),
}

with running_server():
    for id in ["men", "copy"]:
        call("PUT", f"/charts/{id}", chart(range(40, 50)))
    for id in MODELS:
        call("PUT", f"/models/{id}", model("men"))
    for first in range(0, 20_000, 1000):
        call("POST", "/orders", {"orders": [order(n) for n in range(first, first + 1000)]})

touched = {}
for what, (path, body) in CHANGES.items():
    before = rows_touched()
    assert before >= 60_000, "the load wasn't counted"
    with running_server():
        call("PUT", path, body)
    touched[what] = rows_touched() - before

assert all(rows < 100 for rows in touched.values()), touched
