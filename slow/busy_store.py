#!/usr/bin/env python3
"""Moves models and changes charts in a store of a million orders, while more keep arriving.

It takes a few minutes, and needs PROGRAM, PORT, URL and an empty database in DATABASE_URL.
"""
import pathlib, sys, threading, time, uuid
from concurrent.futures import ThreadPoolExecutor

sys.path.insert(0, str(pathlib.Path(__file__).parent.parent / "test"))
from client import call, running_server

ORDINARY = [f"model-{n:03}" for n in range(198)]


def chart(sizes):
    return {"sizes": [{"name": f"EU {size}", "also": [f"US {size - 33}"]} for size in sizes]}


def on_chart(id):
    return {"name": "A shoe", "supplier": "acme", "chart": id}


def order(id, model, sizes):
    lines = [{"model": model, "size": f"US {size - 33}"} for size in sizes]
    return {"id": id, "shopper": id, "sold_on": "2020-01-10", "lines": lines}


def nth_order(n):
    id, size = f"order-{n}", 36 + n % 11
    if n % 100 < 6:
        return order(id, "popular", [size, size + 1])
    return order(id, "best-seller" if n % 100 < 36 else ORDINARY[n // 100 % 198], [size])


def return_smaller(sale):
    return {"id": sale["id"], "order": sale["id"], **sale["lines"][0], "reason": "too_small",
            "returned_on": "2020-01-20"}


def load():
    for id in ["eu", "copy"]:
        call("PUT", f"/charts/{id}", chart(range(34, 50)))
    for model in ["popular", "best-seller"] + ORDINARY:
        call("PUT", f"/models/{model}", on_chart("eu"))
    for first in range(0, 1_000_000, 1000):
        orders = [nth_order(n) for n in range(first, first + 1000)]
        call("POST", "/orders", {"orders": orders})
        returns = [return_smaller(sale) for sale in orders if len(sale["lines"]) == 2]
        call("POST", "/returns", {"returns": returns})


def sell_until(done, pause):
    while not done.is_set():
        call("POST", "/orders", {"orders": [order(str(uuid.uuid4()), ORDINARY[0], [42])]})
        done.wait(pause)


def reports_on(model):
    paths = ["/advice/", "/rates/by-size?model=", "/rates/by-month?model="]
    return [call("GET", path + model) for path in paths]


def failed_changes(move_to):
    """Each has to get 200 within its number of seconds."""
    for seconds, path, body in [
        (10, "/models/popular", on_chart(move_to)),
        (10, "/models/best-seller", on_chart(move_to)),
        (3, "/charts/new", {"sizes": [{"name": f"{size}"} for size in range(30, 50)]}),
        (3, "/charts/new", {"sizes": [{"name": f"EU {size}"} for size in range(30, 50)]}),
        (3, "/charts/eu", chart(range(34, 70))),
        (3, "/charts/eu", chart(range(34, 50))),
    ]:
        started = time.monotonic()
        try:
            call("PUT", path, body)
            assert time.monotonic() - started < seconds, f"it took over {seconds} s"
        except AssertionError as why:
            yield path, why


def change_while_selling(move_to, pause):
    before = [reports_on(model) for model in ["popular", "best-seller"]]
    done = threading.Event()
    with ThreadPoolExecutor() as pool:
        selling = pool.submit(sell_until, done, pause)
        try:
            failed = list(failed_changes(move_to))
        finally:
            done.set()
        selling.result()

    assert not failed, failed
    assert [reports_on(model) for model in ["popular", "best-seller"]] == before


with running_server():
    load()
    change_while_selling(move_to="copy", pause=1)
    change_while_selling(move_to="eu", pause=0)
