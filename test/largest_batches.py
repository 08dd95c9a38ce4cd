#!/usr/bin/env python3
"""Sends the built server the largest batches that it allows, and then several batches at once."""
from concurrent.futures import ThreadPoolExecutor

from client import call, running_server


def order(id, sizes):
    lines = [{"model": "boot", "size": f"US {size}"} for size in sizes]
    return {"id": id, "shopper": id, "sold_on": "2020-01-10", "lines": lines}


def exchange(id, size, new_size):
    return {"id": id, "order": id, "model": "boot", "size": f"US {size}", "reason": "too_small",
            "returned_on": "2020-01-20", "exchanged_for": f"US {new_size}"}


def largest_batches():
    # The ids are as long as they may be, too.
    ids = [f"{n:0100}" for n in range(1001)]
    call("POST", "/orders", {"orders": [order(id, [8]) for id in ids]}, status=400)

    orders = {"orders": [order(id, [8] + [9] * 99) for id in ids[:1000]]}
    returns = {"returns": [exchange(id, 8, 9) for id in ids[:1000]]}
    for path, batch in [("/orders", orders), ("/returns", returns)]:
        assert call("POST", path, batch) == {"added": 1000, "unchanged": 0}
        assert call("POST", path, batch) == {"added": 0, "unchanged": 1000}


def longest_history():
    """Changes the window of the largest order, once each pair has been exchanged 150 times."""
    call("POST", "/orders", {"orders": [order("busy", [8] * 100)]})
    for batch in range(15):
        returns = [{**exchange("busy", 8, 8), "id": f"busy-{batch}-{n}"} for n in range(1000)]
        call("POST", "/returns", {"returns": returns})

    before = call("GET", "/orders/busy")
    longest = call("PUT", "/orders/busy/window", {"return_days": 3650})
    assert sum("returned" in pair for pair in longest["pairs"]) == 15_000
    call("PUT", "/orders/busy/window", {"return_days": 9}, status=409)
    assert call("PUT", "/orders/busy/window", {"return_days": 30}) == before
    call("DELETE", "/orders/busy", status=204)


def load_part(part):
    ids = [f"{n}-{part}" for n in range(1000)]
    orders = call("POST", "/orders", {"orders": [order(id, [8]) for id in ids]})
    returns = call("POST", "/returns", {"returns": [exchange(id, 8, 7) for id in ids]})
    return orders["added"], returns["added"]


def batches_at_once():
    # Each of four parts is sent by two loaders.
    with ThreadPoolExecutor(8) as pool:
        added = list(pool.map(load_part, [0, 1, 2, 3] * 2))
    assert [sum(column) for column in zip(*added)] == [4000, 4000], added


def check_reports():
    for path in ["/rates/by-model", "/rates/by-month"]:
        [row] = call("GET", path)["items"]
        assert (row["sold"], row["returned"], row["open"]) == (109_000, 5000, 0), row
    sizes = call("GET", "/rates/by-size?model=boot")["items"]
    assert [row["sold"] for row in sizes] == [4000, 5000, 100_000], sizes
    report = call("GET", "/advice/boot")
    assert report["votes"] == {"runs_small": 1000, "true_to_size": 0, "runs_large": 4000}, report
    assert (report["kept_as_ordered"], report["advice"], report["by"]) == (0, "size_down", 1), report


with running_server():
    sizes = [{"name": f"EU {size + 33}", "also": [f"US {size}"]} for size in [7, 8, 9]]
    call("PUT", "/charts/men", {"sizes": sizes})
    call("PUT", "/models/boot", {"name": "Boot", "supplier": "acme", "chart": "men"})
    largest_batches()
    longest_history()
    batches_at_once()
    check_reports()
