#!/usr/bin/env python3
"""Loads a million simulated purchases, and checks that the reports find the fit that was planted.

It takes a few minutes, and needs PROGRAM, PORT, URL and an empty database in DATABASE_URL.
"""
import datetime, pathlib, random, sys

sys.path.insert(0, str(pathlib.Path(__file__).parent.parent / "test"))
from client import call, running_server

rng = random.Random(1)

# How many sizes above their usual one a shopper needs. The first model is a best seller.
OFFSETS = {f"model-{n:03}": [0.7, 0, -0.7][n % 3] for n in range(300)}
MODELS = list(OFFSETS)


def label(size):
    """Every record is loaded by a label that isn't its size's name, which takes the most work."""
    return f"US {size - 33}"


def simulate_purchase(id):
    """Returns an order, along with any reorder, and its returns."""
    model = MODELS[0] if rng.random() < 0.3 else rng.choice(MODELS)
    usual = rng.uniform(38, 46)
    needed = round(usual + OFFSETS[model] + rng.gauss(0, 0.3))
    sizes = [int(usual), int(usual) + 1] if rng.random() < 0.4 else [round(usual)]
    sold_on = datetime.date(2020, 1, 1) + datetime.timedelta(rng.randrange(1000))

    returns = [
        {"id": f"{id}-{size}", "order": id, "model": model, "size": label(size),
         "reason": "too_small" if size < needed else "too_large",
         "returned_on": str(sold_on + datetime.timedelta(10))}
        for size in sizes if size != needed
    ]

    # Some orders are all under one name, as a store's guests might be.
    shopper = "guest" if rng.random() < 0.1 else f"shopper-{rng.randrange(500_000)}"
    lines = [{"model": model, "size": label(size)} for size in sizes]
    orders = [{"id": id, "shopper": shopper, "sold_on": str(sold_on), "lines": lines}]

    if needed not in sizes and rng.random() < 0.5:
        returns[0]["exchanged_for"] = label(needed)
    elif needed not in sizes and rng.random() < 0.5:
        orders.append({"id": f"{id}-again", "shopper": shopper,
                       "sold_on": str(sold_on + datetime.timedelta(rng.randrange(40))),
                       "lines": [{"model": model, "size": label(needed)}]})
    return orders, returns


def load(batch):
    """Returns how many pairs went out, and how many came back."""
    made = [simulate_purchase(f"order-{batch}-{n}") for n in range(1000)]
    orders = [each for orders, _ in made for each in orders]
    returns = [each for _, returns in made for each in returns]
    for name, records in [("orders", orders), ("returns", returns)]:
        for at in range(0, len(records), 1000):
            call("POST", f"/{name}", {name: records[at:at + 1000]})
    replacements = sum("exchanged_for" in each for each in returns)
    return sum(len(order["lines"]) for order in orders) + replacements, len(returns)


def all_pages(path):
    page = call("GET", path)
    yield from page["items"]
    while page.get("next"):
        page = call("GET", f"{path}?after={page['next']}")
        yield from page["items"]


with running_server():
    chart = {"sizes": [{"name": f"EU {size}", "also": [label(size)]} for size in range(33, 52)]}
    call("PUT", "/charts/eu", chart)
    for model in MODELS:
        call("PUT", f"/models/{model}", {"name": model, "supplier": "acme", "chart": "eu"})
    sold, returned = map(sum, zip(*[load(batch) for batch in range(1000)]))

    for path in ["/rates/by-model", "/rates/by-month"]:
        rows = list(all_pages(path))
        assert sum(row["sold"] for row in rows) == sold, path
        assert sum(row["returned"] for row in rows) == returned, path
    call("GET", f"/rates/by-size?model={MODELS[0]}")
    call("PUT", "/charts/eu", chart)
    call("PUT", "/charts/eu", {"sizes": [{"name": size["name"]} for size in chart["sizes"]]}, 409)
    call("PUT", "/charts/copy", chart)
    call("PUT", f"/models/{MODELS[0]}", {"name": "Best seller", "supplier": "acme", "chart": "copy"})
    call("PUT", "/orders/order-0-0/window", {"return_days": 45})
    call("DELETE", "/orders/order-0-0", status=204)

    print(call("GET", f"/advice/{MODELS[0]}"))
    print(call("GET", f"/advice/{MODELS[0]}?from=2021-01&to=2021-12"))
    for report in all_pages("/advice"):
        expected = {0.7: "size_up", 0: None, -0.7: "size_down"}[OFFSETS[report["model"]]]
        assert (report["advice"], report["by"]) == (expected, expected and 1), report
