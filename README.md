# Shoes That Run Small

A returns service for an online shoe store, on Postgres. Staff load size charts, orders, returns and exchanges. Merchandisers get return rates by model, size and month of sale, with advice to size up or down, and suppliers get the same for their own models. Only sales whose return windows have closed count. NOTES.md has the exact rules, and the questions that SPEC.md leaves open.

## Running it
Build it with `stet build`, and give it a Postgres database (14 or later). It creates its own tables, and listens on 127.0.0.1:8080 unless you set HOST or PORT.

    export ADMIN_TOKEN=$(openssl rand -hex 16)
    DATABASE_URL=postgres://user:secret@localhost/shoes tmp/main

For a development database, run `kit/bin/with-database tmp/main` in place of the second line. Then, with the same ADMIN_TOKEN:

    api() { curl -s -H "Authorization: Bearer $ADMIN_TOKEN" "127.0.0.1:8080$@"; echo; }
    api /charts/men -X PUT --json '{"sizes": [
      {"name": "EU 42", "also": ["US 9"]}, {"name": "EU 43", "also": ["US 10"]}]}'
    api /models/boot -X PUT --json '{"name": "Trail boot", "supplier": "acme", "chart": "men"}'
    api /orders --json '{"orders": [{"id": "1001", "shopper": "c-17", "sold_on": "2026-03-30",
      "lines": [{"model": "boot", "size": "US 9"}, {"model": "boot", "size": "US 10"}]}]}'
    api /returns --json '{"returns": [{"id": "r-1", "order": "1001", "model": "boot",
      "size": "EU 42", "reason": "too_small", "returned_on": "2026-04-06"}]}'
    api /rates/by-month
    api /advice/boot

The last two reply:

    {"items":[{"month":"2026-03","sold":2,"returned":1,"rate":0.5000,"reasons":{"too_small":1},"open":0}]}
    {"model":"boot","votes":{"runs_small":1,"true_to_size":0,"runs_large":0},"advice":null}

## The API
Every route but `GET /healthz` needs a bearer token. ADMIN_TOKEN has the role of staff. A `?` marks what's optional.

| For staff | |
|-|-|
| `POST /accounts` | `{name, role, supplier?}`, where the role is `staff`, `merchandiser` or `supplier`. A supplier's account names the `supplier` of its models. The reply has the token, which is only shown once |
| `GET /accounts`, `POST /accounts/:id/token`, `DELETE /accounts/:id` | Lists accounts, replaces a token, or removes an account |
| `PUT /charts/:id`, `GET /charts/:id` | `{sizes: [{name, also?}]}`, from the smallest up. A size can be given by any of its labels, and is reported by its `name` |
| `PUT /models/:id` | `{name, supplier, chart}` |
| `POST /orders` | `{orders: [{id, shopper, sold_on, return_days?, lines: [{model, size, quantity?}]}]}` |
| `POST /returns` | `{returns: [{id, order, model, size, reason, returned_on, exchanged_for?}]}`, one for each pair. An exchange gives the new size in `exchanged_for`. The reason is `too_small`, `too_large`, `changed_mind`, `damaged`, `wrong_item` or `other` |
| `GET /orders/:id` | The order's pairs, with their windows and returns |
| `DELETE /orders/:id`, `DELETE /returns/:id` | Removes a mistake, so that it can be loaded afresh |

A batch has up to 1,000 records and 8 MiB, and an order up to 100 pairs. It's saved whole or not at all. Records that are already there are skipped, and the reply is `{added, unchanged}`. An id that was loaded with other details gets 409, and a record that can't be right gets 400 or 422, with a `field` such as `returns[3].size`.

| For every role | |
|-|-|
| `GET /models`, `GET /models/:id` | A supplier gets only its own models, here and below |
| `GET /rates/by-model` | A row for each model |
| `GET /rates/by-size?model=boot` | A row for each size on the model's chart |
| `GET /rates/by-month` | A row for each month of sale. Narrow it with `model`, or with `model` and `size` |
| `GET /advice`, `GET /advice/:id` | A model's `votes`, and its `advice`: `size_up`, `size_down` or null |

The rates take `from` and `to`, which are months of sale such as 2026-03, and include both. In a row, `sold`, `returned`, `rate` and `reasons` cover the pairs whose windows have closed, and `open` counts the rest. The lists of accounts, models, rates by model and advice come in pages: pass a page's `next` as `after`.

Reports are worked out on each request. With a million orders on four cores, rates took about a second, and advice took 0.1 s for an ordinary model and 3 s for one with 300,000 orders (slow/big_store.py).

## What's proved, and what's tested
These are proved of the functions that make each decision, for every call that returns:
- **Returns.** An order accepts a return just if it has a pair of that model and size that's still out, and the day is inside that pair's window. That one pair comes back, and no earlier return is overwritten. Working out a window's last day is only tested.
- **Rates.** Pairs that are marked as open add nothing to `sold`, `returned` or `rate`, and no more are returned than sold. Marking them, and grouping them by model, size and month of sale, is done in SQL and only tested, as is the count of reasons.
- **Votes.** A purchase has no vote while any of its pairs' windows is open, or if the sizes ordered have a gap. A vote needs one size kept and another sent back: a smaller one for "runs small", and a larger one for "runs large". One exchange for another size, or an order of two neighboring sizes with one kept, always gives the matching vote once it has closed, unless the returned pair was damaged or the wrong item. Which vote a longer story gives, and finding the purchases in order of date, are only tested.
- **One vote each.** A new vote replaces that shopper's last one, and changes nobody else's. The counts add up to the number of shoppers who have a vote.
- **Advice** appears just when the counts meet the thresholds in NOTES.md, so never with fewer than nine votes for it, or without a majority.

The database checks on every write that a return is inside its pair's window, that an exchange sends at most one replacement, and that a sold size is on its chart.

The rest is only tested, by running the server on Postgres: who may see and change what, converting sizes, sending a batch again, races and crashes during a load, and deleting mistakes. The reports are also compared with a plain model, on random histories.
