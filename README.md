# Shoes That Run Small

An online shoe store pays for every pair that comes back. This HTTP service works out which of its models run small or large, so that the store can tell shoppers to size up or down. The evidence comes from shoppers who tried more than one size and kept one, by exchanging a pair or by ordering neighboring sizes.

Staff load size charts, models, orders, returns and exchanges, which the service keeps in Postgres. Merchandisers read the advice, and return rates by model, size and month of sale. Suppliers read the same for their own models. A sale only counts once its return window has closed. NOTES.md has the rules that must always hold, and the finer ones that this page leaves out.

## Getting your first advice
You need `stet`, Postgres 14 or later, and curl 7.82 or later. From the top of the project, build the service, and start it on a development database:

    stet build
    export ADMIN_TOKEN=$(openssl rand -hex 16)
    kit/bin/with-database tmp/main 2> server.log &
    curl -s --retry 30 --retry-delay 1 --retry-connrefused 127.0.0.1:8080/healthz

In the same shell, load a size chart and a model. Then load ten shoppers, who each order two sizes and send the smaller one back:

    api() { curl -s -H "Authorization: Bearer $ADMIN_TOKEN" "127.0.0.1:8080$@"; echo; }
    api /charts/men -X PUT --json '{"sizes": [
      {"name": "EU 42", "also": ["US 9"]}, {"name": "EU 43", "also": ["US 10"]}]}'
    api /models/boot -X PUT --json '{"name": "Trail boot", "supplier": "acme", "chart": "men"}'
    for n in $(seq 1001 1010); do
      api /orders --json '{"orders": [{"id": "'$n'", "shopper": "c-'$n'", "sold_on": "2026-03-30",
        "lines": [{"model": "boot", "size": "US 9"}, {"model": "boot", "size": "US 10"}]}]}'
      api /returns --json '{"returns": [{"id": "r-'$n'", "order": "'$n'", "model": "boot",
        "size": "EU 42", "reason": "too_small", "returned_on": "2026-04-06"}]}'
    done
    api /rates/by-month
    api /advice/boot

The last two replies say that half of March's pairs came back, and that shoppers should go up by one size:

    {"items":[{"month":"2026-03","sold":20,"returned":10,"rate":0.5000,"reasons":{"too_small":10},"open":0}]}
    {"model":"boot","votes":{"runs_small":10,"true_to_size":0,"runs_large":0},"kept_as_ordered":0,"sent_back":{"too_small":0,"too_large":0},"advice":"size_up","by":1}

When you're done, stop the service with `kill $!`. To use a database of your own, start it as `DATABASE_URL=postgres://user:secret@localhost/shoes tmp/main`. It creates its own tables, and listens on 127.0.0.1:8080 unless you set HOST or PORT.

## Reading the advice
Advice is worked out from *purchases*. A purchase begins with one shopper's orders of one model on one day, and two kinds of later order can join it. NOTES.md has the exact conditions.

- A *reorder* follows a purchase that all went back, and counts as an exchange would. Whoever returns a 9, and keeps a 10 that they order the next week, votes `runs_small`.
- A *second try* follows a purchase that was kept, and all goes back itself. Whoever keeps a 9, and turns down a 10 that they order the next week, votes `true_to_size`.

An order counts for nothing until all of its windows for that model have closed, including its replacements'. The service can't tell whom a pair was for, so one that was ordered for someone else counts as the shopper's own.

| Field | Meaning |
|-|-|
| `votes` | These shoppers tried more than one size and kept one, which says `runs_small`, `true_to_size` or `runs_large`. A shopper's vote is that of their latest purchase that has one. |
| `kept_as_ordered` | These shoppers have no vote, but in some purchase they ordered just one size, and kept it and no other. They hold advice back when the model fits most people. |
| `sent_back` | These other shoppers sent a whole purchase back, with every pair `too_small` or every pair `too_large`. A shopper's latest such purchase stands. They can only hold advice back. |
| `advice` | This is `size_up` or `size_down` if at least 10 votes lean clearly that way, and neither of those two groups holds it back. Otherwise it's null. NOTES.md has the thresholds. |
| `by` | This is how many sizes to go up or down, such as 0.5 or 1, or null if there's no advice. Each vote for the advice is measured from the size that was kept to the nearest one that the shopper first ordered, below it for `size_up` and above it for `size_down`. `by` is their median, or the smaller of two middle ones. |

Once a supplier has corrected a model's fit, leave the older sales out with `from`, as in `/advice/boot?from=2026-06`. A purchase belongs to the month of its first sale, along with its reorders and second tries, though the rates count those in their own months.

**Shoppers who follow published advice count as `kept_as_ordered`.** Once a product page says to size up, they order the larger size and keep it, and the service can't tell them from people whom their usual size fitted. So advice that works can fade to null, though the shoe hasn't changed. Don't take it off the page for that alone. To see the figures without those shoppers, set `to` to the month before it was published.

## The API
Every route but `GET /healthz` needs a bearer token. ADMIN_TOKEN has the role of staff. `/healthz` gives 200, or 503 while the database can't be reached or doesn't answer within 5 s.

### Reports
Every role can call these routes, but a supplier gets only its own models.

| Route | What it gives |
|-|-|
| `GET /models`, `GET /models/:id` | These give each model's name, supplier and chart. |
| `GET /rates/by-model` | It has a row for each model. |
| `GET /rates/by-size?model=boot` | It has a row for each size on the model's chart. |
| `GET /rates/by-month` | It has a row for each month of sale. Narrow it with `model`, or with `model` and `size`. |
| `GET /advice`, `GET /advice/:id` | These give each model's advice, as described above. |

Rates and advice take `from` and `to`, which are months of sale such as 2026-03, and include both. In a row of rates, `sold`, `returned`, `rate` and `reasons` cover the pairs whose windows have closed, and `open` counts the rest.

The lists of accounts, models, rates by model and advice come in pages. Pass a page's `next` as `after`, and `limit` for a shorter page. An empty `after` asks for the first page.

On the routes of rates and advice, a query parameter that the route doesn't take gets 400, with its name in `field`. So does an empty filter, such as `?model=`, and a `from` that's after `to`.

### Loading records
Only staff can call these routes. A `?` marks what's optional.

| Route | What it does |
|-|-|
| `POST /accounts` | It takes `{name, role, supplier?}`, where the role is `staff`, `merchandiser` or `supplier`. A supplier's account names the `supplier` of its models. The reply has the token, which is only shown once. |
| `GET /accounts`, `POST /accounts/:id/token`, `DELETE /accounts/:id` | These list the accounts, replace a token, and remove an account. |
| `PUT /charts/:id`, `GET /charts/:id` | A chart is sent as `{sizes: [{name, also?, half?}], rearrange?}`, from the smallest size up. `also` lists a size's other labels. A record can give a size by any of its labels, and reports use its `name`. |
| `PUT /models/:id` | It takes `{name, supplier, chart, rearrange?}`. |
| `POST /orders` | It takes `{orders: [{id, shopper, sold_on, return_days?, lines: [{model, size, quantity?}]}]}`. The return window is 30 days from the sale, unless the order gives `return_days`. |
| `POST /returns` | It takes `{returns: [{id, order, model, size, reason, returned_on, exchanged_for?}]}`, with a return for each pair. An exchange gives the new size in `exchanged_for`. The reason is `too_small`, `too_large`, `changed_mind`, `damaged`, `wrong_item` or `other`. |
| `GET /orders/:id` | It shows the order's pairs, with their windows and returns. |
| `PUT /orders/:id/window` | It takes `{return_days}`, changes the order's return window, and replies with the order. Any window is from 1 to 3,650 days. |
| `DELETE /orders/:id`, `DELETE /returns/:id` | These remove a mistake, so that it can be loaded afresh. |

A batch has up to 1,000 records and 8 MiB, and an order up to 100 pairs. A batch is saved whole or not at all. Records that are already there are skipped, and the reply is `{added, unchanged}`. An id that was loaded with other details gets 409 `id_taken`, and a record that can't be right gets 400 or 422, with a `field` such as `returns[3].size`.

### Accepting a late return
A return that's dated after the window gets 422 `outside_window`. Nothing of its batch is saved or remembered, so its pair counts as kept. If the store accepted it, lengthen the order's window, and then send the batch again:

    api /orders/1001/window -X PUT --json '{"return_days": 45}'

Each of the order's pairs then has that many days from the day on which it went out, including replacements and pairs that have already come back. If that opens a window again, the pair leaves the final rates, and the order leaves that model's advice, until it closes. A window can be shortened too, unless one of the order's saved returns could then not have happened. That gets 409 `outside_window`, and nothing changes. It's still safe to send the order again, with the window that it was loaded with or the one that it has now. It's skipped, and keeps its new window.

### Changing a chart
**Mark a chart's half sizes,** as in `{"name": "EU 41.5", "half": true}`. Unmarked sizes are a whole size apart, whatever their names, and a marked one is half a size from those beside it. So with an unmarked EU 41.5 between them, EU 41 and EU 42 aren't neighbors, and orders of those two give no vote. Two marked sizes in a row get 400.

**A label that's been used keeps its size.** While a saved order or return of a model was loaded by a label, as `size` or `exchanged_for`, replacing the model's chart or moving the model gets 409 `label_used` if that would move or drop the label. The reply has the label in `field`, and nothing changes. Dropping or renaming a size that was sold gets 409 `size_sold`, which comes first. Other labels can be corrected freely, and a record that's skipped as unchanged uses none.

To correct a used label, delete the orders and returns that were loaded by it, replace the chart, and load them again. Deleting an order deletes its returns, so load those again too, after setting any changed window again (see Limits). The service doesn't list the records that use a label, so find them in what you loaded.

**Sold sizes keep their order,** since that's what tells up from down. Replacing a chart or moving a model gets 409 `sizes_rearranged`, and changes nothing, if any two sold sizes would then be the other way round. For a chart, those are the sizes sold of all its models together, and for a move, those of that model. A replacement counts as sold. `size_sold` and `label_used` come first. To correct the order on purpose, add `"rearrange": true` to either body. It lifts only this refusal, and isn't saved or shown.

## Limits
- Deleting an order and loading it again, as in correcting a used label, loses a changed window. Note it first, from `GET /orders/:id`, and set it again.
- Dates are UTC's, so a store east of UTC can get `future_date` for the morning's orders.
- Someone who reorders more than a size away, and keeps that, counts as `kept_as_ordered`. So can someone whose other order of the day is still open.
- A pair and its replacement that are both exchanged on one day have to be listed in that order, even in one batch.
- After two changes of window, an order that's sent with the one in between gets 409 `id_taken`.
- Deleting a return of an order with 15,000 exchanges can get 500. So can resending 1,000 orders of 100 exchanged pairs with 100-character names, which works in smaller batches.

Reports are worked out on each request. With a million orders on four cores, rates took about a second, and advice took 0.1 s for an ordinary model and 2 s for one with 300,000 orders, or 3 s for its page (slow/big_store.py). A period doesn't make advice quicker. Replacing a chart, or moving that best seller to another, took under 0.1 s, even with orders arriving (slow/busy_store.py). Refusing one for a used label took 0.3 s.

## Upgrading from an earlier version
- Stop the older copies first. One that's still serving can't read or save orders, or give advice, and an older build won't start on the upgraded database.
- Mark the half sizes on charts that are already loaded. Until you do, all of their sizes are a whole size apart.
- Records that were saved before the service kept labels count as loaded by their sizes' names, even if they're sent again. So nothing stops their labels from moving, which can match a later return to the wrong pair. To protect them, delete them and load them afresh.
- An early version matched returns to pairs differently. An order that it saved is matched afresh when its returns or its window next change. So loading a return and deleting it again may leave another of that order's returns on a different pair.

## What's proved, and what's tested
`stet prove` checks the proofs, and `stet test --scripts` runs the tests. The rules below are proved of the functions that make each decision, for every call that returns. What surrounds those functions is only tested: reading a request and today's date, converting a label to its size, every SQL statement, passing one function's answer to the next, and writing the reply. A very large request can also run out of time or memory (see Limits).

- **Windows.** A pair that's sold goes out on the day of the sale, and its last day is exactly `return_days` later.
- **Returns.** Each return that's accepted is on one pair of its own model and size, inside that pair's window, and no other return is lost or made up. If several such pairs were out that day, it's on one whose window closes first, whenever it was loaded. A return never changes the sale itself. A return whose id is already known changes nothing, and is refused if its details differ. It's only tested that the right returns are accepted, and that a refusal gives the right reason.
- **Exchanges.** An exchange sends one replacement, and a plain return sends none. The replacement is the same model in the size that was asked for, has a whole window from the day of the exchange, and names that exchange. No sale, return or deletion leaves a replacement without its exchange.
- **Changing a window** gives every pair of the order exactly that many days from when it went out, and that stays true as returns are loaded and deleted. No return is lost or made up, and each is still on a pair as described above. The shopper, the day of sale and the pairs that were ordered stay the same. A refused change does nothing. Setting the window that the order already has is accepted, and does nothing. It's only tested that the right changes are accepted, and that no other order changes.
- **Deleting a return** leaves nothing of it or of its replacement, and keeps the order's other returns. Deleting one that was just loaded is never refused, and leaves the order exactly as it was (src/undoing.stet). That relies on returns having different ids, which the database checks, and doesn't cover an order whose returns were last matched by an early version (see Upgrading). It's only tested that the right deletions are refused otherwise, and that deleting a whole order works.
- **Saving a pair.** Turning a pair into a database row and back loses nothing.
- **Rates.** A pair counts in `sold`, `returned`, `reasons` and `rate` once its last day is over, and in `open` until then. The rate is from 0 to 1, and rounded as NOTES.md says. Each month's row has just the pairs that were sold in that month, and each month with a sale is listed once, in order. These start from the database's counts of pairs. So it's only tested that each pair is counted once, under the right model, size and period, and that a replacement has its order's day of sale.
- **Purchases.** An order is left out while one of its windows for the model is open. Otherwise it joins the shopper's other orders of that day. Together they join the purchase before them exactly when NOTES.md calls that a reorder, and after that a purchase joins the one before it exactly when NOTES.md calls it a second try. Each purchase is then handed on once, so none is lost or repeated. That's proved for each order as it's read, and for what's left after the last. Gathering each order's pairs and dates, and reading the orders by shopper and day, are only tested.
- **Reorders.** A reorder gives the same vote and distance as it would if its pairs had been sent as replacements.
- **Second tries.** A shopper whose only orders are a pair, and a neighboring size from 1 to 30 days later, and who sends one back as too small or too large, has a vote whichever they keep.
- **Votes.** A purchase gives a vote, or counts as kept as ordered or as sent back, exactly as NOTES.md says, however many pairs it has and in whatever order they're read. So choosing the middle of three evenly spaced neighbors over the other two is "true to size", and whoever keeps a size above all that they ordered can only vote "runs small".
- **Half sizes.** A size is half a size above the one before it if either is marked, and a whole size otherwise. Adding a marked size anywhere changes no distance between the others, and votes use nothing else from the chart.
- **The order of sizes.** A new chart is found to rearrange the sold sizes exactly when two of them are the other way round on it. It's only tested which sizes count as sold, and that the change is then refused unless it has `rearrange`.
- **Each shopper once.** Of a shopper's purchases that began in the period, the latest that has a vote gives theirs. If none has a vote, the shopper is in `kept_as_ordered` exactly when one was kept as ordered. Failing that, the latest that was sent back as too small or too large puts them in `sent_back`. That holds in whatever order the purchases are read, and nobody is in more than one of the six counts.
- **Advice** appears exactly when the counts meet the thresholds in NOTES.md. So it never appears with fewer than nine votes for it, without a majority, or with more than four in `kept_as_ordered` for each vote for it. `sent_back` never gives advice that the votes wouldn't.
- **By how much.** Each "runs small" or "runs large" vote has the distance that's described under `by` above, which is at least half a size. Of the distances that are picked for `by`, the median is taken, or the smaller of two middle ones. It's only tested, for both `size_up` and `size_down`, that just the votes that agree with the advice are picked. It's also only tested that `by` is written in sizes, and is null just when the advice is.
- **Only staff** can call a route that writes. It's only tested that a token gets the right role, and that it's looked up again when the write begins.

Some rules are checked as the service runs:
- A report of rates starts from the database's counts of pairs. It fails if one of those mixes open and closed pairs, or, in a report by month, if one mixes months.
- On every write, the database checks that a return is inside its pair's window, that an exchange sends at most one replacement, and that a sold size is on its chart.

The rest is only tested, by running the server on Postgres:
- **Privacy.** Scenes are played in two worlds, and a supplier's replies have to be the same, byte for byte, whatever another supplier lists, sells or gets back, and whatever the shoppers and orders are called (src/privacy.tests). Timing isn't compared. The counts do depend on which of a model's orders are one shopper's, and there's no minimum below which they're hidden. Each route is also called as each kind of caller.
- **The reports** are compared with a plain model (src/plain_model.tests) on random histories, as staff, a merchandiser and each supplier, including `rate`, `advice` and `by`, with reorders and second tries, and with and without a period. Along the way windows close or are changed, orders and returns are deleted, charts are replaced, and models change chart or supplier (src/main.tests).
- **Filters.** Every route of rates or advice is sent each filter, along with empty and misspelled ones, and has to refuse it or answer differently (src/filters.tests).
- **Used labels and sold sizes.** On random histories of records, deletions, chart corrections and moves, a change has to be accepted just if every saved record's labels keep their sizes, and the sold sizes keep their order or it has `rearrange` (src/chart_changes.tests).
- **Changes in a busy store.** An accepted change to a chart or a model doesn't go through the saved records (test/catalog_work.py, which needs `psql`). Such changes also race with orders for the size or label that they drop, and a size's last order is deleted as another is loaded.
- **Loading.** One order's returns, loaded and deleted in random order as its window changes, are compared with a search through every way to match them to pairs (src/load_order.tests). That file also loads and deletes returns on crowded orders, lengthens their windows and sets them back, and compares the order's reply byte for byte. Also tested are converting sizes, sending a batch again, the largest batches, races and crashes during a load, and a change of window that races a return.
- **The health check** is called as the database goes down, falls silent and comes back (src/database.tests).
