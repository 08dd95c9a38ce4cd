# Reviews

## 2027-01-07, at f44da14
**No bug was found on input that a real store would have.** Nothing gave a wrong figure, lost data, or showed a caller what isn't theirs.

### What was tried
All of it was on the built server, with Postgres 15.
- 20,000 random returns, exchanges, deletions and changes of window, on 10,800 orders, with half sizes, reorders, open windows and several exchanges on one day. Whether each was accepted, the monthly counts and the advice all matched a model that was written from NOTES.md.
- Odd ids and labels, in paths, filters and pages. Malformed windows, dates and filters, and repeated parameters. A stranger, a merchandiser and another supplier.
- Two changes of window racing three exchanges, 200 times. Four loaders at once, killed midway and then run again: each batch was whole or absent.
- The largest batches, a chart of 3,500 sizes, and one model with a million orders, whose advice took 8 s.

### Failures at the far end of the limits
The limits allow these, so README.md promises better, but no real store is likely to meet them.
1. **Deleting a return gets 500 on an order with 15,000 exchanges.** Load an order of 100 pairs in size 9, and 15 batches of 1,000 exchanges of a 9 for a 9, all on one day. `DELETE /returns/:id` of the last should get 204, since deleting a return that was just loaded is always accepted. It got 500, "needs more CPU time". With 10,000 exchanges it got 204.
2. **Sending the largest batch again gets 500.** Load 1,000 orders of 100 pairs, with every id and size name 100 characters long, and exchange every pair. Sending the orders again should reply `{"added":0,"unchanged":1000}`, and a batch with one more return for each order should be saved. Both got 500, "needs more than a request's memory limit". Sending 500 of the orders again worked, and both batches worked with UUIDs and short size names.

### For the owner to decide
Each follows README.md or NOTES.md, but could hurt a user.
1. **Advice can go against nearly every return.** 110 shoppers order a 9. Ten exchange it for a 10, and the other 100 send it back as `too_large` and buy nothing else. The advice is `size_up` by 1. Plain returns neither vote nor hold advice back, though pairs that are kept do. Should they hold it back?
2. **Two exchanges on one day have to be loaded in the order in which they happened.** An order has one 9. A batch that lists 10 for 11 and then 9 for 10, both on 03-08, gets 422 `not_in_order`, and the other way round it's accepted. NOTES.md gives that order, but also says that an exchange can be loaded "with" its replacement's return. It can decide a change of window too. An order of a 9 and a 10 is sold on 03-01, and the 9 is exchanged for a 9 on 03-11. On 03-26 a 10 is exchanged for an 11, and a 9 for a 10. Loaded in that order, a window of 20 gets 409, and loaded the other way it gets 200. Should the service find an order that works?
3. **A shopper with one order still open can count as `kept_as_ordered` though they sent a size back.** A shopper orders a 9 and a 10 in two orders on one day, and returns the 9, which is a `runs_small` vote. Once the 9's window is lengthened so that it's open again, they count as `kept_as_ordered`, which weighs against advice until it closes. Should they be left out until then?
4. **After two changes of window, the one in between is forgotten.** An order is loaded with 30 days, and changed to 45 and then to 60. A batch that has it with 45, which was accepted before the second change, now gets 409 `id_taken`, and its new orders aren't saved.
5. **A big enough model can't be moved to another chart.** README.md gives up to 27 s for 300,000 orders. With a million, `PUT /models/:id` got 503 after 31 s, and the model stayed on its chart. Replacing the chart itself took under a second.

### A gap in the checks
Nothing proves that `by` uses only the votes that agree with the advice. In a scratch copy, `Say.distance_for` was changed to count "runs large" votes toward `size_up` too, and every claim and one run of `stet test` still passed. src/advice.tests tries a vote the other way for `size_down` only. The program as committed is right.

## 2027-01-07, second review, at 4ec9652
**Two bugs were found: a big store can't move a popular model, or rename a chart's sizes, while orders are coming in.** Both get 503 and change nothing. Nothing broke a rule for the figures, lost data, or showed a caller what isn't theirs.

### What was tried
All of it was on the built server, with Postgres 15 and four cores.
- Changing charts, models, windows and accounts, and reading reports, while orders were being loaded into a store of a million. Up to 20 reports at once.
- Two copies on one database, started together. Races between them: a label against a chart change or a move, a sale against dropping its size, one id twice, two returns of one pair, a deletion against a return, and replacing one token.
- Upgrading from data that e67bcdb and 565bf1a had saved, and then sending it again, changing windows and deleting returns. Reports and orders matched a fresh load.
- Other time zones, date styles and default isolation in the database, and an English collation on models and shoppers. Cutting its connections during a load: each batch was saved once.
- Misspelled, repeated and null fields, bodies that were cut short or doubled, and a reused `Idempotency-Key`.

### Bugs
The store had about 1.2 million orders and 1.8 million pairs, of 200 models, loaded by labels much as in slow/big_store.py, and then vacuumed and analyzed. "Orders coming in" means one caller who sends `POST /orders` with a single new order of one pair, for an ordinary model that isn't being changed. Each of those got 200.

1. **A popular model can't be moved to another chart while orders for other models are coming in.** Copy a chart under a new id, and `PUT /models/:id` with the copy. It should get 200, since every size and label is kept, which is all that NOTES.md asks. README.md gives a time for moving a model of 300,000 orders, and doesn't say that loading has to stop. It got 503, "it can't be done now", and trying again didn't help.

   | The model's orders | With nothing else going on | With orders coming in |
   |-|-|-|
   | 60,000, of two pairs each | 200, in 3 to 4 s | At one a second, 503 after 11 s, in 3 tries of 3 |
   | 300,000 | 200, in 8 to 9 s | At one every 5 s, 503 after 30 s, in 5 tries of 5 |

   A model with 50,000 orders and 70,000 pairs did move at one order a second, in 9 s.
2. **Renaming or dropping sizes that were never sold is slow, and fails while orders are coming in.** `PUT` a new chart, which no model is on, with 20 sizes named `30` to `49`. Then `PUT` it again with `EU 30` to `EU 49`. That should get 200 at once, since no record uses the chart, and README.md says that replacing one took under a second in a store of about this size. With nothing else going on it took 3 s, and 28 s for 200 sizes. At one order a second it got 503 after 11 to 13 s in 2 tries of 3, and the third took 13 s. At one every 2 s it worked. Dropping 20 unsold sizes from a chart that was in use also took 3 to 4 s, and got 503 once at two orders a second.

Not counted as a bug, since it's the library holding off callers: with 20 requests at once for the page of `/advice` that has the best seller, 4 to 8 got 500, "needs more CPU time". With 16 at once up to two did, and with 12 none.

### For the owner to decide
Each follows README.md or NOTES.md, but could hurt a user.
1. **Ordering the second size a day later can reverse the advice.** 100 shoppers each order a 9 and a 10, in two orders. Twenty keep the 10 and send the 9 back as `too_small`, and 80 keep the 9 and send the 10 back as `too_large`. If both orders are on one day, the advice is `size_down`. If the 10 is ordered the next day, it's `size_up`, from 20 votes to none, with 80 in `kept_as_ordered`. A second order only joins the first if the first all came back, so whoever tries another size and prefers the first has no vote. SPEC.md asks to recognize "shoppers who ordered neighboring sizes to keep one". Should a neighboring size that's ordered soon after join the purchase, whichever is kept?
2. **Shoppers who reorder more than a size away count as if the shoe had fitted.** On a chart with marked half sizes, 55 shoppers send a 9 back as `too_small`, and keep a 10.5. If all exchange it, the advice is `size_up` by 1.5. If ten exchange it and 45 order the 10.5 on the day of the return, those 45 are in `kept_as_ordered`, and there's no advice. Should they vote, or at least be left out?
3. **A chart that's replaced with its sizes out of order reverses the advice, with no warning.** Ten shoppers exchange a 9 for a 10, which gives `size_up` by 1. The chart 9, 10, 11 is sent again as 10, 11, 9, which is how names sort as text. That gets 200, and the advice is `size_down` by 2. Should a chart be refused if sizes that were sold change places, as it is if a used label moves?
4. **README.md's way to correct a used label loses a changed window.** An order is loaded with 30 days, changed to 45, and given a return on day 35. Delete it, replace the chart, and load the same records again. The order has 30 days, and the return gets 422 `outside_window`, along with its batch. If there's no late return yet, nothing shows that the shopper's longer window is gone. Should README.md say to note the window first, and set it again?
5. **A store east of UTC can't load the morning's orders.** At 22:04 UTC on 01-07, it's 09:04 on 01-08 in Sydney. An order dated 01-08 got 422 `future_date`, along with its batch. Should a date be allowed to be one day ahead?
