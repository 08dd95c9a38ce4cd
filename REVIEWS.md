# Reviews

## 2027-01-07, at f44da14
**No bug was found on input that a real store would have.** Nothing gave a wrong figure, lost data, or showed a caller what isn't theirs.

### What was tried
All of it was on the built server, with Postgres 15.
- 20,000 random returns, exchanges, deletions and changes of window, on 10,800 orders, with half sizes, reorders, open windows and several exchanges on one day. Whether each was accepted, the monthly counts and the advice all matched a model that was written from NOTES.md.
- Odd ids and labels, in paths, filters and pages. Malformed windows, dates and filters, and repeated parameters. A stranger, a merchandiser and another supplier.
- Two changes of window racing three exchanges, 200 times. Four loaders at once, killed midway and then run again: each batch was whole or absent.
- The largest batches, a chart of 3,500 sizes, and one model with a million orders, whose advice took 8 s.

### Failures at the far end of the limits
The limits allow these, so README.md promises better, but no real store is likely to meet them.
1. **Deleting a return gets 500 on an order with 15,000 exchanges.** Load an order of 100 pairs in size 9, and 15 batches of 1,000 exchanges of a 9 for a 9, all on one day. `DELETE /returns/:id` of the last should get 204, since deleting a return that was just loaded is always accepted. It got 500, "needs more CPU time". With 10,000 exchanges it got 204.
2. **Sending the largest batch again gets 500.** Load 1,000 orders of 100 pairs, with every id and size name 100 characters long, and exchange every pair. Sending the orders again should reply `{"added":0,"unchanged":1000}`, and a batch with one more return for each order should be saved. Both got 500, "needs more than a request's memory limit". Sending 500 of the orders again worked, and both batches worked with UUIDs and short size names.

### For the owner to decide
Each follows README.md or NOTES.md, but could hurt a user.
1. **Advice can go against nearly every return.** 110 shoppers order a 9. Ten exchange it for a 10, and the other 100 send it back as `too_large` and buy nothing else. The advice is `size_up` by 1. Plain returns neither vote nor hold advice back, though pairs that are kept do. Should they hold it back?
2. **Two exchanges on one day have to be loaded in the order in which they happened.** An order has one 9. A batch that lists 10 for 11 and then 9 for 10, both on 03-08, gets 422 `not_in_order`, and the other way round it's accepted. NOTES.md gives that order, but also says that an exchange can be loaded "with" its replacement's return. It can decide a change of window too. An order of a 9 and a 10 is sold on 03-01, and the 9 is exchanged for a 9 on 03-11. On 03-26 a 10 is exchanged for an 11, and a 9 for a 10. Loaded in that order, a window of 20 gets 409, and loaded the other way it gets 200. Should the service find an order that works?
3. **A shopper with one order still open can count as `kept_as_ordered` though they sent a size back.** A shopper orders a 9 and a 10 in two orders on one day, and returns the 9, which is a `runs_small` vote. Once the 9's window is lengthened so that it's open again, they count as `kept_as_ordered`, which weighs against advice until it closes. Should they be left out until then?
4. **After two changes of window, the one in between is forgotten.** An order is loaded with 30 days, and changed to 45 and then to 60. A batch that has it with 45, which was accepted before the second change, now gets 409 `id_taken`, and its new orders aren't saved.
5. **A big enough model can't be moved to another chart.** README.md gives up to 27 s for 300,000 orders. With a million, `PUT /models/:id` got 503 after 31 s, and the model stayed on its chart. Replacing the chart itself took under a second.

### A gap in the checks
Nothing proves that `by` uses only the votes that agree with the advice. In a scratch copy, `Say.distance_for` was changed to count "runs large" votes toward `size_up` too, and every claim and one run of `stet test` still passed. src/advice.tests tries a vote the other way for `size_down` only. The program as committed is right.
