# Notes

## Open questions
None.

## What must always hold
1. A pair that's still inside its return window never moves a final rate, a vote, `kept_as_ordered`, `sent_back` or `by`, even if it has already come back.
2. A return counts against the month in which the pair was sold, and not the month in which it came back.
3. Only a pair that went out can come back, and only once. Loading the same data again changes nothing. A return that's loaded late counts as if it had been on time, and one that's deleted leaves no trace.
4. A shopper is counted at most once on a model, across `votes`, `kept_as_ordered` and `sent_back`, however many orders they placed. A vote follows the size that they kept.
5. Nobody is told to size up or down unless enough votes lean clearly that way. `sent_back` never gives advice that the other thresholds wouldn't.
6. A supplier sees only its own models, and never a shopper or an order. Only staff change anything.
7. No change to a chart, or move of a model, alters which size a saved record's label means.
8. Adding half sizes to a chart, marked as such, changes no vote.
9. A report never silently ignores a parameter.
10. Once its windows have closed, a reorder gives the same vote and distance as an exchange for that size would.
11. Every saved return is inside its pair's window, however often the window has been changed.
12. Changing a window loses no return, and changes no other order.
13. Sold sizes never change places unless staff ask for that.
14. Every sold size stays on its model's chart, and every used label keeps its size, whatever is being loaded during a change.

## Other rules
- A return window is 30 days from the sale, unless the order gives its own `return_days`, or staff change it. A pair can still come back on the last day. Days are in UTC.
- A return that's dated after the window is refused, so its pair counts as kept, in the rates and in the votes. If the store accepted one, lengthen the order's window, and send the return again. A return that's dated inside the window but loaded late is accepted, and corrects the figures.
- The replacement in an exchange counts as one more pair, in its own size and in the month of the original sale. It has a window of the same length, from the day of the exchange.
- Changing an order's window gives each of its pairs that many days from the day on which it went out, including replacements and pairs that have come back. Its returns are then matched as if it had always had that window, so one may move to another pair of its size. The change is refused if that leaves one without a pair. Setting the window that it already has changes nothing.
- An order that's sent again is skipped if it has the window that it was loaded with, or the one that it has now, and its window stays as it is. Any other window gets 409 `id_taken`.
- Purchases are made from one shopper's orders of one model. An order is left out while one of its pairs of that model, or a replacement for one, is inside its window. Of the rest, those sold on one day count as a single order, and they're taken by day of sale. Each begins a new purchase, unless it's a reorder.
- An order is a reorder, and joins the purchase just before it, if all of these hold:
  - Every pair of that purchase came back, including its replacements and earlier reorders.
  - It was sold no more than 30 days after that purchase's latest return. It may be sold before the return.
  - Each size ordered in it is a neighbor of the next, and one of them is at most a whole size from some pair of that purchase.
- Once reorders are joined, a purchase is a second try, and joins the one just before it, if all of these hold. Several can join one purchase in turn.
  - Every pair of it came back, including its replacements and reorders, and the earlier purchase kept a pair.
  - It began no more than 30 days after the earlier one began.
  - Its sizes ordered meet the same condition as a reorder's.
- In a purchase, the pairs of a reorder or a second try count as replacements do, so the sizes ordered are those of its first day. In the rates, each order is a sale in its own month.
- Two sizes are neighbors if they're at most a whole size apart on the chart, so 9.5 and 10.5 are, and 9 and 10.5 aren't. The middle of those ordered is halfway between the smallest and the largest, measured in sizes.
- A chart may begin or end with a half size. Only a chart's own replies show the mark, and rates by size don't.
- A purchase votes only if each size ordered is a neighbor of the next, and just one size was kept. A plain return has no vote, whatever its reason.
- The vote is "runs small" if the kept size is above the middle of those ordered and a smaller one was sent back, and "runs large" for the reverse. It's "true to size" if the kept size is the middle and any other was sent back.
- A pair that came back as `damaged` or `wrong_item` counts in the rates, but isn't evidence about fit. No other reason affects a vote, even if it contradicts the size that was kept.
- Advice needs at least 10 votes, with at least two thirds of them the same way, and a lead that's unlikely to be luck (9 of 10, 15 of 20, 24 of 36).
- "True to size" votes count toward the total, and against either kind of advice. A lead is clear if the votes for, less all the others, come to at least twice the square root of the total.
- Advice also needs its lead to be at least a fifth of the votes and `kept_as_ordered` together.
- `size_up` also needs `runs_small` plus `too_small` to be at least twice `runs_large` plus `too_large`, and `size_down` needs the reverse. `sent_back` has no part in the other thresholds, or in `by`.
- A shopper's vote is that of their latest purchase that has one. A shopper with no vote is in `kept_as_ordered` if they have a purchase in which they ordered just one size, kept it, and kept no other.
- Any other shopper is in `sent_back`, under `too_small` or `too_large`, if they have a purchase whose every pair came back for that same reason. Of several such purchases, the latest decides.
- A "runs small" vote's distance is from the kept size down to the nearest smaller size ordered, and a "runs large" vote's is up to the nearest larger one. `by` is the median distance of the votes that agree with the advice, and of two middle ones it's the smaller.
- A purchase belongs to the month of its first sale. Orders are joined without regard to a report's period, and then only the purchases inside it count, for the latest vote, `kept_as_ordered` and `sent_back` alike.
- A filter that's sent empty, such as `?model=` or `?from=`, gets 400, so a form has to leave its blank fields out. An empty `after` still asks for the first page.
- Shoppers, ids and size labels are compared exactly, including case. So `shopper` should be the store's customer id, and not an address that people type.
- Every pair that comes back counts as a return, including one that's exchanged, and the spare from an order of several sizes. A rate is rounded to four places, with halves going up.
- An exchange is for the same model. Load a swap for another model as a return and a new order.
- If several pairs of one size could be the one that came back, it's the one whose window closes first. That goes by the returns' dates, so loading a late return, or deleting one, can move a later return to another pair.
- An order's returns are applied in order of date. On one day, exchanges go first, in the order in which they were loaded. An exchange has to be loaded with or before its replacement's return, and can't be deleted while a return needs that replacement.
- A date can't be in the future, or before 1970. A window is from 1 to 3,650 days.
- A chart can be replaced, and a model moved to another chart, as long as each size that was sold keeps its name, each used label keeps its size, and the sold sizes keep their order or the body has `rearrange` (README.md). If several labels wouldn't, the refusal names one of them. Votes follow the chart as it is now, so adding an unmarked size between two others means that they're no longer neighbors, even in old orders.
- A supplier sees counts however small they are. If a size has one sale in a month, its row shows that pair's return and reason, though not who bought it.
- A model that moves to another supplier takes its history with it.
- A token that's replaced, or whose account is removed, stops working at once, even for a request that's still arriving. A write that's already being saved may finish.
