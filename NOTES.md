# Notes

## Open questions
None.

## What must always hold
1. A pair that's still inside its return window never moves a final rate, a vote, `kept_as_ordered`, `sent_back` or `by`, even if it has already come back.
2. A return counts against the month in which the pair was sold, and not the month in which it came back.
3. Only a pair that went out can come back, and only once. Loading the same data again changes nothing. A return that's loaded late counts as if it had been on time, and one that's deleted leaves no trace.
4. Every saved return is inside its pair's window, however often that has been changed. Changing a window loses no return, and changes no other order.
5. A shopper is counted at most once on a model, across `votes`, `kept_as_ordered` and `sent_back`, however many orders they placed. A vote follows the size that they kept.
6. Once its windows have closed, a reorder gives the same vote and distance as an exchange for that size would.
7. Nobody is told to size up or down unless enough votes lean clearly that way. `sent_back` never gives advice that the other thresholds wouldn't.
8. No change to a chart, or move of a model, takes a sold size off its model's chart or alters which size a saved record's label means, whatever is being loaded meanwhile. Sold sizes never change places unless staff ask for that.
9. Adding half sizes to a chart, marked as such, changes no vote.
10. A supplier sees only its own models, and never a shopper or an order. Only staff change anything.
11. A report never silently ignores a parameter.

## Other rules
These are the ones that neither SPEC.md nor README.md gives.

### Orders and returns
- Shoppers, ids and size labels are compared exactly, including case. So `shopper` should be the store's customer id, and not an address that people type.
- A date can't be in the future, or before 1970.
- A pair can still come back on the last day of its window.
- An exchange is for the same model, and its replacement has a window of the same length, from the day of the exchange. Load a swap for another model as a return and a new order.
- An order's returns are applied in order of date. On one day, exchanges go first, in the order in which they were loaded. If several pairs could be the one that came back, it's the one whose window closes first.
- Loading a return, deleting one or changing the window matches all of the order's returns afresh, so one may move to another pair of its size. Setting the window that the order already has changes nothing.
- An exchange has to be loaded with or before its replacement's return, and can't be deleted while a return needs that replacement.

### Rates
- Every pair that comes back counts as a return, including one that's exchanged, and the spare from an order of several sizes.
- A replacement counts as one more pair, in its own size and in the month of the original sale.
- A rate is rounded to four places, with halves going up.

### Sizes
- Two sizes are neighbors if they're at most a whole size apart on the chart, so 9.5 and 10.5 are, and 9 and 10.5 aren't. Votes follow the chart as it is now, even in old orders.
- A chart may begin or end with a half size. Only a chart's own replies show the mark.

### Purchases
- A shopper's closed orders of a model are taken by day of sale, and those of one day count as a single order. Each begins a new purchase, unless it's a reorder.
- An order or a purchase is *close in size* to an earlier purchase if each size ordered in it is a neighbor of the next, and one of them is at most a whole size from some pair of that purchase.
- An order is a reorder, and joins the purchase just before it, if it's close in size and both of these hold:
  - Every pair of that purchase came back, including its replacements and earlier reorders.
  - It was sold no more than 30 days after that purchase's latest return. It may be sold before the return.
- Once reorders are joined, a purchase is a second try, and joins the one just before it, if it's close in size and both of these hold. Several can join one purchase in turn.
  - Every pair of it came back, including its replacements and reorders, and the earlier purchase kept a pair.
  - It began no more than 30 days after the earlier one began.
- In a purchase, the pairs of a reorder or a second try count as replacements do, so the sizes ordered are those of its first day.
- Orders are joined without regard to a report's period, and then only the purchases inside it count, for the latest vote, `kept_as_ordered` and `sent_back` alike.

### Votes and advice
- A purchase votes only if each size ordered is a neighbor of the next, and just one size was kept. A plain return has no vote, whatever its reason.
- The vote is "runs small" if the kept size is above the middle of those ordered and a smaller one was sent back, and "runs large" for the reverse. It's "true to size" if the kept size is the middle and any other was sent back. The middle is halfway between the smallest and the largest, measured in sizes.
- A pair that came back as `damaged` or `wrong_item` counts in the rates, but isn't evidence about fit. No other reason affects a vote, even if it contradicts the size that was kept.
- The *lead* of a piece of advice is the votes for it, less all the others, including "true to size". Advice is given if all of these hold:
  - There are at least 10 votes, and at least two thirds of them are for it.
  - The lead is at least twice the square root of the number of votes, so it's unlikely to be luck (9 of 10, 15 of 20, 24 of 36).
  - The lead is at least a fifth of the votes and `kept_as_ordered` together.
  - For `size_up`, `runs_small` plus `too_small` is at least twice `runs_large` plus `too_large`. `size_down` needs the reverse.

### Access
- A supplier sees counts however small they are. If a size has one sale in a month, its row shows that pair's return and reason, though not who bought it.
- A model that moves to another supplier takes its history with it.
- A token that's replaced, or whose account is removed, stops working at once, even for a request that's still arriving. A write that's already being saved may finish.
