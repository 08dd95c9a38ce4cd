# Notes

## Open questions
SPEC.md is a short brief. Until the owner says otherwise, the service answers these as follows.

- **How long is a return window?** 30 days from the sale, unless the order gives its own `return_days`. A pair can still come back on the last day. Days are in UTC.
- **What about a return that the store accepted after the window?** It's refused, so it isn't in any rate. Load such an order with a longer window. A return that's dated inside the window but loaded late is accepted, and corrects the figures.
- **How many votes are enough, and what's a clear lean?** At least 10 votes, with at least two thirds of them the same way, and a lead that's unlikely to be luck (9 of 10, 15 of 20, 24 of 36).
- **Which sizes are neighbors?** Those next to each other on the model's chart. If the chart has half sizes, 9 and 10 aren't neighbors unless 9.5 was ordered too.
- **Is the replacement in an exchange a sale?** It counts as one more pair, in its own size and in the month of the original sale. It has a window of the same length, from the day of the exchange.
- **Which vote counts if a shopper bought a model several times?** That of the latest closed order that says something about fit.

## What must always hold
1. A pair that's still inside its return window never moves a final rate or a vote, even if it has already come back.
2. A return counts against the month in which the pair was sold, and not the month in which it came back.
3. Only a pair that went out can come back, and only once. Loading the same data again changes nothing.
4. A shopper has at most one fit vote on a model, and it follows the size that they kept.
5. Nobody is told to size up or down unless enough votes lean clearly that way.
6. A supplier sees only its own models, and never a shopper or an order. Only staff change anything.
