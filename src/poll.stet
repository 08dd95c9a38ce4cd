// Counts one vote for each shopper, and turns the count into advice.
import json { Json }
import sql { Row }
import time { Date }
import ./fit { Tried, Vote }

pub data Votes is Json { runs_small: Size, true_to_size: Size, runs_large: Size }

// All of one order's pairs of one model. Votes are counted from these, and only the counts may be
// shown.
pub data Purchase is Row {
  order_id: Text,
  shopper: Text,
  sold_on: Date,
  pairs: json.AsText<List<Tried>>,
}

// A vote, and the order that gave it.
data Ballot { vote: Vote, sold_on: Date, order_id: Text }

fn Purchase.ballot(self, today: Date) -> Ballot? {
  claim (result is none) == (fit.vote_of(@pairs.value, today) is none)
  claim if result is some(cast) {
    fit.vote_of(@pairs.value, today) == cast.vote
      and cast.sold_on == @sold_on
      and cast.order_id == @order_id
  }

  Ballot { vote: try fit.vote_of(@pairs.value, today), sold_on: @sold_on, order_id: @order_id }
}

fn Ballot.is_after(self, other: Ballot) -> Bool {
  if @sold_on == other.sold_on { @order_id > other.order_id } else { @sold_on > other.sold_on }
}

// The votes on one model, by shopper.
pub type Poll { ballots: Map<Text, Ballot> = Map() }

pub fn Poll.new() -> Poll {
  claim result.ballots.is_empty()

  Poll {}
}

// Each shopper ends up with the vote of their latest purchase that has one, in whatever order the
// purchases are added, and however they're split between calls.
pub fn Poll.add_purchases(edit self, purchases: [Purchase], today: Date) {
  // No vote is made up, or given to another shopper.
  claim every shopper, ballot in @ballots {
    (old @ballots).get(shopper) == ballot or any purchase in purchases {
      purchase.shopper == shopper and purchase.ballot(today) == ballot
    }
  }

  // No vote is passed over, or lost, for that of an earlier sale.
  claim every purchase in purchases {
    if purchase.ballot(today) is some(cast) {
      holds_same_or_later(@ballots, purchase.shopper, cast)
    }
  }

  claim every shopper, cast in old @ballots { holds_same_or_later(@ballots, shopper, cast) }

  for purchase in purchases { @add_purchase(purchase, today) }
}

fn Poll.add_purchase(edit self, purchase: Purchase, today: Date) {
  // It replaces the shopper's vote just if it has a later one, and changes nobody else's.
  claim @ballots.get(purchase.shopper)
    == if purchase.ballot(today) is some(cast)
        and not holds_same_or_later(old @ballots, purchase.shopper, cast) {
          some(cast)
        } else {
          (old @ballots).get(purchase.shopper)
        }

  claim every other: Text {
    if other != purchase.shopper { @ballots.get(other) == (old @ballots).get(other) }
  }

  cast = purchase.ballot(today) else return
  if @ballots.get(purchase.shopper) is some(held) and not cast.is_after(held) { return }
  @ballots[purchase.shopper] = cast
}

// Whether the shopper has a vote, and it's from the same order as `cast` or from a later one.
spec fn holds_same_or_later(ballots: Map<Text, Ballot>, shopper: Str, cast: Ballot) -> Bool {
  ballots.get(shopper) is some(held)
    and (cast.sold_on < held.sold_on
      or (cast.sold_on == held.sold_on and cast.order_id <= held.order_id))
}

pub fn Poll.count(self) -> Votes {
  // There are just as many votes as shoppers who have one.
  claim result.runs_small + result.true_to_size + result.runs_large == @ballots.size
  claim result.runs_small == @ballots.values().count(ballot => ballot.vote is :runs_small)
  claim result.runs_large == @ballots.values().count(ballot => ballot.vote is :runs_large)

  Votes {
    runs_small: @ballots.count((_, ballot) => ballot.vote == :runs_small),
    true_to_size: @ballots.count((_, ballot) => ballot.vote == :true_to_size),
    runs_large: @ballots.count((_, ballot) => ballot.vote == :runs_large),
  }
}

pub type Advice = size_up | size_down
pub Advice is Json

pub fn Votes.advice(self) -> Advice? {
  claim (result == :size_up) == leans_clearly(@runs_small, @true_to_size + @runs_large)
  claim (result == :size_down) == leans_clearly(@runs_large, @true_to_size + @runs_small)

  // Nobody is sent to another size by a handful of shoppers, or against the majority.
  claim if result == :size_up {
    @runs_small >= 9 and @runs_small > @true_to_size + @runs_large
  }

  claim if result == :size_down {
    @runs_large >= 9 and @runs_large > @true_to_size + @runs_small
  }

  total = @runs_small + @true_to_size + @runs_large
  if is_clear_lean(@runs_small, total) { return :size_up }
  if is_clear_lean(@runs_large, total) { return :size_down }
  none
}

const min_votes = 10

// A shopper who orders two sizes has to keep one, so even a model that fits well gets votes both
// ways. If those were coin tosses, the lead's standard deviation would be the square root of the
// total, and a clear lead is at least twice that.
fn is_clear_lean(agreeing: Int, total: Int) -> Bool {
  lead = agreeing - (total - agreeing)
  total >= min_votes and 3 * agreeing >= 2 * total and lead * lead >= 4 * total
}

spec fn leans_clearly(agreeing: Int, others: Int) -> Bool {
  agreeing + others >= 10
    and agreeing >= 2 * others
    and (agreeing - others) * (agreeing - others) >= 4 * (agreeing + others)
}
