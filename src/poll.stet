// Counts one vote for each shopper, and turns the count into advice.
import json { Json }
import time { Date }
import ./fit { Tried, Vote }

pub data Votes is Json { runs_small: Size, true_to_size: Size, runs_large: Size }

// The votes on one model, by shopper.
pub type Poll { votes: Map<Text, Vote> = Map() }

pub fn Poll.new() -> Poll {
  claim result.votes.is_empty()

  Poll {}
}

// Adds all of one order's pairs of the model. Its vote replaces the shopper's last one, so add
// purchases from the earliest to the latest.
pub fn Poll.add_purchase(edit self, shopper: Str, pairs: [Tried], today: Date) {
  claim @votes.get(shopper) == (fit.vote_of(pairs, today) else (old @votes).get(shopper))
  claim every other: Text {
    if other != shopper { @votes.get(other) == (old @votes).get(other) }
  }

  if fit.vote_of(pairs, today) is some(vote) { @votes[shopper] = vote }
}

pub fn Poll.count(self) -> Votes {
  // There are just as many votes as shoppers who have one.
  claim result.runs_small + result.true_to_size + result.runs_large == @votes.size
  claim result.runs_small == @votes.values().count(vote => vote is :runs_small)
  claim result.runs_large == @votes.values().count(vote => vote is :runs_large)

  votes = @votes.values()
  Votes {
    runs_small: votes.count(vote => vote == :runs_small),
    true_to_size: votes.count(vote => vote == :true_to_size),
    runs_large: votes.count(vote => vote == :runs_large),
  }
}

pub type Advice = size_up | size_down
pub Advice is Json

pub fn Votes.advice(self) -> Advice? {
  claim (result == :size_up) == leans_clearly(@runs_small, @true_to_size + @runs_large)
  claim (result == :size_down) == leans_clearly(@runs_large, @true_to_size + @runs_small)

  // Nobody is sent to another size by a handful of shoppers, or against the majority.
  claim if result == :size_up {
    @runs_small >= 9 and @runs_small > @true_to_size + @runs_large
  }

  claim if result == :size_down {
    @runs_large >= 9 and @runs_large > @true_to_size + @runs_small
  }

  total = @runs_small + @true_to_size + @runs_large
  if is_clear_lean(@runs_small, total) { return :size_up }
  if is_clear_lean(@runs_large, total) { return :size_down }
  none
}

const min_votes = 10

// A shopper who orders two sizes has to keep one, so even a model that fits well gets votes both
// ways. If those were coin tosses, the lead's standard deviation would be the square root of the
// total, and a clear lead is at least twice that.
fn is_clear_lean(agreeing: Int, total: Int) -> Bool {
  lead = agreeing - (total - agreeing)
  total >= min_votes and 3 * agreeing >= 2 * total and lead * lead >= 4 * total
}

spec fn leans_clearly(agreeing: Int, others: Int) -> Bool {
  agreeing + others >= 10
    and agreeing >= 2 * others
    and (agreeing - others) * (agreeing - others) >= 4 * (agreeing + others)
}
