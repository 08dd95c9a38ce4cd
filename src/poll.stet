// Counts each shopper at most once, and turns the count into advice.
import json { Json }
import time { Date }
import ./filters { Period }
import ./fit { Misfit, Vote }
import ./purchases { Purchase }

pub data Votes is Json { runs_small: Size, true_to_size: Size, runs_large: Size }
pub data SentBack is Json { too_small: Size, too_large: Size }

// A model's shoppers, each in at most one of six counts.
pub data Counts is Json {
  votes: Votes,
  kept_as_ordered: Size,  // those with no vote who kept the one size that they ordered
  sent_back: SentBack,    // the others who sent a whole purchase back for its fit
}

// A vote, its distance in half sizes, and the first day of the purchase that gave it.
data Ballot { vote: Vote, distance: Int?, sold_on: Date }

// What a purchase, or a shopper, counts as.
type Say = voted(Ballot) | kept_as_ordered | sent_back(misfit: Misfit, sold_on: Date)

fn Say.vote(self) -> Vote? {
  if self is :voted(ballot) { ballot.vote } else { none }
}

fn Say.misfit(self) -> Misfit? {
  if self is :sent_back(misfit, _) { misfit } else { none }
}

fn Say.distance_for(self, vote: Vote) -> Int? {
  if self is :voted(ballot) and ballot.vote == vote { ballot.distance } else { none }
}

fn say_of(purchase: Purchase) -> Say? {
  claim result?.vote() == fit.vote_of(purchase.pairs)
  claim if result is some(:voted(cast)) {
    cast.distance == fit.distance_of(purchase.pairs, cast.vote) and cast.sold_on == purchase.sold_on
  }

  claim (result == :kept_as_ordered)
    == (fit.vote_of(purchase.pairs) is none and fit.is_kept_as_ordered(purchase.pairs))
  claim result?.misfit() == fit.misfit_of(purchase.pairs)
  claim if result is some(:sent_back(_, sold_on)) { sold_on == purchase.sold_on }

  if fit.vote_of(purchase.pairs) is some(vote) {
    distance = fit.distance_of(purchase.pairs, vote)
    return :voted(Ballot { vote, distance, sold_on: purchase.sold_on })
  }

  if fit.is_kept_as_ordered(purchase.pairs) { return :kept_as_ordered }
  :sent_back(try fit.misfit_of(purchase.pairs), purchase.sold_on)
}

// A vote says most, and a purchase that was sent back least. Of two of a kind, the later stands.
fn Say.replaces(self, held: Say) -> Bool {
  match (self, held) {
    (:voted(cast), :voted(earlier)) => cast.sold_on > earlier.sold_on
    (:sent_back(_, sold_on), :sent_back(_, earlier)) => sold_on > earlier
    (:voted(_), _) | (_, :sent_back(_, _)) => true
    else => false
  }
}

// What the shoppers of one model count as, by shopper.
pub type Poll { says: Map<Text, Say> = Map() }

pub fn Poll.new() -> Poll {
  claim result.says.is_empty()

  Poll {}
}

// Each shopper ends up with the vote of their latest purchase that has one, or else as having kept
// what they ordered, if they ever did, or else with their latest misfit. That holds in whatever
// order the purchases are added, and however they're split between calls. Only those that began in
// the period count.
pub fn Poll.add_purchases(edit self, added: [Purchase], period: Period) {
  // Nothing is made up, or given to another shopper.
  claim every shopper, say in @says {
    (old @says).get(shopper) == say or any purchase in added {
      is_in(purchase, period) and purchase.shopper == shopper and say_of(purchase) == say
    }
  }

  // No shopper is passed over, and nothing is lost but for something that says more.
  claim every purchase in added {
    if is_in(purchase, period) and say_of(purchase) is some(say) {
      holds_as_much(@says, purchase.shopper, say)
    }
  }

  claim every shopper, say in old @says { holds_as_much(@says, shopper, say) }

  for purchase in added {
    if period.has(purchase.sold_on) { @add_purchase(purchase) }
  }
}

fn Poll.add_purchase(edit self, purchase: Purchase) {
  // It replaces what the shopper counts as just if it says more, and changes nobody else.
  claim @says.get(purchase.shopper)
    == if say_of(purchase) is some(say) and not holds_as_much(old @says, purchase.shopper, say) {
      some(say)
    } else {
      (old @says).get(purchase.shopper)
    }

  claim every other: Text {
    if other != purchase.shopper { @says.get(other) == (old @says).get(other) }
  }

  say = say_of(purchase) else return
  if @says.get(purchase.shopper) is some(held) and not say.replaces(held) { return }
  @says[purchase.shopper] = say
}

spec fn is_in(purchase: Purchase, period: Period) -> Bool {
  month = 12 * purchase.sold_on.year + purchase.sold_on.month
  (period.from is not some(first) or 12 * first.year + first.month <= month)
    and (period.to is not some(last) or month <= 12 * last.year + last.month)
}

// Whether the shopper counts as something that outranks `say`, or as its kind and at least as late.
spec fn holds_as_much(says: Map<Text, Say>, shopper: Str, say: Say) -> Bool {
  match say {
    :sent_back(_, sold_on) => says.has(shopper)
      and (says.get(shopper) is not some(:sent_back(_, held_on)) or sold_on <= held_on)
    :kept_as_ordered => says.get(shopper) is some(:kept_as_ordered | :voted(_))
    :voted(cast) => says.get(shopper) is some(:voted(held)) and cast.sold_on <= held.sold_on
  }
}

pub fn Poll.count(self) -> Counts {
  // Each shopper in the poll is counted once, and as what they said.
  claim result.votes.runs_small
      + result.votes.true_to_size
      + result.votes.runs_large
      + result.kept_as_ordered
      + result.sent_back.too_small
      + result.sent_back.too_large
    == @says.size
  claim result.votes.runs_small == @says.values().count(say => say.vote() == :runs_small)
  claim result.votes.runs_large == @says.values().count(say => say.vote() == :runs_large)
  claim result.kept_as_ordered == @says.values().count(say => say is :kept_as_ordered)
  claim result.sent_back.too_small == @says.values().count(say => say is :sent_back(:too_small, _))
  claim result.sent_back.too_large == @says.values().count(say => say is :sent_back(:too_large, _))

  Counts {
    votes: Votes {
      runs_small: @says.count((_, say) => say.vote() == :runs_small),
      true_to_size: @says.count((_, say) => say.vote() == :true_to_size),
      runs_large: @says.count((_, say) => say.vote() == :runs_large),
    },
    kept_as_ordered: @says.count((_, say) => say is :kept_as_ordered),
    sent_back: SentBack {
      too_small: @says.count((_, say) => say.misfit() == :too_small),
      too_large: @says.count((_, say) => say.misfit() == :too_large),
    },
  }
}

// Returns the median distance of the votes that agree with the advice, in half sizes.
pub fn Poll.distance(self, advice: Advice) -> Int? {
  claim if advice is :size_up {
    result == median(@says.filter_map((_, say) => say.distance_for(:runs_small)))
  } else {
    result == median(@says.filter_map((_, say) => say.distance_for(:runs_large)))
  }

  agreeing: Vote = match advice {
    :size_up => :runs_small
    :size_down => :runs_large
  }

  median(@says.filter_map((_, say) => say.distance_for(agreeing)))
}

// Of two middle numbers, it's the smaller.
fn median(numbers: [Int]) -> Int? {
  claim (result is none) == numbers.is_empty()
  claim if result is some(middle) {
    2 * numbers.count(each => each < middle) < numbers.size
      and 2 * numbers.count(each => each <= middle) >= numbers.size
  }

  if numbers.is_empty() { return none }
  numbers.sorted()[(numbers.size - 1) / 2]
}

pub type Advice = size_up | size_down
pub Advice is Json

pub fn Counts.advice(self) -> Advice? {
  // What was sent back can hold advice back, but only the votes can give it.
  claim (result == :size_up)
    == (leans_clearly(@votes.runs_small, @votes.true_to_size + @votes.runs_large, @kept_as_ordered)
      and @votes.runs_small + @sent_back.too_small
        >= 2 * (@votes.runs_large + @sent_back.too_large))
  claim (result == :size_down)
    == (leans_clearly(@votes.runs_large, @votes.true_to_size + @votes.runs_small, @kept_as_ordered)
      and @votes.runs_large + @sent_back.too_large
        >= 2 * (@votes.runs_small + @sent_back.too_small))

  // If the returns lean against the advice, it's by no more than half of the votes for it.
  claim if result == :size_up {
    2 * (@sent_back.too_large - @sent_back.too_small) <= @votes.runs_small
  }

  claim if result == :size_down {
    2 * (@sent_back.too_small - @sent_back.too_large) <= @votes.runs_large
  }

  // Nobody is sent to another size by a handful of shoppers, or against the majority.
  claim if result == :size_up {
    @votes.runs_small >= 9 and @votes.runs_small > @votes.true_to_size + @votes.runs_large
  }

  claim if result == :size_down {
    @votes.runs_large >= 9 and @votes.runs_large > @votes.true_to_size + @votes.runs_small
  }

  // Nor is there advice if the model fitted more than four shoppers for each one who voted for it.
  claim if result == :size_up { @kept_as_ordered <= 4 * @votes.runs_small }
  claim if result == :size_down { @kept_as_ordered <= 4 * @votes.runs_large }

  small = @votes.runs_small + @sent_back.too_small
  large = @votes.runs_large + @sent_back.too_large
  if @is_clear_lean(@votes.runs_small) and small >= 2 * large { return :size_up }
  if @is_clear_lean(@votes.runs_large) and large >= 2 * small { return :size_down }
  none
}

const min_votes = 10

// A shopper who orders two sizes has to keep one, so even a model that fits well gets votes both
// ways. If those were coin tosses, the lead's standard deviation would be the square root of the
// total, and a clear lead is at least twice that. Those whom the model fitted mostly have no vote,
// so the lead also has to be a fifth of the votes and `kept_as_ordered` together.
// `sent_back` has no part in this.
fn Counts.is_clear_lean(self, agreeing: Int) -> Bool {
  total = @votes.runs_small + @votes.true_to_size + @votes.runs_large
  lead = agreeing - (total - agreeing)
  total >= min_votes
    and 3 * agreeing >= 2 * total
    and lead * lead >= 4 * total
    and 5 * lead >= total + @kept_as_ordered
}

spec fn leans_clearly(agreeing: Int, others: Int, kept_as_ordered: Int) -> Bool {
  agreeing + others >= 10
    and agreeing >= 2 * others
    and (agreeing - others) * (agreeing - others) >= 4 * (agreeing + others)
    and 4 * agreeing >= 6 * others + kept_as_ordered
}
