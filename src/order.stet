// An order and the pairs that went out for it. Nothing here reads the database or the clock.
import json { Json }
import time { Date }

pub type ReturnDays = Int where 1 <= it <= 3650

pub data Pair is Json {
  model: Text,
  size: Text,  // its name on the model's chart
  sent_on: Date,
  return_by: Date,  // the last day of its return window
}

pub data Order is Json {
  id: Text,
  shopper: Text,
  sold_on: Date,
  return_days: ReturnDays,
  pairs: List<Pair> = [],
}

fn Order.last_day_to_return(self, sent_on: Date) -> Date {
  sent_on.plus_days(@return_days) else panic("no pair is sent in the far future")
}

pub fn Order.sell(edit self, model: Str, size: Str) {
  @pairs.push(Pair { model, size, sent_on: @sold_on, return_by: @last_day_to_return(@sold_on) })
}

// Whether the two record the same sale, however its lines were ordered or split.
pub fn Order.is_same_sale(self, other: Order) -> Bool {
  @shopper == other.shopper
    and @sold_on == other.sold_on
    and @return_days == other.return_days
    and @pairs_ordered() == other.pairs_ordered()
}

fn Order.pairs_ordered(self) -> List<(Text, Text)> {
  @pairs.map(pair => (pair.model, pair.size)).sorted()
}
