// A store's history, as the plain model keeps it: what staff loaded, and what became of each pair.
// Like the rest of that model, it calls none of the server's code.
import time { Date }
import ./scenes { Sale, Slip }

// Days are counted from the scene's first, so those in the history are 0 or less.
pub fn date(days: Int) -> Date {
  Date { year: 2027, month: 3, day: 1 }.plus_days(days) else panic("that's a date")
}

pub fn month_of(days: Int) -> Text { "{date(days).year_month()}" }

// A pair that went out, and what became of it.
pub data Shoe {
  order: Text,
  shopper: Text,
  sold: Int,
  model: Text,
  size: Int,  // its EU number
  last_day: Int,
  sent_by: Text? = none,  // the id of the exchange, if it's a replacement
  reason: Text? = none,
  returned: Int? = none,
}

pub data Listing { model: Text, supplier: Text, chart: Text = "men" }

// A size is named by its number of halves, so 83 is EU 41.5. Only even ones are sold, but any may
// be marked as a half size, since the server doesn't read names.
pub data ChartRow { halves: Int, is_marked: Bool = false }

const standard_rows: List<ChartRow> = [80, 82, 84, 86, 88, 90].map(halves => ChartRow { halves })

pub fn size_name(halves: Int) -> Text { "EU {halves / 2}{if halves % 2 == 0 { "" } else { ".5" }}" }

pub data History {
  listings: List<Listing> = [
    Listing { model: "boot", supplier: "acme" },
    Listing { model: "clog", supplier: "zenith" },
  ],
  charts: Map<Text, List<ChartRow>> = Map.of_pairs([("men", standard_rows)]),
  sales: List<Sale> = [],
  slips: List<Slip> = [],
  shoes: List<Shoe> = [],
}

// The reasons that `sent_back` counts.
pub const misfits: List<Text> = ["too_small", "too_large"]

fn size_of(label: Str) -> Int {
  number = label[3..].to_int() else panic("a label ends in a number")
  if label.starts_with("US") { number + 33 } else { number }
}

// Works out afresh what became of an order's shoes, or returns none if one of its slips has no
// shoe.
fn History.fates(self, order: Str, slips: [Slip]) -> List<Shoe>? {
  var shoes = @shoes
    .filter(shoe => shoe.order == order and shoe.sent_by is none)
    .map(shoe => Shoe { ..shoe, reason: none, returned: none })
  (sold, window) = (shoes[0].sold, shoes[0].last_day - shoes[0].sold)

  for now in sold..=0 {
    of_day = slips.filter(slip => slip.order == order and slip.returned_on == "{date(now)}")
    exchanges = of_day.filter(slip => slip.exchanged_for is not none)
    for slip in exchanges + of_day.filter(each => each.exchanged_for is none) {
      // Shoes are in the order that their windows close, so this finds the first of its kind.
      at = try shoes.find_where(shoe => {
        shoe.model == slip.model
          and shoe.size == size_of(slip.size)
          and shoe.reason is none
          and now <= shoe.last_day
      })

      if slip.exchanged_for is some(new) {
        shoes.push(Shoe {
          ..shoes[at],
          size: size_of(new),
          last_day: now + window,
          sent_by: slip.id,
        })
      }

      shoes[at].reason = slip.reason
      shoes[at].returned = now
    }
  }

  shoes
}

// Replaces the slips, of which only this order's differ. Returns false, and changes nothing, if
// they can't all have happened.
pub fn History.set_slips(edit self, order: Str, slips: List<Slip>) -> Bool {
  shoes = @fates(order, slips) else return false
  @shoes = @shoes.filter(shoe => shoe.order != order) + shoes
  @slips = slips
  true
}

pub fn History.chart_of(self, listing: Listing) -> List<ChartRow> {
  @charts.get(listing.chart) else panic("a model's chart has been loaded")
}
