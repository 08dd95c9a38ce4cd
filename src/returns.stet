// The routes by which staff load returns and exchanges, and delete mistaken ones.
import error
import json { Json }
import time { Date }
import server/db { Tx }
import server/http
import server/verbs { Verbs }
import ./access { Staff, User }
import ./batches { Loaded, RecordDate }
import ./models { Catalog }
import ./names { Code, Name }
import ./order { Order, Reason, Return }
import ./order_rows

pub fn add_routes(edit router: http.Router<User>) {
  router.with(batches.options, group => group.change("POST /returns", load_returns))
  router.change("DELETE /returns/:id", cancel_return)
}

data NewReturn is Json {
  id: Code,
  order: Code,
  model: Code,
  size: Name,
  reason: Reason,
  returned_on: RecordDate,
  exchanged_for: Name? = none,  // a size of the same model
}

type NewReturns = List<NewReturn> where it.size <= batches.max_records
data Batch is Json { returns: NewReturns }

// All that's recorded about a return, with its sizes converted.
data Entry { order_id: Text, model: Text, size: Text, slip: Return }

fn NewReturn.to_entry(self, catalog: Catalog, today: Date) -> Entry {
  batches.check_date("returned_on", @returned_on, today)
  size = catalog.convert(@model, @size)
  var slip = Return { id: @id, reason: @reason, returned_on: @returned_on }
  if @exchanged_for is some(label) {
    slip.exchanged_for = catalog.convert(@model, label, field: "exchanged_for")
  }

  Entry { order_id: @order, model: @model, size, slip }
}

// The orders that a batch touches, and the returns that they have so far.
type Intake {
  orders: Map<Text, Order>,
  entries: Map<Text, Entry> = Map(),  // by the return's id
  changed: Set<Text> = Set(),         // the ids of the orders that have to be saved
}

fn Intake.new(orders: Map<Text, Order>) -> Intake {
  var entries = Map<Text, Entry>()
  for order_id, each in orders {
    for pair in each.pairs {
      slip = pair.returned else continue
      entries[slip.id] = Entry { order_id, model: pair.model, size: pair.size, slip }
    }
  }

  Intake { orders, entries }
}

// Returns false if the return was already there.
fn Intake.add(edit self, entry: Entry) -> Bool {
  // An id that's there already changes nothing. It's skipped if its details are the same, and
  // refused if they aren't.
  claim if (old @entries).get(entry.slip.id) is some(earlier) {
    identical(self, old self) and if earlier == entry { succeeds and not result } else { fails }
  }

  // Any other that's accepted is remembered, and its order is marked to be saved.
  claim if succeeds and not (old @entries).has(entry.slip.id) {
    result and @entries.get(entry.slip.id) == entry and @changed.has(entry.order_id)
  }

  if @entries.get(entry.slip.id) is some(earlier) {
    if earlier != entry { fail batches.id_taken() }
    return false
  }

  edit target = @orders.get(entry.order_id) else fail error.with_field(
    error.new(422, "isn't a known order", code: "unknown_order"),
    "order",
  )
  target.take_back(entry.model, entry.size, entry.slip) catch refusal { fail to_error(refusal) }

  @entries[entry.slip.id] = entry
  @changed.add(entry.order_id)
  true
}

fn to_error(refusal: order.Refusal) -> error.Error {
  field = if refusal is :outside_window { "returned_on" } else { "size" }
  error.with_field(error.new(422, "{refusal.message}", code: "{refusal}"), field)
}

fn load_returns(staff: Staff, edit tx: Tx, batch: Batch) -> Loaded {
  today = time.date(Clock.now())
  catalog = models.catalog(edit tx, staff, batch.returns.map(new => new.model))

  // An id may have been used on an order that the batch doesn't name.
  var order_ids = order_rows.with_returns(edit tx, staff, batch.returns.map(new => new.id))
  for new in batch.returns { order_ids.push(new.order) }
  var intake = Intake(order_rows.load(edit tx, staff, order_ids))

  // A replacement can't come back until its exchange is recorded, so go by date.
  by_date = List
    .filled_by(batch.returns.size, index => index)
    .sorted_by(index => batch.returns[index].returned_on)

  var added = 0
  for index in by_date {
    is_new = intake.add(batch.returns[index].to_entry(catalog, today)) catch e {
      fail batches.inside("returns", index, e)
    }

    if is_new { added += 1 }
  }

  changed = intake.orders.values().filter(each => intake.changed.has(each.id))
  order_rows.save_pairs(edit tx, staff, changed)
  Loaded { added, unchanged: batch.returns.size - added }
}

fn cancel_return(staff: Staff, edit tx: Tx, id: Code) {
  order_ids = order_rows.with_returns(edit tx, staff, [id])
  var owner = error.found(order_rows.load(edit tx, staff, order_ids).values().first())
  owner.cancel_return(id) catch order.ReplacementCameBack(_) {
    fail error.conflict("delete its replacement's return first", code: "replacement_returned")
  }

  order_rows.save_pairs(edit tx, staff, [owner])
}
