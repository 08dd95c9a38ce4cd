// The routes by which staff load returns and exchanges, and delete mistaken ones.
import error
import json { Json }
import time { Date }
import server/db { Tx }
import server/http
import server/verbs { Verbs }
import ./access { Staff, User }
import ./batches { Loaded, RecordDate }
import ./models { Catalog }
import ./names { Code, Name }
import ./order { Order, Parcel, Reason, Return }
import ./order_rows
import ./used_labels { UsedLabel }

pub fn add_routes(edit router: http.Router<User>) {
  router.with(batches.options, group => group.change("POST /returns", load_returns))
  router.change("DELETE /returns/:id", cancel_return)
}

data NewReturn is Json {
  id: Code,
  order: Code,
  model: Code,
  size: Name,
  reason: Reason,
  returned_on: RecordDate,
  exchanged_for: Name? = none,  // a size of the same model
}

type NewReturns = List<NewReturn> where it.size <= batches.max_records
data Batch is Json { returns: NewReturns }

// All that's recorded about a return, with its sizes converted.
data Entry { order_id: Text, parcel: Parcel }

fn NewReturn.to_entry(self, catalog: Catalog, today: Date) -> Entry {
  batches.check_date("returned_on", @returned_on, today)
  size = catalog.convert(@model, @size)
  var slip = Return { id: @id, reason: @reason, returned_on: @returned_on }
  if @exchanged_for is some(label) {
    slip.exchanged_for = catalog.convert(@model, label, field: "exchanged_for")
  }

  Entry { order_id: @order, parcel: Parcel { model: @model, size, slip } }
}

// The labels that the parcel's sizes were converted from.
fn NewReturn.labels(self, parcel: Parcel) -> List<UsedLabel> {
  back = UsedLabel {
    order_id: @order,
    return_id: @id,
    model_id: @model,
    label: @size,
    size: parcel.size,
  }

  (some(label), some(size)) = (@exchanged_for, parcel.slip.exchanged_for) else return [back]
  [back, UsedLabel { ..back, label, size }]
}

// The orders that a batch touches, and the returns that they have so far.
type Intake {
  orders: Map<Text, Order>,
  entries: Map<Text, Entry>,  // by the return's id
  added: List<Entry> = [],    // those that aren't in `orders` yet
}

fn Intake.new(orders: Map<Text, Order>) -> Intake {
  var entries = Map<Text, Entry>()
  for order_id, each in orders {
    for parcel in each.parcels() { entries[parcel.slip.id] = Entry { order_id, parcel } }
  }

  Intake { orders, entries }
}

fn Intake.add(edit self, entry: Entry) {
  // An id that's there already changes nothing. It's skipped if its details are the same, and
  // refused if they aren't.
  claim if (old @entries).get(entry.parcel.slip.id) is some(earlier) {
    identical(self, old self) and succeeds == (earlier == entry)
  }

  // Any other that's accepted is remembered, and added once.
  claim if succeeds and not (old @entries).has(entry.parcel.slip.id) {
    @entries.get(entry.parcel.slip.id) == entry and @added == old @added + [entry]
  }

  if @entries.get(entry.parcel.slip.id) is some(earlier) {
    if earlier != entry { fail batches.id_taken() }
    return
  }

  if not @orders.has(entry.order_id) {
    fail error.with_field(error.new(422, "isn't a known order", code: "unknown_order"), "order")
  }

  @entries[entry.parcel.slip.id] = entry
  @added.push(entry)
}

// Returns the orders that have new returns, with those recorded.
fn Intake.changed_orders(self) -> List<Order> {
  var changed = List<Order>()
  for order_id, entries in @added.group_by(entry => entry.order_id) {
    var target = @orders.get(order_id) else panic("only a known order's returns are added")
    target.add_returns(entries.map(entry => entry.parcel))
    changed.push(target)
  }

  changed
}

fn to_error(refusal: order.Refusal) -> error.Error {
  field = if refusal is :outside_window { "returned_on" } else { "size" }
  error.with_field(error.new(422, "{refusal.message}", code: "{refusal}"), field)
}

fn load_returns(staff: Staff, edit tx: Tx, batch: Batch) -> Loaded {
  today = time.date(Clock.now())
  catalog = models.catalog(edit tx, staff, batch.returns.map(new => new.model))

  // An id may have been used on an order that the batch doesn't name.
  var order_ids = order_rows.with_returns(edit tx, staff, batch.returns.map(new => new.id))
  for new in batch.returns { order_ids.push(new.order) }
  var intake = Intake(order_rows.load(edit tx, staff, order_ids))

  var used = List<UsedLabel>()
  for index, new in batch.returns {
    entry = new.to_entry(catalog, today) catch e { fail batches.inside("returns", index, e) }
    if not intake.entries.has(new.id) { used.append(new.labels(entry.parcel)) }
    intake.add(entry) catch e { fail batches.inside("returns", index, e) }
  }

  changed = intake.changed_orders() catch refused {
    index = batch.returns.find_where(new => new.id == refused.parcel.slip.id)
      else panic("only a new return is refused")
    fail batches.inside("returns", index, to_error(refused.why))
  }

  order_rows.save_new_returns(edit tx, staff, changed)
  used_labels.add(edit tx, staff, used)
  Loaded { added: intake.added.size, unchanged: batch.returns.size - intake.added.size }
}

fn cancel_return(staff: Staff, edit tx: Tx, id: Code) {
  order_ids = order_rows.with_returns(edit tx, staff, [id])
  var owner = error.found(order_rows.load(edit tx, staff, order_ids).values().first())
  owner.cancel_return(id) catch order.ReplacementCameBack(_) {
    fail error.conflict("delete its replacement's return first", code: "replacement_returned")
  }

  order_rows.save_canceled_return(edit tx, staff, owner)
  used_labels.free_return(edit tx, staff, id)
}
