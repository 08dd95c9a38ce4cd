// The routes by which staff load orders, look them up, change their windows and delete them.
import error
import json { Json }
import time { Date }
import server/db { Tx }
import server/http
import server/verbs { Verbs }
import ./access { Staff, User }
import ./batches { Loaded, RecordDate }
import ./models { Catalog }
import ./names { Code, Name }
import ./order { Order, ReturnDays }
import ./order_rows
import ./used_labels { UsedLabel }

pub fn add_routes(edit router: http.Router<User>) {
  router.with(batches.options, group => group.change("POST /orders", load_orders))
  router.query("GET /orders/:id", show_order)
  router.change("DELETE /orders/:id", delete_order)

  // This matches all of an order's returns afresh, which takes as long as it did to load the last.
  router.with(
    http.Options { cpu: batches.options.cpu },
    group => group.change("PUT /orders/:id/window", change_window),
  )
}

const max_pairs_in_order = 100

type Quantity = Int where 1 <= it <= max_pairs_in_order
data Line is Json { model: Code, size: Name, quantity: Quantity = 1 }

type Lines = List<Line>
  where 1 <= it.sum(line => Int(line.quantity)) <= max_pairs_in_order,
    "must come to between 1 and 100 pairs"

data NewOrder is Json {
  id: Code,
  shopper: Name,
  sold_on: RecordDate,
  return_days: ReturnDays = 30,
  lines: Lines,
}

type NewOrders = List<NewOrder> where it.size <= batches.max_records
data Batch is Json { orders: NewOrders }

fn load_orders(staff: Staff, edit tx: Tx, batch: Batch) -> Loaded {
  today = time.date(Clock.now())
  model_ids: List<Text> = batch.orders.flat_map(new => new.lines.map(line => line.model))
  catalog = models.catalog(edit tx, staff, model_ids)
  stored = order_rows.load(edit tx, staff, batch.orders.map(new => new.id))

  var added = Map<Text, Order>(), used = List<UsedLabel>()
  for index, new in batch.orders {
    (sale, labels) = new.to_order(catalog, today) catch e {
      fail batches.inside("orders", index, e)
    }

    if (stored.get(sale.id) else added.get(sale.id)) is some(earlier) {
      if not earlier.is_same_sale(sale) { fail batches.inside("orders", index, batches.id_taken()) }
    } else {
      added[sale.id] = sale
      used.append(labels)
    }
  }

  order_rows.add(edit tx, staff, added.values())
  used_labels.add(edit tx, staff, used)
  Loaded { added: added.size, unchanged: batch.orders.size - added.size }
}

// Returns the order, and the labels that its sizes were converted from.
fn NewOrder.to_order(self, catalog: Catalog, today: Date) -> (Order, List<UsedLabel>) {
  batches.check_date("sold_on", @sold_on, today)

  var sale = Order { id: @id, shopper: @shopper, sold_on: @sold_on, return_days: @return_days }
  var labels = List<UsedLabel>()
  for index, line in @lines {
    size = catalog.convert(line.model, line.size) catch e { fail batches.inside("lines", index, e) }
    for _ in 0..line.quantity { sale.sell(line.model, size) }
    labels.push(UsedLabel { order_id: @id, model_id: line.model, label: line.size, size })
  }

  (sale, labels)
}

fn show_order(staff: Staff, edit tx: Tx, id: Code) -> Order {
  error.found(order_rows.load(edit tx, staff, [id]).swap_remove(id))
}

data NewWindow is Json { return_days: ReturnDays }

fn change_window(staff: Staff, edit tx: Tx, id: Code, window: NewWindow) -> Order {
  var sale = show_order(staff, edit tx, id)
  sale.change_window(window.return_days) catch order.WindowTooShort(_) {
    fail error.conflict("a saved return would be outside that window", code: "outside_window")
  }

  order_rows.save_window(edit tx, staff, sale)
  sale
}

fn delete_order(staff: Staff, edit tx: Tx, id: Code) { order_rows.delete(edit tx, staff, id) }
