// Reads and writes whole orders, as a row for the order and one for each of its pairs. Only
// this module changes those rows (package.stet), and it keeps the sold sizes in step with them.
import sql { Row }
import time { Date }
import server/db { Tx }
import ./access { Staff }
import ./order { Order, Pair, Reason, Return, ReturnDays }
import ./sold_sizes { SoldSize }

data OrderRow is Row {
  id: Text,
  shopper: Text,
  sold_on: Date,
  return_days: ReturnDays,
  loaded_return_days: ReturnDays?,
}

data PairRow is Row {
  order_id: Text,
  number: Int,
  model_id: Text,
  size: Text,
  sent_on: Date,
  return_by: Date,
  replaces: Text?,
  return_id: Text?,
  reason: Reason?,
  returned_on: Date?,
  exchanged_for: Text?,
}

fn PairRow.pair(self) -> Pair {
  Pair {
    model: @model_id,
    size: @size,
    sent_on: @sent_on,
    return_by: @return_by,
    replaces: @replaces,
    returned: @returned(),
  }
}

fn PairRow.returned(self) -> Return? {
  Return {
    id: try @return_id,
    reason: try @reason,
    returned_on: try @returned_on,
    exchanged_for: @exchanged_for,
  }
}

fn pair_row(order_id: Str, number: Int, pair: Pair) -> PairRow {
  // An order's rows are written afresh for each return, so nothing may be lost on the way.
  claim result.pair() == pair
  claim result.order_id == order_id and result.number == number

  PairRow {
    order_id,
    number,
    model_id: pair.model,
    size: pair.size,
    sent_on: pair.sent_on,
    return_by: pair.return_by,
    replaces: pair.replaces,
    return_id: pair.returned?.id,
    reason: pair.returned?.reason,
    returned_on: pair.returned?.returned_on,
    exchanged_for: pair.returned?.exchanged_for,
  }
}

// Returns those of the orders that exist, by id.
pub fn load(edit tx: Tx, staff: Staff, ids: [Text]) -> Map<Text, Order> {
  var orders = Map<Text, Order>()
  for row in tx.all<OrderRow>("select * from {access.orders(staff)} where id = any({ids})") {
    OrderRow { id, shopper, sold_on, return_days, loaded_return_days } = row
    orders[id] = Order { id, shopper, sold_on, return_days, loaded_return_days }
  }

  pairs = tx.all<PairRow>(
    "select * from {access.pairs(staff)} where order_id = any({ids}) order by order_id, number"
  )
  for row in pairs {
    edit owner = orders.get(row.order_id) else panic("a foreign key ties a pair to its order")
    owner.pairs.push(row.pair())
  }

  orders
}

// Returns the ids of the orders that have any of these returns.
pub fn with_returns(edit tx: Tx, staff: Staff, return_ids: [Text]) -> List<Text> {
  tx.all<Text>(
    "select distinct order_id from {access.pairs(staff)} where return_id = any({return_ids})"
  )
}

pub fn add(edit tx: Tx, staff: Staff, orders: [Order]) {
  rows = orders.map(new => OrderRow {
    id: new.id,
    shopper: new.shopper,
    sold_on: new.sold_on,
    return_days: new.return_days,
    loaded_return_days: new.loaded_return_days,
  })

  _ = tx.insert_all(access.orders(staff), rows)
  add_pairs(edit tx, staff, orders)
}

// Saves the window of an order that was loaded in this transaction, along with its pairs.
pub fn save_window(edit tx: Tx, staff: Staff, changed: Order) {
  tx.must_change("""
    update {access.orders(staff)}
    set return_days = {changed.return_days}, loaded_return_days = {changed.loaded_return_days}
    where id = {changed.id}
    """)
  save_pairs(edit tx, staff, [changed])
}

// Saves orders that were loaded in this transaction, and have been given more returns.
pub fn save_new_returns(edit tx: Tx, staff: Staff, changed: [Order]) {
  save_pairs(edit tx, staff, changed)
}

// Saves an order that was loaded in this transaction, and has had a return canceled. If that was an
// exchange, its replacement is gone too.
pub fn save_canceled_return(edit tx: Tx, staff: Staff, changed: Order) {
  sold_sizes.free_after(edit tx, staff, changed.id, same_tx => {
    save_pairs(edit same_tx, staff, [changed])
  })
}

// Its pairs, returns, exchanges and used labels go with it. An unknown order gets 404.
pub fn delete(edit tx: Tx, staff: Staff, id: Str) {
  sold_sizes.free_after(edit tx, staff, id, same_tx => {
    same_tx.must_change("delete from {access.orders(staff)} where id = {id}")
  })
}

fn save_pairs(edit tx: Tx, staff: Staff, orders: [Order]) {
  ids = orders.map(each => each.id)
  tx.execute("delete from {access.pairs(staff)} where order_id = any({ids})")
  add_pairs(edit tx, staff, orders)
}

fn add_pairs(edit tx: Tx, staff: Staff, orders: [Order]) {
  var rows = List<PairRow>(), sold = Set<SoldSize>()
  for each in orders {
    for number, pair in each.pairs {
      rows.push(pair_row(each.id, number, pair))
      sold.add(SoldSize { model_id: pair.model, size: pair.size })
    }
  }

  sold_sizes.add(edit tx, staff, sold.keys())
  _ = tx.insert_all(access.pairs(staff), rows)
}
