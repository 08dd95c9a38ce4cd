// The sizes that each model has been sold in, including as a replacement. Each has one row, however
// many pairs were sold, and it's these rows that are tied to a chart. So a chart can be replaced,
// or a model moved, without going through the pairs.
import error
import sql { Row }
import server/db { Tx }
import ./access { Staff }

pub data SoldSize is Row { model_id: Text, size: Text }

// Call this before saving pairs, since a foreign key refuses one whose size isn't here.
pub fn add(edit tx: Tx, staff: Staff, sold: [SoldSize]) {
  (model_ids, sizes) = (sold.map(each => each.model_id), sold.map(each => each.size))

  // They're in order so that two batches can't deadlock.
  tx.execute("""
    insert into {access.sold_sizes(staff)} (model_id, size, chart_id)
    select sold.model_id, sold.size, model.chart_id
    from unnest({model_ids}::text[], {sizes}::text[]) as sold (model_id, size)
    join {access.models(staff)} on model.id = sold.model_id
    order by sold.model_id, sold.size
    on conflict do nothing
    """)
}

// Returns the names of the sizes that any of these models has been sold in.
pub fn of_models(edit tx: Tx, staff: Staff, models: sql.Rows<access.Models>) -> List<Text> {
  tx.all<Text>("""
    select distinct size from {access.sold_sizes(staff)}
    where model_id in (select model.id from {models})
    """)
}

// Runs `delete`, which removes some of the order's pairs for good. Each of the order's sizes that
// then has no pair left, in any order, stops counting as sold.
pub fn free_after(edit tx: Tx, staff: Staff, order_id: Str, delete: fn(edit Tx) fails error.Error) {
  sold = tx.all<SoldSize>(
    "select distinct model_id, size from {access.pairs(staff)} where order_id = {order_id}"
  )

  delete(edit tx)

  for each in sold {
    tx.execute("""
      delete from {access.sold_sizes(staff)}
      where model_id = {each.model_id} and size = {each.size} and not exists (
        select 1 from {access.pairs(staff)}
        where pair.model_id = {each.model_id} and pair.size = {each.size})
      """)
  }
}
