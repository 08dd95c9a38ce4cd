// The labels that saved orders and returns were loaded by. A record only keeps its size's name, but
// its label may be sent again, as in a return or a repeated batch, and has to mean the same then.
import sql { Row }
import server/db { Tx }
import ./access { Staff }

pub data UsedLabel is Row {
  order_id: Text,
  return_id: Text? = none,  // none if it's on one of the order's lines
  model_id: Text,
  label: Text,
  size: Text,  // the name that it was converted to
}

// A size's own name needs no row, since a size that has been sold keeps its name.
pub fn add(edit tx: Tx, staff: Staff, used: [UsedLabel]) {
  rows = Set.of(used.filter(each => each.label != each.size)).keys()
  _ = tx.insert_all(access.used_labels(staff), rows)
}

// Of these labels, returns the first by name that a record of one of the models was loaded by.
pub fn first_among(
  edit tx: Tx,
  staff: Staff,
  models: sql.Rows<access.Models>,
  labels: [Text],
) -> Text? {
  used = tx.all<Text>("""
    select distinct label from {access.used_labels(staff)}
    where label = any({labels}) and model_id in (select model.id from {models})
    order by label
    """)
  used.first()
}

pub fn free_return(edit tx: Tx, staff: Staff, return_id: Str) {
  tx.execute("delete from {access.used_labels(staff)} where return_id = {return_id}")
}
