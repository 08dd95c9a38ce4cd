// What the routes that load many records at once have in common. A batch is saved whole or not at
// all, and a record that's already there is skipped, so it's always safe to send one again.
import error
import json { Json }
import time { Date }
import server/http

pub const max_records = 1000

pub const options = http.Options { max_body: 8 << 20, cpu: 10s }

pub type RecordDate = Date where it.year >= 1970, "can't be before 1970"

pub data Loaded is Json { added: Int, unchanged: Int }

// Refuses a date that hasn't come yet.
pub fn check_date(field: Str, date: Date, today: Date) {
  if date > today {
    fail error.with_field(error.new(422, "is in the future", code: "future_date"), field)
  }
}

pub fn id_taken() -> error.Error {
  error.with_field(error.conflict("was already loaded with other details", code: "id_taken"), "id")
}

// Makes a failure's field into a path from the top of the batch, such as orders[3].sold_on.
pub fn inside(list: Str, index: Int, take failure: error.Error) -> error.Error {
  path = "{list}[{index}].{error.field_of(failure)}"
  error.with_field(failure, path)
}
