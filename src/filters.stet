// The period that every report takes, and an input that keeps a report from ignoring a query
// parameter, as the library would.
import error
import format
import time { Date, YearMonth }
import url
import server/http

type Month = YearMonth where it.year >= 1970, "can't be before 1970"

// Months of sale, including both ends.
pub data Period { from: Month? = none, to: Month? = none }
pub Period is http.Query { null_is_none = false }

pub fn Period.check(self) {
  if @from is some(first) and @to is some(last) and first > last {
    fail error.with_field(error.bad_request("can't be after `to`"), "from")
  }
}

pub fn Period.has(self, day: Date) -> Bool {
  month = day.year_month()
  (@from else month) <= month <= (@to else month)
}

// A handler's input that refuses any parameter that isn't a field of A or B, which are its query
// records. It goes before those, so that a misspelled parameter is named, and not the missing one.
pub type Only<A, B> {}

pub data NoMore is http.Query {}

const fields_of<T: http.Query>: List<Str> = format.names_of<T, http.InQuery>()

pub Only<A: http.Query, B: http.Query> is http.Input {
  source = :request

  fn read(request: http.Request, _name: Str) -> Only<A, B> {
    (_, query) = request.target().cut('?')
    for param in url.parse_query(query else "") {
      if not fields_of<A>.has(param.name) and not fields_of<B>.has(param.name) {
        fail error.with_field(error.bad_request("isn't a parameter of this report"), param.name)
      }
    }

    Only {}
  }
}
