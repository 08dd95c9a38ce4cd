// Keeps a report from ignoring a query parameter, as the library would.
import error
import format
import url
import server/http

// A handler's input that refuses any parameter that isn't a field of A or B, which are its query
// records. It goes before those, so that a misspelled parameter is named, and not the missing one.
pub type Only<A, B> {}

pub data NoMore is http.Query {}

const fields_of<T: http.Query>: List<Str> = format.names_of<T, http.InQuery>()

pub Only<A: http.Query, B: http.Query> is http.Input {
  source = :request

  fn read(request: http.Request, _name: Str) -> Only<A, B> {
    (_, query) = request.target().cut('?')
    for param in url.parse_query(query else "") {
      if not fields_of<A>.has(param.name) and not fields_of<B>.has(param.name) {
        fail error.with_field(error.bad_request("isn't a parameter of this report"), param.name)
      }
    }

    Only {}
  }
}
