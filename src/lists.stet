// Inputs for the routes that list things. The library ignores a query's unknown parameters, so a
// misspelled filter would list everything. These refuse one instead.
import error
import format
import url
import server/db { PageRequest }
import server/http { InQuery, Query, Request }
import server/owned

type PageQuery = owned.Wanted<100>

// Reads a list's `after` and `limit`. Its query may also have the fields of `Filter`.
pub type Paging<Filter> { wanted: PageQuery }

pub fn Paging.page(self) -> PageRequest { @wanted.page() }

pub Paging<Filter: Query> is http.Input {
  source = :query
  fn read(request: Request, _name: Str) -> Paging<Filter> {
    filters = format.names_of<Filter, InQuery>() catch _ { panic("a filter is a plain record") }
    allow_only(request, filters + ["after", "limit"])
    Paging { wanted: request.any_sent().read<PageQuery>() }
  }
}

pub data NoFilter is Query {}

// For a list that has no pages and no filters.
pub type NoQuery {}

pub NoQuery is http.Input {
  source = :query
  fn read(request: Request, _name: Str) -> NoQuery {
    allow_only(request, [])
    NoQuery {}
  }
}

fn allow_only(request: Request, names: [Str]) {
  query = request.target().cut('?').1 else return
  unknown = url.parse_query(query).first_where(sent => not names.has(sent.name)) else return
  fail error.with_field(error.bad_request("isn't a parameter of this list"), unknown.name)
}
