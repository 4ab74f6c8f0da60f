// Refuses a GET's query if its route would ignore any of it. A filter that's dropped without a word
// gives more figures than were asked for, and they look like the answer.
import error
import format
import url
import server/http

const paging: List<Text> = ["after", "limit"]

// A GET route that answers a page at a time, and the names of its filters. Each module has its
// `lists` beside its routes, and any other GET takes no parameters.
pub type ListRoute { path: Text, filters: List<Text> }

pub fn unfiltered(path: Str) -> ListRoute { ListRoute { path, filters: [] } }

// F is the record that the route's handler reads its filters into.
pub fn filtered_by<F: http.Query>(path: Str) -> ListRoute {
  ListRoute { path, filters: format.names_of<F, http.InQuery>().map(name => copy name) }
}

fn ListRoute.takes(self, name: Str) -> Bool { paging.has(name) or @filters.has(name) }

fn Strict.check_query(self, route: Str, query: Str) {
  list = @lists.first_where(each => each.path == route)
  for parameter in url.parse_query(query) {
    if not (list is some(found) and found.takes(parameter.name)) {
      fail error.with_field(error.bad_request("isn't a parameter of this route"), parameter.name)
    }

    if parameter.value.is_empty() and not paging.has(parameter.name) {
      fail error.with_field(error.bad_request("needs a value"), parameter.name)
    }
  }
}

// The usual order of refusals, and then the query's, for any route that's added later too. A health
// check never gets here.
pub data Strict { lists: List<ListRoute> }

pub Strict is http.Order<Text> {
  fn answer(self, edit arrived: http.Arrived<Text>, steps: http.OrderSteps<Text>) -> http.Response {
    arrived.require_path()
    route = arrived.require_route()
    arrived.require_caller()
    (_, query) = arrived.request().target().cut('?')
    if not route.writes { @check_query(arrived.pattern(route), query else "") }
    arrived.run(steps, route)
  }
}
