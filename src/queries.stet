// Refuses a GET's query if its route would ignore any of it. A filter that's dropped without a word
// gives more figures than were asked for, and they look like the answer.
import error
import url
import server/http

const paging: List<Text> = ["after", "limit"]

// A route that isn't here takes no parameters. The filters are the fields of its handler's
// `Filter`.
fn parameters_of(route: Str) -> List<Text> {
  match route {
    "/accounts" | "/agencies" | "/assemblies" | "/balances" | "/institutes" => paging
    "/agencies/:agency_id/payments" | "/batches/:batch_id/acceptances" => paging
    "/amendments" => paging + ["component_id", "status"]
    "/assemblies/:id/hold-ups" => paging + ["stage"]
    "/batches" | "/credits" => paging + ["component_id", "institute_id"]
    "/components" => paging + ["assembly_id"]
    "/corrections" => paging + ["status"]
    else => []
  }
}

fn check_query(route: Str, query: Str) {
  taken = parameters_of(route)
  for parameter in url.parse_query(query) {
    if not taken.has(parameter.name) {
      fail error.with_field(error.bad_request("isn't a parameter of this route"), parameter.name)
    }

    if parameter.value.is_empty() and not paging.has(parameter.name) {
      fail error.with_field(error.bad_request("needs a value"), parameter.name)
    }
  }
}

// The usual order of refusals, and then the query's, for any route that's added later too. A health
// check never gets here.
pub data Strict {}

pub Strict is http.Order<Text> {
  fn answer(self, edit arrived: http.Arrived<Text>, steps: http.OrderSteps<Text>) -> http.Response {
    arrived.require_path()
    route = arrived.require_route()
    arrived.require_caller()
    (_, query) = arrived.request().target().cut('?')
    if not route.writes { check_query(arrived.pattern(route), query else "") }
    arrived.run(steps, route)
  }
}
