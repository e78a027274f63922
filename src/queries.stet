// Refuses a GET that has a query name which its route doesn't take. The library would ignore that
// name, so the caller would get the answer to another question.
import error
import url
import server/http
import ./access { Credential }

// The fields of the handler's query records. Any route that isn't named here is a plain list.
fn names_taken_by(pattern: Str) -> List<Text> {
  match pattern {
    "/restaurants/:restaurant_id" => []
    "/restaurants/:restaurant_id/checklist" => ["day"]
    "/restaurants/:restaurant_id/completions" => ["day", "after", "limit"]
    "/restaurants/:restaurant_id/reports/missed" => ["first_day", "last_day"]
    "/restaurants/:restaurant_id/reports/overdue" => ["first_day", "last_day"]
    "/reports/ending-waivers" => ["within_days", "after", "limit"]
    else => ["after", "limit"]
  }
}

// The library's usual order of steps, with this check once the route is known. A health check
// doesn't come through here.
pub data KnownNamesOnly {}

pub KnownNamesOnly is http.Order<Credential> {
  fn answer(
    self,
    edit arrived: http.Arrived<Credential>,
    steps: http.OrderSteps<Credential>,
  ) -> http.Response {
    arrived.require_path()
    route = arrived.require_route()
    if not route.writes {
      check_names(arrived.request().target(), arrived.pattern(route))
    }

    arrived.run(steps, route)
  }
}

fn check_names(target: Str, pattern: Str) {
  query = target.cut('?').1 else return
  names = names_taken_by(pattern)
  for param in url.parse_query(query) {
    if not names.has(param.name) {
      fail error.with_field(error.new(400, "isn't a known name", code: "unknown_name"), param.name)
    }
  }
}
