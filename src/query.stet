// The query parameters that each route takes.
import url
import server/http { Request }

// A route that isn't listed takes none. List only names that the route's handler reads.
table parameters(route: Str) -> List<Literal> {
  "/episodes"                     => ["reason", "from", "through", "outcome", "limit", "cursor"]
  "/reports/summary"              => ["reason", "from", "through"]
  "/reports/retries"              => ["reason", "from", "through", "by"]
  "/reports/unprofitable-retries" => ["reason", "from", "through", "by"]
  else                            => []
}

// Whether the request's route takes every parameter in its query.
pub spec fn is_understood(request: Request) -> Bool {
  every sent in url.params_of(request.target().cut('?').1 else "") {
    any name in parameters(request.route()) { name.bytes == sent.name }
  }
}
