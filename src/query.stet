// The query parameters that each route takes. The library would ignore any other, and the caller
// would take the answer for the one that they asked for.
import error
import url
import server/http { Request }

// A route that isn't listed takes none. List only names that the route's handler reads.
table parameters(route: Str) -> List<Literal> {
  "/episodes"                     => ["reason", "from", "through", "outcome", "limit", "cursor"]
  "/reports/summary"              => ["reason", "from", "through"]
  "/reports/retries"              => ["reason", "from", "through", "by", "prompted_hours"]
  "/reports/unprofitable-retries" => ["reason", "from", "through", "by", "prompted_hours"]
  "/reports/stopping"             => ["reason", "from", "through", "never_after", "subscriber_cents", "min_retried", "prompted_hours"]
  else                            => []
}

// Whether the request's route takes every parameter in its query.
pub spec fn is_understood(request: Request) -> Bool {
  every sent in url.params_of(request.target().cut('?').1 else "") {
    any name in parameters(request.route()) { name.bytes == sent.name }
  }
}

// An input that refuses a request if its route doesn't take all of its parameters. A handler lists
// it before its other inputs, so that the reply names the parameter whatever else is wrong.
pub type Understood {}

pub Understood is http.Input {
  source = :request

  fn read(request: Request, _name: Str) -> Understood {
    claim succeeds == is_understood(request)

    taken = parameters(request.route())
    for sent in url.parse_query(request.target().cut('?').1 else "") {
      if not taken.any(name => name == sent.name) {
        unknown = error.bad_request("is unknown. This route takes {in_words(taken)}")
        fail error.with_field(unknown, sent.name)
      }
    }

    Understood {}
  }
}

fn in_words(names: [Literal]) -> error.Sentence {
  first = names.first() else return "no parameters"
  var words: error.Sentence = "{first}"
  for name in names[1..] { words = "{words}, {name}" }
  words
}
