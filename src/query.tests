// Sends the real server query parameters that its routes do and don't take.
import server/scenarios { Reply, anonymous }
import ./client { analyst_token, billing_token, body_of, get, save, with_server, with_token }
import ./replies { bills_on, is_refused }
import ./samples { april, card_update, declined, march, may, paid }

with scenarios

fn anns_new_card() -> Text { body_of([card_update(march(30) + 6h)]) }

// Ann's bill fails in March and is paid by a retry. Bo's fails in May, and so does its retry.
fn with_two_bills(scenario: fn()) {
  with_server(() => {
    save([
      declined("1", march(28), amount_cents: 1299),
      paid("2", april(1), amount_cents: 1299),
      declined("1", may(10), "b2", "expired_card", customer: "bo", amount_cents: 799),
      declined("2", may(13), "b2", "expired_card", customer: "bo", amount_cents: 799),
    ])
    scenario()
  })
}

test "a summary that's asked for with `to` is refused, and says what to ask with" {
  with_two_bills(() => {
    reply = get("/reports/summary?to=2026-03-31")
    expect is_refused(reply, "to")
    expect reply.text_at("message") == "to: is unknown. This route takes reason, from, through"

    in_march = get("/reports/summary?through=2026-03-31")
    expect in_march.int_at("total.episodes") == 1
    expect in_march.json_at("total.cents") == `{"failed":1299,"recovered":1299,"lost":0,"open":0}`
  })
}

test "a route refuses the first parameter that it doesn't take, even if another route does" {
  with_two_bills(() => {
    expect is_refused(get("/reports/summary?outcome=retry"), "outcome")
    expect is_refused(get("/reports/summary?by=reason"), "by")
    expect is_refused(get("/reports/retries?by=delay&group=reason&sort=net"), "group")
    expect is_refused(get("/reports/unprofitable-retries?limit=1"), "limit")
    expect is_refused(get("/reports/stopping?by=delay"), "by")
    expect is_refused(get("/reports/retries?never_after=stolen_card"), "never_after")
    expect is_refused(get("/episodes?customer=bo"), "customer")
    expect is_refused(get("/episodes/b1?reason=expired_card"), "reason")
  })
}

test "a name is compared exactly, and needs no value to be refused" {
  with_two_bills(() => {
    expect is_refused(get("/reports/summary?Reason=expired_card"), "Reason")
    expect is_refused(get("/reports/summary?to="), "to")
      and is_refused(get("/reports/summary?to"), "to")
  })
}

test "a route's own parameters are taken, even if they're repeated or empty" {
  with_two_bills(() => {
    expect bills_on(get("/episodes?outcome=retry")) == ["b1"]

    in_may = get("/reports/retries?by=reason&by=delay&from=2026-05-01")
    expect in_may.int_at("rows.size") == 1
    expect in_may.json_at("rows.0.group") == `{"reason":"expired_card","delay_days":3}`
    expect in_may.int_at("rows.0.retries") == 1 and in_may.int_at("rows.0.succeeded") == 0
    expect in_may.int_at("rows.0.net_cents") == -15

    for query in ["from=", ""] {
      all = get("/reports/summary?{query}")
      expect all.int_at("total.episodes") == 2 and all.int_at("total.cents.failed") == 2098
    }
  })
}

test "a post with a parameter saves nothing" {
  with_two_bills(() => {
    billing = with_token(billing_token)
    expect is_refused(billing.post("/events?dry_run=true", anns_new_card()), "dry_run")
    expect get("/episodes/b1").text_at("outcome") == "retry"
    expect billing.post("/events", anns_new_card()).body == `{"added":1,"repeated":0}`
    expect get("/episodes/b1").text_at("outcome") == "card_update"
  })
}

test "an unknown parameter is named, whatever else is wrong with the request" {
  with_two_bills(() => {
    expect is_refused(get("/reports/summary?from=2026-05-01&through=2026-04-01&to=%zz"), "to")
    expect is_refused(get("/episodes/b3?to"), "to")
    expect is_refused(with_token(billing_token).post("/events?dry_run", "not JSON"), "dry_run")
  })
}

test "a parameter with no name is refused, but an empty stretch of the query isn't one" {
  with_two_bills(() => {
    expect get("/reports/summary?=2026-03-31").body
      == `{"error":"bad_request","message":"is unknown. This route takes reason, from, through"}`
    expect get("/reports/summary?&&reason=expired_card&").int_at("total.episodes") == 1
  })
}

test "a refused post neither uses up its idempotency key nor gets that key's first reply" {
  with_two_bills(() => {
    billing = with_token(billing_token).with_header("idempotency-key", "k1")
    expect is_refused(billing.post("/events?dry_run=true", anns_new_card()), "dry_run")
    expect billing.post("/events", anns_new_card()).body == `{"added":1,"repeated":0}`
    expect is_refused(billing.post("/events?dry_run=true", anns_new_card()), "dry_run")
  })
}

test "a caller is refused before their parameters, and the health check ignores its own" {
  with_server(() => {
    expect anonymous().get("/reports/summary?to=2026-03-31").status() == 401
    expect anonymous().post("/events?dry_run=true", anns_new_card()).status() == 401
    expect with_token(analyst_token).post("/events?dry_run=true", anns_new_card()).status() == 403
    expect anonymous().get("/healthz?probe=1").status() == 200
  })
}

// What each route takes, as README.md says. It's kept apart from `parameters`, to check that.
table Route    | path: Str                       | takes: Str {
  episodes     | "/episodes"                     | "reason, from, through, outcome, limit, cursor"
  episode      | "/episodes/b1"                  | "no parameters"
  summary      | "/reports/summary"              | "reason, from, through"
  retries      | "/reports/retries"              | "reason, from, through, by, prompted_hours"
  unprofitable | "/reports/unprofitable-retries" | "reason, from, through, by, prompted_hours"
  stopping     | "/reports/stopping"             | "reason, from, through, never_after, subscriber_cents, min_retried, prompted_hours"
  events       | "/events"                       | "no parameters"
}

fn Route.ask(self, query: Str) -> Reply {
  if self is not :events { return get("{@path}?{query}") }
  with_token(billing_token).post("{@path}?{query}", anns_new_card())
}

// Every name that some route takes, with a value that's valid for it.
table Known        | value: Str {
  reason           | "expired_card"
  from             | "2026-04-01"
  through          | "2026-05-31"
  outcome          | "lapsed"
  limit            | "1"
  cursor           | "5--HH6IH6qEDoRyAYjE.b5558a45"
  by               | "delay"
  never_after      | "stolen_card"
  subscriber_cents | "1000000000"
  min_retried      | "1000000000"
  prompted_hours   | "720"
}

type OtherName = Text where not it.is_empty() and Known.from_name(it) is none
type Sent = plain(Known) | escaped(Known) | other(OtherName, value: Text?)
type Query = List<Sent> where it.size <= 4

fn escape_all(name: Str) -> Text { name.bytes.map(byte => "%{Int(byte).hex(2)}").join("") }

fn Sent.decoded_name(self) -> Text {
  match self {
    :plain(known) | :escaped(known) => known.name
    :other(name, _) => name
  }
}

fn Sent.written(self) -> Text {
  match self {
    :plain(known) => "{known.name}={known.value}"
    :escaped(known) => "{escape_all(known.name)}={known.value}"
    :other(name, some(value)) => "{name.percent_encode()}={value.percent_encode()}"
    :other(name, none) => name.percent_encode()
  }
}

test "any query is refused for its first unknown name, and only if it has one" (query: Query) {
  names = query.map(sent => sent.decoded_name())
  single = names.filter(name => name != "by" and name != "never_after")
  has_a_repeat = single.any(name => single.count(other => other == name) > 1)
  with_two_bills(() => {
    for route in Route.all {
      reply = route.ask(query.map(sent => sent.written()).join("&"))
      taken = Known.all.filter(known => route.takes.contains(known.name))
      if names.first_where(name => not taken.any(known => known.name == name)) is some(name) {
        expect is_refused(reply, name)
        expect reply.text_at("message") == "{name}: is unknown. This route takes {route.takes}"
      } else {
        expect reply.status() == if has_a_repeat { 400 } else { 200 }
      }
    }
  })
}

// No value can be read from `%zz`, so a route that answers has let the name in and then ignored it.
fn is_refused_or_read(route: Route, name: Str) -> Bool {
  is_refused(route.ask("{name}=%zz"), name)
    and is_refused(route.ask("{escape_all(name)}=%zz"), name)
}

test "every name that a route lets in is read, however it's escaped" {
  with_two_bills(() => {
    for route in Route.all {
      for known in Known.all { expect is_refused_or_read(route, known.name) }
      for name in parameters(route.path) { expect is_refused_or_read(route, name) }
    }
  })
}
