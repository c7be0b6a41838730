// Runs the real server on a simulated network, disk and clock, and calls it as its users do.
import json
import time
import server/scenarios { Reply, TestClient, anonymous }
import ./events { Event }
import ./main

pub const billing_token = "billing-token-for-the-tests"
pub const analyst_token = "analyst-token-for-the-tests"

pub fn with_server(scenario: fn()) {
  tokens = ["BILLING_TOKENS=billing:{billing_token}", "ANALYST_TOKENS=ada:{analyst_token}"]
  scenarios.run(main.main, settings: tokens, scenario)
}

pub fn with_token(token: Str) -> TestClient {
  anonymous().with_header("authorization", "Bearer {token}")
}

pub fn body_of(batch: [Event]) -> Text { `{"events":` + json.encode(batch) + "}" }

pub fn post_json(body: Str) -> Reply { with_token(billing_token).post("/events", body) }

pub fn post(batch: [Event]) -> Reply { post_json(body_of(batch)) }

// Posts a batch whose events are all new and valid.
pub fn save(batch: [Event]) { expect post(batch).int_at("added") == batch.size }

pub fn get(path: Str) -> Reply { with_token(analyst_token).get(path) }

// Asks for one of the summary's totals, such as "cents.lost".
pub fn total(field: Str, query: Str = "") -> Int {
  get("/reports/summary?{query}").int_at("total.{field}")
}

// Asks how bill b1's episode ended, and when.
pub fn ending() -> (Text, Moment) {
  reply = get("/episodes/b1")
  ended_at = time.parse(reply.text_at("ended_at")) else panic("the episode has ended")
  (reply.text_at("outcome"), ended_at)
}
