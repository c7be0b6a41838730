// Posts a made-up world to the real server, and compares each route's reply with the model's.
import time
import server/scenarios { kill, start }
import ./client { get, post, save, with_server }
import ./model { Charge, Invoice, Story, Round, World, start_of }
import ./model_reports { ExpectedPlan, ExpectedRow, ExpectedSummary, Terms }
import ./retries { Dimension }

with scenarios

// A date on which bills may have failed, or one that's next to it.
type Nudge = Int where -1 <= it <= 1
data Edge { round: Round, days: Nudge }

fn Edge.start(self) -> Moment { start_of(@round) + 24h * @days }

type Refusal = no_funds | expired
data Question { reason: Refusal?, from: Edge?, through: Edge? }

fn Question.query(self) -> Text {
  var query = List<Text>()
  if @reason is some(reason) { query.push("reason={reason.name}") }
  if @from is some(edge) { query.push("from={time.date(edge.start())}") }
  if @through is some(edge) { query.push("through={time.date(edge.start())}") }
  query.join("&")
}

fn Question.is_backwards(self) -> Bool {
  @from is some(first) and @through is some(last) and first.start() > last.start()
}

fn Question.is_about(self, story: Story) -> Bool {
  if @reason is some(reason) and reason.name != story.reason { return false }
  if @from is some(edge) and story.failed_at < edge.start() { return false }
  not (@through is some(edge) and story.failed_at >= edge.start() + 24h)
}

data ExpectedRates is Json { rows: List<ExpectedRow> }
data ExpectedLosses is Json { net_cents: Int, rows: List<ExpectedRow> }

fn check_summary(query: Str, stories: [Story]) {
  expect json.decode_strict<ExpectedSummary>(get("/reports/summary?{query}").body)
    == model_reports.summary(stories)
}

fn check_retries(query: Str, by: [Dimension], stories: [Story]) {
  grouped = query + by.map(dimension => "&by={dimension.name}").join("")
  rows = model_reports.rows(stories, if by.is_empty() { [:reason, :attempt] } else { by })
  expect json.decode_strict<ExpectedRates>(get("/reports/retries?{grouped}").body)
    == ExpectedRates { rows }

  losing = rows.filter(row => row.fees_cents > row.recovered_cents).sorted_by(row => row.net_cents)
  expect json.decode_strict<ExpectedLosses>(get("/reports/unprofitable-retries?{grouped}").body)
    == ExpectedLosses { net_cents: losing.sum(row => row.net_cents), rows: losing }
}

// The two replies are compared with each other, and not with the model.
fn check_stopping_adds_up_retries(query: Str) {
  rows = json.decode<ExpectedRates>(get("/reports/retries?{query}").body).rows
  for advice in json.decode<ExpectedPlan>(get("/reports/stopping?{query}").body).reasons {
    for option in advice.options {
      above = rows.filter(row => {
        row.group.reason == advice.reason
          and row.group.attempt is some(it)
          and it > option.stop_after
      })

      expect option.retries_dropped == above.sum(row => row.retries)
      expect option.payments_forgone == above.sum(row => row.succeeded)
      expect option.forgone_cents == above.sum(row => row.recovered_cents)
      expect option.fees_saved_cents == above.sum(row => row.fees_cents)
    }
  }
}

fn check_stopping(query: Str, stories: [Story]) {
  for (asked, terms) in [
    ("", Terms {}),
    ("min_retried=2&never_after=expired", Terms { min_retried: 2, never_after: ["expired"] }),
    ("min_retried=1&subscriber_cents=500", Terms { min_retried: 1, subscriber_cents: 500 }),
  ] {
    expect json.decode_strict<ExpectedPlan>(get("/reports/stopping?{query}&{asked}").body)
      == model_reports.plan(stories, terms)
  }
}

// A `T??` tells a null from a field that's missing, which none of these may be.
data Listed is Json {
  bill: Text,
  reason: Text,
  failed_at: Moment,
  outcome: Text,
  ended_by: Text??,
  ended_at: Moment??,
  cents: model_reports.Cents,
}

fn Listed.of(story: Story) -> Listed {
  Story { bill, reason, failed_at, outcome, ended_at, .. } = story
  (ended_by, cents) = (model_reports.ended_by(story), model_reports.totals([story]).cents)
  Listed {
    bill,
    reason,
    failed_at,
    outcome,
    ended_by: some(ended_by),
    ended_at: some(ended_at),
    cents,
  }
}

data Page is Json { episodes: List<Listed>, next: Text?? }

// Each page has one episode, so that a cursor has to pass between bills of one date.
fn check_listing(query: Str, stories: [Story]) {
  var listed = List<Listed>(), cursor = ""
  while listed.size <= stories.size {
    page = json.decode<Page>(get("/episodes?{query}&limit=1&cursor={cursor}").body)
    listed.extend(page.episodes)
    next = page.next else panic("every page has a `next`")
    cursor = next else break
  }

  expect listed == stories.map(story => Listed.of(story))
}

fn check_each_bill(stories: [Story]) {
  for invoice in Invoice.all {
    reply = get("/episodes/{invoice.name}")
    if stories.first_where(story => story.bill == invoice.name) is some(story) {
      expect json.decode<Listed>(reply.body) == Listed.of(story)
    } else {
      expect reply.status() == 404
    }
  }
}

fn check_routes(question: Question, by: [Dimension], world: World) {
  query = question.query()
  if question.is_backwards() {
    for path in [
      "episodes", "reports/summary", "reports/retries", "reports/unprofitable-retries",
      "reports/stopping",
    ] {
      expect get("/{path}?{query}").status() == 400
    }

    return
  }

  stories = world.stories().filter(story => question.is_about(story))
  prompted = ("{query}&prompted_hours=240", model.prompted(stories, 240))
  for (asked, told) in [prompted, (query, stories)] {
    check_retries(asked, by, told)
    check_stopping(asked, told)
    check_stopping_adds_up_retries(asked)
  }

  check_summary(query, stories)
  check_listing(query, stories)
  for outcome in episodes.Outcome.all.filter(it => stories.any(story => story.outcome == it.name)) {
    having = stories.filter(story => story.outcome == outcome.name)
    check_listing("{query}&outcome={outcome.name}", having)
  }
}

type Dimensions = List<Dimension> where it.size <= 5
type Questions = List<(Question, Dimensions)> where it.size <= 4

// Events come twice, out of order and in several batches, so a late refusal often moves a bill to
// an earlier date.
test "each route takes each selected episode once, as the model does" (
  world: World,
  questions: Questions,
  seed: u64,
) {
  set_time_limit(120s)
  shuffled = world.shuffled_twice(seed)

  with_server(() => {
    for batch in shuffled.chunks(max(shuffled.size / 5, 1)) {
      expect post(model.in_turn(batch)).status() == 200
    }

    check_routes(Question { reason: none, from: none, through: none }, [], world)
    check_each_bill(world.stories())
    kill()
    start([])
    for (question, by) in questions { check_routes(question, by, world) }
  })
}

// The test above draws few worlds, and seldom one in which a retry prompts a payment.
test "the routes credit the payment that's just within the hours, as the model does" {
  payments = [(Invoice.ann_first, 2), (Invoice.bo_first, 3)]
  charges = payments.flat_map(((invoice, paid_in)) => [
    Charge { invoice, round: 0, by: :schedule, answer: :no_funds },
    Charge { invoice, round: 1, by: :schedule, answer: :expired },
    Charge { invoice, round: paid_in, by: :customer, answer: :part_refunded },
  ])

  world = World { charges, updates: [], cancellations: [] }
  with_server(() => {
    save(world.events())
    expect get("/reports/retries?prompted_hours=240").int_at("rows.0.succeeded") == 1
    check_routes(Question { reason: none, from: none, through: none }, Dimension.all, world)
  })
}
