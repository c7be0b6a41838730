// The routes that analysts read. Each query's type is in the module that it's about.
import error
import json { Json }
import settings
import server/http { Request, Response, SignedIn }
import server/verbs { Verbs }
import ./episodes { Episode, GiveUpAfter, Patience }
import ./listing { EpisodeView, Listing }
import ./prompting { Prompting }
import ./query { Understood }
import ./retries { Grouping, Report, Row }
import ./selection { Selection }
import ./state { database, State }
import ./stopping { StoppingTerms, Study }
import ./summary { Summary }

pub fn add_routes(edit router: http.Router<Text>) {
  router.read("GET /episodes/:bill*", show_episode)

  // These may read every episode, which takes about 2 seconds for a million.
  router.with(http.Options { slow: :finish }, group => {
    group.read("GET /episodes", list_episodes)
    group.read("GET /reports/summary", summarize)
    group.read("GET /reports/retries", report_retries)
    group.read("GET /reports/unprofitable-retries", report_unprofitable)
    group.read("GET /reports/stopping", report_stopping)
  })
}

// A read may run past a request's CPU limit, but what follows it may not. So the JSON is written in
// the read too, or a long reply would get 500.
pub fn reply_from_state<T: Json>(
  request: Request,
  answer: pure fn(State, Patience) -> T fails error.Error,
) -> Response {
  patience = Patience { now: Clock.now(), give_up_after: settings.Given<GiveUpAfter>.get() }
  database.read(request, state => http.json_of(200, answer(state, patience)))
}

fn show_episode(
  _: SignedIn<Text>,
  _: Understood,
  request: Request,
  bill: http.WithSlashes,
) -> Response {
  reply_from_state(request, (state, patience) => {
    episode = Episode.of(error.found(state.bills.get(bill.text)), state, patience)
    EpisodeView.of(bill.text, error.found(episode))
  })
}

fn list_episodes(
  _: SignedIn<Text>,
  _: Understood,
  request: Request,
  selected: Selection,
  listing: Listing,
) -> Response {
  reply_from_state(request, (state, patience) => listing.page(selected, state, patience))
}

fn summarize(_: SignedIn<Text>, _: Understood, request: Request, selected: Selection) -> Response {
  reply_from_state(request, (state, patience) => {
    var summary = Summary {}
    selected.for_each(state, patience, episode => summary.add(episode))
    summary
  })
}

fn reply_with_rows<T: Json>(
  request: Request,
  selected: Selection,
  grouping: Grouping,
  prompting: Prompting,
  reply: fn(take List<Row>) -> T,
) -> Response {
  reply_from_state(request, (state, patience) => {
    var report = Report { by: grouping.dimensions() }
    selected.for_each(state, patience, episode => report.add(prompting.credit(episode)))
    reply(report.rows())
  })
}

data Rows is Json { rows: List<Row> }

fn report_retries(
  _: SignedIn<Text>,
  _: Understood,
  request: Request,
  selected: Selection,
  grouping: Grouping,
  prompting: Prompting,
) -> Response {
  reply_with_rows(request, selected, grouping, prompting, rows => Rows { rows })
}

data Losses is Json { net_cents: Int, rows: List<Row> }

fn report_unprofitable(
  _: SignedIn<Text>,
  _: Understood,
  request: Request,
  selected: Selection,
  grouping: Grouping,
  prompting: Prompting,
) -> Response {
  reply_with_rows(request, selected, grouping, prompting, all_rows => {
    rows = retries.unprofitable(all_rows)
    Losses { net_cents: rows.sum(row => row.net_cents), rows }
  })
}

fn report_stopping(
  _: SignedIn<Text>,
  _: Understood,
  request: Request,
  selected: Selection,
  terms: StoppingTerms,
  prompting: Prompting,
) -> Response {
  reply_from_state(request, (state, patience) => {
    var study = Study { never_after: Set.of(terms.never_after) }
    selected.for_each(state, patience, episode => study.add(prompting.credit(episode)))
    study.plan(terms.subscriber_cents, terms.min_retried)
  })
}
