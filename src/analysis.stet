// The routes that analysts read.
import error
import format { Flat }
import json { Json }
import settings
import server/http { Request, Response, SignedIn }
import server/verbs { Verbs }
import ./bills { Reason }
import ./cursors { Cursor }
import ./episodes { EndedBy, Episode, Outcome, Patience }
import ./prompting { Prompting }
import ./query { Understood }
import ./retries { Dimension, Report, Row }
import ./selection { Selection }
import ./state { database, State }
import ./stopping { MinRetried, Study, SubscriberCents }
import ./summary { Summary }

// How long an episode may go without an attempt before it counts as given up.
pub data GiveUpAfter { silence: Duration }

pub fn add_routes(edit router: http.Router<Text>) {
  router.read("GET /episodes/:bill*", show_episode)

  // These may read every episode, which takes about 2 seconds for a million.
  router.with(http.Options { slow: :finish }, group => {
    group.read("GET /episodes", list_episodes)
    group.read("GET /reports/summary", summarize)
    group.read("GET /reports/retries", report_retries)
    group.read("GET /reports/unprofitable-retries", report_unprofitable)
    group.read("GET /reports/stopping", report_stopping)
  })
}

// A read may run past a request's CPU limit, but what follows it may not. So the JSON is written in
// the read too, or a long reply would get 500.
pub fn reply_from_state<T: Json>(
  request: Request,
  answer: pure fn(State, Patience) -> T fails error.Error,
) -> Response {
  patience = Patience { now: Clock.now(), give_up_after: settings.Given<GiveUpAfter>.get().silence }
  database.read(request, state => http.json_of(200, answer(state, patience)))
}

data EpisodeView { bill: Text, ended_by: EndedBy?, episode: Flat<Episode> }
EpisodeView is Json { writes_null = true }

fn EpisodeView.of(bill: Str, take episode: Episode) -> EpisodeView {
  EpisodeView { bill, ended_by: episode.outcome.ended_by, episode: Flat(episode) }
}

fn show_episode(
  _: SignedIn<Text>,
  _: Understood,
  request: Request,
  bill: http.WithSlashes,
) -> Response {
  reply_from_state(request, (state, patience) => {
    episode = Episode.of(error.found(state.bills.get(bill.text)), state, patience)
    EpisodeView.of(bill.text, error.found(episode))
  })
}

type PageSize = Int where 1 <= it <= 200
data Listing is http.Query { outcome: Outcome?, cursor: Cursor = Cursor {}, limit: PageSize = 50 }

data EpisodePage { episodes: List<EpisodeView>, next: Cursor? }
EpisodePage is Json { writes_null = true }

fn list_episodes(
  _: SignedIn<Text>,
  _: Understood,
  request: Request,
  selected: Selection,
  listing: Listing,
) -> Response {
  reply_from_state(request, (state, patience) => {
    page = selected.failed_bills(state).page(listing.cursor.position, listing.limit, (id, bill) => {
      episode = try selected.episode(bill, state, patience)
      if listing.outcome is some(wanted) and episode.outcome != wanted { return none }
      some(EpisodeView.of(id, episode))
    })

    EpisodePage { episodes: page.items, next: page.next.map(position => Cursor { position }) }
  })
}

fn summarize(_: SignedIn<Text>, _: Understood, request: Request, selected: Selection) -> Response {
  reply_from_state(request, (state, patience) => {
    var summary = Summary {}
    selected.for_each(state, patience, episode => summary.add(episode))
    summary
  })
}

data Grouping is http.Query { by: List<Dimension> = [] }

fn Grouping.dimensions(self) -> List<Dimension> {
  if @by.is_empty() {
    [:reason, :attempt]
  } else {
    Dimension.all.filter(dimension => @by.has(dimension))
  }
}

fn reply_with_rows<T: Json>(
  request: Request,
  selected: Selection,
  grouping: Grouping,
  prompting: Prompting,
  reply: fn(take List<Row>) -> T,
) -> Response {
  reply_from_state(request, (state, patience) => {
    var report = Report { by: grouping.dimensions() }
    selected.for_each(state, patience, episode => report.add(prompting.credit(episode)))
    reply(report.rows())
  })
}

data Rows is Json { rows: List<Row> }

fn report_retries(
  _: SignedIn<Text>,
  _: Understood,
  request: Request,
  selected: Selection,
  grouping: Grouping,
  prompting: Prompting,
) -> Response {
  reply_with_rows(request, selected, grouping, prompting, rows => Rows { rows })
}

data Losses is Json { net_cents: Int, rows: List<Row> }

fn report_unprofitable(
  _: SignedIn<Text>,
  _: Understood,
  request: Request,
  selected: Selection,
  grouping: Grouping,
  prompting: Prompting,
) -> Response {
  reply_with_rows(request, selected, grouping, prompting, all_rows => {
    rows = retries.unprofitable(all_rows)
    Losses { net_cents: rows.sum(row => row.net_cents), rows }
  })
}

data StoppingTerms {
  never_after: List<Reason> = [],
  subscriber_cents: SubscriberCents = 0,
  min_retried: MinRetried = 100,
}

// An empty value is refused, and doesn't stand for the default.
StoppingTerms is http.Query { null_is_none = false }

fn report_stopping(
  _: SignedIn<Text>,
  _: Understood,
  request: Request,
  selected: Selection,
  terms: StoppingTerms,
  prompting: Prompting,
) -> Response {
  reply_from_state(request, (state, patience) => {
    var study = Study { never_after: Set.of(terms.never_after) }
    selected.for_each(state, patience, episode => study.add(prompting.credit(episode)))
    study.plan(terms.subscriber_cents, terms.min_retried)
  })
}
