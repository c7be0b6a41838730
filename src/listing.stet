// How episodes are shown to an analyst, one at a time or in pages.
import format { Flat }
import json { Json }
import server/http
import ./cursors { Cursor }
import ./episodes { EndedBy, Episode, Outcome, Patience }
import ./selection { Selection }
import ./state { State }

pub data EpisodeView { bill: Text, ended_by: EndedBy?, episode: Flat<Episode> }
pub EpisodeView is Json { writes_null = true }

pub fn EpisodeView.of(bill: Str, take episode: Episode) -> EpisodeView {
  EpisodeView { bill, ended_by: episode.outcome.ended_by, episode: Flat(episode) }
}

pub type PageSize = Int where 1 <= it <= 200

pub data Listing is http.Query {
  outcome: Outcome?,
  cursor: Cursor = Cursor {},
  limit: PageSize = 50,
}

pub data EpisodePage { episodes: List<EpisodeView>, next: Cursor? }
pub EpisodePage is Json { writes_null = true }

pub fn Listing.page(self, selected: Selection, state: State, patience: Patience) -> EpisodePage {
  page = selected.failed_bills(state).page(@cursor.position, @limit, (id, bill) => {
    episode = try selected.episode(bill, state, patience)
    if @outcome is some(wanted) and episode.outcome != wanted { return none }
    some(EpisodeView.of(id, episode))
  })

  EpisodePage { episodes: page.items, next: page.next.map(position => Cursor { position }) }
}
