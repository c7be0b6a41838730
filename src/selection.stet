// Which episodes an analyst is asking about.
import time
import server/http
import server/store
import ./bills { Bill, Reason }
import ./episodes { Episode, Patience }
import ./state { State }

// The dates are those of an episode's first refusal, so an episode is taken whole or not at all.
pub data Selection { reason: Reason?, from: time.Date?, through: time.Date? }
  where not (from is some(first) and through is some(last) and first > last),
    "can't have `from` after `through`"

pub Selection is http.Query

// Returns the bills that failed on the selected dates, from the earliest date on.
pub fn Selection.failed_bills(
  self,
  state: State,
) -> store.Iter<Text, Bill, store.InMemory, store.ByIndex<time.Date>> {
  var walk = state.bills.all_by(it => it.failed_on)
  if @from is some(first) { walk = walk.from(first) }
  if @through is some(last) { walk = walk.through(last) }
  walk
}

// Returns the episode of one of `failed_bills`, if it has the selected reason.
pub fn Selection.episode(self, bill: Bill, state: State, patience: Patience) -> Episode? {
  claim if Episode.of(bill, state, patience) returns some(episode) {
    if @reason is some(wanted) and wanted != episode.reason {
      result is none
    } else {
      result == episode
    }
  }

  episode = Episode.of(bill, state, patience) else panic("only bills that failed are indexed")
  if @reason is none or @reason == episode.reason { episode } else { none }
}

// Visits the selected episodes one at a time, so that a report needn't hold them all.
pub fn Selection.for_each(self, state: State, patience: Patience, visit: fn(take Episode)) {
  for row in @failed_bills(state) {
    if @episode(row.value(), state, patience) is some(episode) { visit(episode) }
  }
}
