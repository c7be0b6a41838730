// The stored data, and the rules that every change to it follows.
import time
import server/saved_state { Tx }
import server/store
import ./bills { Bill }

// The times at which customers did something, by customer and time. The key says it all.
pub type Timeline = store.Table<(Text, Moment), ()>

pub type State {
  // by the bill's id
  pub bills: store.Table<Text, Bill, store.InMemory, BillIndexes> = store.Table(),
  pub card_updates: Timeline = store.Table(),
  pub cancellations: Timeline = store.Table(),
}

pub State is store.Tables

pub const database = saved_state.Database<State>.new()

// Most bills are paid at once, and have no key here, so a report never reads them.
pub data BillIndexes { pub failed_on: store.Index<time.Date> }

BillIndexes is store.Indexes<Text, Bill> {
  fn add_keys(edit self, _id: Text, bill: Bill) {
    // A bill is found under the date of its first refusal, and under no other.
    claim every date: time.Date {
      is_its_date = bill.episode_attempts().first() is some(first) and time.date(first.at) == date
      @failed_on.has(date) == (is_its_date or (old self).failed_on.has(date))
    }

    if bill.episode_attempts().first() is some(first) { @failed_on.add(time.date(first.at)) }
  }
}

pub spec fn State.is_valid(self) -> Bool {
  every id: Text {
    if @bills.row(id) is some(bill) { bill.is_valid() }
  }
}

pub proof fn new_state_is_valid() { claim State {}.is_valid() }

fn has_all(timeline: Timeline, earlier: Timeline) -> Bool {
  timeline.all_changes(earlier, (_, _, new_row) => new_row is not none)
}

pub State is saved_state.Stored {
  fn rules(before: State, after: State, edit tx: Tx) {
    State { bills, card_updates, cancellations } = after

    bills_only_grow = bills.all_changes(before.bills, (_, old_bill, new_bill) => {
      earlier = old_bill else return true
      new_bill is some(bill) and bill.extends(earlier)
    })

    kept_bills_only_grow =
      tx.keeps_rule("a bill's events are never changed or removed", bills_only_grow)
    proved require kept_bills_only_grow

    timelines_only_grow =
      has_all(card_updates, before.card_updates) and has_all(cancellations, before.cancellations)

    kept_timelines_only_grow =
      tx.keeps_rule("a card update or a cancellation is never removed", timelines_only_grow)
    proved require kept_timelines_only_grow

    // This isn't also checked at each write, since that would compare every two events of a bill.
    if not tx.skips_proof {
      proved require if before.is_valid() { after.is_valid() }
    }
  }
}
