// The stored data, and the rules that every change to it follows.
import server/saved_state { Tx }
import server/store
import ./bills { Bill }

pub type State {
  pub bills: store.Table<Text, Bill> = store.Table(),  // by the bill's id
}

pub State is store.Tables

pub const database = saved_state.Database<State>.new()

pub State is saved_state.Stored {
  fn rules(before: State, after: State, edit tx: Tx) {
    State { bills } = after

    bills_only_grow = bills.all_changes(before.bills, (_, old_bill, new_bill) => {
      earlier = old_bill else return true
      new_bill is some(bill) and bill.extends(earlier)
    })

    tx.guard_rule("a bill's events are never changed or removed", bills_only_grow)
  }
}
