import random
import ./amounts { Amounts }
import ./events { Event }
import ./model { World }
import ./retries { Group }
import ./samples { episodes_after }

fn history_of(bundles: [List<Event>]) -> List<Event> { bundles.flat_map(bundle => copy bundle) }

test "the summary agrees with the model" (world: World) {
  var summary = Summary {}
  for episode in episodes_after(history_of(world.bundles())) { summary.add(episode) }

  model.Expected { failed, by_retry, by_customer, lost, open, .. } = world.expected()
  expect summary.total.cents == Amounts(by_retry + by_customer, lost, open)
  expect summary.total.cents.failed == failed
  expect summary.total.recovered_by_retry_cents == by_retry
  expect summary.total.recovered_by_customer_cents == by_customer
  expect summary.by_reason.values().sum(totals => totals.cents.failed) == failed
}

test "the retry report agrees with the model, however it's grouped" (
  world: World,
  by: List<Dimension>,
) {
  var report = Report { by }
  for episode in episodes_after(history_of(world.bundles())) { report.add(episode) }

  expected = world.expected().retries
  rows = report.rows()
  expect rows.sum(row => row.tally.value.retries) == expected.size
  for row in rows {
    Group { reason, attempt, delay_days, day_of_month } = row.group
    members = expected.filter(retry => {
      (not by.has(:reason) or reason == retry.reason)
        and (not by.has(:attempt) or attempt == retry.attempt)
        and (not by.has(:delay) or delay_days == retry.delay_days)
        and (not by.has(:day_of_month) or day_of_month == retry.day_of_month)
    })

    tally = row.tally.value
    expect tally.retries == members.size
      and tally.succeeded == members.count(retry => retry.cents > 0)
    expect tally.recovered_cents == members.sum(retry => retry.cents)
    expect row.net_cents == members.sum(retry => retry.cents - retry.fees)
  }
}

test "episodes are the same if events are posted twice and in any order" (world: World, seed: u64) {
  var shuffled = world.bundles() + world.bundles(), rng = random.new(seed)
  rng.shuffle(edit shuffled)
  expect episodes_after(history_of(shuffled)) == episodes_after(history_of(world.bundles()))
}
