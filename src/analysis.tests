import random
import ./events { Event }
import ./model { World }
import ./model_reports { ExpectedRow, ExpectedSummary }
import ./samples { episodes_after }

fn history_of(bundles: [List<Event>]) -> List<Event> { bundles.flat_map(bundle => copy bundle) }

test "the summary agrees with the model" (world: World) {
  var summary = Summary {}
  for episode in episodes_after(history_of(world.bundles())) { summary.add(episode) }

  expect json.decode_strict<ExpectedSummary>(json.encode(summary))
    == model_reports.summary(world.stories())
}

test "the retry report agrees with the model, however it's grouped" (
  world: World,
  by: List<Dimension>,
) {
  var report = Report { by }
  for episode in episodes_after(history_of(world.bundles())) { report.add(episode) }

  expect json.decode_strict<List<ExpectedRow>>(json.encode(report.rows()))
    == model_reports.rows(world.stories(), by)
}

test "episodes are the same if events are posted twice and in any order" (world: World, seed: u64) {
  var shuffled = world.bundles() + world.bundles(), rng = random.new(seed)
  rng.shuffle(edit shuffled)
  expect episodes_after(history_of(shuffled)) == episodes_after(history_of(world.bundles()))
}
