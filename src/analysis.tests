import random
import ./events { Event }
import ./model { Reply, World }
import ./model_reports { ExpectedPlan, ExpectedRow, ExpectedSummary, Terms }
import ./samples { episodes_after }

fn history_of(bundles: [List<Event>]) -> List<Event> { bundles.flat_map(bundle => copy bundle) }

test "the summary agrees with the model" (world: World) {
  var summary = Summary {}
  for episode in episodes_after(history_of(world.bundles())) { summary.add(episode) }

  expect json.decode_strict<ExpectedSummary>(json.encode(summary))
    == model_reports.summary(world.stories())
}

test "each episode begins and ends when the model says" (world: World) {
  found = episodes_after(history_of(world.bundles()))
  expect found.map(it => (it.failed_at, it.outcome.name, it.ended_at else Moment.epoch())).sorted()
    == world.stories()
      .map(it => (it.failed_at, it.outcome[..], it.ended_at else Moment.epoch()))
      .sorted()
}

test "the retry report agrees with the model, however it's grouped" (
  world: World,
  by: List<Dimension>,
) {
  var report = Report { by }
  for episode in episodes_after(history_of(world.bundles())) { report.add(episode) }

  expect json.decode_strict<List<ExpectedRow>>(json.encode(report.rows()))
    == model_reports.rows(world.stories(), by)
}

// A world has three bills, so a greater `min_retried` would never get a recommendation.
type Few = Int where 1 <= it <= 3

test "the stopping report agrees with the model" (
  world: World,
  replies: List<Reply>,
  subscriber_cents: SubscriberCents,
  min_retried: Few,
) {
  never_after: List<Reason> = replies.map(reply => reply.name)
  var study = Study { never_after: Set.of(never_after) }
  for episode in episodes_after(history_of(world.bundles())) { study.add(episode) }

  terms = Terms { never_after: replies.map(reply => reply.name), subscriber_cents, min_retried }
  expect json.decode_strict<ExpectedPlan>(json.encode(study.plan(subscriber_cents, min_retried)))
    == model_reports.plan(world.stories(), terms)
}

test "both reports agree with the model when prompted payments are credited" (world: World) {
  found = episodes_after(history_of(world.bundles()))
  for hours in model.prompting_hours {
    prompting = Prompting { prompted_hours: hours }
    var report = Report { by: Dimension.all }, study = Study { never_after: Set.of(["expired"]) }
    for episode in found {
      report.add(prompting.credit(episode))
      study.add(prompting.credit(episode))
    }

    stories = model.prompted(world.stories(), hours)
    expect json.decode_strict<List<ExpectedRow>>(json.encode(report.rows()))
      == model_reports.rows(stories, Dimension.all)

    terms = Terms { never_after: ["expired"], subscriber_cents: 500, min_retried: 1 }
    expect json.decode_strict<ExpectedPlan>(json.encode(study.plan(500, 1)))
      == model_reports.plan(stories, terms)
  }
}

test "episodes are the same if events are posted twice and in any order" (world: World, seed: u64) {
  var shuffled = world.bundles() + world.bundles(), rng = random.new(seed)
  rng.shuffle(edit shuffled)
  expect episodes_after(history_of(shuffled)) == episodes_after(history_of(world.bundles()))
}
