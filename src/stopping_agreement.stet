// A proof that, with no `never_after`, the options are sums of the retry report's rows. The server
// runs none of this.
part of stopping

import ./retries { Group, Report, Tally }

// Whether the option before this row's attempt drops what the next option does, and this row too.
spec fn Study.steps_by(self, group: Group, tally: Tally, figure: Figure) -> Bool {
  reason = group.reason else return true
  attempt = group.attempt else return true
  if attempt < 2 or group.delay_days is not none or group.day_of_month is not none { return true }

  history = @history(reason)
  history.dropped(attempt - 1, figure)
    == history.dropped(attempt, figure) + tally.takings.figure(figure)
}

// The last option drops nothing, and each of the others drops one row more than the next. So each
// drops the sum of the rows above it.
spec fn Study.agrees_with(self, report: Report) -> Bool {
  @never_after.is_empty()
    and report.by == [:reason, :attempt]
    and every reason: Reason { @history(reason).ruled_out == Takings {} }
    and every group: Group, figure: Figure { @steps_by(group, report.tally(group), figure) }
}

pub proof fn reports_agree_at_first() {
  claim Study { never_after: Set() }.agrees_with(Report { by: [:reason, :attempt] })
}

pub fn reports_go_on_agreeing(edit study: Study, edit report: Report, episode: Episode) {
  proved require study.agrees_with(report)
  claim study.agrees_with(report)

  study.add(episode)
  report.add(episode)

  prove every group: Group, figure: Figure {
    study.steps_by(group, report.tally(group), figure)
  } by {
    if group.reason is some(reason)
        and group.attempt is some(attempt)
        and attempt >= 2
        and group.delay_days is none
        and group.day_of_month is none {
      row_gains(report, old report, episode, group, attempt, figure)
      options_are_a_row_apart(episode.attempts, study.never_after, attempt, figure)
    }
  }
}

spec fn is_retry_at(step: Step, attempt: Int) -> Bool {
  step.role is :retry and step.slot is some(slot) and slot.number == attempt
}

// What an episode's attempts add to the row for one attempt number.
spec fn added_to_row(steps: [Step], attempt: Int, figure: Figure) -> Int {
  steps.filter(step => is_retry_at(step, attempt)).sum(step => figure_of(step, figure))
}

proof fn options_are_a_row_apart(
  steps: [Step],
  never_after: Set<Reason>,
  attempt: Int,
  figure: Figure,
) {
  require never_after.is_empty()

  claim dropped_from(steps, attempt - 1, never_after, figure)
    == dropped_from(steps, attempt, never_after, figure) + added_to_row(steps, attempt, figure)

  if not steps.is_empty() {
    options_are_a_row_apart(steps[..steps.size - 1], never_after, attempt, figure)
  }
}

proof fn row_gains(
  report: Report,
  earlier: Report,
  episode: Episode,
  group: Group,
  attempt: Int,
  figure: Figure,
) {
  require earlier.by == [:reason, :attempt]
  require group.attempt is some(number)
    and number == attempt
    and group.delay_days is none
    and group.day_of_month is none
  require report.has_gained(earlier, group, episode.reason, episode.attempts)

  claim report.tally(group).takings.figure(figure) - earlier.tally(group).takings.figure(figure)
    == if group.reason == episode.reason {
      added_to_row(episode.attempts, attempt, figure)
    } else {
      0
    }

  prove earlier.by.has(:reason)
    and earlier.by.has(:attempt)
    and not earlier.by.has(:delay)
    and not earlier.by.has(:day_of_month)
}
