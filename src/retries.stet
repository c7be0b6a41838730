// What the schedule's retries brought in and cost, in groups that the analyst chooses.
import json { Json }
import time
import server/http
import ./bills { Reason }
import ./episodes { Episode, Slot, Step }
import ./takings { Figure, Takings, figure_of }

pub type Dimension = reason | attempt | delay | day_of_month

// What an analyst asks to group the retries by.
pub data Grouping is http.Query { by: List<Dimension> = [] }

pub fn Grouping.dimensions(self) -> List<Dimension> {
  if @by.is_empty() {
    [:reason, :attempt]
  } else {
    Dimension.all.filter(dimension => @by.has(dimension))
  }
}

// A field is none if the report isn't split by it.
pub data Group is Json { reason: Reason?, attempt: Int?, delay_days: Int?, day_of_month: Int? }

pub fn Group.of(by: [Dimension], reason: Reason, slot: Slot, at: Moment) -> Group {
  // The claims on `Report.add` take their groups from here.
  claim result.reason == if by.has(:reason) { some(reason) } else { none }
  claim result.attempt == if by.has(:attempt) { some(slot.number) } else { none }
  claim result.delay_days == if by.has(:delay) { some(slot.delay_days) } else { none }
  claim result.day_of_month
    == if by.has(:day_of_month) { some(Int(time.date(at).day)) } else { none }

  Group {
    reason: if by.has(:reason) { reason } else { none },
    attempt: if by.has(:attempt) { slot.number } else { none },
    delay_days: if by.has(:delay) { slot.delay_days } else { none },
    day_of_month: if by.has(:day_of_month) { time.date(at).day } else { none },
  }
}

pub data Tally {
  takings: Takings = Takings {},
  reversed_cents: Int = 0,

  // These can never be the schedule's successes. Counting them as its failures would make it look
  // worse than it is, so they're in none of the other figures.
  after_card_update: Int = 0,
}

fn Tally.add(edit self, step: Step) {
  match step.role {
    :retry => {
      @takings.add(Takings.of(step))
      @reversed_cents += step.reversed_cents
    }
    :after_card_update => @after_card_update += 1
    :first_refusal | :by_customer => {}
  }
}

pub type Rate = Decimal(4)

fn success_rate(takings: Takings) -> Rate? {
  claim is_rate_of(result, takings)

  if takings.retries == 0 { return none }
  Rate.from_ratio(takings.succeeded, takings.retries, :half_even) else panic("a rate is at most 1")
}

// A group's tally, as the reply lays it out.
pub data Row {
  group: Group,
  success_rate: Rate?,
  net_cents: Int,
  retries: Int,
  succeeded: Int,
  recovered_cents: Int,
  reversed_cents: Int,
  fees_cents: Int,
  after_card_update: Int,
}

pub Row is Json { writes_null = true }

fn Row.of(take group: Group, tally: Tally) -> Row {
  Takings { retries, succeeded, recovered_cents, fees_cents } = tally.takings
  Row {
    group,
    success_rate: success_rate(tally.takings),
    net_cents: recovered_cents - fees_cents,
    retries,
    succeeded,
    recovered_cents,
    reversed_cents: tally.reversed_cents,
    fees_cents,
    after_card_update: tally.after_card_update,
  }
}

pub data Report { by: List<Dimension>, groups: Map<Group, Tally> = Map() }

pub spec fn Report.tally(self, group: Group) -> Tally { @groups.get(group) else Tally {} }

pub spec fn Report.has_gained(
  self,
  earlier: Report,
  group: Group,
  reason: Reason,
  steps: [Step],
) -> Bool {
  gained = steps.filter(step => {
    step.role is :retry
      and step.slot is some(slot)
      and Group.of(earlier.by, reason, slot, step.at) == group
  })

  set_apart = steps.count(step => {
    step.role is :after_card_update
      and step.slot is some(slot)
      and Group.of(earlier.by, reason, slot, step.at) == group
  })

  (was, now) = (earlier.tally(group), @tally(group))
  every figure: Figure {
    now.takings.figure(figure)
      == was.takings.figure(figure) + gained.sum(it => figure_of(it, figure))
  }
    and now.reversed_cents == was.reversed_cents + gained.sum(step => step.reversed_cents)
    and now.after_card_update == was.after_card_update + set_apart
}

pub fn Report.add(edit self, episode: Episode) {
  // A group gains just the episode's retries that belong to it, with their money and their fees.
  claim every group: Group {
    @has_gained(old self, group, episode.reason, episode.attempts)
  }

  // An episode that never reached an attempt leaves that attempt's figures alone.
  claim every group: Group {
    if group.attempt is some(number) and episode.attempts.all(step => step.slot?.number != number) {
      @tally(group) == (old self).tally(group)
    }
  }

  for done, step in episode.attempts {
    invariant every group: Group {
      @has_gained(old self, group, episode.reason, episode.attempts[..done])
    }

    slot = step.slot else continue
    @groups.get_or_insert(Group.of(@by, episode.reason, slot, step.at), Tally {}).add(step)
  }
}

// Whether the rate is the successes over the retries, to the nearest ten-thousandth.
spec fn is_rate_of(rate: Rate?, takings: Takings) -> Bool {
  units = rate?.units else return takings.retries == 0
  miss = 2 * (units * takings.retries - 10_000 * takings.succeeded)
  takings.retries != 0 and (takings.retries < 0 or -takings.retries <= miss <= takings.retries)
}

spec fn Row.shows(self, tally: Tally) -> Bool {
  takings = tally.takings
  (@retries, @succeeded) == (takings.retries, takings.succeeded)
    and (@recovered_cents, @fees_cents) == (takings.recovered_cents, takings.fees_cents)
    and (@reversed_cents, @after_card_update) == (tally.reversed_cents, tally.after_card_update)
    and is_rate_of(@success_rate, takings)
    and @net_cents == @recovered_cents - @fees_cents
}

pub fn Report.rows(self) -> List<Row> {
  // Each group has one row, with its own figures.
  claim result.size == @groups.size and result.all_distinct(row => row.group)
  claim every row in result { @groups.get(row.group) is some(tally) and row.shows(tally) }

  var rows = @groups.map((group, tally) => Row.of(group, tally))
  rows.sort_by(row => {
    Group { reason, attempt, delay_days, day_of_month } = row.group
    (reason else "", attempt else 0, delay_days else 0, day_of_month else 0)
  })

  rows
}

// Returns the rows whose fees are more than they recovered, with the greatest loss first.
pub fn unprofitable(rows: [Row]) -> List<Row> {
  claim is_permutation(result, rows.filter(row => row.net_cents < 0))
  claim every i in 1..result.size { result[i - 1].net_cents <= result[i].net_cents }

  rows.filter(row => row.net_cents < 0).sorted_by(row => row.net_cents)
}
