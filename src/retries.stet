// What the schedule's retries brought in and cost, in groups that the analyst chooses.
import format { Flat }
import json { Json }
import time
import ./bills { Reason }
import ./episodes { Episode, Slot, Step }

pub type Dimension = reason | attempt | delay | day_of_month

// A field is none if the report isn't split by it.
pub data Group is Json { reason: Reason?, attempt: Int?, delay_days: Int?, day_of_month: Int? }

pub fn Group.of(by: [Dimension], reason: Reason, slot: Slot, at: Moment) -> Group {
  // The claims on `Report.add` take their groups from here.
  claim result.reason == if by.has(:reason) { some(reason) } else { none }
  claim result.attempt == if by.has(:attempt) { some(slot.number) } else { none }
  claim result.delay_days == if by.has(:delay) { some(slot.delay_days) } else { none }
  claim result.day_of_month
    == if by.has(:day_of_month) { some(Int(time.date(at).day)) } else { none }

  Group {
    reason: if by.has(:reason) { reason } else { none },
    attempt: if by.has(:attempt) { slot.number } else { none },
    delay_days: if by.has(:delay) { slot.delay_days } else { none },
    day_of_month: if by.has(:day_of_month) { time.date(at).day } else { none },
  }
}

pub data Tally {
  retries: Int = 0,
  succeeded: Int = 0,
  recovered_cents: Int = 0,
  reversed_cents: Int = 0,
  fees_cents: Int = 0,

  // These can never be the schedule's successes. Counting them as its failures would make it look
  // worse than it is, so they're in none of the other figures.
  after_card_update: Int = 0,
}

fn Tally.add(edit self, step: Step) {
  match step.role {
    :retry => {
      @retries += 1
      if step.recovered_cents > 0 { @succeeded += 1 }
      @recovered_cents += step.recovered_cents
      @reversed_cents += step.reversed_cents
      @fees_cents += step.fees_cents
    }
    :after_card_update => @after_card_update += 1
    :first_refusal | :by_customer => {}
  }
}

pub type Rate = Decimal(4)

fn Tally.success_rate(self) -> Rate? {
  claim is_rate_of(result, self)

  if @retries == 0 { return none }
  Rate.from_ratio(@succeeded, @retries, :half_even) else panic("a rate is at most 1")
}

pub data Row { group: Group, success_rate: Rate?, net_cents: Int, tally: Flat<Tally> }
pub Row is Json { writes_null = true }

pub data Report { by: List<Dimension>, groups: Map<Group, Tally> = Map() }

pub spec fn Report.tally(self, group: Group) -> Tally { @groups.get(group) else Tally {} }

pub spec fn Report.has_gained(
  self,
  earlier: Report,
  group: Group,
  reason: Reason,
  steps: [Step],
) -> Bool {
  gained = steps.filter(step => {
    step.role is :retry
      and step.slot is some(slot)
      and Group.of(earlier.by, reason, slot, step.at) == group
  })

  set_apart = steps.count(step => {
    step.role is :after_card_update
      and step.slot is some(slot)
      and Group.of(earlier.by, reason, slot, step.at) == group
  })

  (was, now) = (earlier.tally(group), @tally(group))
  now.retries == was.retries + gained.size
    and now.succeeded == was.succeeded + gained.count(step => step.recovered_cents > 0)
    and now.recovered_cents == was.recovered_cents + gained.sum(step => step.recovered_cents)
    and now.reversed_cents == was.reversed_cents + gained.sum(step => step.reversed_cents)
    and now.fees_cents == was.fees_cents + gained.sum(step => step.fees_cents)
    and now.after_card_update == was.after_card_update + set_apart
}

pub fn Report.add(edit self, episode: Episode) {
  // A group gains just the episode's retries that belong to it, with their money and their fees.
  claim every group: Group {
    @has_gained(old self, group, episode.reason, episode.attempts)
  }

  // An episode that never reached an attempt leaves that attempt's figures alone.
  claim every group: Group {
    if group.attempt is some(number) and episode.attempts.all(step => step.slot?.number != number) {
      @tally(group) == (old self).tally(group)
    }
  }

  for done, step in episode.attempts {
    invariant every group: Group {
      @has_gained(old self, group, episode.reason, episode.attempts[..done])
    }

    slot = step.slot else continue
    @groups.get_or_insert(Group.of(@by, episode.reason, slot, step.at), Tally {}).add(step)
  }
}

// Whether the rate is the successes over the retries, to the nearest ten-thousandth.
spec fn is_rate_of(rate: Rate?, tally: Tally) -> Bool {
  units = rate?.units else return tally.retries == 0
  miss = 2 * (units * tally.retries - 10_000 * tally.succeeded)
  tally.retries != 0 and (tally.retries < 0 or -tally.retries <= miss <= tally.retries)
}

pub fn Report.rows(self) -> List<Row> {
  // Each group has one row, with its own figures.
  claim result.size == @groups.size and result.all_distinct(row => row.group)
  claim every row in result { @groups.get(row.group) == row.tally.value }
  claim every row in result {
    tally = row.tally.value
    is_rate_of(row.success_rate, tally)
      and row.net_cents == tally.recovered_cents - tally.fees_cents
  }

  var rows = @groups.map((group, tally) => Row {
    group,
    success_rate: tally.success_rate(),
    net_cents: tally.recovered_cents - tally.fees_cents,
    tally: Flat(tally),
  })

  rows.sort_by(row => {
    Group { reason, attempt, delay_days, day_of_month } = row.group
    (reason else "", attempt else 0, delay_days else 0, day_of_month else 0)
  })

  rows
}

// Returns the rows whose fees are more than they recovered, with the greatest loss first.
pub fn unprofitable(rows: [Row]) -> List<Row> {
  claim is_permutation(result, rows.filter(row => row.net_cents < 0))
  claim every i in 1..result.size { result[i - 1].net_cents <= result[i].net_cents }

  rows.filter(row => row.net_cents < 0).sorted_by(row => row.net_cents)
}
