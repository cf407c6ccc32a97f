// How the schedules before and after a change compare. None of this file runs.
import ./calendar { Almanac, Week }
import ./rota { RoundId }
import ./rules
import ./run { Run }
import ./state { Closures }

// Once a round's cutoff has passed, no pause, trip, switch or changed day of a customer's adds a
// bouquet to it or takes one away. So the florist can buy flowers for that count. `State.rules`
// limits what a customer can change, and this shows that the limit is enough.
pub proof fn locked_rounds_keep_their_bouquets(
  before: Run,
  after: Run,
  closures: Closures,
  today: Almanac,
  was: [Week],
  now: [Week],
) {
  require rules.changes_only_open_weeks(before, after, today)
  require before.is_schedule(closures.weeks(before.rota), was)
  require after.is_schedule(closures.weeks(after.rota), now)
  claim every week: Week {
    every round: RoundId {
      if not today.of_round(round).is_before_cutoff(week) {
        is_counted(before, was, week, round) == is_counted(after, now, week, round)
      }
    }
  }

  first_open = today.calendar(before.rota).first_open_week()
  (was_closed, now_closed) = (closures.weeks(before.rota), closures.weeks(after.rota))
  prove every week: Week {
    before.rota.round_in(week) == after.rota.round_in(week)
      or (week >= first_open and today.of_round(after.rota.round_in(week)).is_before_cutoff(week))
  }

  prove every week: Week {
    week < first_open or today.of_round(before.rota.round_in(week)).is_before_cutoff(week)
  }

  schedules_begin_alike(before, after, was_closed, now_closed, first_open, was, now, was.size)
}

spec fn is_counted(run: Run, scheduled: [Week], week: Week, round: RoundId) -> Bool {
  run.rota.round_in(week) == round and (scheduled.has(week) or run.delivered.has(week))
}

// `State.rules` only lets weeks from the upcoming one on be closed or reopened. That never puts a
// bouquet on a day that has passed, or takes one from it.
pub proof fn closures_spare_past_weeks(
  run: Run,
  was_closed: Set<Week>,
  now_closed: Set<Week>,
  upcoming: Week,
  was: [Week],
  now: [Week],
) {
  require every week: Week {
    if week < upcoming { was_closed.has(week) == now_closed.has(week) }
  }

  require run.is_schedule(was_closed, was) and run.is_schedule(now_closed, now)
  claim every week: Week {
    if week < upcoming { was.has(week) == now.has(week) }
  }

  schedules_begin_alike(run, run, was_closed, now_closed, upcoming, was, now, was.size)
}

// Freeing or blocking weeks from `first` on makes no difference to those before it.
pub proof fn earlier_weeks_are_spared(before: Run, after: Run, closed: Set<Week>, first: Week) {
  require before.remaining() == after.remaining()
  require every week: Week {
    if week < first {
      before.can_take(closed, week) == after.can_take(closed, week)
    }
  }

  claim after.keeps_dates_before(first, before, closed)

  earlier_weeks_are_spared_across(before, after, closed, closed, first)
}

// The same across a switch, after which other weeks are closed.
pub proof fn earlier_weeks_are_spared_across(
  before: Run,
  after: Run,
  was_closed: Set<Week>,
  closed: Set<Week>,
  first: Week,
) {
  require before.remaining() == after.remaining()
  require every week: Week {
    if week < first {
      before.can_take(was_closed, week) == after.can_take(closed, week)
    }
  }

  claim after.keeps_dates_across(first, before, was_closed, closed)

  if before.schedule(was_closed) returns was {
    if after.schedule(closed) returns now {
      schedules_begin_alike(before, after, was_closed, closed, first, was, now, was.size)
    }
  }
}

// Blocking weeks that had no bouquet makes no difference to the schedule.
pub proof fn same_weeks_are_scheduled(
  before: Run,
  after: Run,
  was_closed: Set<Week>,
  closed: Set<Week>,
) {
  require before.remaining() == after.remaining()
  require every week: Week {
    if after.can_take(closed, week) { before.can_take(was_closed, week) }
  }

  require if before.schedule(was_closed) returns was {
    every week in was { after.can_take(closed, week) }
  }

  claim after.has_the_weeks_of(before, was_closed, closed)

  if before.schedule(was_closed) returns was {
    if after.schedule(closed) returns now {
      last = was.last() else return
      schedules_begin_alike(before, after, was_closed, closed, last, was, now, was.size)
    }
  }
}

// Bouquet by bouquet, the two schedules agree until both have reached the open weeks.
proof fn schedules_begin_alike(
  before: Run,
  after: Run,
  was_closed: Set<Week>,
  now_closed: Set<Week>,
  first_open: Week,
  was: [Week],
  now: [Week],
  count: Int,
) {
  require every week: Week {
    if week < first_open {
      before.can_take(was_closed, week) == after.can_take(now_closed, week)
    }
  }

  require before.remaining() == after.remaining() and 0 <= count <= was.size
  require before.is_schedule(was_closed, was) and after.is_schedule(now_closed, now)
  claim was.size == now.size
  claim every i in 0..count {
    was[i] == now[i] or (was[i] >= first_open and now[i] >= first_open)
  }

  if count == 0 { return }
  last = count - 1
  schedules_begin_alike(before, after, was_closed, now_closed, first_open, was, now, last)
  prove was.size == now.size
  prove if was[last] < first_open { after.can_take(now_closed, was[last]) }
  prove if now[last] < first_open { before.can_take(was_closed, now[last]) }
  prove if was[last] < first_open and was[last] < now[last] { now.has(was[last]) }
  prove if now[last] < first_open and now[last] < was[last] { was.has(now[last]) }
}

// If a change frees no week but `changed`, a bouquet only loses a week that's still free because
// the run is now too short to reach it.
pub proof fn dates_stay(
  before: Run,
  after: Run,
  closed: Set<Week>,
  was: [Week],
  now: [Week],
  changed: Week?,
) {
  require before.is_schedule(closed, was) and after.is_schedule(closed, now)
  require every week: Week {
    if week != changed and after.can_take(closed, week) { before.can_take(closed, week) }
  }

  claim every i in 0..was.size {
    if after.can_take(closed, was[i]) and not now.has(was[i]) {
      now.size <= i + gained_before(was[i], was, now, changed)
    }
  } by {
    stops_short(was, now, changed, i)
  }
}

pub proof fn refunds_shorten(before: Run, after: Run, closed: Set<Week>) {
  require after.bought <= before.bought
    and identical(before, Run { ..after, bought: before.bought })
  claim after.is_start_of(before, closed)

  if before.schedule(closed) returns was {
    if after.schedule(closed) returns now { dates_stay(after, before, closed, now, was, none) }
  }
}

// A refund that leaves as many bouquets as come before `first` takes none of those.
pub proof fn refunds_spare_earlier_weeks(before: Run, after: Run, closed: Set<Week>, first: Week) {
  require after.bought <= before.bought
    and identical(before, Run { ..after, bought: before.bought })
  require if before.schedule(closed) returns was {
    every i, week in was { week >= first or i < after.remaining() }
  }

  claim after.keeps_dates_before(first, before, closed)

  if before.schedule(closed) returns was {
    if after.schedule(closed) returns now { dates_stay(before, after, closed, was, now, none) }
  }
}

// How many more bouquets come before this week than did, because of the one that changed.
spec fn gained_before(week: Week, was: [Week], now: [Week], changed: Week?) -> Int {
  other = changed else return 0
  if other >= week or now.has(other) == was.has(other) { return 0 }
  if now.has(other) { 1 } else { -1 }
}

// If `now` ends before `was[at]`, it has only the weeks before that to draw on, and `changed`.
proof fn stops_short(was: [Week], now: [Week], changed: Week?, at: Int) {
  require 0 <= at < was.size and is_in_order(was) and is_in_order(now)
  require every week in now { week < was[at] and (was.has(week) or week == changed) }
  claim now.size <= at + gained_before(was[at], was, now, changed)

  prove every week in now {
    if was.has(week) { was[..at].has(week) }
  }

  no_more_than(now, was[..at])
  other = changed else return
  no_more_than(now, was[..at] + [other])
  if other < was[at] and was.has(other) and not now.has(other) {
    pigeonhole(now + [other], week => week, was[..at])
  }
}

pub proof fn no_more_than(weeks: [Week], among: [Week]) {
  require is_in_order(weeks)
  claim if every week in weeks { among.has(week) } { weeks.size <= among.size }

  if every week in weeks { among.has(week) } { pigeonhole(weeks, week => week, among) }
}

pub spec fn is_in_order(weeks: [Week]) -> Bool {
  every j in 0..weeks.size {
    every i in 0..j { weeks[i] < weeks[j] }
  }
}
