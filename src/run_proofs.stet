// How the schedules before and after a change compare. None of this file runs.
import ./calendar { Almanac, Week }
import ./rota { RoundId }
import ./rules
import ./run { Run }
import ./state { Closures }

// Once a round's cutoff has passed, no pause, trip, switch or changed day of a customer's adds a
// bouquet to it or takes one away. So the florist can buy flowers for that count. `State.rules`
// limits what a customer can change, and this shows that the limit is enough.
pub proof fn locked_rounds_keep_their_bouquets(
  old_run: Run,
  run: Run,
  closures: Closures,
  almanac: Almanac,
  old_schedule: [Week],
  schedule: [Week],
) {
  require rules.changes_only_open_weeks(old_run, run, almanac)
  require old_run.is_schedule(closures.weeks(old_run.rota), old_schedule)
  require run.is_schedule(closures.weeks(run.rota), schedule)
  claim every week: Week {
    every round: RoundId {
      if not almanac.of_round(round).is_before_cutoff(week) {
        is_counted(old_run, old_schedule, week, round) == is_counted(run, schedule, week, round)
      }
    }
  }

  first_open = almanac.calendar(old_run.rota).first_open_week()
  (old_closed, closed) = (closures.weeks(old_run.rota), closures.weeks(run.rota))
  prove every week: Week {
    old_run.rota.round_in(week) == run.rota.round_in(week)
      or (week >= first_open and almanac.of_round(run.rota.round_in(week)).is_before_cutoff(week))
  }

  prove every week: Week {
    week < first_open or almanac.of_round(old_run.rota.round_in(week)).is_before_cutoff(week)
  }

  schedules_begin_alike(
    old_run, run, old_closed, closed, first_open, old_schedule, schedule, old_schedule.size,
  )
}

spec fn is_counted(run: Run, schedule: [Week], week: Week, round: RoundId) -> Bool {
  run.rota.round_in(week) == round and (schedule.has(week) or run.delivered.has(week))
}

// `State.rules` only lets weeks from the upcoming one on be closed or reopened. That never puts a
// bouquet on a day that has passed, or takes one from it.
pub proof fn closures_spare_past_weeks(
  run: Run,
  old_closed: Set<Week>,
  closed: Set<Week>,
  upcoming: Week,
  old_schedule: [Week],
  schedule: [Week],
) {
  require every week: Week {
    if week < upcoming { old_closed.has(week) == closed.has(week) }
  }

  require run.is_schedule(old_closed, old_schedule) and run.is_schedule(closed, schedule)
  claim every week: Week {
    if week < upcoming { old_schedule.has(week) == schedule.has(week) }
  }

  schedules_begin_alike(
    run, run, old_closed, closed, upcoming, old_schedule, schedule, old_schedule.size,
  )
}

// Freeing or blocking weeks from `first` on makes no difference to those before it.
pub proof fn earlier_weeks_are_spared(old_run: Run, run: Run, closed: Set<Week>, first: Week) {
  require old_run.remaining() == run.remaining()
  require every week: Week {
    if week < first { old_run.can_take(closed, week) == run.can_take(closed, week) }
  }

  claim run.keeps_dates_before(first, old_run, closed)

  earlier_weeks_are_spared_across(old_run, run, closed, closed, first)
}

// The same across a switch, after which other weeks are closed.
pub proof fn earlier_weeks_are_spared_across(
  old_run: Run,
  run: Run,
  old_closed: Set<Week>,
  closed: Set<Week>,
  first: Week,
) {
  require old_run.remaining() == run.remaining()
  require every week: Week {
    if week < first {
      old_run.can_take(old_closed, week) == run.can_take(closed, week)
    }
  }

  claim run.keeps_dates_across(first, old_run, old_closed, closed)

  if old_run.schedule(old_closed) returns old_schedule {
    if run.schedule(closed) returns schedule {
      schedules_begin_alike(
        old_run, run, old_closed, closed, first, old_schedule, schedule, old_schedule.size,
      )
    }
  }
}

// Blocking weeks that had no bouquet makes no difference to the schedule.
pub proof fn same_weeks_are_scheduled(
  old_run: Run,
  run: Run,
  old_closed: Set<Week>,
  closed: Set<Week>,
) {
  require old_run.remaining() == run.remaining()
  require every week: Week {
    if run.can_take(closed, week) { old_run.can_take(old_closed, week) }
  }

  require if old_run.schedule(old_closed) returns old_schedule {
    every week in old_schedule { run.can_take(closed, week) }
  }

  claim run.has_the_weeks_of(old_run, old_closed, closed)

  if old_run.schedule(old_closed) returns old_schedule {
    if run.schedule(closed) returns schedule {
      last = old_schedule.last() else return
      schedules_begin_alike(
        old_run, run, old_closed, closed, last, old_schedule, schedule, old_schedule.size,
      )
    }
  }
}

// Bouquet by bouquet, the two schedules agree until both have reached the open weeks.
proof fn schedules_begin_alike(
  old_run: Run,
  run: Run,
  old_closed: Set<Week>,
  closed: Set<Week>,
  first_open: Week,
  old_schedule: [Week],
  schedule: [Week],
  count: Int,
) {
  require every week: Week {
    if week < first_open {
      old_run.can_take(old_closed, week) == run.can_take(closed, week)
    }
  }

  require old_run.remaining() == run.remaining() and 0 <= count <= old_schedule.size
  require old_run.is_schedule(old_closed, old_schedule) and run.is_schedule(closed, schedule)
  claim old_schedule.size == schedule.size
  claim every i in 0..count {
    old_schedule[i] == schedule[i] or (old_schedule[i] >= first_open and schedule[i] >= first_open)
  }

  if count == 0 { return }
  last = count - 1
  schedules_begin_alike(old_run, run, old_closed, closed, first_open, old_schedule, schedule, last)
  prove old_schedule.size == schedule.size
  prove if old_schedule[last] < first_open { run.can_take(closed, old_schedule[last]) }
  prove if schedule[last] < first_open { old_run.can_take(old_closed, schedule[last]) }
  prove if old_schedule[last] < first_open and old_schedule[last] < schedule[last] {
    schedule.has(old_schedule[last])
  }

  prove if schedule[last] < first_open and schedule[last] < old_schedule[last] {
    old_schedule.has(schedule[last])
  }
}

// If a change frees no week but `changed`, a bouquet only loses a week that's still free because
// the run is now too short to reach it.
pub proof fn dates_stay(
  old_run: Run,
  run: Run,
  closed: Set<Week>,
  old_schedule: [Week],
  schedule: [Week],
  changed: Week?,
) {
  require old_run.is_schedule(closed, old_schedule) and run.is_schedule(closed, schedule)
  require every week: Week {
    if week != changed and run.can_take(closed, week) { old_run.can_take(closed, week) }
  }

  claim every i in 0..old_schedule.size {
    if run.can_take(closed, old_schedule[i]) and not schedule.has(old_schedule[i]) {
      schedule.size <= i + gained_before(old_schedule[i], old_schedule, schedule, changed)
    }
  } by {
    stops_short(old_schedule, schedule, changed, i)
  }
}

pub proof fn refunds_shorten(old_run: Run, run: Run, closed: Set<Week>) {
  require run.bought <= old_run.bought and identical(old_run, Run { ..run, bought: old_run.bought })
  claim run.is_start_of(old_run, closed)

  if old_run.schedule(closed) returns old_schedule {
    if run.schedule(closed) returns schedule {
      dates_stay(run, old_run, closed, schedule, old_schedule, none)
    }
  }
}

// A refund that leaves as many bouquets as come before `first` takes none of those.
pub proof fn refunds_spare_earlier_weeks(old_run: Run, run: Run, closed: Set<Week>, first: Week) {
  require run.bought <= old_run.bought and identical(old_run, Run { ..run, bought: old_run.bought })
  require if old_run.schedule(closed) returns old_schedule {
    every i, week in old_schedule { week >= first or i < run.remaining() }
  }

  claim run.keeps_dates_before(first, old_run, closed)

  if old_run.schedule(closed) returns old_schedule {
    if run.schedule(closed) returns schedule {
      dates_stay(old_run, run, closed, old_schedule, schedule, none)
    }
  }
}

// How many more bouquets come before this week than did, because of the one that changed.
spec fn gained_before(week: Week, old_schedule: [Week], schedule: [Week], changed: Week?) -> Int {
  other = changed else return 0
  if other >= week or schedule.has(other) == old_schedule.has(other) { return 0 }
  if schedule.has(other) { 1 } else { -1 }
}

// If `schedule` ends before `old_schedule[at]`, it has only the weeks before that to draw on, and
// `changed`.
proof fn stops_short(old_schedule: [Week], schedule: [Week], changed: Week?, at: Int) {
  require 0 <= at < old_schedule.size and is_in_order(old_schedule) and is_in_order(schedule)
  require every week in schedule {
    week < old_schedule[at] and (old_schedule.has(week) or week == changed)
  }

  claim schedule.size <= at + gained_before(old_schedule[at], old_schedule, schedule, changed)

  prove every week in schedule {
    if old_schedule.has(week) { old_schedule[..at].has(week) }
  }

  no_more_than(schedule, old_schedule[..at])
  other = changed else return
  no_more_than(schedule, old_schedule[..at] + [other])
  if other < old_schedule[at] and old_schedule.has(other) and not schedule.has(other) {
    pigeonhole(schedule + [other], week => week, old_schedule[..at])
  }
}

pub proof fn no_more_than(weeks: [Week], among: [Week]) {
  require is_in_order(weeks)
  claim if every week in weeks { among.has(week) } { weeks.size <= among.size }

  if every week in weeks { among.has(week) } { pigeonhole(weeks, week => week, among) }
}

pub spec fn is_in_order(weeks: [Week]) -> Bool {
  every j in 0..weeks.size {
    every i in 0..j { weeks[i] < weeks[j] }
  }
}
