// The tests that `State.rules` applies to the closures and the subscriptions.
import server/private_rows { Private }
import ./access { saved_run }
import ./calendar { Almanac, Week }
import ./rota { Rota, RoundId, every_round }
import ./run { Run }
import ./state { ClosedRounds, Closures, Shop, State, Subscription }
import ./trips { Trips }

pub fn spares_past_rounds(
  week: Week,
  was: ClosedRounds?,
  now: ClosedRounds?,
  today: Almanac,
) -> Bool {
  every_round.all(round => {
    today.is_ahead(week, round) or was?.reasons.get(round) == now?.reasons.get(round)
  })
}

// A row is none before it's added, and after it's removed.
type Row = Private<Subscription>?

fn inside(row: Row) -> Subscription? {
  stored = try row
  stored.read(private_rows.read_as(stored.owner))
}

pub fn keeps_earlier_rounds(old_row: Row, new_row: Row, today: Almanac) -> Bool {
  rota = inside(new_row)?.run.rota else return true
  is_known = rota.round < today.timetables.size
  was = inside(old_row)?.run
    else return is_known and rota.former.is_empty() and rota.changed.size == 0
  changes_days_in_time(was, rota, today) or (is_known and is_switched_in_time(was, rota, today))
}

// The rota is the run's own, apart from the days of any weeks that aren't past or marked.
pub fn changes_days_in_time(run: Run, rota: Rota, today: Almanac) -> Bool {
  changes_only_days(run.rota, rota, week => {
    rota.round_in(week) < today.timetables.size
      and week >= today.calendar(run.rota).upcoming_week()
      and week >= today.calendar(rota).upcoming_week()
      and not run.is_marked(week)
  })
}

// The rotas have the same usual rounds, and only disagree about the day of a week that
// `may_change`.
fn changes_only_days(was: Rota, now: Rota, may_change: fn(Week) -> Bool) -> Bool {
  now.usual() == was.usual()
    and now.changed.all((week, round) => was.changed.get(week) == round or may_change(week))
    and was.changed.all((week, _) => now.changed.has(week) or may_change(week))
}

// The rota is the run's own, apart from a switch that comes after every week that's past or marked.
pub fn is_switched_in_time(run: Run, rota: Rota, today: Almanac) -> Bool {
  from = rota.since()
  rota == run.rota.switched(rota.round, from)
    and from >= today.calendar(run.rota).upcoming_week()
    and from >= today.of_round(rota.round).upcoming_week()
    and run.delivered.all((week, _) => week < from)
    and run.missed.all(week => week < from)
}

pub fn is_open_to_customer(old_row: Row, new_row: Row, shop: Shop, today: Almanac) -> Bool {
  was = inside(old_row) else return false
  now = inside(new_row) else return false
  now.customer == was.customer
    and now.payments == was.payments
    and joins_only_offered_rounds(was.run.rota, now.run.rota, shop)
    and changes_only_open_weeks(was.run, now.run, today)
}

// Going back to a week's usual round doesn't count as joining it.
pub fn joins_only_offered_rounds(was: Rota, now: Rota, shop: Shop) -> Bool {
  (now.usual() == was.usual() or is_offered(now.round, shop))
    and now.changed.all((week, round) => was.changed.get(week) == round or is_offered(round, shop))
}

fn is_offered(round: RoundId, shop: Shop) -> Bool { shop.rounds.get(round)?.is_offered == true }

// The runs differ only in their trips, and in the pauses and the round of weeks that are open.
pub fn changes_only_open_weeks(was: Run, now: Run, today: Almanac) -> Bool {
  first_open = today.calendar(was.rota).first_open_week()
  (round, from) = (now.rota.round, now.rota.since())
  was.differs_only_in_pauses(Run { ..now, rota: was.rota }, first_open)
    and (changes_only_days(was.rota, now.rota, week => {
      week >= max(first_open, today.of_round(now.rota.round_in(week)).first_open_week())
    })
      or (now.rota == was.rota.switched(round, from)
        and from >= max(first_open, today.of_round(round).first_open_week())))
}

pub fn adds_trips_within_limit(old_row: Row, new_row: Row, today: Almanac) -> Bool {
  trips = inside(new_row)?.run.trips else return true
  had = inside(old_row)?.run.trips else return trips.entered.size == 0
  are_within_limit(had, trips, today.day)
}

// A florist's changes read every subscription, so none may be grown without end. One that an
// earlier release let have more trips can keep them.
pub fn are_within_limit(had: Trips, trips: Trips, day: Int) -> Bool {
  trips.entered.all((trip, _) => had.entered.has(trip))
    or (trips.entered.keys().count(trip => trip.through.day_number() >= day) <= 20
      and trips.entered.all((trip, _) => trip.through.day_number() >= day - 7))
}

pub fn marks_only_what_was_due(
  old_row: Row,
  new_row: Row,
  closures: Closures,
  this_week: Week,
) -> Bool {
  now = inside(new_row) else return true
  was = inside(old_row) else return now.run.delivered.size == 0 and now.run.missed.size == 0
  had = was.run.schedule(closures.weeks(was.run.rota))
  now.run.delivered.all((week, _) => was.run.delivered.has(week) or is_due(week, had, this_week))
    and now.run.missed.all(week => was.run.missed.has(week) or is_due(week, had, this_week))
}

fn is_due(week: Week, scheduled: [Week], this_week: Week) -> Bool {
  week <= this_week and scheduled.has(week)
}

// A week that's set aside is the only kind that a run skips without anyone asking it to.
pub fn sets_aside_only_empty_weeks(
  old_row: Row,
  new_row: Row,
  closures: Closures,
  today: Almanac,
) -> Bool {
  now = inside(new_row) else return true
  was = inside(old_row) else return now.run.set_aside.size == 0
  had = was.run.schedule(closures.weeks(was.run.rota))
  first_open = today.calendar(was.run.rota).first_open_week()
  now.run.set_aside.all(
    week => was.run.set_aside.has(week) or (week < first_open and not had.has(week))
  )
}

// A bouquet whose mark is taken back isn't new to its week, so it may return there.
pub fn adds_no_past_date(old_row: Row, new_row: Row, closures: Closures, today: Almanac) -> Bool {
  now = inside(new_row) else return true
  upcoming = today.calendar(now.run.rota).upcoming_week()
  was = inside(old_row) else return now.run.first_week >= upcoming
  had = was.run.schedule(closures.weeks(was.run.rota))
  now.run.schedule(closures.weeks(now.run.rota)).all(week => {
    week >= upcoming or had.has(week) or was.run.delivered.has(week) or was.run.missed.has(week)
  })
}

// Any change that leaves fewer bouquets bought counts as a refund.
pub fn refunds_only_whats_to_come(
  old_row: Row,
  new_row: Row,
  closures: Closures,
  today: Almanac,
) -> Bool {
  was = inside(old_row)?.run else return true
  now = inside(new_row)?.run else return true
  if now.bought >= was.bought { return true }
  (upcoming, has) =
    (today.calendar(was.rota).upcoming_week(), now.schedule(closures.weeks(now.rota)))
  now.delivered == was.delivered
    and now.missed == was.missed
    and was.schedule(closures.weeks(was.rota)).all(week => week >= upcoming or has.has(week))
}

// Returns whether the same bouquets are in the past by both almanacs.
pub fn has_the_same_past(db: State, closures: Closures, was: Almanac, today: Almanac) -> Bool {
  claim result == every id: Text { keeps_its_past(saved_run(db, id), closures, was, today) }

  ids = db.subscriptions.all().keys()
  for done, id in ids {
    invariant every i in 0..done { keeps_its_past(saved_run(db, ids[i]), closures, was, today) }

    run = inside(db.subscriptions.get(id))?.run else panic("the id came from this table")
    (first, next) =
      (was.calendar(run.rota).upcoming_week(), today.calendar(run.rota).upcoming_week())
    for week in run.schedule(closures.weeks(run.rota)) {
      if (week < first) != (week < next) { return false }
    }
  }

  true
}

pub spec fn keeps_its_past(saved: Run?, closures: Closures, was: Almanac, today: Almanac) -> Bool {
  run = saved else return true
  if run.schedule(closures.weeks(run.rota)) returns weeks {
    every week in weeks {
      (week < was.calendar(run.rota).upcoming_week())
        == (week < today.calendar(run.rota).upcoming_week())
    }
  }
}

// Returns the id of any subscription that has a new bouquet on a coming day inside a trip.
pub fn find_run_sent_into_a_trip(before: State, after: State, now: Moment) -> Text? {
  claim (result is none) == every_run_stays_out_of_trips(before, after, now)

  (was, was_closed) = (before.almanac(now), before.all_closures())
  (today, closed) = (after.almanac(now), after.all_closures())
  ids = after.subscriptions.all().keys()
  for done, id in ids {
    invariant every i in 0..done {
      run_stays_out_of_trips(
        saved_run(before, ids[i]),
        saved_run(after, ids[i]),
        was_closed,
        closed,
        was,
        today,
      )
    }

    (earlier, run) =
      (inside(before.subscriptions.get(id))?.run, inside(after.subscriptions.get(id))?.run)
    if find_week_sent_into_a_trip(earlier, run, was_closed, closed, was, today) is not none {
      return id
    }
  }

  none
}

fn find_week_sent_into_a_trip(
  before: Run?,
  after: Run?,
  was_closed: Closures,
  closed: Closures,
  was: Almanac,
  today: Almanac,
) -> Week? {
  claim (result is none) == run_stays_out_of_trips(before, after, was_closed, closed, was, today)

  earlier = before else return none
  run = after else return none
  had = earlier.schedule(was_closed.weeks(earlier.rota))
  (days, old_days) = (today.calendar(run.rota), was.calendar(earlier.rota))
  (on_trips, upcoming) = (trips.covered_weeks(run, days), days.upcoming_week())
  for week in run.schedule(closed.weeks(run.rota)) {
    if week < upcoming or not on_trips.has(week) { continue }
    if days.has_moved(week, old_days) or not had.has(week) { return week }
  }

  none
}

pub spec fn every_run_stays_out_of_trips(before: State, after: State, now: Moment) -> Bool {
  (was, was_closed) = (before.almanac(now), before.all_closures())
  (today, closed) = (after.almanac(now), after.all_closures())
  every id: Text {
    run_stays_out_of_trips(
      saved_run(before, id),
      saved_run(after, id),
      was_closed,
      closed,
      was,
      today,
    )
  }
}

pub spec fn run_stays_out_of_trips(
  before: Run?,
  after: Run?,
  was_closed: Closures,
  closed: Closures,
  was: Almanac,
  today: Almanac,
) -> Bool {
  earlier = before else return true
  run = after else return true
  if earlier.schedule(was_closed.weeks(earlier.rota)) returns had {
    trips.contain_no_new_bouquet(
      run,
      closed.weeks(run.rota),
      today.calendar(run.rota),
      had,
      was.calendar(earlier.rota),
    )
  }
}

pub fn has_had_a_delivery(row: Row) -> Bool {
  inside(row) is some(it) and it.run.delivered.size > 0
}
