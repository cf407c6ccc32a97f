// The test for each rule in rule_list.stet. These check the mutations, so they work each rule out
// for themselves, even where a mutation has code that looks alike.
import server/private_rows { Private }
import ./access { saved_run }
import ./calendar { Almanac, Week }
import ./rota { Rota, RoundId, every_round }
import ./run { Run }
import ./state { Closures, Shop, State, Subscription, no_account }
import ./trips { Trips }

// A row is none before it's added, and after it's removed.
type Row = Private<Subscription>?

fn inside(row: Row) -> Subscription? {
  stored = try row
  stored.read(private_rows.read_as(stored.owner))
}

// Tests each subscription that the change added, edited or removed.
fn every_edit(before: State, after: State, passes: fn(Row, Row) -> Bool) -> Bool {
  after.subscriptions.all_changes(
    before.subscriptions,
    (_, old_row, new_row) => passes(old_row, new_row),
  )
}

// ## Who may change what

pub fn edits_only_own_name(before: State, after: State, user_id: Str) -> Bool {
  after.names.all_changes(before.names, (id, _, _) => id == user_id)
}

pub fn edits_only_own_unmailed(
  before: State,
  after: State,
  user_id: Str,
  is_florist: Bool,
) -> Bool {
  after.unmailed.all_changes(before.unmailed, (id, _, _) => is_florist and id == user_id)
}

pub fn keeps_the_settings(before: State, after: State) -> Bool {
  after.shop == before.shop and after.former_days == before.former_days
}

pub fn edits_only_coming_closures(
  before: State,
  after: State,
  almanac: Almanac,
  is_florist: Bool,
) -> Bool {
  after.closures.all_changes(before.closures, (week, old_row, new_row) => {
    is_florist and every_round.all(round => {
      almanac.is_ahead(week, round) or old_row?.reasons.get(round) == new_row?.reasons.get(round)
    })
  })
}

pub fn edits_only_own_subscriptions(before: State, after: State, user_id: Str) -> Bool {
  every_edit(before, after, (old_row, new_row) => {
    user_id != no_account and old_row?.owner == user_id and new_row?.owner == user_id
  })
}

pub fn is_open_to_customer(before: State, after: State, almanac: Almanac) -> Bool {
  every_edit(before, after, (old_row, new_row) => {
    old_subscription = inside(old_row) else return false
    subscription = inside(new_row) else return false
    subscription.customer == old_subscription.customer
      and subscription.payments == old_subscription.payments
      and joins_only_offered_rounds(
        old_subscription.run.rota,
        subscription.run.rota,
        before.settings(),
      )
      and changes_only_open_weeks(old_subscription.run, subscription.run, almanac)
  })
}

// Going back to a week's usual round doesn't count as joining it.
pub fn joins_only_offered_rounds(old_rota: Rota, rota: Rota, shop: Shop) -> Bool {
  (rota.usual() == old_rota.usual() or is_offered(rota.round, shop))
    and rota.changed.all(
      (week, round) => old_rota.changed.get(week) == round or is_offered(round, shop)
    )
}

fn is_offered(round: RoundId, shop: Shop) -> Bool { shop.rounds.get(round)?.is_offered == true }

// The runs differ only in their trips, and in the pauses and the round of weeks that are open.
pub fn changes_only_open_weeks(old_run: Run, run: Run, almanac: Almanac) -> Bool {
  first_open = almanac.calendar(old_run.rota).first_open_week()
  (round, from) = (run.rota.round, run.rota.since())
  old_run.differs_only_in_pauses(Run { ..run, rota: old_run.rota }, first_open)
    and (changes_only_days(old_run.rota, run.rota, week => {
      week >= max(first_open, almanac.of_round(run.rota.round_in(week)).first_open_week())
    })
      or (run.rota == old_run.rota.switched(round, from)
        and from >= max(first_open, almanac.of_round(round).first_open_week())))
}

// ## Rounds

pub fn keeps_rounds_apart(before: State, after: State) -> Bool {
  after.shop == before.shop
    or (after.settings().rounds.size >= before.settings().rounds.size
      and after.settings().has_a_day_for_each_round())
}

pub fn keeps_earlier_rounds(before: State, after: State, almanac: Almanac) -> Bool {
  every_edit(before, after, (old_row, new_row) => {
    rota = inside(new_row)?.run.rota else return true
    is_known = rota.round < almanac.timetables.size
    old_run = inside(old_row)?.run
      else return is_known and rota.former.is_empty() and rota.changed.size == 0
    changes_days_in_time(old_run, rota, almanac)
      or (is_known and is_switched_in_time(old_run, rota, almanac))
  })
}

// The rota is the run's own, apart from the days of any weeks that aren't past or marked.
pub fn changes_days_in_time(run: Run, rota: Rota, almanac: Almanac) -> Bool {
  changes_only_days(run.rota, rota, week => {
    rota.round_in(week) < almanac.timetables.size
      and week >= almanac.calendar(run.rota).upcoming_week()
      and week >= almanac.calendar(rota).upcoming_week()
      and not run.is_marked(week)
  })
}

// The rotas have the same usual rounds, and only disagree about the day of a week that
// `may_change`.
fn changes_only_days(old_rota: Rota, rota: Rota, may_change: fn(Week) -> Bool) -> Bool {
  rota.usual() == old_rota.usual()
    and rota.changed.all((week, round) => old_rota.changed.get(week) == round or may_change(week))
    and old_rota.changed.all((week, _) => rota.changed.has(week) or may_change(week))
}

// The rota is the run's own, apart from a switch that comes after every week that's past or marked.
pub fn is_switched_in_time(run: Run, rota: Rota, almanac: Almanac) -> Bool {
  from = rota.since()
  rota == run.rota.switched(rota.round, from)
    and from >= almanac.calendar(run.rota).upcoming_week()
    and from >= almanac.of_round(rota.round).upcoming_week()
    and run.delivered.all((week, _) => week < from)
    and run.missed.all(week => week < from)
}

// ## Bouquets and the past

pub fn deletes_no_delivery(before: State, after: State) -> Bool {
  every_edit(before, after, (old_row, new_row) => {
    new_row is not none or not (inside(old_row) is some(it) and it.run.delivered.size > 0)
  })
}

pub fn marks_only_what_was_due(
  before: State,
  after: State,
  closures: Closures,
  almanac: Almanac,
) -> Bool {
  every_edit(before, after, (old_row, new_row) => {
    run = inside(new_row)?.run else return true
    old_run = inside(old_row)?.run else return run.delivered.size == 0 and run.missed.size == 0
    old_schedule = old_run.schedule(closures.weeks(old_run.rota))
    run.delivered.all(
      (week, _) => old_run.delivered.has(week) or is_due(week, old_schedule, almanac)
    ) and run.missed.all(week => old_run.missed.has(week) or is_due(week, old_schedule, almanac))
  })
}

fn is_due(week: Week, schedule: [Week], almanac: Almanac) -> Bool {
  week <= almanac.this_week() and schedule.has(week)
}

// A week that's set aside is the only kind that a run skips without anyone asking it to.
pub fn sets_aside_only_empty_weeks(
  before: State,
  after: State,
  closures: Closures,
  almanac: Almanac,
) -> Bool {
  every_edit(before, after, (old_row, new_row) => {
    run = inside(new_row)?.run else return true
    old_run = inside(old_row)?.run else return run.set_aside.size == 0
    old_schedule = old_run.schedule(closures.weeks(old_run.rota))
    first_open = almanac.calendar(old_run.rota).first_open_week()
    run.set_aside.all(week => {
      old_run.set_aside.has(week) or (week < first_open and not old_schedule.has(week))
    })
  })
}

// A bouquet whose mark is taken back isn't new to its week, so it may return there.
pub fn adds_no_past_date(before: State, after: State, closures: Closures, now: Moment) -> Bool {
  every_edit(before, after, (old_row, new_row) => {
    run = inside(new_row)?.run else return true

    // If this change moves the delivery day, the new one is what counts.
    upcoming = after.calendar(now, run.rota).upcoming_week()
    old_run = inside(old_row)?.run else return run.first_week >= upcoming
    old_schedule = old_run.schedule(closures.weeks(old_run.rota))
    run.schedule(closures.weeks(run.rota)).all(week => {
      week >= upcoming
        or old_schedule.has(week)
        or old_run.delivered.has(week)
        or old_run.missed.has(week)
    })
  })
}

// Any change that leaves fewer bouquets bought counts as a refund.
pub fn refunds_only_whats_to_come(
  before: State,
  after: State,
  closures: Closures,
  almanac: Almanac,
) -> Bool {
  every_edit(before, after, (old_row, new_row) => {
    old_run = inside(old_row)?.run else return true
    run = inside(new_row)?.run else return true
    if run.bought >= old_run.bought { return true }
    upcoming = almanac.calendar(old_run.rota).upcoming_week()
    old_schedule = old_run.schedule(closures.weeks(old_run.rota))
    schedule = run.schedule(closures.weeks(run.rota))
    run.delivered == old_run.delivered
      and run.missed == old_run.missed
      and old_schedule.all(week => week >= upcoming or schedule.has(week))
  })
}

// New settings date every run afresh, so this looks at those that haven't changed too.
pub fn settings_keep_the_past(
  before: State,
  after: State,
  closures: Closures,
  old_almanac: Almanac,
  now: Moment,
) -> Bool {
  not has_new_settings(before, after)
    or has_the_same_past(before, closures, old_almanac, after.almanac(now))
}

// Settings with no real time zone have no almanac, and `State.invariants` refuses them.
fn has_new_settings(before: State, after: State) -> Bool {
  after.shop != before.shop and after.has_a_time_zone()
}

// Returns whether the same bouquets are in the past by both almanacs.
fn has_the_same_past(
  db: State,
  closures: Closures,
  old_almanac: Almanac,
  almanac: Almanac,
) -> Bool {
  claim result == every id: Text {
    keeps_its_past(saved_run(db, id), closures, old_almanac, almanac)
  }

  ids = db.subscriptions.all().keys()
  for done, id in ids {
    invariant every i in 0..done {
      keeps_its_past(saved_run(db, ids[i]), closures, old_almanac, almanac)
    }

    run = inside(db.subscriptions.get(id))?.run else panic("the id came from this table")
    (old_upcoming, upcoming) =
      (old_almanac.calendar(run.rota).upcoming_week(), almanac.calendar(run.rota).upcoming_week())
    for week in run.schedule(closures.weeks(run.rota)) {
      if (week < old_upcoming) != (week < upcoming) { return false }
    }
  }

  true
}

pub spec fn keeps_its_past(
  stored: Run?,
  closures: Closures,
  old_almanac: Almanac,
  almanac: Almanac,
) -> Bool {
  run = stored else return true
  if run.schedule(closures.weeks(run.rota)) returns weeks {
    every week in weeks {
      (week < old_almanac.calendar(run.rota).upcoming_week())
        == (week < almanac.calendar(run.rota).upcoming_week())
    }
  }
}

// ## Trips

pub fn adds_trips_within_limit(before: State, after: State, almanac: Almanac) -> Bool {
  every_edit(before, after, (old_row, new_row) => {
    trips = inside(new_row)?.run.trips else return true
    old_trips = inside(old_row)?.run.trips else return trips.entered.size == 0
    are_within_limit(old_trips, trips, almanac.day)
  })
}

// A florist's changes read every subscription, so none may be grown without end. One that an
// earlier release let have more trips can keep them.
//
// The 20 and the 7 are `max_trips` and `days_kept`, written out on purpose. If this used those
// constants, a slip in one would change the code and its check together, and still be proved.
pub fn are_within_limit(old_trips: Trips, trips: Trips, day: Int) -> Bool {
  trips.entered.all((trip, _) => old_trips.entered.has(trip))
    or (trips.entered.keys().count(trip => trip.through.day_number() >= day) <= 20
      and trips.entered.all((trip, _) => trip.through.day_number() >= day - 7))
}

pub fn new_days_spare_trips(before: State, after: State, now: Moment) -> Bool {
  has_new_days = has_new_settings(before, after)
    or not after.closures.all_changes(before.closures, (_, _, _) => false)
  not has_new_days or find_run_sent_into_a_trip(before, after, now) is none
}

// Returns the id of any subscription that has a new bouquet on a coming day inside a trip.
fn find_run_sent_into_a_trip(before: State, after: State, now: Moment) -> Text? {
  claim (result is none) == every_run_stays_out_of_trips(before, after, now)

  (old_almanac, old_closures) = (before.almanac(now), before.all_closures())
  (almanac, closures) = (after.almanac(now), after.all_closures())
  ids = after.subscriptions.all().keys()
  for done, id in ids {
    invariant every i in 0..done {
      run_stays_out_of_trips(
        saved_run(before, ids[i]),
        saved_run(after, ids[i]),
        old_closures,
        closures,
        old_almanac,
        almanac,
      )
    }

    (old_run, run) =
      (inside(before.subscriptions.get(id))?.run, inside(after.subscriptions.get(id))?.run)
    if find_week_sent_into_a_trip(old_run, run, old_closures, closures, old_almanac, almanac)
        is not none {
      return id
    }
  }

  none
}

fn find_week_sent_into_a_trip(
  old_stored: Run?,
  stored: Run?,
  old_closures: Closures,
  closures: Closures,
  old_almanac: Almanac,
  almanac: Almanac,
) -> Week? {
  claim (result is none)
    == run_stays_out_of_trips(old_stored, stored, old_closures, closures, old_almanac, almanac)

  old_run = old_stored else return none
  run = stored else return none
  old_schedule = old_run.schedule(old_closures.weeks(old_run.rota))
  (calendar, old_calendar) = (almanac.calendar(run.rota), old_almanac.calendar(old_run.rota))
  (on_trips, upcoming) = (trips.covered_weeks(run, calendar), calendar.upcoming_week())
  for week in run.schedule(closures.weeks(run.rota)) {
    if week < upcoming or not on_trips.has(week) { continue }
    if calendar.has_moved(week, old_calendar) or not old_schedule.has(week) { return week }
  }

  none
}

pub spec fn every_run_stays_out_of_trips(before: State, after: State, now: Moment) -> Bool {
  (old_almanac, old_closures) = (before.almanac(now), before.all_closures())
  (almanac, closures) = (after.almanac(now), after.all_closures())
  every id: Text {
    run_stays_out_of_trips(
      saved_run(before, id),
      saved_run(after, id),
      old_closures,
      closures,
      old_almanac,
      almanac,
    )
  }
}

pub spec fn run_stays_out_of_trips(
  old_stored: Run?,
  stored: Run?,
  old_closures: Closures,
  closures: Closures,
  old_almanac: Almanac,
  almanac: Almanac,
) -> Bool {
  old_run = old_stored else return true
  run = stored else return true
  if old_run.schedule(old_closures.weeks(old_run.rota)) returns old_schedule {
    trips.contain_no_new_bouquet(
      run,
      closures.weeks(run.rota),
      almanac.calendar(run.rota),
      old_schedule,
      old_almanac.calendar(old_run.rota),
    )
  }
}
