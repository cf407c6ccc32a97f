// The shop's settings.
import calls { Edit }
import tzdata
import server/backend { Staff, Tx, User }
import ./access { keeps_its_recipient, saved_run, spares_the_others }
import ./calendar { Almanac, Calendar, Week }
import ./deadlines
import ./notices
import ./rota { Rota, RoundId }
import ./rules { every_run_stays_out_of_trips, keeps_its_past }
import ./run { Run }
import ./run_proofs { earlier_weeks_are_spared }
import ./state { Closures, FormerDays, Shop, State }
import ./trips

export query settings(_: User, db: State) -> Shop { db.settings() }

export query is_set_up(_: Staff, db: State) -> Bool { db.shop is not none }

export query time_zones(_: Staff) -> List<Text> { tzdata.names() }

pub fn check_has_round(db: State, round: RoundId) {
  claim succeeds == (round < db.settings().rounds.size)

  if round >= db.settings().rounds.size { fail calls.invalid("There's no such round.") }
}

// allow(mass-assignment): a florist may change every setting.
export mutation update(staff: Staff, edit db: State, edit tx: Tx, change: Edit<Shop>) -> Shop {
  spec old_almanac = (old db).almanac((old tx).now)
  spec old_closures = (old db).all_closures()
  claim if succeeds {
    every id: Text {
      is_adjusted_in(old db, db, id, old_closures, old_almanac, db.almanac(tx.now))
    }
  }

  claim if succeeds {
    every rota: Rota {
      db.calendar(tx.now, rota).keeps_the_past_of(old_almanac.calendar(rota))
    }
  }

  claim if succeeds {
    every id: Text {
      keeps_its_past(saved_run(old db, id), old_closures, old_almanac, db.almanac(tx.now))
    }
  }

  claim if succeeds { every_run_stays_out_of_trips(old db, db, tx.now) }
  claim if succeeds {
    db.settings().rounds.size >= (old db).settings().rounds.size
      and db.settings().has_a_day_for_each_round()
  }

  shop = change.over(db.settings())
  if tzdata.load(shop.time_zone) is none {
    fail calls.invalid(
      "Choose a time zone from the list, such as America/Chicago.",
      field: "time_zone",
    )
  }

  check_rounds(db.settings(), shop)
  (florist, before) = (User.of_staff(staff), copy db)
  (old_almanac, closures) = (db.almanac(tx.now), db.all_closures())
  db.shop = shop
  db.former_days = FormerDays { by_round: old_almanac.former_days_for(db.almanac(tx.now)) }
  almanac = db.almanac(tx.now)
  check_same_past(florist, db, closures, old_almanac, almanac)
  adjust_runs(florist, edit db, closures, old_almanac, almanac)
  notices.announce(florist, db.subscriptions.all().keys(), before, edit db, edit tx)
  shop
}

fn check_rounds(old_shop: Shop, shop: Shop) {
  if shop.rounds.size < old_shop.rounds.size {
    fail calls.invalid("A round can't be deleted. Stop offering it instead.")
  }

  if not shop.has_a_day_for_each_round() {
    fail calls.invalid("Two rounds can't go out on the same day.")
  }
}

// A bouquet that slipped into the past would never be made, and one that came out of it would be
// sent twice.
fn check_same_past(
  florist: User,
  db: State,
  closures: Closures,
  old_almanac: Almanac,
  almanac: Almanac,
) {
  claim if succeeds {
    every id: Text {
      keeps_its_past(saved_run(db, id), closures, old_almanac, almanac)
    }
  }

  ids = db.subscriptions.all().keys()
  for done, id in ids {
    invariant every i in 0..done {
      keeps_its_past(saved_run(db, ids[i]), closures, old_almanac, almanac)
    }

    run = access.subscription(db, florist, id).subscription.run
    (old_calendar, calendar) = (old_almanac.calendar(run.rota), almanac.calendar(run.rota))
    for week in run.schedule(closures.weeks(run.rota)) {
      deadlines.check_same_side(old_calendar, calendar, week)
    }
  }
}

fn adjust_runs(
  florist: User,
  edit db: State,
  closures: Closures,
  old_almanac: Almanac,
  almanac: Almanac,
) {
  claim if succeeds {
    every id: Text {
      is_adjusted_in(old db, db, id, closures, old_almanac, almanac)
    }
  }

  ids = db.subscriptions.all().keys()
  for done, id in ids {
    invariant every other: Text {
      if ids[..done].has(other) {
        is_adjusted_in(old db, db, other, closures, old_almanac, almanac)
      } else {
        identical(db.subscriptions.row(other), (old db).subscriptions.row(other))
      }
    }

    adjust_run(florist, edit db, id, closures, old_almanac, almanac)
  }
}

fn adjust_run(
  florist: User,
  edit db: State,
  id: Str,
  closures: Closures,
  old_almanac: Almanac,
  almanac: Almanac,
) {
  claim if succeeds {
    is_adjusted_in(old db, db, id, closures, old_almanac, almanac)
      and spares_the_others(old db, db, id)
  }

  var opened = access.subscription(db, florist, id)
  rota = copy opened.subscription.run.rota
  run = adjusted(
    opened.subscription.run,
    closures.weeks(rota),
    old_almanac.calendar(rota),
    almanac.calendar(rota),
  )
  if run == opened.subscription.run {
    proof equal_runs_are_adjusted(
      opened.subscription.run,
      run,
      closures.weeks(rota),
      old_almanac.calendar(rota),
      almanac.calendar(rota),
    )
    return
  }

  opened.subscription.run = run
  opened.save(edit db)
}

fn adjusted(old_run: Run, closed: Set<Week>, old_calendar: Calendar, calendar: Calendar) -> Run {
  claim is_adjusted(old_run, result, closed, old_calendar, calendar)

  var run = copy old_run
  run.keep_missed_dates(old_calendar, calendar)

  // New settings can reopen a week that the run had set aside because its cutoff had passed.
  run.free_set_aside_from(calendar.first_open_week())
  trips.follow_new_days(edit run, old_calendar, calendar)
  trips.take_over(edit run, closed, calendar, old_run.schedule(closed), calendar.upcoming_week())
  prove every others: Set<Week> {
    run.keeps_dates_before(calendar.upcoming_week(), old_run, others)
  } by {
    earlier_weeks_are_spared(old_run, run, others, calendar.upcoming_week())
  }

  run
}

spec fn is_adjusted_in(
  before: State,
  after: State,
  id: Str,
  closures: Closures,
  old_almanac: Almanac,
  almanac: Almanac,
) -> Bool {
  old_run = saved_run(before, id) else return after.subscriptions.row(id) is none
  rota = old_run.rota
  keeps_its_recipient(before, after, id)
    and saved_run(after, id) is some(run)
    and is_adjusted(
      old_run,
      run,
      closures.weeks(rota),
      old_almanac.calendar(rota),
      almanac.calendar(rota),
    )
}

// The run gets back the weeks that were set aside and are open again, its misses keep their dates,
// and its trips follow any new delivery day.
spec fn is_adjusted(
  old_run: Run,
  run: Run,
  closed: Set<Week>,
  old_calendar: Calendar,
  calendar: Calendar,
) -> Bool {
  identical(run, Run {
    ..old_run,
    missed_on: run.missed_on,
    set_aside: run.set_aside,
    away: run.away,
  })
    and (every week: Week {
      run.set_aside.has(week) == (old_run.set_aside.has(week) and week < calendar.first_open_week())
    })
    and (if old_run.schedule(closed) returns old_schedule {
      trips.have_followed_new_days(old_run, run, old_schedule, old_calendar, calendar)
        and trips.leave_no_day_free(run, closed, calendar, old_schedule, old_calendar)
    })
    and (every week in old_run.missed {
      run.date_of(calendar, week) == old_run.date_of(old_calendar, week)
    })
    and (every week: Week {
      old_run.missed.has(week) or run.missed_on.get(week) == old_run.missed_on.get(week)
    })
    and every others: Set<Week> {
      run.keeps_dates_before(calendar.upcoming_week(), old_run, others)
    }
}

proof fn equal_runs_are_adjusted(
  old_run: Run,
  run: Run,
  closed: Set<Week>,
  old_calendar: Calendar,
  calendar: Calendar,
) {
  require run == old_run and is_adjusted(old_run, run, closed, old_calendar, calendar)
  claim is_adjusted(old_run, old_run, closed, old_calendar, calendar)

  prove identical(run.trips, old_run.trips)
  prove every week: Week { run.away.has(week) == old_run.away.has(week) }
  prove every week: Week { run.can_take(closed, week) == old_run.can_take(closed, week) }
  prove every week: Week {
    trips.cover(run, calendar, week) == trips.cover(old_run, calendar, week)
  }
}
