// The shop's settings.
import calls { Edit }
import tzdata
import server/backend { Staff, Tx, User }
import ./access { keeps_its_recipient, saved_run, spares_the_others }
import ./calendar { Almanac, Calendar, Week }
import ./deadlines
import ./notices
import ./rota { Rota, RoundId }
import ./rules { every_run_stays_out_of_trips, keeps_its_past }
import ./run { Run }
import ./run_proofs { earlier_weeks_are_spared }
import ./state { Closures, FormerDays, Shop, State }
import ./trips

export query settings(_: User, db: State) -> Shop { db.settings() }

export query is_set_up(_: Staff, db: State) -> Bool { db.shop is not none }

export query time_zones(_: Staff) -> List<Text> { tzdata.names() }

pub fn check_has_round(db: State, round: RoundId) {
  claim succeeds == (round < db.settings().rounds.size)

  if round >= db.settings().rounds.size { fail calls.invalid("There's no such round.") }
}

// allow(mass-assignment): a florist may change every setting.
export mutation update(staff: Staff, edit db: State, edit tx: Tx, change: Edit<Shop>) -> Shop {
  spec was = (old db).almanac((old tx).now)
  spec closed = (old db).all_closures()
  claim if succeeds {
    every id: Text {
      is_adjusted_in(old db, db, id, closed, was, db.almanac(tx.now))
    }
  }

  claim if succeeds {
    every rota: Rota {
      db.calendar(tx.now, rota).keeps_the_past_of(was.calendar(rota))
    }
  }

  claim if succeeds {
    every id: Text {
      keeps_its_past(saved_run(old db, id), closed, was, db.almanac(tx.now))
    }
  }

  claim if succeeds { every_run_stays_out_of_trips(old db, db, tx.now) }
  claim if succeeds {
    db.settings().rounds.size >= (old db).settings().rounds.size
      and db.settings().has_a_day_for_each_round()
  }

  shop = change.over(db.settings())
  if tzdata.load(shop.time_zone) is none {
    fail calls.invalid(
      "Choose a time zone from the list, such as America/Chicago.",
      field: "time_zone",
    )
  }

  check_rounds(db.settings(), shop)
  (florist, before) = (User.of_staff(staff), copy db)
  (earlier, closures) = (db.almanac(tx.now), db.all_closures())
  db.shop = shop
  db.former_days = FormerDays { by_round: earlier.former_days_for(db.almanac(tx.now)) }
  today = db.almanac(tx.now)
  check_same_past(florist, db, closures, earlier, today)
  adjust_runs(florist, edit db, closures, earlier, today)
  notices.announce(florist, db.subscriptions.all().keys(), before, edit db, edit tx)
  shop
}

fn check_rounds(was: Shop, shop: Shop) {
  if shop.rounds.size < was.rounds.size {
    fail calls.invalid("A round can't be deleted. Stop offering it instead.")
  }

  if not shop.has_a_day_for_each_round() {
    fail calls.invalid("Two rounds can't go out on the same day.")
  }
}

// A bouquet that slipped into the past would never be made, and one that came out of it would be
// sent twice.
fn check_same_past(florist: User, db: State, closures: Closures, was: Almanac, today: Almanac) {
  claim if succeeds {
    every id: Text { keeps_its_past(saved_run(db, id), closures, was, today) }
  }

  ids = db.subscriptions.all().keys()
  for done, id in ids {
    invariant every i in 0..done { keeps_its_past(saved_run(db, ids[i]), closures, was, today) }

    run = access.subscription(db, florist, id).subscription.run
    (old_days, days) = (was.calendar(run.rota), today.calendar(run.rota))
    for week in run.schedule(closures.weeks(run.rota)) {
      deadlines.check_same_side(old_days, days, week)
    }
  }
}

fn adjust_runs(florist: User, edit db: State, closures: Closures, was: Almanac, today: Almanac) {
  claim if succeeds {
    every id: Text { is_adjusted_in(old db, db, id, closures, was, today) }
  }

  ids = db.subscriptions.all().keys()
  for done, id in ids {
    invariant every other: Text {
      if ids[..done].has(other) {
        is_adjusted_in(old db, db, other, closures, was, today)
      } else {
        identical(db.subscriptions.row(other), (old db).subscriptions.row(other))
      }
    }

    adjust_run(florist, edit db, id, closures, was, today)
  }
}

fn adjust_run(
  florist: User,
  edit db: State,
  id: Str,
  closures: Closures,
  was: Almanac,
  today: Almanac,
) {
  claim if succeeds {
    is_adjusted_in(old db, db, id, closures, was, today) and spares_the_others(old db, db, id)
  }

  var opened = access.subscription(db, florist, id)
  rota = copy opened.subscription.run.rota
  run = adjusted(
    opened.subscription.run,
    closures.weeks(rota),
    was.calendar(rota),
    today.calendar(rota),
  )
  if run == opened.subscription.run {
    proof equal_runs_are_adjusted(
      opened.subscription.run,
      run,
      closures.weeks(rota),
      was.calendar(rota),
      today.calendar(rota),
    )
    return
  }

  opened.subscription.run = run
  opened.save(edit db)
}

fn adjusted(saved: Run, closed: Set<Week>, was: Calendar, today: Calendar) -> Run {
  claim is_adjusted(saved, result, closed, was, today)

  var run = copy saved
  run.keep_missed_dates(was, today)

  // New settings can reopen a week that the run had set aside because its cutoff had passed.
  run.free_set_aside_from(today.first_open_week())
  trips.follow_new_days(edit run, was, today)
  trips.take_over(edit run, closed, today, saved.schedule(closed), today.upcoming_week())
  prove every others: Set<Week> {
    run.keeps_dates_before(today.upcoming_week(), saved, others)
  } by {
    earlier_weeks_are_spared(saved, run, others, today.upcoming_week())
  }

  run
}

spec fn is_adjusted_in(
  before: State,
  after: State,
  id: Str,
  closures: Closures,
  was: Almanac,
  today: Almanac,
) -> Bool {
  saved = saved_run(before, id) else return after.subscriptions.row(id) is none
  rota = saved.rota
  keeps_its_recipient(before, after, id)
    and saved_run(after, id) is some(run)
    and is_adjusted(saved, run, closures.weeks(rota), was.calendar(rota), today.calendar(rota))
}

// The run gets back the weeks that were set aside and are open again, its misses keep their dates,
// and its trips follow any new delivery day.
spec fn is_adjusted(
  saved: Run,
  run: Run,
  closed: Set<Week>,
  was: Calendar,
  today: Calendar,
) -> Bool {
  identical(run, Run {
    ..saved,
    missed_on: run.missed_on,
    set_aside: run.set_aside,
    away: run.away,
  })
    and (every week: Week {
      run.set_aside.has(week) == (saved.set_aside.has(week) and week < today.first_open_week())
    })
    and (if saved.schedule(closed) returns had {
      trips.have_followed_new_days(saved, run, had, was, today)
        and trips.leave_no_day_free(run, closed, today, had, was)
    })
    and (every week in saved.missed { run.date_of(today, week) == saved.date_of(was, week) })
    and (every week: Week {
      saved.missed.has(week) or run.missed_on.get(week) == saved.missed_on.get(week)
    })
    and every others: Set<Week> { run.keeps_dates_before(today.upcoming_week(), saved, others) }
}

proof fn equal_runs_are_adjusted(
  saved: Run,
  run: Run,
  closed: Set<Week>,
  was: Calendar,
  today: Calendar,
) {
  require run == saved and is_adjusted(saved, run, closed, was, today)
  claim is_adjusted(saved, saved, closed, was, today)

  prove identical(run.trips, saved.trips)
  prove every week: Week { run.away.has(week) == saved.away.has(week) }
  prove every week: Week { run.can_take(closed, week) == saved.can_take(closed, week) }
  prove every week: Week {
    trips.cover(run, today, week) == trips.cover(saved, today, week)
  }
}
