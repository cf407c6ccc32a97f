// The shop's settings.
import calls { Edit }
import tzdata
import server/backend { Staff, Tx, User }
import ./access { keeps_its_recipient, saved_run, spares_the_others }
import ./calendar { Calendar, Week }
import ./deadlines
import ./notices
import ./rules { avoids_its_trips, keeps_its_past }
import ./run { Run }
import ./run_proofs { earlier_weeks_are_spared }
import ./state { Shop, State }

export query settings(_: User, db: State) -> Shop { db.settings() }

export query is_set_up(_: Staff, db: State) -> Bool { db.shop is not none }

export query time_zones(_: Staff) -> List<Text> { tzdata.names() }

// allow(mass-assignment): a florist may change every setting.
export mutation update(staff: Staff, edit db: State, edit tx: Tx, change: Edit<Shop>) -> Shop {
  claim if succeeds {
    every id: Text {
      is_adjusted_in(old db, db, id, (old db).calendar(tx.now), db.calendar(tx.now))
    }
  }

  claim if succeeds {
    db.calendar(tx.now).keeps_the_past_of((old db).calendar(tx.now))
  }

  claim if succeeds {
    every id: Text {
      keeps_its_past(
        saved_run(old db, id),
        (old db).closed_weeks(),
        (old db).calendar(tx.now),
        db.calendar(tx.now),
      )
    }
  }

  claim if succeeds
      and db.settings().timetable.delivery_day != (old db).settings().timetable.delivery_day {
    every id: Text {
      avoids_its_trips(saved_run(db, id), db.closed_weeks(), db.calendar(tx.now))
    }
  }

  shop = change.over(db.settings())
  if tzdata.load(shop.time_zone) is none {
    fail calls.invalid(
      "Choose a time zone from the list, such as America/Chicago.",
      field: "time_zone",
    )
  }

  (florist, was, closed) = (User.of_staff(staff), db.calendar(tx.now), db.closed_weeks())
  before = copy db
  db.shop = shop
  db.former_days = was.former_days_for(db.calendar(tx.now))
  today = db.calendar(tx.now)
  check_same_past(florist, db, closed, was, today)
  adjust_runs(florist, edit db, was, today)
  notices.announce(staff, before, edit db, edit tx)
  shop
}

// A bouquet that slipped into the past would never be made, and one that came out of it would be
// sent twice.
fn check_same_past(florist: User, db: State, closed: Set<Week>, was: Calendar, today: Calendar) {
  claim if succeeds {
    every id: Text { keeps_its_past(saved_run(db, id), closed, was, today) }
  }

  ids = db.subscriptions.all().keys()
  for done, id in ids {
    invariant every i in 0..done { keeps_its_past(saved_run(db, ids[i]), closed, was, today) }

    for week in access.subscription(db, florist, id).subscription.run.schedule(closed) {
      deadlines.check_same_side(was, today, week)
    }
  }
}

fn adjust_runs(florist: User, edit db: State, was: Calendar, today: Calendar) {
  claim if succeeds {
    every id: Text { is_adjusted_in(old db, db, id, was, today) }
  }

  ids = db.subscriptions.all().keys()
  for done, id in ids {
    invariant every other: Text {
      if ids[..done].has(other) {
        is_adjusted_in(old db, db, other, was, today)
      } else {
        identical(db.subscriptions.row(other), (old db).subscriptions.row(other))
      }
    }

    adjust_run(florist, edit db, id, was, today)
  }
}

fn adjust_run(florist: User, edit db: State, id: Str, was: Calendar, today: Calendar) {
  claim if succeeds {
    is_adjusted_in(old db, db, id, was, today) and spares_the_others(old db, db, id)
  }

  var opened = access.subscription(db, florist, id)
  run = adjusted(opened.subscription.run, db.closed_weeks(), was, today)
  if run == opened.subscription.run { return }
  opened.subscription.run = run
  opened.save(edit db)
}

fn adjusted(saved: Run, closed: Set<Week>, was: Calendar, today: Calendar) -> Run {
  claim is_adjusted(saved, result, was, today)

  var run = copy saved
  run.keep_missed_dates(was, today)

  // New settings can reopen a week that the run had set aside because its cutoff had passed.
  run.wake_from(today.first_open_week())
  if today.timetable.delivery_day != was.timetable.delivery_day { run.follow_trips(today) }
  run.honor_trips(closed, today, saved.schedule(closed), today.upcoming_week())
  prove every others: Set<Week> {
    run.keeps_dates_before(today.upcoming_week(), saved, others)
  } by {
    earlier_weeks_are_spared(saved, run, others, today.upcoming_week())
  }

  run
}

spec fn is_adjusted_in(
  before: State,
  after: State,
  id: Str,
  was: Calendar,
  today: Calendar,
) -> Bool {
  saved = saved_run(before, id) else return after.subscriptions.row(id) is none
  keeps_its_recipient(before, after, id)
    and saved_run(after, id) is some(run)
    and is_adjusted(saved, run, was, today)
}

// The run gets back its idle weeks that are open again, and its misses keep their dates. If the
// delivery day has changed, its trips pause just the weeks whose new day is in them, apart from
// those that are marked or have passed.
spec fn is_adjusted(saved: Run, run: Run, was: Calendar, today: Calendar) -> Bool {
  has_new_day = today.timetable.delivery_day != was.timetable.delivery_day
  identical(run, Run { ..saved, missed_on: run.missed_on, idle: run.idle, away: run.away })
    and (every week: Week {
      run.idle.has(week) == (saved.idle.has(week) and week < today.first_open_week())
    })
    and (every week: Week {
      is_marked = saved.delivered.has(week) or saved.missed.has(week)
      if has_new_day and week >= today.upcoming_week() and not is_marked {
        run.away.has(week) == saved.is_on_a_trip(today, week)
      } else {
        run.away.has(week) == saved.away.has(week)
      }
    })
    and (every week in saved.missed { run.date_of(today, week) == saved.date_of(was, week) })
    and (every week: Week {
      saved.missed.has(week) or run.missed_on.get(week) == saved.missed_on.get(week)
    })
    and every closed: Set<Week> { run.keeps_dates_before(today.upcoming_week(), saved, closed) }
}
