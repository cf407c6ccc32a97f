// The shop's settings.
import calls { Edit }
import tzdata
import server/backend { Now, Staff, User }
import ./access { saved_run }
import ./calendar { Calendar, Week }
import ./deadlines
import ./rules { keeps_its_past }
import ./run { Run }
import ./state { Shop, State }

export query settings(_: User, db: State) -> Shop { db.settings() }

export query is_set_up(_: Staff, db: State) -> Bool { db.shop is not none }

export query time_zones(_: Staff) -> List<Text> { tzdata.names() }

// allow(mass-assignment): a florist may change every setting.
export mutation update(staff: Staff, edit db: State, now: Now, change: Edit<Shop>) -> Shop {
  shop = change.over(db.settings())
  if tzdata.load(shop.time_zone) is none {
    fail calls.invalid(
      "Choose a time zone from the list, such as America/Chicago.",
      field: "time_zone",
    )
  }

  (florist, was, closed) = (User.of_staff(staff), db.calendar(now), db.closed_weeks())
  db.shop = shop
  today = db.calendar(now)
  check_same_past(florist, db, closed, was, today)
  wake_runs(florist, edit db, today.first_open_week())
  shop
}

// A bouquet that slipped into the past would never be made, and one that came out of it would be
// sent twice.
fn check_same_past(florist: User, db: State, closed: Set<Week>, was: Calendar, today: Calendar) {
  claim if succeeds {
    every id: Text { keeps_its_past(saved_run(db, id), closed, was, today) }
  }

  ids = db.subscriptions.all().keys()
  for done, id in ids {
    invariant every i in 0..done { keeps_its_past(saved_run(db, ids[i]), closed, was, today) }

    for week in access.subscription(db, florist, id).subscription.run.schedule(closed) {
      deadlines.check_same_side(was, today, week)
    }
  }
}

// New settings can reopen a week that some runs had set aside because its cutoff had passed.
fn wake_runs(florist: User, edit db: State, first_open: Week) {
  claim only_wakes(old db, db, first_open)

  for id in db.subscriptions.all().keys() {
    invariant only_wakes(old db, db, first_open)

    var opened = access.subscription(db, florist, id)
    if opened.subscription.run.idle.all(week => week < first_open) { continue }
    opened.subscription.run.wake_from(first_open)
    opened.save(edit db)
  }
}

// Each subscription is as it was, or has just had its idle weeks from `first_open` on freed.
spec fn only_wakes(before: State, after: State, first_open: Week) -> Bool {
  every id: Text {
    identical(after.subscriptions.row(id), before.subscriptions.row(id))
      or (saved_run(before, id) is some(was)
        and saved_run(after, id) is some(run)
        and is_woken(was, run, first_open))
  }
}

spec fn is_woken(was: Run, run: Run, first_open: Week) -> Bool {
  identical(run, Run { ..was, idle: run.idle })
    and (every week: Week {
      run.idle.has(week) == (was.idle.has(week) and week < first_open)
    })
    and every closed: Set<Week> { run.keeps_dates_before(first_open, was, closed) }
}
