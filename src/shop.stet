// The shop's settings.
import calls { Edit }
import tzdata
import server/backend { Now, Staff, User }
import ./access { saved_run }
import ./calendar { Week }
import ./run { Run }
import ./state { Shop, State }

export query settings(_: User, db: State) -> Shop { db.settings() }

export query is_set_up(_: Staff, db: State) -> Bool { db.shop is not none }

export query time_zones(_: Staff) -> List<Text> { tzdata.names() }

// allow(mass-assignment): a florist may change every setting.
export mutation update(staff: Staff, edit db: State, now: Now, change: Edit<Shop>) -> Shop {
  shop = change.over(db.settings())
  if tzdata.load(shop.time_zone) is none {
    fail calls.invalid(
      "Choose a time zone from the list, such as America/Chicago.",
      field: "time_zone",
    )
  }

  db.shop = shop
  first_open = db.calendar(now).first_open_week()
  wake_runs(User.of_staff(staff), edit db, first_open)
  shop
}

// New settings can reopen a week that some runs had set aside because its cutoff had passed.
fn wake_runs(florist: User, edit db: State, first_open: Week) {
  claim only_wakes(old db, db, first_open)

  for id in db.subscriptions.all().keys() {
    invariant only_wakes(old db, db, first_open)

    var opened = access.subscription(db, florist, id)
    if opened.subscription.run.idle.all(week => week < first_open) { continue }
    opened.subscription.run.wake_from(first_open)
    opened.save(edit db)
  }
}

// Each subscription is as it was, or has just had its idle weeks from `first_open` on freed.
spec fn only_wakes(before: State, after: State, first_open: Week) -> Bool {
  every id: Text {
    identical(after.subscriptions.row(id), before.subscriptions.row(id))
      or (saved_run(before, id) is some(was)
        and saved_run(after, id) is some(run)
        and is_woken(was, run, first_open))
  }
}

spec fn is_woken(was: Run, run: Run, first_open: Week) -> Bool {
  identical(run, Run { ..was, idle: run.idle })
    and (every week: Week {
      run.idle.has(week) == (was.idle.has(week) and week < first_open)
    })
    and every closed: Set<Week> { run.keeps_dates_before(first_open, was, closed) }
}
