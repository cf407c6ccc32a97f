// A closure or a reopening moves bouquets in every run, so each run's trips may have weeks to take
// over.
part of trips

// Call this once the closures have changed, with the State as it began.
pub fn take_over_in_every_run(florist: User, before: State, edit db: State, now: Moment) {
  claim if succeeds {
    every id: Text {
      took_over_in(
        old db,
        db,
        id,
        before.all_closures(),
        (old db).all_closures(),
        (old db).almanac(now),
      )
    }
  }

  (almanac, old_closures, closures) = (db.almanac(now), before.all_closures(), db.all_closures())
  ids = db.subscriptions.all().keys()
  for done, id in ids {
    invariant every other: Text {
      if ids[..done].has(other) {
        took_over_in(old db, db, other, old_closures, closures, almanac)
      } else {
        identical(db.subscriptions.row(other), (old db).subscriptions.row(other))
      }
    }

    take_over_in(florist, edit db, id, old_closures, closures, almanac)
  }
}

fn take_over_in(
  florist: User,
  edit db: State,
  id: Str,
  old_closures: Closures,
  closures: Closures,
  almanac: Almanac,
) {
  claim if succeeds {
    took_over_in(old db, db, id, old_closures, closures, almanac)
      and spares_the_others(old db, db, id)
  }

  var opened = access.subscription(db, florist, id), run = copy opened.subscription.run
  (calendar, old_schedule) =
    (almanac.calendar(run.rota), run.schedule(old_closures.weeks(run.rota)))
  take_over(edit run, closures.weeks(run.rota), calendar, old_schedule, calendar.upcoming_week())
  prove leave_no_day_free(run, closures.weeks(run.rota), calendar, old_schedule, calendar)
  if run.away == opened.subscription.run.away {
    prove leave_no_day_free(
      opened.subscription.run,
      closures.weeks(run.rota),
      calendar,
      old_schedule,
      calendar,
    )
    return
  }

  opened.subscription.run = run
  opened.save(edit db)
}

pub spec fn took_over_in_every_run(before: State, after: State, now: Moment) -> Bool {
  (old_closures, closures, almanac) =
    (before.all_closures(), after.all_closures(), before.almanac(now))
  every id: Text {
    took_over_in(before, after, id, old_closures, closures, almanac)
  }
}

// The run's trips have taken over any week that would have put a bouquet in one, and nothing else
// in it has changed.
spec fn took_over_in(
  before: State,
  after: State,
  id: Str,
  old_closures: Closures,
  closures: Closures,
  almanac: Almanac,
) -> Bool {
  old_run = saved_run(before, id) else return after.subscriptions.row(id) is none
  (calendar, old_closed) = (almanac.calendar(old_run.rota), old_closures.weeks(old_run.rota))
  keeps_its_recipient(before, after, id)
    and saved_run(after, id) is some(run)
    and identical(run, Run { ..old_run, away: run.away })
    and took_only_empty_weeks(old_run, run, old_closed, calendar)
    and rules.run_stays_out_of_trips(
      saved_run(before, id),
      saved_run(after, id),
      old_closures,
      closures,
      almanac,
      almanac,
    )
    and run.keeps_dates_before(calendar.upcoming_week(), old_run, old_closed)
}
