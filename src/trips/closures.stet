// A closure or a reopening moves bouquets in every run, so each run's trips may have weeks to take
// over.
part of trips

// Call this once the closures have changed, with the State as it began.
pub fn take_over_in_every_run(florist: User, before: State, edit db: State, now: Moment) {
  spec was = before.all_closures()
  claim if succeeds {
    every id: Text {
      took_over_in(old db, db, id, was, (old db).all_closures(), (old db).almanac(now))
    }
  }

  (almanac, earlier, closures) = (db.almanac(now), before.all_closures(), db.all_closures())
  ids = db.subscriptions.all().keys()
  for done, id in ids {
    invariant every other: Text {
      if ids[..done].has(other) {
        took_over_in(old db, db, other, earlier, closures, almanac)
      } else {
        identical(db.subscriptions.row(other), (old db).subscriptions.row(other))
      }
    }

    take_over_in(florist, edit db, id, earlier, closures, almanac)
  }
}

fn take_over_in(
  florist: User,
  edit db: State,
  id: Str,
  was: Closures,
  closures: Closures,
  almanac: Almanac,
) {
  claim if succeeds {
    took_over_in(old db, db, id, was, closures, almanac) and spares_the_others(old db, db, id)
  }

  var opened = access.subscription(db, florist, id), run = copy opened.subscription.run
  (today, had) = (almanac.calendar(run.rota), run.schedule(was.weeks(run.rota)))
  take_over(edit run, closures.weeks(run.rota), today, had, today.upcoming_week())
  prove leave_no_day_free(run, closures.weeks(run.rota), today, had, today)
  if run.away == opened.subscription.run.away {
    prove leave_no_day_free(opened.subscription.run, closures.weeks(run.rota), today, had, today)
    return
  }

  opened.subscription.run = run
  opened.save(edit db)
}

pub spec fn took_over_in_every_run(before: State, after: State, now: Moment) -> Bool {
  (was, closures, almanac) = (before.all_closures(), after.all_closures(), before.almanac(now))
  every id: Text { took_over_in(before, after, id, was, closures, almanac) }
}

// The run's trips have taken over any week that would have put a bouquet in one, and nothing else
// in it has changed.
spec fn took_over_in(
  before: State,
  after: State,
  id: Str,
  was: Closures,
  closures: Closures,
  almanac: Almanac,
) -> Bool {
  saved = saved_run(before, id) else return after.subscriptions.row(id) is none
  (today, was_closed) = (almanac.calendar(saved.rota), was.weeks(saved.rota))
  keeps_its_recipient(before, after, id)
    and saved_run(after, id) is some(run)
    and identical(run, Run { ..saved, away: run.away })
    and took_only_empty_weeks(saved, run, was_closed, today)
    and rules.run_stays_out_of_trips(
      saved_run(before, id),
      saved_run(after, id),
      was,
      closures,
      almanac,
      almanac,
    )
    and run.keeps_dates_before(today.upcoming_week(), saved, was_closed)
}
