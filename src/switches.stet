// Moving a subscription to another round, which its customer or a florist may do.
import calls { Seen }
import time { Date }
import server/backend { Now, Tx, User }
import ./access { keeps_its_recipient, saved_run, spares_the_others }
import ./calendar { Almanac, Week }
import ./notices
import ./rota { RoundId }
import ./rules
import ./run { Run }
import ./run_proofs { earlier_weeks_are_spared_across }
import ./shop
import ./state { Closures, State }
import ./trips

// `starts` is the round's day in the week when the switch would start. `dates` has each bouquet
// that isn't marked, so its last is the run's end.
pub data SwitchPlan { id: Text, round: RoundId, starts: Date, dates: List<Date> }

export query plan(user: User, db: State, now: Now, id: Text, round: RoundId) -> SwitchPlan {
  opened = access.subscription(db, user, id)
  check_may_choose(user, db, round)
  (almanac, closures) = (db.almanac(now), db.all_closures())
  plan_of(id, switched(user, opened.subscription.run, round, closures, almanac), closures, almanac)
}

// `seen` is the plan that they confirmed, which a cutoff or another change may have overtaken.
export mutation switch_round(user: User, edit db: State, edit tx: Tx, seen: Seen<SwitchPlan>) {
  claim if succeeds {
    saved_run(old db, seen.value.id) is some(old_run)
      and saved_run(db, seen.value.id) is some(run)
      and is_switched(
        user,
        old_run,
        run,
        seen.value.round,
        (old db).all_closures(),
        (old db).almanac(tx.now),
      )
      and seen.value
        == plan_of(seen.value.id, run, (old db).all_closures(), (old db).almanac(tx.now))
  }

  claim if succeeds {
    keeps_its_recipient(old db, db, seen.value.id) and spares_the_others(old db, db, seen.value.id)
  }

  // For the proofs of `State.rules`.
  claim if succeeds {
    saved_run(old db, seen.value.id) is some(old_run)
      and saved_run(db, seen.value.id) is some(run)
      and every week in run.set_aside { old_run.set_aside.has(week) }
  }

  claim if succeeds and not access.is_florist(user) {
    saved_run(old db, seen.value.id) is some(old_run)
      and saved_run(db, seen.value.id) is some(run)
      and rules.joins_only_offered_rounds(old_run.rota, run.rota, (old db).settings())
  }

  SwitchPlan { id, round, .. } = seen.value
  var opened = access.subscription(db, user, id)
  check_may_choose(user, db, round)
  (before, almanac, closures) = (copy db, db.almanac(tx.now), db.all_closures())
  run = switched(user, opened.subscription.run, round, closures, almanac)
  prove every week, its in run.rota.changed {
    opened.subscription.run.rota.changed.get(week) == its
  }

  seen.check_unchanged(
    plan_of(id, run, closures, almanac),
    "Those dates have changed since they were shown. Check them, and try again.",
  )
  opened.subscription.run = run
  opened.save(edit db)
  if access.is_florist(user) { notices.announce(user, [id], before, edit db, edit tx) }
}

fn check_may_choose(user: User, db: State, round: RoundId) {
  shop.check_has_round(db, round)
  if not access.may_switch_to(user, db.settings().rounds[round]) {
    fail calls.invalid("The shop isn't offering that round.")
  }
}

fn plan_of(id: Str, run: Run, closures: Closures, almanac: Almanac) -> SwitchPlan {
  calendar = almanac.calendar(run.rota)
  SwitchPlan {
    id,
    round: run.rota.round,
    starts: calendar.delivery_date(run.rota.since()),
    dates: run.schedule(closures.weeks(run.rota)).map(week => calendar.delivery_date(week)),
  }
}

fn switched(user: User, old_run: Run, round: RoundId, closures: Closures, almanac: Almanac) -> Run {
  claim is_switched(user, old_run, result, round, closures, almanac)

  rota = old_run.rota.switched(round, start_of(user, old_run, round, almanac))
  (old_calendar, calendar) = (almanac.calendar(old_run.rota), almanac.calendar(rota))
  (old_closed, closed) = (closures.weeks(old_run.rota), closures.weeks(rota))
  (old_schedule, earliest) =
    (old_run.schedule(old_closed), access.earliest_week(user, old_calendar))
  prove calendar.upcoming_week() == old_calendar.upcoming_week() and earliest <= rota.since()
  prove every week: Week {
    if week < earliest { not calendar.has_moved(week, old_calendar) }
  }

  prove rules.is_switched_in_time(old_run, rota, almanac)
  var run = Run { ..old_run, rota }

  // A florist's switch can reopen a week that the run had set aside because its cutoff had passed.
  if access.is_florist(user) { run.free_set_aside_from(calendar.first_open_week()) }
  trips.follow_new_days(edit run, old_calendar, calendar)
  trips.take_over(edit run, closed, calendar, old_schedule, earliest)
  prove every week: Week {
    trips.cover(run, calendar, week) == trips.cover(old_run, calendar, week)
  }

  prove trips.have_followed_new_days(old_run, run, old_schedule, old_calendar, calendar)
  prove every week: Week {
    if week < earliest { run.away.has(week) == old_run.away.has(week) }
  }

  prove access.is_florist(user)
    or old_run.differs_only_in_pauses(Run { ..run, rota: old_run.rota }, earliest)
  proof earlier_weeks_are_spared_across(old_run, run, old_closed, closed, earliest)
  run
}

// The run is on the round from its start on, and its trips have followed. It keeps its bouquets,
// its rhythm, its marks, its own pauses and its past.
spec fn is_switched(
  user: User,
  old_run: Run,
  run: Run,
  round: RoundId,
  closures: Closures,
  almanac: Almanac,
) -> Bool {
  (old_calendar, calendar) = (almanac.calendar(old_run.rota), almanac.calendar(run.rota))
  (old_closed, closed) = (closures.weeks(old_run.rota), closures.weeks(run.rota))
  identical(run, Run { ..old_run, rota: run.rota, set_aside: run.set_aside, away: run.away })
    and is_start(run.rota.since(), user, old_run, round, almanac)
    and run.rota == old_run.rota.switched(round, run.rota.since())
    and (every week: Week {
      run.set_aside.has(week)
        == (old_run.set_aside.has(week)
          and (week < calendar.first_open_week() or not access.is_florist(user)))
    })
    and rules.is_switched_in_time(old_run, run.rota, almanac)
    and calendar.upcoming_week() == old_calendar.upcoming_week()
    and (access.is_florist(user) or rules.changes_only_open_weeks(old_run, run, almanac))
    and run.keeps_dates_across(
      access.earliest_week(user, old_calendar),
      old_run,
      old_closed,
      closed,
    )
    and if old_run.schedule(old_closed) returns old_schedule {
      trips.have_followed_new_days(old_run, run, old_schedule, old_calendar, calendar)
        and trips.contain_no_new_bouquet(run, closed, calendar, old_schedule, old_calendar)
    }
}

// The switch may start in this week and in each later one, but not in the week before.
spec fn is_start(start: Week, user: User, run: Run, round: RoundId, almanac: Almanac) -> Bool {
  (every week: Week {
    week < start or may_switch_in(week, user, run, round, almanac)
  }) and (start == 0 or not may_switch_in(start - 1, user, run, round, almanac))
}

spec fn may_switch_in(week: Week, user: User, run: Run, round: RoundId, almanac: Almanac) -> Bool {
  (left, joined) = (almanac.calendar(run.rota), almanac.of_round(round))
  not run.is_marked(week)
    and if access.is_florist(user) {
      week >= left.upcoming_week() and week >= joined.upcoming_week()
    } else {
      left.is_before_cutoff(week) and joined.is_before_cutoff(week)
    }
}

// The first week from which the user may still move the run's dates, both as they are and on the
// new round, and from which none is marked.
fn start_of(user: User, run: Run, round: RoundId, almanac: Almanac) -> Week {
  claim is_start(result, user, run, round, almanac)
  claim result >= access.earliest_week(user, almanac.calendar(run.rota))
  claim result >= access.earliest_week(user, almanac.of_round(round))
  claim run.delivered.all((week, _) => week < result) and run.missed.all(week => week < result)

  start = max(
    access.earliest_week(user, almanac.calendar(run.rota)),
    access.earliest_week(user, almanac.of_round(round)),
  )

  last_marked = (run.delivered.keys() + run.missed.keys()).max() else return start
  max(start, last_marked + 1)
}
