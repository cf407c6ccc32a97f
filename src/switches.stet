// Moving a subscription to another round, which its customer or a florist may do.
import calls { Seen }
import time { Date }
import server/backend { Now, Tx, User }
import ./access { Opened }
import ./calendar { Almanac, Week }
import ./notices
import ./rota { RoundId }
import ./run { Run }
import ./shop
import ./state { Closures, State }

// `starts` is the round's day in the week when the switch would start. `dates` has each bouquet
// that isn't marked, so its last is the run's end.
pub data SwitchPlan { id: Text, round: RoundId, starts: Date, dates: List<Date> }

export query plan(user: User, db: State, now: Now, id: Text, round: RoundId) -> SwitchPlan {
  opened = access.subscription(db, user, id)
  check_may_choose(user, db, round)
  (today, closures) = (db.almanac(now), db.all_closures())
  plan_of(id, switched(user, opened.subscription.run, round, closures, today), closures, today)
}

// `seen` is the plan that they confirmed, which a cutoff or another change may have overtaken.
export mutation switch_round(user: User, edit db: State, edit tx: Tx, seen: Seen<SwitchPlan>) {
  SwitchPlan { id, round, .. } = seen.value
  var opened = access.subscription(db, user, id)
  check_may_choose(user, db, round)
  (before, today, closures) = (copy db, db.almanac(tx.now), db.all_closures())
  run = switched(user, opened.subscription.run, round, closures, today)
  seen.check_unchanged(
    plan_of(id, run, closures, today),
    "Those dates have changed since they were shown. Check them, and try again.",
  )
  opened.subscription.run = run
  opened.save(edit db)
  if access.is_florist(user) { notices.announce(user, [id], before, edit db, edit tx) }
}

fn check_may_choose(user: User, db: State, round: RoundId) {
  shop.check_has_round(db, round)
  if not access.may_switch_to(user, db.settings().rounds[round]) {
    fail calls.invalid("The shop isn't offering that round.")
  }
}

fn plan_of(id: Str, run: Run, closures: Closures, almanac: Almanac) -> SwitchPlan {
  today = almanac.calendar(run.rota)
  SwitchPlan {
    id,
    round: run.rota.round,
    starts: today.delivery_date(run.rota.since()),
    dates: run.schedule(closures.weeks(run.rota)).map(week => today.delivery_date(week)),
  }
}

fn switched(user: User, saved: Run, round: RoundId, closures: Closures, almanac: Almanac) -> Run {
  rota = saved.rota.switched(round, start_of(user, saved, round, almanac))
  (was, today) = (almanac.calendar(saved.rota), almanac.calendar(rota))
  var run = Run { ..saved, rota }

  // A florist's switch can reopen a week that the run had set aside because its cutoff had passed.
  if access.is_florist(user) { run.wake_from(today.first_open_week()) }
  run.follow_trips(was, today)
  had = saved.schedule(closures.weeks(saved.rota))
  run.honor_trips(closures.weeks(rota), today, had, access.earliest_week(user, was))
  run
}

// The first week from which the user may still move the run's dates, both as they are and on the
// new round, and from which none is marked.
fn start_of(user: User, run: Run, round: RoundId, today: Almanac) -> Week {
  var start = max(
    access.earliest_week(user, today.calendar(run.rota)),
    access.earliest_week(user, today.of_round(round)),
  )

  for week in run.delivered.keys() + run.missed.keys() { start = max(start, week + 1) }

  start
}
