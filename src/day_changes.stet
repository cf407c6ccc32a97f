// Sending one bouquet on another round's day in its week, which its customer or a florist may do.
import calls { Seen }
import time { Date }
import server/backend { Now, Tx, User }
import ./access
import ./calendar { Almanac, Calendar, Week }
import ./deadlines
import ./notices
import ./rota { RoundId }
import ./run { Run }
import ./shop
import ./state { Closures, Shop, State }

pub data DayChoice { id: Text, week: Week, key round: RoundId, date: Date, is_usual: Bool }

// Lists the week's other days that this user could send its bouquet on, in order.
export query choices(user: User, db: State, now: Now, id: Text, week: Week) -> List<DayChoice> {
  run = access.subscription(db, user, id).subscription.run
  (today, closures) = (db.almanac(now), db.all_closures())
  check_may_leave(user, run, week, closures.weeks(run.rota), today.calendar(run.rota))
  var found = List<DayChoice>()
  for round in today.rounds_by_day(week) {
    if round == run.rota.round_in(week) { continue }
    check_may_join(user, run, week, round, db.settings(), closures, today) catch _ { continue }
    found.push(choice_of(id, run, week, round, today))
  }

  found
}

// `seen` is the day that they chose, which new settings may since have moved.
export mutation change(user: User, edit db: State, edit tx: Tx, seen: Seen<DayChoice>) {
  DayChoice { id, week, round, .. } = seen.value
  var opened = access.subscription(db, user, id)
  shop.check_has_round(db, round)
  (before, today, closures) = (copy db, db.almanac(tx.now), db.all_closures())
  run = changed(user, opened.subscription.run, week, round, db.settings(), closures, today)
  seen.check_unchanged(
    choice_of(id, run, week, round, today),
    "That day has changed since it was shown. Check it, and try again.",
  )
  opened.subscription.run = run
  opened.save(edit db)
  if access.is_florist(user) { notices.announce(user, [id], before, edit db, edit tx) }
}

fn choice_of(id: Str, run: Run, week: Week, round: RoundId, today: Almanac) -> DayChoice {
  date = today.of_round(round).delivery_date(week)
  DayChoice { id, week, round, date, is_usual: round == run.rota.usual_in(week) }
}

fn changed(
  user: User,
  saved: Run,
  week: Week,
  round: RoundId,
  settings: Shop,
  closures: Closures,
  almanac: Almanac,
) -> Run {
  closed = closures.weeks(saved.rota)
  check_may_leave(user, saved, week, closed, almanac.calendar(saved.rota))
  check_may_join(user, saved, week, round, settings, closures, almanac)
  var run = Run { ..saved, rota: saved.rota.with_day(week, round) }

  // A florist's change can put the cutoff of the week before ahead again, and a trip may want that.
  if access.is_florist(user) {
    today = almanac.calendar(run.rota)
    run.honor_trips(closed, today, saved.schedule(closed), today.upcoming_week())
  }

  run
}

fn check_may_leave(user: User, run: Run, week: Week, closed: Set<Week>, today: Calendar) {
  day = deadlines.day_text(run.date_of(today, week))
  if run.is_marked(week) {
    fail calls.invalid("The bouquet for {day} has already been marked.")
  }

  if not run.schedule(closed).has(week) {
    fail calls.invalid("There's no bouquet scheduled for {day}.")
  }

  access.check_in_time(user, today, week)
}

// A closure or a trip would push the bouquet to the end of the run, and so change two weeks'
// totals.
fn check_may_join(
  user: User,
  run: Run,
  week: Week,
  round: RoundId,
  settings: Shop,
  closures: Closures,
  almanac: Almanac,
) {
  if round != run.rota.usual_in(week) and not access.may_switch_to(user, settings.rounds[round]) {
    fail calls.invalid("The shop isn't offering that round.")
  }

  today = almanac.of_round(round)
  access.check_in_time(user, today, week)
  day = deadlines.day_text(today.delivery_date(week))
  if closures.has(week, round) { fail calls.invalid("The shop is closed on {day}.") }
  if run.weeks_on_trips(today).has(week) { fail calls.invalid("{day} is during a trip.") }
}
