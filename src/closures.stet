// The weeks in which rounds are closed. Each run's schedule is laid out around these whenever it's
// read, so a subscription is only edited here if one of its trips has to take over a week.
import calls
import server/backend { Now, Staff, Tx, User }
import ./access
import ./calendar { Almanac, Calendar, DatedSpan, Span, Week }
import ./deadlines
import ./notices
import ./rota { RoundId, every_round }
import ./shop
import ./state { ClosedRounds, Closures, Reason, State }

pub data Closure { weeks: DatedSpan, reason: Text }

// Lists a run's closed weeks that are still to come. Neighbors that have the same reason are
// joined.
pub fn ahead_of(today: Calendar, closures: Closures) -> List<Closure> {
  rota = today.rota
  weeks = closures.weeks(rota).keys().filter(week => week >= today.upcoming_week())
  spans = calendar.spans(weeks, (a, b) => {
    closures.reason(a, rota.round_in(a)) == closures.reason(b, rota.round_in(b))
  })

  spans.map(span => Closure {
    weeks: today.dated(span),
    reason: closures.reason(span.first, rota.round_in(span.first))
      else panic("the week came from these closures"),
  })
}

pub data Planned { weeks: DatedSpan, reason: Text, rounds: List<RoundId> }

// The same for the whole shop. Rounds that close for the same weeks and reason are joined too.
export query upcoming(_: User, db: State, now: Now) -> List<Planned> {
  (today, closures) = (db.almanac(now), db.all_closures())
  var joined = Map<(Span, Text), Planned>()
  for round in today.rounds_by_day(today.this_week() + 1) {
    for closure in ahead_of(today.of_round(round), closures) {
      Closure { weeks, reason } = closure
      edit planned =
        joined.get_or_insert((weeks.span, copy reason), Planned { weeks, reason, rounds: [] })
      planned.weeks.through = weeks.through
      planned.rounds.push(round)
    }
  }

  joined.values().sorted_by(it => it.weeks.from.day_number())
}

// With no `rounds` it's for every round, including any that's added later.
export mutation close(
  staff: Staff,
  edit db: State,
  now: Now,
  span: Span,
  reason: Reason,
  rounds: List<RoundId>? = none,
) {
  (today, was) = (db.almanac(now), db.all_closures())
  check_some_ahead(db, today, span, rounds)
  for week in max(span.first, today.this_week())..=span.last {
    var closed = db.closures.get(week) else ClosedRounds {}
    for round in every_round {
      if is_covered(week, round, rounds, today) { closed.reasons[round] = reason }
    }

    db.closures.put(week, closed)
  }

  honor_trips(User.of_staff(staff), edit db, now, was)
}

export mutation reopen(
  staff: Staff,
  edit db: State,
  edit tx: Tx,
  span: Span,
  rounds: List<RoundId>? = none,
) {
  (before, today, was) = (copy db, db.almanac(tx.now), db.all_closures())
  check_some_ahead(db, today, span, rounds)
  check_not_over(today, was, span, rounds)
  for week in max(span.first, today.this_week())..=span.last {
    var closed = db.closures.get(week) else continue
    closed.reasons.retain((round, _) => not is_covered(week, round, rounds, today))

    // Once the shop shows no closure in a week, none may lie in wait for a round that's added.
    if today.rounds().any(round => closed.reasons.has(round)) {
      db.closures.put(week, closed)
    } else {
      db.closures.remove(week)
    }
  }

  florist = User.of_staff(staff)
  honor_trips(florist, edit db, tx.now, was)
  notices.announce(florist, db.subscriptions.all().keys(), before, edit db, edit tx)
}

fn is_covered(week: Week, round: RoundId, chosen: List<RoundId>?, today: Almanac) -> Bool {
  today.is_ahead(week, round) and (chosen is none or chosen?.has(round) == true)
}

// Refuses a request whose rounds have all passed, or which is years away.
fn check_some_ahead(db: State, today: Almanac, span: Span, rounds: List<RoundId>?) {
  chosen = rounds else today.rounds()
  for round in chosen { shop.check_has_round(db, round) }

  last = chosen.max_by(round => today.of_round(round).delivery_date(span.last).day_number())
    else fail calls.invalid("Choose at least one round.")
  deadlines.check_upcoming(today.of_round(last), Span.just(span.last))
}

// Refuses a reopening if all that it finds closed has passed. Finding nothing is fine, since two
// florists may reopen the same week.
fn check_not_over(today: Almanac, closures: Closures, span: Span, rounds: List<RoundId>?) {
  closed = closures.by_week.keys().filter(week => span.has(week)).flat_map(week => {
    (rounds else today.rounds())
      .filter(round => closures.has(week, round))
      .map(round => (week, round))
  })

  if closed.any(((week, round)) => today.is_ahead(week, round)) { return }
  (week, round) = closed.last() else return
  deadlines.check_upcoming(today.of_round(round), Span.just(week))
}

fn honor_trips(florist: User, edit db: State, now: Moment, was: Closures) {
  (almanac, closures) = (db.almanac(now), db.all_closures())
  for id in db.subscriptions.all().keys() {
    var opened = access.subscription(db, florist, id), run = copy opened.subscription.run
    (today, had) = (almanac.calendar(run.rota), run.schedule(was.weeks(run.rota)))
    run.honor_trips(closures.weeks(run.rota), today, had, today.upcoming_week())
    if run == opened.subscription.run { continue }
    opened.subscription.run = run
    opened.save(edit db)
  }
}
