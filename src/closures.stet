// The weeks in which the shop is closed. Each run's schedule is laid out around these whenever it's
// read, so a subscription is only edited here if one of its trips has to take over a week.
import server/backend { Now, Staff, Tx, User }
import ./access
import ./calendar { DatedSpan, Span, Week }
import ./deadlines
import ./notices
import ./rota { Rota, every_round }
import ./state { ClosedRounds, Closures, Reason, State }

pub data Closure { weeks: DatedSpan, reason: Text }

// Lists the closed weeks that are still to come. Neighbors that have the same reason are joined.
export query upcoming(_: User, db: State, now: Now) -> List<Closure> {
  (today, closures) = (db.calendar(now, Rota {}), db.all_closures())
  weeks = closures.weeks(today.rota).keys().filter(week => week >= today.upcoming_week())
  spans = calendar.spans(weeks, (a, b) => closures.reason(a, 0) == closures.reason(b, 0))
  spans.map(span => Closure {
    weeks: today.dated(span),
    reason: closures.reason(span.first, 0) else panic("the week came from these closures"),
  })
}

export mutation close(_: Staff, edit db: State, now: Now, span: Span, reason: Reason) {
  deadlines.check_upcoming(db.calendar(now, Rota {}), span)
  closed = ClosedRounds { reasons: Map.of(every_round, round => (round, copy reason)) }
  for week in span.first..=span.last { db.closures.put(week, closed) }
}

export mutation reopen(staff: Staff, edit db: State, edit tx: Tx, span: Span) {
  deadlines.check_upcoming(db.calendar(tx.now, Rota {}), span)
  before = copy db
  for week in span.first..=span.last { db.closures.remove(week) }
  honor_trips(User.of_staff(staff), edit db, tx.now, before.all_closures())
  notices.announce(staff, before, edit db, edit tx)
}

fn honor_trips(florist: User, edit db: State, now: Moment, was: Closures) {
  (almanac, closures) = (db.almanac(now), db.all_closures())
  for id in db.subscriptions.all().keys() {
    var opened = access.subscription(db, florist, id), run = copy opened.subscription.run
    (today, had) = (almanac.calendar(run.rota), run.schedule(was.weeks(run.rota)))
    run.honor_trips(closures.weeks(run.rota), today, had, today.upcoming_week())
    if run == opened.subscription.run { continue }
    opened.subscription.run = run
    opened.save(edit db)
  }
}
