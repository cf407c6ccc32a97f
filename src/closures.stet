// The weeks in which the shop is closed. Each run's schedule is laid out around these whenever it's
// read, so a subscription is only edited here if one of its trips has to take over a week.
import server/backend { Now, Staff, Tx, User }
import ./access
import ./calendar { DatedSpan, Span, Week }
import ./deadlines
import ./notices
import ./state { Reason, State }

pub data Closure { weeks: DatedSpan, reason: Text }

// Lists the closed weeks that are still to come. Neighbors that have the same reason are joined.
export query upcoming(_: User, db: State, now: Now) -> List<Closure> {
  today = db.calendar(now)
  weeks = db.closures.all().from(today.upcoming_week()).keys()
  spans = calendar.spans(weeks, (a, b) => db.closures.get(a) == db.closures.get(b))
  spans.map(span => Closure {
    weeks: today.dated(span),
    reason: db.closures.get(span.first) else panic("the week came from this table"),
  })
}

export mutation close(_: Staff, edit db: State, now: Now, span: Span, reason: Reason) {
  claim if succeeds {
    every week: Week {
      db.closures.row(week)
        == if span.has(week) { some(reason) } else { (old db).closures.row(week) }
    }
  }

  deadlines.check_upcoming(db.calendar(now), span)
  for week in span.first..=span.last { db.closures.put(week, reason) }
}

export mutation reopen(staff: Staff, edit db: State, edit tx: Tx, span: Span) {
  claim if succeeds {
    every week: Week {
      db.closures.row(week) == if span.has(week) { none } else { (old db).closures.row(week) }
    }
  }

  deadlines.check_upcoming(db.calendar(tx.now), span)
  before = copy db
  for week in span.first..=span.last { db.closures.remove(week) }
  honor_trips(User.of_staff(staff), edit db, tx.now, before.closed_weeks())
  notices.announce(staff, before, edit db, edit tx)
}

fn honor_trips(florist: User, edit db: State, now: Moment, was_closed: Set<Week>) {
  (today, closed) = (db.calendar(now), db.closed_weeks())
  for id in db.subscriptions.all().keys() {
    var opened = access.subscription(db, florist, id), run = copy opened.subscription.run
    run.honor_trips(closed, today, run.schedule(was_closed), today.upcoming_week())
    if run == opened.subscription.run { continue }
    opened.subscription.run = run
    opened.save(edit db)
  }
}
