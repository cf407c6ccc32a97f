// The weeks in which the shop is closed. No subscription is edited here, since each run's schedule
// is laid out around these weeks whenever it's read.
import server/backend { Now, Staff, Tx, User }
import ./calendar { DatedSpan, Span, Week }
import ./deadlines
import ./notices
import ./state { Reason, State }

pub data Closure { weeks: DatedSpan, reason: Text }

// Lists the closed weeks that are still to come. Neighbors that have the same reason are joined.
export query upcoming(_: User, db: State, now: Now) -> List<Closure> {
  today = db.calendar(now)
  weeks = db.closures.all().from(today.upcoming_week()).keys()
  spans = calendar.spans(weeks, (a, b) => db.closures.get(a) == db.closures.get(b))
  spans.map(span => Closure {
    weeks: today.dated(span),
    reason: db.closures.get(span.first) else panic("the week came from this table"),
  })
}

export mutation close(_: Staff, edit db: State, now: Now, span: Span, reason: Reason) {
  claim if succeeds {
    every week: Week {
      db.closures.row(week)
        == if span.has(week) { some(reason) } else { (old db).closures.row(week) }
    }
  }

  deadlines.check_upcoming(db.calendar(now), span)
  for week in span.first..=span.last { db.closures.put(week, reason) }
}

export mutation reopen(staff: Staff, edit db: State, edit tx: Tx, span: Span) {
  claim if succeeds {
    every week: Week {
      db.closures.row(week) == if span.has(week) { none } else { (old db).closures.row(week) }
    }
  }

  deadlines.check_upcoming(db.calendar(tx.now), span)
  before = copy db
  for week in span.first..=span.last { db.closures.remove(week) }
  notices.announce(staff, before, edit db, edit tx)
}
