// Pausing and resuming weeks, which a customer does for themselves or a florist does for them.
import calls
import time { Date }
import server/backend { Now, User }
import ./access { keeps_its_recipient, saved_run, spares_the_others }
import ./calendar { Calendar, Span, Week }
import ./deadlines
import ./run { Run }
import ./state { State, no_account }

export mutation pause(user: User, edit db: State, now: Now, id: Text, span: Span) {
  claim if succeeds { sets_pauses(old db, db, id, span, true) }
  claim if is_theirs_to_move(old db, user, now, id, span) and saved_run(old db, id) is some(was) {
    succeeds == every week, _ in was.delivered { not span.has(week) }
  }

  var opened = access.subscription(db, user, id)
  access.check_may_move(user, db.calendar(now), span)
  check_undelivered(opened.subscription.run, span)
  opened.subscription.run.pause(span)
  opened.save(edit db)
}

export mutation resume(user: User, edit db: State, now: Now, id: Text, span: Span) {
  claim if succeeds { sets_pauses(old db, db, id, span, false) }
  claim if is_theirs_to_move(old db, user, now, id, span) { succeeds }

  var opened = access.subscription(db, user, id)
  access.check_may_move(user, db.calendar(now), span)
  opened.subscription.run.resume(span)
  opened.save(edit db)
}

// Just these weeks of this one run were paused or resumed.
spec fn sets_pauses(before: State, after: State, id: Str, span: Span, is_paused: Bool) -> Bool {
  spares_the_others(before, after, id)
    and keeps_its_recipient(before, after, id)
    and saved_run(before, id) is some(was)
    and saved_run(after, id) is some(run)
    and identical(run, Run { ..was, paused: run.paused })
    and every week: Week {
      run.paused.has(week) == if span.has(week) { is_paused } else { was.paused.has(week) }
    }
}

// The subscription is the user's own, and the weeks are in the coming year, with their cutoff
// ahead.
spec fn is_theirs_to_move(db: State, user: User, now: Moment, id: Str, span: Span) -> Bool {
  user.id != no_account
    and db.subscriptions.row(id)?.owner == user.id
    and span.first >= db.calendar(now).first_open_week()
    and span.last <= db.calendar(now).upcoming_week() + 52
}

// The weeks to pause for a trip, the bouquets that would move, and when the run would then end.
// `too_late` has any delivery day of the trip that can no longer be paused.
pub data Trip { span: Span, moved: List<Date>, ends: Date?, too_late: List<Date> }

// The span has the trip's closed weeks too, so the pause still holds if the shop reopens.
export query plan_trip(
  user: User,
  db: State,
  now: Now,
  id: Text,
  from: Date,
  through: Date,
) -> Trip {
  claim if succeeds {
    saved_run(db, id) is some(saved)
      and db.calendar(now).weeks_delivering(from, through) is some(weeks)
      and result.accounts_for(weeks, saved, db.calendar(now))
  }

  var run = access.subscription(db, user, id).subscription.run
  (today, closed) = (db.calendar(now), db.closed_weeks())
  away = weeks_away(today, from, through)
  moved = run.schedule(closed).filter(week => away.has(week))

  // A cutoff that has passed only matters if that week has a bouquet.
  earliest = min(access.earliest_week(user, today), moved.first() else away.last)
  span = Span { first: max(away.first, earliest), last: away.last }
  access.check_may_move(user, today, span)
  check_undelivered(run, span)
  var too_late = List<Date>()
  for week in away.first..span.first {
    if not (run.paused.has(week) or run.delivered.has(week)) {
      too_late.push(today.delivery_date(week))
    }
  }

  run.pause(span)
  Trip {
    span,
    moved: moved.map(week => today.delivery_date(week)),
    ends: run.schedule(closed).last().map(week => today.delivery_date(week)),
    too_late,
  }
}

// The pause stays within the trip, and the customer is told of any day in it that could still get a
// bouquet.
spec fn Trip.accounts_for(self, away: Span, run: Run, today: Calendar) -> Bool {
  every week: Week {
    if not away.has(week) {
      not @span.has(week)
    } else {
      @span.has(week)
        or run.paused.has(week)
        or run.delivered.has(week)
        or @too_late.has(today.delivery_date(week))
    }
  }
}

fn weeks_away(today: Calendar, from: Date, through: Date) -> Span {
  if through < from {
    fail calls.invalid("The last day away can't be before the first.")
  }

  deadlines.check_dates(today, from, through)
  today.weeks_delivering(from, through)
    else fail calls.invalid("There's no delivery day in those dates, so there's nothing to pause.")
}

fn check_undelivered(run: Run, span: Span) {
  for week, date in run.delivered {
    if span.has(week) {
      fail calls.invalid("The bouquet for {deadlines.day_text(date)} has already been delivered.")
    }
  }
}
