// Pausing and resuming weeks, which a customer does for themselves or a florist does for them.
import calls
import server/backend { Now, User }
import ./access { keeps_its_recipient, saved_run, spares_the_others }
import ./calendar { Calendar, Span, Week }
import ./deadlines
import ./run { Run }
import ./run_proofs { earlier_weeks_are_spared }
import ./state { State, no_account }
import ./trips

export mutation pause(user: User, edit db: State, now: Now, id: Text, span: Span) {
  claim if succeeds { sets_pauses(old db, db, now, id, span, true) }
  claim if is_theirs_to_move(old db, user, now, id, span)
      and saved_run(old db, id) is some(old_run) {
    succeeds == every week, _ in old_run.delivered { not span.has(week) }
  }

  // For the proofs of `State.rules`.
  claim if succeeds {
    saved_run(old db, id) is some(old_run)
      and saved_run(db, id) is some(run)
      and old_run.differs_only_in_pauses(
        run,
        access.earliest_week(user, (old db).calendar(now, old_run.rota)),
      )
  }

  var opened = access.subscription(db, user, id)
  edit run = opened.subscription.run
  (calendar, closed) = (db.calendar(now, run.rota), db.closed_weeks(run.rota))
  access.check_may_move(user, calendar, span)
  check_undelivered(run, span)
  pause_weeks(edit run, span, closed, calendar)
  opened.save(edit db)
}

fn pause_weeks(edit run: Run, span: Span, closed: Set<Week>, calendar: Calendar) {
  claim run.keeps_dates_before(span.first, old run, closed) by {
    earlier_weeks_are_spared(old run, run, closed, span.first)
  }

  claim trips.took_only_empty_weeks(old run, run, closed, calendar)
  claim every from: Week {
    if from <= span.first { (old run).differs_only_in_pauses(run, from) }
  }

  old_schedule = run.schedule(closed)
  run.pause(span)

  // After a switch, a florist's pause can push a bouquet into another week that's past its cutoff.
  trips.take_over(edit run, closed, calendar, old_schedule, span.first)
}

export mutation resume(user: User, edit db: State, now: Now, id: Text, span: Span) {
  claim if succeeds { sets_pauses(old db, db, now, id, span, false) }
  claim if is_theirs_to_move(old db, user, now, id, span) { succeeds }

  var opened = access.subscription(db, user, id)
  access.check_may_move(user, db.calendar(now, opened.subscription.run.rota), span)
  opened.subscription.run.resume(span)
  opened.save(edit db)
}

// Just these weeks of this one run were paused or resumed, apart from any that a trip took over.
spec fn sets_pauses(
  before: State,
  after: State,
  now: Moment,
  id: Str,
  span: Span,
  is_paused: Bool,
) -> Bool {
  spares_the_others(before, after, id)
    and keeps_its_recipient(before, after, id)
    and saved_run(before, id) is some(old_run)
    and saved_run(after, id) is some(run)
    and identical(run, Run { ..old_run, paused: run.paused, trips: run.trips, away: run.away })
    and (every week: Week {
      run.paused.has(week) == (if span.has(week) { is_paused } else { old_run.paused.has(week) })
    })
    and if is_paused {
      identical(run.trips, old_run.trips)
        and span.first >= before.calendar(now, old_run.rota).upcoming_week()
        and run.keeps_dates_before(span.first, old_run, before.closed_weeks(old_run.rota))
        and trips.took_only_empty_weeks(
          old_run,
          run,
          before.closed_weeks(old_run.rota),
          before.calendar(now, old_run.rota),
        )
    } else {
      run.notes_resumption(old_run, span) and every week: Week {
        run.away.has(week) == (old_run.away.has(week) and not span.has(week))
      }
    }
}

// The subscription is the user's own, and the weeks are in the coming year, with their cutoff
// ahead.
spec fn is_theirs_to_move(db: State, user: User, now: Moment, id: Str, span: Span) -> Bool {
  user.id != no_account
    and db.subscriptions.row(id)?.owner == user.id
    and saved_run(db, id) is some(run)
    and span.first >= db.calendar(now, run.rota).first_open_week()
    and span.last <= db.calendar(now, run.rota).upcoming_week() + 52
}

pub fn check_undelivered(run: Run, span: Span) {
  for week, date in run.delivered {
    if span.has(week) {
      fail calls.invalid("The bouquet for {deadlines.day_text(date)} has already been delivered.")
    }
  }
}
