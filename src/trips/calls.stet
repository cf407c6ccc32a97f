// Previewing, entering and canceling a trip, which its customer or a florist may do.
part of trips

// Any weeks to pause for a trip, the bouquets that would move, and when the run would then end.
// `too_late` has any delivery day of the trip that can no longer be paused.
pub data TripPlan { span: Span?, moved: List<Date>, ends: Date?, too_late: List<Date> }

export query plan(
  user: User,
  db: State,
  now: Now,
  id: Text,
  from: Date,
  through: Date,
) -> TripPlan {
  claim if succeeds {
    saved_run(db, id) is some(old_run)
      and accounts_for(
        Trip { from, through },
        result.span,
        result.too_late,
        old_run,
        db.calendar(now, old_run.rota),
      )
  }

  var run = access.subscription(db, user, id).subscription.run
  (calendar, closed) = (db.calendar(now, run.rota), db.closed_weeks(run.rota))
  trip = Trip { from, through }
  (span, too_late) = weeks_to_pause(user, calendar, closed, run, trip)
  moved = run.schedule(closed).filter(week => calendar.delivers_between(week, from, through))
  enter_trip(edit run, trip, span, closed, calendar)
  TripPlan {
    span,
    moved: moved.map(week => calendar.delivery_date(week)),
    ends: run.schedule(closed).last().map(week => calendar.delivery_date(week)),
    too_late,
  }
}

// Returns the days that it was too late for, since a cutoff may have passed since the plan was
// shown.
export mutation add(user: User, edit db: State, now: Now, id: Text, trip: Trip) -> List<Date> {
  claim if succeeds { moves_only_open_weeks(old db, db, user, now, id) }
  claim if succeeds {
    saved_run(old db, id) is some(old_run)
      and saved_run(db, id) is some(run)
      and is_entered(trip, result, old_run, run, (old db).calendar(now, old_run.rota))
  }

  claim if succeeds {
    saved_run(old db, id) is some(old_run)
      and saved_run(db, id) is some(run)
      and rules.are_within_limit(old_run.trips, run.trips, (old db).almanac(now).day)
  }

  var opened = access.subscription(db, user, id)
  edit run = opened.subscription.run
  (calendar, closed) = (db.calendar(now, run.rota), db.closed_weeks(run.rota))
  (span, too_late) = weeks_to_pause(user, calendar, closed, run, trip)
  enter_trip(edit run, trip, span, closed, calendar)
  opened.save(edit db)
  too_late
}

fn enter_trip(edit run: Run, trip: Trip, weeks: Span?, closed: Set<Week>, calendar: Calendar) {
  claim every from: Week {
    if from <= (weeks?.first else from) {
      (old run).differs_only_in_pauses(run, from) and run.keeps_dates_before(from, old run, closed)
    }
  } by {
    earlier_weeks_are_spared(old run, run, closed, from)
  }

  claim every too_late: List<Date> {
    if accounts_for(trip, weeks, too_late, old run, calendar) {
      is_entered(trip, too_late, old run, run, calendar)
    }
  }

  claim if (old run).trips.has_room_for(trip, calendar.today())
      and trip.through >= calendar.today() {
    rules.are_within_limit((old run).trips, run.trips, calendar.almanac.day)
  }

  old_schedule = run.schedule(closed)
  pause_for(edit run, trip, weeks, calendar.today())
  if weeks is some(span) {
    take_over(edit run, closed, calendar, old_schedule, span.first)
  }

  prove identical(run, Run { ..old run, trips: run.trips, away: run.away })
  prove every week: Week {
    week >= (weeks?.first else week + 1) or run.away.has(week) == (old run).away.has(week)
  }
}

// `weeks` has those that it's not too late to pause.
pub fn pause_for(edit run: Run, trip: Trip, weeks: Span?, today: Date) {
  claim every week: Week {
    run.away.has(week) == ((old run).away.has(week) or (weeks is some(span) and span.has(week)))
  }

  claim every closed: Set<Week> {
    every from: Week {
      if from <= (weeks?.first else from) { run.keeps_dates_before(from, old run, closed) }
    }
  } by {
    earlier_weeks_are_spared(old run, run, closed, from)
  }

  claim every from: Week {
    if from <= (weeks?.first else from) { (old run).differs_only_in_pauses(run, from) }
  }

  claim run.trips.has_gained(trip, (old run).trips, today)
  claim if (old run).trips.has_room_for(trip, today) and trip.through >= today {
    rules.are_within_limit((old run).trips, run.trips, today.day_number())
  }

  claim identical(run, Run { ..old run, trips: run.trips, away: run.away })

  run.trips.enter(trip, today)
  span = weeks else return
  for week in span.first..=span.last { run.away.add(week) }
}

export mutation cancel(user: User, edit db: State, now: Now, id: Text, trip: Trip) {
  claim if succeeds { moves_only_open_weeks(old db, db, user, now, id) }
  claim if succeeds {
    saved_run(old db, id) is some(old_run)
      and saved_run(db, id) is some(run)
      and is_canceled(
        trip,
        old_run,
        run,
        (old db).calendar(now, old_run.rota),
        access.earliest_week(user, (old db).calendar(now, old_run.rota)),
      )
  }

  var opened = access.subscription(db, user, id)
  calendar = db.calendar(now, opened.subscription.run.rota)
  cancel_trip(edit opened.subscription.run, trip, calendar, access.earliest_week(user, calendar))
  opened.save(edit db)
}

// Frees the weeks that no other trip needs. Those before `earliest` stay paused, on their own.
fn cancel_trip(edit run: Run, trip: Trip, calendar: Calendar, earliest: Week) {
  claim is_canceled(trip, old run, run, calendar, earliest)
  claim every closed: Set<Week> { run.keeps_dates_before(earliest, old run, closed) } by {
    earlier_weeks_are_spared(old run, run, closed, earliest)
  }

  needed = covered_weeks(run, calendar)
  run.trips.entered.swap_remove(trip)
  prove every other: Trip {
    other == trip or run.trips.entered.get(other) == (old run).trips.entered.get(other)
  }

  freed = needed.difference(covered_weeks(run, calendar)).intersection(run.away)
  run.away.remove_all(freed)
  run.paused.add_all(freed.filter(week => week < earliest))
  prove every week: Week {
    freed.has(week)
      == ((old run).away.has(week)
        and cover(old run, calendar, week)
        and not cover(run, calendar, week))
  }
}

// The trip is gone. Each of its weeks from `earliest` on is freed, unless it's paused on its own or
// by another trip.
spec fn is_canceled(
  trip: Trip,
  old_run: Run,
  run: Run,
  calendar: Calendar,
  earliest: Week,
) -> Bool {
  identical(run, Run { ..old_run, paused: run.paused, trips: run.trips, away: run.away })
    and not run.trips.entered.has(trip)
    and identical(run.trips.resumed, old_run.trips.resumed)
    and (every other: Trip {
      other == trip or run.trips.entered.get(other) == old_run.trips.entered.get(other)
    })
    and every week: Week {
      is_freed = week >= earliest
        and cover(old_run, calendar, week)
        and not (old_run.paused.has(week) or cover(run, calendar, week))
      run.is_paused(week) == (old_run.is_paused(week) and not is_freed)
    }
}

// Only this run's trips have changed, and the pauses of weeks that the user may still move.
spec fn moves_only_open_weeks(
  before: State,
  after: State,
  user: User,
  now: Moment,
  id: Str,
) -> Bool {
  spares_the_others(before, after, id)
    and keeps_its_recipient(before, after, id)
    and saved_run(before, id) is some(old_run)
    and saved_run(after, id) is some(run)
    and old_run.differs_only_in_pauses(
      run,
      access.earliest_week(user, before.calendar(now, old_run.rota)),
    )
}

// The trip is saved, and pauses no week outside it, though another trip may take one over. Each of
// its delivery days is paused, delivered or named as too late.
spec fn is_entered(
  trip: Trip,
  too_late: [Date],
  old_run: Run,
  run: Run,
  calendar: Calendar,
) -> Bool {
  run.trips.has_gained(trip, old_run.trips, calendar.today())
    and identical(run.paused, old_run.paused)
    and every week: Week {
      if calendar.delivers_between(week, trip.from, trip.through) {
        run.is_paused(week) or run.delivered.has(week) or too_late.has(calendar.delivery_date(week))
      } else {
        run.away.has(week) == old_run.away.has(week)
          or (run.away.has(week) and cover(old_run, calendar, week))
      }
    }
}

// Returns any weeks that the trip would pause, and the days that it's too late for. The span has
// closed weeks too, so the pause still holds if the shop reopens.
fn weeks_to_pause(
  user: User,
  calendar: Calendar,
  closed: Set<Week>,
  run: Run,
  trip: Trip,
) -> (Span?, List<Date>) {
  claim if succeeds { accounts_for(trip, result.0, result.1, run, calendar) }
  claim if succeeds and result.0 is some(weeks) {
    weeks.first >= access.earliest_week(user, calendar)
  }

  claim if succeeds {
    run.trips.has_room_for(trip, calendar.today()) and trip.through >= calendar.today()
  }

  if trip.through < trip.from {
    fail calls.invalid("The last day away can't be before the first.")
  }

  deadlines.check_dates(calendar, trip.from, trip.through)
  if not run.trips.has_room_for(trip, calendar.today()) {
    fail calls.invalid(
      "A subscription can have at most {max_trips} trips that aren't over. Cancel one first."
    )
  }

  covered = calendar.weeks_delivering(trip.from, trip.through) else return (none, [])

  // A cutoff that has passed only matters if that week has a bouquet.
  if run.schedule(closed).first_where(week => covered.has(week)) is some(due) {
    access.check_may_move(user, calendar, Span.just(due))
  }

  first = max(covered.first, access.earliest_week(user, calendar))
  var too_late = List<Date>()
  for week in covered.first..first {
    invariant every other: Week {
      if covered.has(other) and other < week {
        run.is_paused(other)
          or run.delivered.has(other)
          or too_late.has(calendar.delivery_date(other))
      }
    }

    if covered.has(week) and not (run.is_paused(week) or run.delivered.has(week)) {
      too_late.push(calendar.delivery_date(week))
    }
  }

  if first > covered.last { return (none, too_late) }
  span = Span { first, last: covered.last }
  access.check_may_move(user, calendar, span)
  pauses.check_undelivered(run, span)
  (span, too_late)
}

// The pause stays within the trip, and the customer is told of any day in it that could still get a
// bouquet.
spec fn accounts_for(
  trip: Trip,
  weeks: Span?,
  too_late: [Date],
  run: Run,
  calendar: Calendar,
) -> Bool {
  every week: Week {
    if weeks is some(span) and span.has(week) {
      calendar.delivers_between(week, trip.from, trip.through)
    } else if calendar.delivers_between(week, trip.from, trip.through) {
      run.is_paused(week) or run.delivered.has(week) or too_late.has(calendar.delivery_date(week))
    }
  }
}
