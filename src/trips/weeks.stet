// Which of a run's weeks its trips pause, and how that keeps up with a change.
part of trips

// The week's delivery day is in one of the trips, and nobody has resumed it since that was entered.
pub spec fn cover(run: Run, calendar: Calendar, week: Week) -> Bool {
  any trip, _ in run.trips.entered {
    calendar.delivers_between(week, trip.from, trip.through)
      and not run.trips.is_resumed(week, trip)
  }
}

pub fn covered_weeks(run: Run, calendar: Calendar) -> Set<Week> {
  claim every week: Week { result.has(week) == cover(run, calendar, week) }

  var weeks = Set<Week>()
  for trip, _ in run.trips.entered {
    invariant every week: Week {
      weeks.has(week) == any seen, _ in run.trips.entered {
        not _rest.has(seen)
          and calendar.delivers_between(week, seen.from, seen.through)
          and not run.trips.is_resumed(week, seen)
      }
    }

    spec earlier = weeks
    span = calendar.weeks_delivering(trip.from, trip.through) else continue
    for week in span.first..=span.last {
      invariant every other: Week {
        weeks.has(other)
          == (earlier.has(other)
            or (span.first <= other < week and not run.trips.is_resumed(other, trip)))
      }

      if not run.trips.is_resumed(week, trip) { weeks.add(week) }
    }
  }

  weeks
}

// ## Following a new delivery day

// Of the weeks that have a new delivery day, the trips pause those whose new day is in them.
pub fn follow_new_days(edit run: Run, old_calendar: Calendar, calendar: Calendar) {
  claim every week: Week {
    run.away.has(week)
      == if is_settled(run, old_calendar, calendar, week) {
        (old run).away.has(week)
      } else {
        cover(run, calendar, week)
      }
  }

  claim identical(run, Run { ..old run, away: run.away })

  settled = run.away.filter(week => is_settled(run, old_calendar, calendar, week))
  moved =
    covered_weeks(run, calendar).filter(week => not is_settled(run, old_calendar, calendar, week))
  run.away = settled.union(moved)
}

fn is_settled(run: Run, old_calendar: Calendar, calendar: Calendar, week: Week) -> Bool {
  not calendar.has_moved(week, old_calendar)
    or week < calendar.upcoming_week()
    or run.is_marked(week)
}

// Of the weeks that have a new delivery day, the trips pause just those whose new day is in them,
// apart from those that are marked or have passed. They free no other, and take none that had a
// bouquet.
pub spec fn have_followed_new_days(
  old_run: Run,
  run: Run,
  old_schedule: [Week],
  old_calendar: Calendar,
  calendar: Calendar,
) -> Bool {
  every week: Week {
    if week < calendar.upcoming_week() or old_run.delivered.has(week) or old_run.missed.has(week) {
      run.away.has(week) == old_run.away.has(week)
    } else if calendar.has_moved(week, old_calendar) {
      run.away.has(week) == cover(old_run, calendar, week)
    } else {
      run.away.has(week) == old_run.away.has(week)
        or (run.away.has(week) and cover(old_run, calendar, week) and not old_schedule.has(week))
    }
  }
}

// ## Taking over a week
// A trip leaves a week alone while it's marked or past its cutoff. It takes that over, by pausing
// it, as soon as a change could give it a bouquet.

// Takes over the weeks from `earliest` on that are now free or open. An earlier release may have
// put a bouquet of `old_schedule` inside a trip, and that keeps its date.
pub fn take_over(
  edit run: Run,
  closed: Set<Week>,
  calendar: Calendar,
  old_schedule: [Week],
  earliest: Week,
) {
  claim every week: Week {
    run.away.has(week)
      == ((old run).away.has(week)
        or (week >= earliest and may_take_over(old run, closed, calendar, old_schedule, week)))
  }

  claim identical(run, Run { ..old run, away: run.away })

  // From `earliest` on, no bouquet is inside a trip unless it was there already.
  claim every week: Week {
    if week >= earliest and run.can_take(closed, week) and cover(run, calendar, week) {
      old_schedule.has(week)
    }
  }

  claim every others: Set<Week> { run.keeps_dates_before(earliest, old run, others) } by {
    earlier_weeks_are_spared(old run, run, others, earliest)
  }

  // No bouquet is moved from any other week.
  claim if (old run).schedule(closed) returns on_entry {
    if run.schedule(closed) returns schedule {
      every week in on_entry {
        schedule.has(week)
          or (run.away.has(week) and cover(run, calendar, week) and not old_schedule.has(week))
      }
    }
  } by {
    dates_stay(old run, run, closed, (old run).schedule(closed), run.schedule(closed), none)
  }

  first_open = calendar.first_open_week()
  taken = covered_weeks(run, calendar).filter(week => {
    week >= earliest
      and not (run.away.has(week) or old_schedule.has(week) or run.is_marked(week))
      and (week >= first_open or (run.is_in_rhythm(week) and run.is_free(closed, week)))
  })

  prove every week: Week {
    taken.has(week)
      == (week >= earliest
        and not run.away.has(week)
        and may_take_over(run, closed, calendar, old_schedule, week))
  }

  run.away.add_all(taken)
}

pub spec fn may_take_over(
  run: Run,
  closed: Set<Week>,
  calendar: Calendar,
  old_schedule: [Week],
  week: Week,
) -> Bool {
  cover(run, calendar, week)
    and not (old_schedule.has(week) or run.delivered.has(week) or run.missed.has(week))
    and (week >= calendar.first_open_week() or run.can_take(closed, week))
}

// The trips still pause what they did. Any other week that they pause is in one, and had no
// bouquet.
pub spec fn took_only_empty_weeks(
  old_run: Run,
  run: Run,
  closed: Set<Week>,
  calendar: Calendar,
) -> Bool {
  if old_run.schedule(closed) returns old_schedule {
    every week: Week {
      run.away.has(week) == old_run.away.has(week)
        or (run.away.has(week) and cover(run, calendar, week) and not old_schedule.has(week))
    }
  }
}

// ## What a change promises someone who is away

// No bouquet is on a coming day inside a trip, unless the run had one on that very day.
pub spec fn contain_no_new_bouquet(
  run: Run,
  closed: Set<Week>,
  calendar: Calendar,
  old_schedule: [Week],
  old_calendar: Calendar,
) -> Bool {
  if run.schedule(closed) returns schedule {
    every week in schedule {
      if week >= calendar.upcoming_week() and cover(run, calendar, week) {
        old_schedule.has(week) and not calendar.has_moved(week, old_calendar)
      }
    }
  }
}

// This says more: no such day is even free for a bouquet, however far the run is renewed.
pub spec fn leave_no_day_free(
  run: Run,
  closed: Set<Week>,
  calendar: Calendar,
  old_schedule: [Week],
  old_calendar: Calendar,
) -> Bool {
  every week: Week {
    if week >= calendar.upcoming_week()
        and run.can_take(closed, week)
        and cover(run, calendar, week) {
      old_schedule.has(week) and not calendar.has_moved(week, old_calendar)
    }
  }
}
