// A florist's record of what became of each bouquet.
import calls
import time { Date }
import server/backend { Now, Staff, User }
import ./access { Opened, keeps_its_recipient, saved_run, spares_the_others }
import ./calendar { Almanac, Calendar, Week }
import ./deadlines
import ./rota { RoundId }
import ./run { Run, adds_only_at_the_end }
import ./state { Closures, State }
import ./trips

pub type Mark = delivered | missed

fn mark_of(run: Run, week: Week) -> Mark? {
  claim (result == some(:delivered)) == run.delivered.has(week)
  claim (result is not none) == (run.delivered.has(week) or run.missed.has(week))

  if run.delivered.has(week) { :delivered } else if run.missed.has(week) { :missed } else { none }
}

// Marks a round's bouquet for each of the subscriptions, or for none if any is refused. One that
// already has this mark is left as it is, since two florists may be ticking off the same list.
export mutation mark(
  staff: Staff,
  edit db: State,
  now: Now,
  ids: List<Text>,
  week: Week,
  round: RoundId,
  outcome: Mark,
) {
  claim if succeeds {
    every id in ids {
      saved_run(db, id) is some(run)
        and mark_of(run, week) == outcome
        and run.rota.round_in(week) == round
    }
  }

  claim if succeeds {
    marks_only(ids, old db, db, (old db).all_closures(), (old db).almanac(now), week, outcome)
  }

  // For the proofs of `State.rules`.
  claim if succeeds {
    every id: Text {
      if saved_run(old db, id) is some(old_run) and saved_run(db, id) is some(run) {
        if old_run.schedule((old db).closed_weeks(old_run.rota)) returns old_schedule {
          every other in run.set_aside {
            old_run.set_aside.has(other)
              or (other < (old db).calendar(now, old_run.rota).first_open_week()
                and not old_schedule.has(other))
          }
        }
      }
    }
  }

  (almanac, closures) = (db.almanac(now), db.all_closures())
  for done, id in ids {
    invariant marks_only(ids, old db, db, closures, almanac, week, outcome)
    invariant every i in 0..done {
      saved_run(db, ids[i]) is some(run)
        and mark_of(run, week) == outcome
        and run.rota.round_in(week) == round
    }

    var opened = access.subscription(db, User.of_staff(staff), id)
    rota = copy opened.subscription.run.rota
    (calendar, closed) = (almanac.calendar(rota), closures.weeks(rota))
    deadlines.check_begun(calendar, week)
    check_on_round(opened, calendar, week, round)
    if mark_of(opened.subscription.run, week) == outcome { continue }
    check_scheduled(opened, closed, calendar, week)
    match outcome {
      :delivered => opened.subscription.run.deliver(closed, week, calendar.delivery_date(week))
      :missed => opened.subscription.run.miss(closed, week, calendar.first_open_week())
    }

    opened.save(edit db)
  }
}

// Each subscription is as it was, unless it's one of these and has been marked.
spec fn marks_only(
  ids: [Text],
  before: State,
  after: State,
  closures: Closures,
  almanac: Almanac,
  week: Week,
  outcome: Mark,
) -> Bool {
  every id: Text {
    identical(after.subscriptions.row(id), before.subscriptions.row(id))
      or (ids.has(id)
        and keeps_its_recipient(before, after, id)
        and saved_run(before, id) is some(old_run)
        and saved_run(after, id) is some(run)
        and is_marked(
          old_run,
          run,
          closures.weeks(old_run.rota),
          almanac.calendar(old_run.rota),
          week,
          outcome,
        ))
  }
}

// The run had a bouquet in this week, which now has this mark. Its pauses, other dates and other
// marks are as they were, and a bouquet that makes up for it comes last, in a week whose cutoff is
// ahead.
spec fn is_marked(
  old_run: Run,
  run: Run,
  closed: Set<Week>,
  calendar: Calendar,
  week: Week,
  outcome: Mark,
) -> Bool {
  week <= calendar.this_week()
    and mark_of(run, week) == outcome
    and differs_only_in_mark(old_run, run, week)
    and identical(run.away, old_run.away)
    and (if outcome is :delivered { run.delivered.get(week) == calendar.delivery_date(week) })
    and if old_run.schedule(closed) returns old_schedule {
      old_schedule.has(week)
        and run.sets_aside_only_before(calendar.first_open_week(), old_run, old_schedule)
        and if run.schedule(closed) returns schedule {
          (every other in old_schedule { schedule.has(other) == (other != week) })
            and adds_only_at_the_end(old_schedule, schedule, calendar.first_open_week())
        }
    }
}

// Apart from any weeks that are set aside or taken by a trip, only this week's mark has changed.
spec fn differs_only_in_mark(old_run: Run, run: Run, week: Week) -> Bool {
  identical(run, Run {
    ..old_run,
    delivered: run.delivered,
    missed: run.missed,
    missed_on: run.missed_on,
    set_aside: run.set_aside,
    away: run.away,
  })
    and every other: Week {
      other == week
        or (run.delivered.get(other) == old_run.delivered.get(other)
          and run.missed_on.get(other) == old_run.missed_on.get(other)
          and run.missed.has(other) == old_run.missed.has(other))
    }
}

// Returns the day on which this week's bouquet would be owed if its mark were taken back, unless it
// can go back to its own week.
export query plan_undo(staff: Staff, db: State, now: Now, id: Text, week: Week) -> Date? {
  run = access.subscription(db, User.of_staff(staff), id).subscription.run
  calendar = db.calendar(now, run.rota)
  undo(run, db.closed_weeks(run.rota), calendar, week).elsewhere
    .first()
    .map(it => calendar.delivery_date(it))
}

// A run without one of its marks, and any other week in which that bouquet is then owed.
data Undone { run: Run, elsewhere: List<Week> }

fn undo(old_run: Run, closed: Set<Week>, calendar: Calendar, week: Week) -> Undone {
  claim if succeeds and old_run.is_marked(week) {
    is_unmarked(old_run, result.run, closed, calendar, week)
  }

  claim if succeeds {
    every agreed: Date? {
      if every other in result.elsewhere { agreed == calendar.delivery_date(other) } {
        adds_only(agreed, old_run, result.run, closed, calendar, week)
      }
    }
  }

  var run = copy old_run
  run.unmark(closed, week, calendar.first_open_week())
  (old_schedule, freed) = (old_run.schedule(closed), run.schedule(closed))
  if mark_of(old_run, week) == some(:missed) and not freed.has(week) {
    fail calls.invalid(
      "That bouquet has since been made up, moved or refunded, so it can't go back."
    )
  }

  // If a trip takes the week, a missed bouquet stays at the end, which the florist doesn't expect.
  trips.take_over(edit run, closed, calendar, old_schedule, calendar.upcoming_week())
  expected = Set.of(old_schedule).intersection(Set.of(freed))
  elsewhere = run.schedule(closed).filter(other => other != week and not expected.has(other))
  Undone { run, elsewhere }
}

// `seen` is the mark that the florist means to take back, and `agreed` is any day from `plan_undo`
// that they've confirmed.
export mutation unmark(
  staff: Staff,
  edit db: State,
  now: Now,
  id: Text,
  week: Week,
  seen: Mark,
  agreed: Date? = none,
) {
  claim if succeeds {
    saved_run(old db, id) is some(old_run)
      and saved_run(db, id) is some(run)
      and is_unmarked(
        old_run,
        run,
        (old db).closed_weeks(old_run.rota),
        (old db).calendar(now, old_run.rota),
        week,
      )
  }

  claim if succeeds {
    saved_run(old db, id) is some(old_run)
      and saved_run(db, id) is some(run)
      and adds_only(
        agreed,
        old_run,
        run,
        (old db).closed_weeks(old_run.rota),
        (old db).calendar(now, old_run.rota),
        week,
      )
  }

  claim if succeeds {
    keeps_its_recipient(old db, db, id) and spares_the_others(old db, db, id)
  }

  var opened = access.subscription(db, User.of_staff(staff), id)
  rota = copy opened.subscription.run.rota
  (calendar, closed) = (db.calendar(now, rota), db.closed_weeks(rota))
  current = mark_of(opened.subscription.run, week) else return
  if current != seen {
    fail calls.invalid("Someone has since marked that bouquet as {current.name}.")
  }

  undone = undo(opened.subscription.run, closed, calendar, week)
  check_agreed(agreed, undone.elsewhere, calendar)
  opened.subscription.run = undone.run
  opened.save(edit db)
}

// The week has no mark. A missed bouquet is back in its week and comes off the end, unless a trip
// took that. The other dates stay, and any new one is in a week whose cutoff is ahead.
spec fn is_unmarked(
  old_run: Run,
  run: Run,
  closed: Set<Week>,
  calendar: Calendar,
  week: Week,
) -> Bool {
  was_missed = mark_of(old_run, week) == some(:missed)
  mark_of(run, week) is none
    and run.delivered.all((other, _) => old_run.delivered.has(other))
    and run.missed.all(other => old_run.missed.has(other))
    and differs_only_in_mark(old_run, run, week)
    and trips.took_only_empty_weeks(old_run, run, closed, calendar)
    and if old_run.schedule(closed) returns old_schedule {
      run.sets_aside_only_before(calendar.first_open_week(), old_run, old_schedule)
        and (mark_of(old_run, week) is none
          or trips.leave_no_day_free(run, closed, calendar, old_schedule, calendar))
        and if run.schedule(closed) returns schedule {
          (if was_missed {
            schedule.has(week) or (run.away.has(week) and trips.cover(run, calendar, week))
          })
            and (every other in old_schedule {
              schedule.has(other) or (was_missed and other == old_schedule.last())
            })
            and every other in schedule {
              other == week or old_schedule.has(other) or other >= calendar.first_open_week()
            }
        }
    }
}

fn check_agreed(agreed: Date?, weeks: [Week], calendar: Calendar) {
  claim succeeds == every week in weeks { agreed == calendar.delivery_date(week) }

  other = weeks.first_where(it => agreed != calendar.delivery_date(it)) else return
  day = deadlines.day_text(calendar.delivery_date(other))
  fail calls.invalid("That bouquet would now be owed on {day}. Click Undo again to confirm it.")
}

// No bouquet appears outside this week, unless the florist agreed to its day.
spec fn adds_only(
  agreed: Date?,
  old_run: Run,
  run: Run,
  closed: Set<Week>,
  calendar: Calendar,
  week: Week,
) -> Bool {
  if old_run.schedule(closed) returns old_schedule {
    if run.schedule(closed) returns schedule {
      every other in schedule {
        other == week or old_schedule.has(other) or agreed == calendar.delivery_date(other)
      }
    }
  }
}

// A list that's out of date mustn't tick off a bouquet that now goes out on another day.
fn check_on_round(opened: Opened, calendar: Calendar, week: Week, round: RoundId) {
  (name, run) = (opened.subscription.customer.name, opened.subscription.run)
  if run.rota.round_in(week) == round { return }
  day = deadlines.day_text(run.date_of(calendar, week))
  fail calls.invalid("{name} is now on the round of {day}, so nothing was marked.")
}

fn check_scheduled(opened: Opened, closed: Set<Week>, calendar: Calendar, week: Week) {
  (name, run) = (opened.subscription.customer.name, opened.subscription.run)
  if run.schedule(closed).has(week) { return }
  day = deadlines.day_text(run.date_of(calendar, week))
  if mark_of(run, week) is some(other) {
    fail calls.invalid("{name}'s bouquet for {day} is already marked as {other.name}.")
  }

  fail calls.invalid("{name} has no bouquet scheduled for {day}, so nothing was marked.")
}
