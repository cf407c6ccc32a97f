// Sending one bouquet on another round's day in its week, which its customer or a florist may do.
import calls { Seen }
import time { Date }
import server/backend { Now, Tx, User }
import ./access { keeps_its_recipient, saved_run, spares_the_others }
import ./calendar { Almanac, Calendar, Week }
import ./deadlines
import ./notices
import ./rota { RoundId }
import ./rules
import ./run { Run }
import ./run_proofs { same_weeks_are_scheduled }
import ./shop
import ./state { Closures, Shop, State }
import ./trips

pub data DayChoice { id: Text, week: Week, key round: RoundId, date: Date, is_usual: Bool }
pub type Obstacle = passed | cutoff | closed | trip
pub data RuledOut { key round: RoundId, date: Date, obstacle: Obstacle }

// Each list is in order of day. A round that this user may never choose is in neither.
pub data OtherDays { choices: List<DayChoice> = [], ruled_out: List<RuledOut> = [] }

// Sorts the week's other days into those that this user could send its bouquet on, and the rest.
export query other_days(user: User, db: State, now: Now, id: Text, week: Week) -> OtherDays {
  claim if succeeds {
    saved_run(db, id) is some(run) and every round: RoundId {
      (any choice in result.choices { choice.round == round })
        == (round < db.almanac(now).timetables.size
          and round != run.rota.round_in(week)
          and may_change(user, run, week, round, db.settings(), db.all_closures(), db.almanac(now)))
    }
  }

  claim if succeeds {
    saved_run(db, id) is some(run) and every round: RoundId {
      (any day in result.ruled_out { day.round == round })
        == (round < db.almanac(now).timetables.size
          and round != run.rota.round_in(week)
          and (access.is_florist(user)
            or round == run.rota.usual_in(week)
            or db.settings().rounds[round].is_offered)
          and not may_join(
            user,
            run,
            week,
            round,
            db.settings(),
            db.all_closures(),
            db.almanac(now),
          ))
    }
  }

  claim if succeeds {
    saved_run(db, id) is some(run) and every day in result.ruled_out {
      day.obstacle.holds(user, run, week, day.round, db.all_closures(), db.almanac(now))
    }
  }

  run = access.subscription(db, user, id).subscription.run
  (settings, closures, almanac) = (db.settings(), db.all_closures(), db.almanac(now))
  check_may_leave(user, run, week, closures.weeks(run.rota), almanac.calendar(run.rota))
  others = almanac.rounds_by_day(week).filter(round => {
    round != run.rota.round_in(week) and may_consider(user, run, week, round, settings)
  })

  var days = OtherDays {}
  for done, round in others {
    invariant every other: RoundId {
      (any choice in days.choices { choice.round == other })
        == (others[..done].has(other)
          and may_join(user, run, week, other, settings, closures, almanac))
    }

    invariant every other: RoundId {
      (any day in days.ruled_out { day.round == other })
        == (others[..done].has(other)
          and not may_join(user, run, week, other, settings, closures, almanac))
    }

    invariant every day in days.ruled_out {
      day.obstacle.holds(user, run, week, day.round, closures, almanac)
    }

    choice = choice_of(id, run, week, round, almanac)
    match obstacle_to(user, run, week, round, closures, almanac) {
      none => days.choices.push(choice)
      some(obstacle) => days.ruled_out.push(RuledOut { round, date: choice.date, obstacle })
    }
  }

  days
}

// Returns the first reason why the bouquet can't go on this round's day. A closure or a trip would
// push it to the end of the run, and so change two weeks' totals.
fn obstacle_to(
  user: User,
  run: Run,
  week: Week,
  round: RoundId,
  closures: Closures,
  almanac: Almanac,
) -> Obstacle? {
  claim match result {
    some(obstacle) => obstacle.holds(user, run, week, round, closures, almanac)
    none => every other: Obstacle { not other.holds(user, run, week, round, closures, almanac) }
  }

  calendar = almanac.of_round(round)
  if week < calendar.upcoming_week() { return :passed }
  if week < access.earliest_week(user, calendar) { return :cutoff }
  if closures.has(week, round) { return :closed }
  if trips.covered_weeks(run, calendar).has(week) { :trip } else { none }
}

spec fn Obstacle.holds(
  self,
  user: User,
  run: Run,
  week: Week,
  round: RoundId,
  closures: Closures,
  almanac: Almanac,
) -> Bool {
  calendar = almanac.of_round(round)
  match self {
    :passed => week < calendar.upcoming_week()
    :cutoff => not (calendar.is_before_cutoff(week) or access.is_florist(user))
    :closed => closures.has(week, round)
    :trip => trips.cover(run, calendar, week)
  }
}

fn may_consider(user: User, run: Run, week: Week, round: RoundId, settings: Shop) -> Bool {
  round == run.rota.usual_in(week) or access.may_switch_to(user, settings.rounds[round])
}

// `seen` is the day that they chose, which new settings may since have moved.
export mutation change(user: User, edit db: State, edit tx: Tx, seen: Seen<DayChoice>) {
  spec choice = seen.value
  spec old_almanac = (old db).almanac((old tx).now)
  spec old_closures = (old db).all_closures()
  claim if succeeds {
    saved_run(old db, choice.id) is some(old_run)
      and saved_run(db, choice.id) is some(run)
      and may_change(
        user,
        old_run,
        choice.week,
        choice.round,
        (old db).settings(),
        old_closures,
        old_almanac,
      )
      and is_changed(old_run, run, choice.week, choice.round, old_closures, old_almanac)
      and old_almanac.calendar(run.rota).delivery_date(choice.week) == choice.date
  }

  claim if succeeds {
    keeps_its_recipient(old db, db, choice.id) and spares_the_others(old db, db, choice.id)
  }

  DayChoice { id, week, round, .. } = seen.value
  var opened = access.subscription(db, user, id)
  shop.check_has_round(db, round)
  (before, almanac, closures) = (copy db, db.almanac(tx.now), db.all_closures())
  run = changed(user, opened.subscription.run, week, round, db.settings(), closures, almanac)
  seen.check_unchanged(
    choice_of(id, run, week, round, almanac),
    "That day has changed since it was shown. Check it, and try again.",
  )
  opened.subscription.run = run
  opened.save(edit db)
  if access.is_florist(user) { notices.announce(user, [id], before, edit db, edit tx) }
}

fn choice_of(id: Str, run: Run, week: Week, round: RoundId, almanac: Almanac) -> DayChoice {
  date = almanac.of_round(round).delivery_date(week)
  DayChoice { id, week, round, date, is_usual: round == run.rota.usual_in(week) }
}

fn changed(
  user: User,
  old_run: Run,
  week: Week,
  round: RoundId,
  settings: Shop,
  closures: Closures,
  almanac: Almanac,
) -> Run {
  claim succeeds == may_change(user, old_run, week, round, settings, closures, almanac)
  claim if succeeds { is_changed(old_run, result, week, round, closures, almanac) }

  // For the proofs of `State.rules`.
  claim if succeeds and round < almanac.timetables.size {
    rules.changes_days_in_time(old_run, result.rota, almanac)
  }

  claim if succeeds and not access.is_florist(user) {
    rules.changes_only_open_weeks(old_run, result, almanac)
      and rules.joins_only_offered_rounds(old_run.rota, result.rota, settings)
  }

  closed = closures.weeks(old_run.rota)
  check_may_leave(user, old_run, week, closed, almanac.calendar(old_run.rota))
  check_may_join(user, old_run, week, round, settings, closures, almanac)
  var run = Run { ..old_run, rota: old_run.rota.with_day(week, round) }
  calendar = almanac.calendar(run.rota)
  spec old_calendar = almanac.calendar(old_run.rota)
  prove not trips.cover(old_run, calendar, week)
  prove run.rota.round_in(week) == round and not old_run.is_marked(week)
  prove calendar.delivery_date(week) == almanac.of_round(round).delivery_date(week)
  prove every other: Week {
    other == week or run.rota.round_in(other) == old_run.rota.round_in(other)
  }

  prove every other: Week {
    other == week or calendar.delivery_date(other) == old_calendar.delivery_date(other)
  }

  // A florist's change can put the cutoff of the week before ahead again, and a trip may want that.
  if access.is_florist(user) {
    trips.take_over(edit run, closed, calendar, old_run.schedule(closed), calendar.upcoming_week())
  }

  proof same_weeks_are_scheduled(old_run, run, closed, closures.weeks(run.rota))
  run
}

// The week has a bouquet, and the user is in time for both rounds. The new one is theirs to choose,
// isn't closed, and has its day outside their trips.
spec fn may_change(
  user: User,
  run: Run,
  week: Week,
  round: RoundId,
  settings: Shop,
  closures: Closures,
  almanac: Almanac,
) -> Bool {
  may_leave(user, run, week, closures.weeks(run.rota), almanac.calendar(run.rota))
    and may_join(user, run, week, round, settings, closures, almanac)
}

spec fn may_leave(user: User, run: Run, week: Week, closed: Set<Week>, calendar: Calendar) -> Bool {
  run.schedule(closed).has(week)
    and week
      >= if access.is_florist(user) { calendar.upcoming_week() } else { calendar.first_open_week() }
}

spec fn may_join(
  user: User,
  run: Run,
  week: Week,
  round: RoundId,
  settings: Shop,
  closures: Closures,
  almanac: Almanac,
) -> Bool {
  calendar = almanac.of_round(round)
  not (closures.has(week, round) or trips.cover(run, calendar, week))
    and if access.is_florist(user) {
      week >= calendar.upcoming_week()
    } else {
      week >= calendar.first_open_week()
        and (round == run.rota.usual_in(week) or settings.rounds.get(round)?.is_offered == true)
    }
}

// Just this week is on another round, apart from any empty one that a trip took over.
spec fn is_changed(
  old_run: Run,
  run: Run,
  week: Week,
  round: RoundId,
  closures: Closures,
  almanac: Almanac,
) -> Bool {
  (old_calendar, calendar) = (almanac.calendar(old_run.rota), almanac.calendar(run.rota))
  (old_closed, closed) = (closures.weeks(old_run.rota), closures.weeks(run.rota))
  identical(run, Run { ..old_run, rota: run.rota, away: run.away })
    and run.rota.usual() == old_run.rota.usual()
    and run.rota.round_in(week) == round
    and calendar.delivery_date(week) == almanac.of_round(round).delivery_date(week)
    and run.rota.changed.has(week) == (round != old_run.rota.usual_in(week))
    and trips.took_only_empty_weeks(old_run, run, old_closed, calendar)
    and not trips.cover(run, calendar, week)
    // The same weeks have a bouquet, so no week's total changes, and every other keeps its date.
    and run.has_the_weeks_of(old_run, old_closed, closed)
    and every other: Week {
      other == week
        or (run.rota.round_in(other) == old_run.rota.round_in(other)
          and run.date_of(calendar, other) == old_run.date_of(old_calendar, other))
    }
}

fn check_may_leave(user: User, run: Run, week: Week, closed: Set<Week>, calendar: Calendar) {
  claim succeeds == may_leave(user, run, week, closed, calendar)

  day = deadlines.day_text(run.date_of(calendar, week))
  if run.is_marked(week) {
    fail calls.invalid("The bouquet for {day} has already been marked.")
  }

  if not run.schedule(closed).has(week) {
    fail calls.invalid("There's no bouquet scheduled for {day}.")
  }

  access.check_in_time(user, calendar, week)
}

fn check_may_join(
  user: User,
  run: Run,
  week: Week,
  round: RoundId,
  settings: Shop,
  closures: Closures,
  almanac: Almanac,
) {
  claim succeeds == may_join(user, run, week, round, settings, closures, almanac)

  if not may_consider(user, run, week, round, settings) {
    fail calls.invalid("The shop isn't offering that round.")
  }

  obstacle = obstacle_to(user, run, week, round, closures, almanac) else return
  date = almanac.of_round(round).delivery_date(week)
  fail match obstacle {
    :passed => deadlines.already_passed(date)
    :cutoff => deadlines.past_cutoff(date)
    :closed => calls.invalid("The shop is closed on {deadlines.day_text(date)}.")
    :trip => calls.invalid("{deadlines.day_text(date)} is during a trip.")
  }
}
