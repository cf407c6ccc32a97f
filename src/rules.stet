// The tests that `State.rules` applies to the subscriptions.
import server/private_rows { Private }
import ./access { saved_run }
import ./calendar { Calendar, Week }
import ./run { Run }
import ./state { State, Subscription }

// A row is none before it's added, and after it's removed.
type Row = Private<Subscription>?

fn inside(row: Row) -> Subscription? {
  stored = try row
  stored.read(private_rows.read_as(stored.owner))
}

pub fn is_open_to_customer(old_row: Row, new_row: Row, first_open: Week) -> Bool {
  was = inside(old_row) else return false
  now = inside(new_row) else return false
  now.customer == was.customer
    and now.payments == was.payments
    and was.run.differs_only_in_pauses(now.run, first_open)
}

pub fn marks_only_what_was_due(
  old_row: Row,
  new_row: Row,
  closed: Set<Week>,
  this_week: Week,
) -> Bool {
  now = inside(new_row) else return true
  was = inside(old_row) else return now.run.delivered.size == 0 and now.run.missed.size == 0
  had = was.run.schedule(closed)
  now.run.delivered.all((week, _) => was.run.delivered.has(week) or is_due(week, had, this_week))
    and now.run.missed.all(week => was.run.missed.has(week) or is_due(week, had, this_week))
}

fn is_due(week: Week, scheduled: [Week], this_week: Week) -> Bool {
  week <= this_week and scheduled.has(week)
}

// An idle week is the only kind that a run skips without anyone asking it to.
pub fn idles_only_empty_weeks(
  old_row: Row,
  new_row: Row,
  closed: Set<Week>,
  first_open: Week,
) -> Bool {
  now = inside(new_row) else return true
  was = inside(old_row) else return now.run.idle.size == 0
  had = was.run.schedule(closed)
  now.run.idle.all(week => was.run.idle.has(week) or (week < first_open and not had.has(week)))
}

// A bouquet whose mark is taken back isn't new to its week, so it may return there.
pub fn adds_no_past_date(old_row: Row, new_row: Row, closed: Set<Week>, upcoming: Week) -> Bool {
  now = inside(new_row) else return true
  was = inside(old_row) else return now.run.first_week >= upcoming
  had = was.run.schedule(closed)
  now.run.schedule(closed).all(week => {
    week >= upcoming or had.has(week) or was.run.delivered.has(week) or was.run.missed.has(week)
  })
}

// Returns whether the same bouquets are in the past by both calendars.
pub fn has_the_same_past(db: State, closed: Set<Week>, was: Calendar, today: Calendar) -> Bool {
  claim result == every id: Text { keeps_its_past(saved_run(db, id), closed, was, today) }

  ids = db.subscriptions.all().keys()
  for done, id in ids {
    invariant every i in 0..done { keeps_its_past(saved_run(db, ids[i]), closed, was, today) }

    saved = inside(db.subscriptions.get(id)) else panic("the id came from this table")
    for week in saved.run.schedule(closed) {
      if (week < was.upcoming_week()) != (week < today.upcoming_week()) { return false }
    }
  }

  true
}

pub spec fn keeps_its_past(saved: Run?, closed: Set<Week>, was: Calendar, today: Calendar) -> Bool {
  run = saved else return true
  if run.schedule(closed) returns weeks {
    every week in weeks {
      (week < was.upcoming_week()) == (week < today.upcoming_week())
    }
  }
}

// Returns whether every bouquet that's still ahead is outside its customer's trips.
pub fn avoids_all_trips(db: State, closed: Set<Week>, today: Calendar) -> Bool {
  claim result == every id: Text { avoids_its_trips(saved_run(db, id), closed, today) }

  ids = db.subscriptions.all().keys()
  for done, id in ids {
    invariant every i in 0..done { avoids_its_trips(saved_run(db, ids[i]), closed, today) }

    saved = inside(db.subscriptions.get(id)) else panic("the id came from this table")
    on_trips = saved.run.weeks_on_trips(today)
    for week in saved.run.schedule(closed) {
      if week >= today.upcoming_week() and on_trips.has(week) { return false }
    }
  }

  true
}

pub spec fn avoids_its_trips(saved: Run?, closed: Set<Week>, today: Calendar) -> Bool {
  run = saved else return true
  if run.schedule(closed) returns weeks {
    every week in weeks {
      week < today.upcoming_week() or not run.is_on_a_trip(today, week)
    }
  }
}

pub fn has_had_a_delivery(row: Row) -> Bool {
  inside(row) is some(it) and it.run.delivered.size > 0
}
